// An earlier release saved names that now count as the same, and let Olga confirm her own time.
// All of that still has to open, and to work.
import calls { Edit }
import test_tabs { css, open_tab }
import server/scenarios { anonymous, checkpoint, start }
import ../share/dates { clock }
import ../share/sprints { MeetName, Run, Seconds, Wind }
import ./decisions
import ./helpers {
  amended, confirm, confirm_all, entered, everyone, girl, has_hidden_character, hundred,
  look_at_race, mailed_code, race_id, sheet_of, signed_in, submitted, time_by_id,
}
import ./marks { Race, Stamp, Statement }
import ./old_releases {
  LaterMark, Officials, play_after_upgrade, save_before_races, save_later_marks,
}
import ./people
import ./reset
import ./runners
import ./sheets { Sheet }
import ./time_files

with scenarios, test_tabs

fn play_on_twins(scene: fn()) { play_after_upgrade(save_twins, scene) }

const old_runners: [(Str, Str)] = [
  ("plain", "O'Neil"),
  ("twin", "O\u{2bc}Neil"),
  ("bea", "Bea"),
  ("blank", "\u{2800}"),
  ("hidden", "Bea\u{fff9}"),
]

// Each race has one waiting time, whose id is the race's too.
const old_races: [(Str, Str, Wind)] = [
  ("plain", "Boys' Champs", 1.0),
  ("twin", "Boys\u{2bc} Champs", 3.0),
  ("hidden", "Sports Day\u{2800}", 0.5),
]

fn save_twins() {
  Officials { ann, olga, omar } = save_before_races((db, officials) => {
    for (id, name) in old_runners { db.enter_girl(id, name, "2010-03-15", officials.ann) }
  })

  in_races = old_races.map(((id, meet, wind)) => {
    run = Run { ..hundred(id, 12.70, "2026-03-07", wind), meet }
    LaterMark {
      id,
      run,
      age_class: :girls_2,
      submitted: ann,
      race: Race { id, start: clock("10:00") },
    }
  })

  struck = Statement { stamp: omar, reason: "No." }
  save_later_marks(
    in_races + [
      LaterMark { ..bea("slip", 12.05, olga), struck, is_amended: true },
      LaterMark {
        ..bea("right", 12.50, omar),
        struck: Statement { ..struck, stamp: ann },
        original_id: "slip",
      },
      LaterMark { ..bea("afresh", 12.50, ann), confirmed: olga },
      LaterMark {
        ..bea("rejected", 12.90, ann),
        struck: Statement { ..struck, reason: "\u{2800}" },
      },
    ]
  )
}

fn bea(id: Str, seconds: Seconds, submitted: Stamp) -> LaterMark {
  LaterMark { id, run: hundred("bea", seconds, "2026-03-07"), age_class: :girls_2, submitted }
}

test "a time that Olga confirmed keeps its record, though it's now known to be hers" {
  play_on_twins(() => {
    expect open_tab("/").texts(css(".plaque :is(.clock:not(.vacant), strong)")) == ["12.50", "Bea"]
    file = signed_in("olga").send(Server.time_files.open("afresh"))
    expect file.entries.last()?.person == "Olga" and file.actions == [:protest]
  })
}

test "accounts that were saved with one name still work" {
  play_on_twins(() => {
    (admin, olga, twin) = (signed_in("admin"), signed_in("olga"), signed_in("twin"))
    confirm(twin, submitted(olga, "Kim", 12.50))

    since = checkpoint()
    admin.send(Server.people.invite("Olga", "late@example.com", :coach))
    anonymous().send(Server.reset.set_password(mailed_code("late", since), "a-password"))
    expect everyone(admin) == [
      "Ann",
      "Olga",
      "Omar",
      "Olga",
      "Mr O'Neil",
      "Mr O\u{2bc}Neil",
      "Olga",
      "Olga\u{2800}",
      "Mrs Grant",
    ]
    expect admin.send(Server.people.invite("Olga", "new@example.com", :coach)) fails e
      and e.kind is :invalid
  })
}

test "twin accounts sign in, and each twin race can be confirmed and struck out by itself" {
  play_on_twins(() => {
    (one, two) = (signed_in("one"), signed_in("two"))
    for (id, _, _) in old_races {
      race = [time_by_id(one, id)]
      expect race[0].status is :waiting
      confirm_all(one, race)
      two.send(Server.decisions.strike_out_race(look_at_race(two, race), "No."))
      expect time_by_id(one, id).status is :struck_out
    }
  })
}

test "a twin runner's details can be corrected" {
  play_on_twins(() => {
    was = girl("O\u{2bc}Neil", "2010-03-15")
    now = each(girl("O\u{2bc}Neil", "2010-03-16"), girl("Tia O'Neil", "2010-03-15"))
    expect signed_in("ann").send(Server.runners.correct("twin", Edit.of(was, now))) == now
  })
}

test "a time in a twin race can be amended" {
  play_on_twins(() => {
    (olga, (id, meet, wind)) = (signed_in("olga"), each(old_races))
    right = amended(olga, time_by_id(olga, id), 12.07, each(wind, -1.0))
    expect right.run.meet == meet and (race_id([right]) == id) == (right.run.wind == wind)
  })
}

fn race_joined(results: Str, meet: MeetName, wind: Wind) -> Text {
  ann = signed_in("ann")
  race_id(entered(ann, Sheet { ..sheet_of(ann, results, wind: wind), meet }))
}

test "a sheet joins the twin race that has its wind, and then the one that has its spelling" {
  play_on_twins(() => {
    (olga, meet) = (signed_in("olga"), each("Boys' Champs", "Boys\u{2bc} Champs"))
    expect race_joined("Cai 12.80", meet, 2.0) fails e
      and e.message.starts_with("This race already has a wind reading")
    if each(false, true) {
      expect race_joined("Cai 12.80", meet, 1.0) == "plain"
      expect race_joined("Dee 12.90", meet, 3.0) == "twin"
    } else {
      twin = race_id([amended(olga, time_by_id(olga, "twin"), 12.70, 1.0)])
      expect race_joined("Cai 12.80", meet, 1.0)
        == if meet == "Boys' Champs" { "plain" } else { twin }
    }
  })
}

test "a race whose meet has a hidden character is joined by a sheet that has none" {
  play_on_twins(() => {
    expect race_joined("Cai 12.80", "Sports Day", 0.5) == "hidden"
    expect race_joined("Dee 12.90", "Sports Day\u{2800}", 0.5) fails e
      and e.message == has_hidden_character
  })
}

test "a runner with a blank name can be given a real one, and a blank reason can still be read" {
  play_on_twins(() => {
    ann = signed_in("ann")
    tab = ann.open_tab("/runners")
    tab.click(css("a[href='/runners/blank']"))
    tab.click("Correct details")
    tab.type("Full name", "Zoe")
    tab.click("Save runner")
    expect tab.texts(css("h1")) == ["Zoe"]
    expect ann.send(Server.time_files.open("rejected")).entries.last()?.reason == "\u{2800}"
  })
}

test "a saved name with a hidden character stops neither a new invitation nor a restart" {
  play_on_twins(() => {
    start(["ADMIN_NAME=Mrs Grant\u{2800}"])
    admin = signed_in("admin")
    admin.send(Server.people.invite("Olga\u{2800}", "hidden@example.com", :coach))
    expect admin.send(Server.people.invite("Olga\u{fff9}", "hidden@example.com", :coach)) fails e
      and e.message == has_hidden_character
  })
}
