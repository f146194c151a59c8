// An earlier release saved names that now count as the same, and let Olga confirm her own time.
// All of that still has to open, and to work.
import calls { Edit }
import test_tabs { css, open_tab }
import time { Date }
import server/backend { Tx }
import server/members
import server/private_rows { Private }
import server/rules
import server/saved_state
import server/scenarios { main_host, start }
import server/store
import ../share/dates { clock, day }
import ../share/sprints { MeetName, Run, Seconds, Wind }
import ./decisions
import ./helpers {
  amended, confirm_all, entered, girl, has_hidden_character, hundred, look_at_race, race_id,
  sheet_of, signed_in, time_by_id,
}
import ./main { play_with }
import ./marks { Mark, Race, Stamp, Statement }
import ./people
import ./roles { Role }
import ./runners
import ./sheets { Sheet }
import ./state { Runner, UserName }
import ./time_files

with scenarios, test_tabs

// State's tables, without its rules.
type TwinState {
  names: store.Table<Text, UserName> = store.Table(),
  runners: store.Table<Text, Runner> = store.Table(),
  birth_dates: store.Table<Text, Private<Date>> = store.Table(),
  marks: store.Table<Text, Mark> = store.Table(),
}

TwinState is store.Tables

TwinState is saved_state.Stored {
  keeps_members = true
  keeps_jobs = true

  fn rules(_before: TwinState, _after: TwinState, edit _tx: Tx) {}
}

const old_database = saved_state.Database<TwinState>.new()

fn play_on_twins(scene: fn()) {
  play_with(autostart: false, () => {
    main_host().run_function(() => {
      with saved_state.Store = old_database.open_in("data", state.store_options) {
        (ann, olga) = (save_official("ann", "Ann"), save_official("olga", "Olga"))
        save_times(ann, olga, save_official("one", "Mr O'Neil"))
        _ = save_official("two", "Mr O\u{2bc}Neil")
        save_invitation("late", "Olga\u{2800}")
        old_database.close()
      }
    })

    start([])
    scene()
  })
}

// They're `signed_in(address)`.
fn save_official(address: Str, name: UserName) -> Stamp {
  password = members.hash_password("a-password", old_database)
  old_database.change(rules.no_caller(), (db, tx) => {
    member = members.add_account(edit tx, "{address}@example.com", password, old_database)
    members.set_role(
      edit tx,
      member.id,
      Role.official.rank(),
      members.allowed_by_app(),
      old_database,
    )
    db.names.put(member.id, name)
    Stamp { user_id: member.id, at: tx.now }
  })
}

fn save_invitation(address: Str, name: UserName) {
  old_database.change(rules.no_caller(), (db, tx) => {
    member =
      members.add_account(edit tx, "{address}@example.com", members.no_password(), old_database)
    db.names.put(member.id, name)
  })
}

const old_runners: [(Str, Str)] = [
  ("plain", "O'Neil"),
  ("twin", "O\u{2bc}Neil"),
  ("bea", "Bea"),
  ("blank", "\u{2800}"),
  ("hidden", "Bea\u{fff9}"),
]

// Each race has one waiting time, whose id is the race's too.
const old_races: [(Str, Str, Wind)] = [
  ("plain", "Boys' Champs", 1.0),
  ("twin", "Boys\u{2bc} Champs", 3.0),
  ("hidden", "Sports Day\u{2800}", 0.5),
]

fn save_times(ann: Stamp, olga: Stamp, another: Stamp) {
  old_database.change(rules.no_caller(), (db, _) => {
    for (id, name) in old_runners {
      db.runners.put(id, Runner { name, division: :girls, coach_id: ann.user_id })
      db.birth_dates.put(id, Private(ann.user_id, day("2010-03-15")))
    }

    for (id, meet, wind) in old_races {
      run = Run { ..hundred(id, 12.70, "2026-03-07", wind), meet }
      race = Race { id, start: clock("10:00") }
      db.marks.put(id, Mark { id, run, age_class: :girls_2, submitted: ann, race })
    }

    struck = Statement { stamp: another, reason: "No." }
    for mark in [
      Mark { ..bea("slip", 12.05, olga), struck, is_amended: true },
      Mark {
        ..bea("right", 12.50, another),
        struck: Statement { ..struck, stamp: ann },
        original_id: "slip",
      },
      Mark { ..bea("afresh", 12.50, ann), confirmed: olga },
      Mark { ..bea("rejected", 12.90, ann), struck: Statement { ..struck, reason: "\u{2800}" } },
    ] {
      db.marks.put(mark.id, mark)
    }
  })
}

fn bea(id: Str, seconds: Seconds, submitted: Stamp) -> Mark {
  Mark { id, run: hundred("bea", seconds, "2026-03-07"), age_class: :girls_2, submitted }
}

test "a time that Olga confirmed keeps its record, though it's now known to be hers" {
  play_on_twins(() => {
    expect open_tab("/").texts(css(".plaque :is(.clock:not(.vacant), strong)")) == ["12.50", "Bea"]
    file = signed_in("olga").send(Server.time_files.open("afresh"))
    expect file.entries.last()?.person == "Olga" and file.actions == [:protest]
  })
}

test "twin accounts sign in, and each twin race can be confirmed and struck out by itself" {
  play_on_twins(() => {
    (one, two) = (signed_in("one"), signed_in("two"))
    for (id, _, _) in old_races {
      race = [time_by_id(one, id)]
      expect race[0].status is :waiting
      confirm_all(one, race)
      two.send(Server.decisions.strike_out_race(look_at_race(two, race), "No."))
      expect time_by_id(one, id).status is :struck_out
    }
  })
}

test "a twin runner's details can be corrected" {
  play_on_twins(() => {
    was = girl("O\u{2bc}Neil", "2010-03-15")
    now = each(girl("O\u{2bc}Neil", "2010-03-16"), girl("Tia O'Neil", "2010-03-15"))
    expect signed_in("ann").send(Server.runners.correct("twin", Edit.of(was, now))) == now
  })
}

test "a time in a twin race can be amended" {
  play_on_twins(() => {
    (olga, (id, meet, wind)) = (signed_in("olga"), each(old_races))
    right = amended(olga, time_by_id(olga, id), 12.07, each(wind, -1.0))
    expect right.run.meet == meet and (race_id([right]) == id) == (right.run.wind == wind)
  })
}

fn race_joined(results: Str, meet: MeetName, wind: Wind) -> Text {
  ann = signed_in("ann")
  race_id(entered(ann, Sheet { ..sheet_of(ann, results, wind: wind), meet }))
}

test "a sheet joins the twin race that has its wind, and then the one that has its spelling" {
  play_on_twins(() => {
    (olga, meet) = (signed_in("olga"), each("Boys' Champs", "Boys\u{2bc} Champs"))
    expect race_joined("Cai 12.80", meet, 2.0) fails e
      and e.message.starts_with("This race already has a wind reading")
    if each(false, true) {
      expect race_joined("Cai 12.80", meet, 1.0) == "plain"
      expect race_joined("Dee 12.90", meet, 3.0) == "twin"
    } else {
      twin = race_id([amended(olga, time_by_id(olga, "twin"), 12.70, 1.0)])
      expect race_joined("Cai 12.80", meet, 1.0)
        == if meet == "Boys' Champs" { "plain" } else { twin }
    }
  })
}

test "a race whose meet has a hidden character is joined by a sheet that has none" {
  play_on_twins(() => {
    expect race_joined("Cai 12.80", "Sports Day", 0.5) == "hidden"
    expect race_joined("Dee 12.90", "Sports Day\u{2800}", 0.5) fails e
      and e.message == has_hidden_character
  })
}

test "a runner with a blank name can be given a real one, and a blank reason can still be read" {
  play_on_twins(() => {
    ann = signed_in("ann")
    tab = ann.open_tab("/runners")
    tab.click(css("a[href='/runners/blank']"))
    tab.click("Correct details")
    tab.type("Full name", "Zoe")
    tab.click("Save runner")
    expect tab.texts(css("h1")) == ["Zoe"]
    expect ann.send(Server.time_files.open("rejected")).entries.last()?.reason == "\u{2800}"
  })
}

test "a saved name with a hidden character stops neither a new invitation nor a restart" {
  play_on_twins(() => {
    start(["ADMIN_NAME=Mrs Grant\u{2800}"])
    admin = signed_in("admin")
    admin.send(Server.people.invite("Olga\u{2800}", "late@example.com", :coach))
    expect admin.send(Server.people.invite("Olga\u{fff9}", "late@example.com", :coach)) fails e
      and e.message == has_hidden_character
  })
}
