// Earlier releases saved rows that the rules now refuse. Those still have to open, and to work.
import calls { Edit }
import test_tabs
import server/scenarios { anonymous }
import ../share/age_classes { AgeClass }
import ../share/dates { day }
import ../share/sprints { Seconds }
import ./careers
import ./helpers {
  School, act, amended, confirm, girl, hundred, protested, signed_in, submitted, time_by_id,
  year_in_full,
}
import ./old_releases {
  MarkBeforeRaces, Officials, OldState, play_after_upgrade, save_before_races,
}
import ./protests
import ./records
import ./runners

with scenarios

fn play_on_old_data(scene: fn()) { play_after_upgrade(save_old_data, scene) }

fn save_old_data() {
  _ = save_before_races((db, officials) => {
    save_two_digit_years(edit db, officials)
    save_a_sports_day(edit db, officials)
  })
}

// Tia was born in 0010. Her 12.30 is confirmed, and her 12.80 is waiting.
fn save_two_digit_years(edit db: OldState, officials: Officials) {
  db.enter_girl("tia", "Tia", "0010-03-15", officials.ann)
  waiting = MarkBeforeRaces {
    id: "waiting",
    run: hundred("tia", 12.80, "0026-05-02"),
    age_class: :girls_2,
    submitted: officials.ann,
  }

  db.marks.put("waiting", waiting)
  db.marks.put("confirmed", MarkBeforeRaces {
    ..waiting,
    id: "confirmed",
    run: hundred("tia", 12.30, "0026-05-09"),
    confirmed: officials.omar,
  })
}

// These are in Class 3. All are confirmed, apart from Gia's.
const old_results: [(Str, Seconds, Str)] = [
  ("Dee", 13.40, "2025-10-04"), ("Eve", 13.30, "2026-03-07"), ("Fay", 13.20, "2026-03-07"),
  ("Flo", 13.20, "2026-03-07"), ("Gia", 13.10, "2026-03-07"),
]

fn save_a_sports_day(edit db: OldState, officials: Officials) {
  for (name, seconds, date) in old_results {
    db.enter_girl(name, name, "2012-03-15", officials.ann)
    db.marks.put(name, MarkBeforeRaces {
      id: name,
      run: hundred(name, seconds, date),
      age_class: :girls_3,
      submitted: officials.ann,
      confirmed: if name == "Gia" { none } else { officials.omar },
    })
  }
}

fn line_of_holders(age_class: AgeClass = :girls_2) -> List<Text> {
  history = anonymous().send(Server.records.history(age_class, :m100))
  history.reigns.flat_map(reign => reign.holders.map(it => it.runner))
}

test "a time that was saved with a two-digit year is struck out, and the line comes back"
    with test_tabs {
  play_on_old_data(() => {
    ours = School { coach: signed_in("ann"), official: signed_in("olga") }
    _ = ours.confirmed("Ava", 12.60, "2025-10-04")
    _ = ours.confirmed("Bea", 12.40, "2026-05-09")
    expect line_of_holders() == ["Tia"]
    expect submitted(ours.coach, "Tia", 12.20, "0026-05-16") fails e and e.message == year_in_full

    act(ours.official.open_tab("/desk"), "Reject", "Tia's 12.80", "The year is wrong.")
    tab = ours.official.open_tab("/times/confirmed")
    act(tab, "Strike out", "Tia's 12.30", "The year is wrong.")
    expect line_of_holders() == ["Ava", "Bea"]

    tab.click("Tia")
    tab.click("Correct details")
    tab.type("Birth date", "2010-03-15")
    tab.click("Save runner")
    expect ours.official.send(Server.careers.open("tia")).born == day("2010-03-15")
  })
}

test "a saved date before 1900 doesn't stop a decision or a correction, unless it's changed" {
  play_on_old_data(() => {
    (ann, olga) = (signed_in("ann"), signed_in("olga"))
    confirm(olga, time_by_id(olga, "waiting"))
    olga.send(Server.protests.uphold(protested(ann, time_by_id(ann, "waiting")), "It was."))

    (tia, tiana) = (girl("Tia", born: "0010-03-15"), girl("Tiana", born: "0010-03-15"))
    expect olga.send(Server.runners.correct("tia", Edit.of(tia, tiana))) == tiana
    a_day_later = Edit.of(tiana, girl("Tiana", born: "0010-03-16"))
    expect olga.send(Server.runners.correct("tia", a_day_later)) fails e
      and e.message == year_in_full
  })
}

test "times that were saved before there were races keep their line, and can still be decided"
    with test_tabs {
  play_on_old_data(() => {
    expect line_of_holders(:girls_3) == ["Dee", "Fay", "Flo"]
    olga = signed_in("olga")
    expect time_by_id(olga, "Gia").race is none
    act(olga.open_tab("/desk"), "Confirm", "Gia's 13.10")
    expect line_of_holders(:girls_3) == ["Dee", "Gia"]
  })
}

test "a time that an earlier release saved can be amended, unless it's dated before 1900" {
  play_on_old_data(() => {
    olga = signed_in("olga")
    expect amended(olga, time_by_id(olga, "waiting"), 12.08) fails e and e.message == year_in_full

    gia = amended(olga, time_by_id(olga, "Gia"), 13.01)
    confirm(signed_in("omar"), gia)
    expect line_of_holders(:girls_3) == ["Dee", "Gia"]
  })
}
