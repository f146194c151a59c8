// Earlier releases saved rows that the rules now refuse. Those still have to open, and to work.
import calls { Edit }
import test_tabs
import time { Date }
import server/backend { Tx }
import server/members
import server/private_rows { Private }
import server/rules
import server/saved_state
import server/scenarios { anonymous, checkpoint, main_host, start }
import server/store
import ../share/age_classes { AgeClass }
import ../share/dates { day }
import ../share/sprints { Run, Seconds }
import ./careers
import ./helpers {
  School, act, amended, confirm, everyone, girl, hundred, mailed_code, protested, signed_in,
  submitted, time_by_id, year_in_full,
}
import ./main { play_with }
import ./marks { Ruling, Stamp, Statement }
import ./people
import ./protests
import ./records
import ./reset
import ./roles { Role }
import ./runners
import ./state { Runner, UserName }

with scenarios

// A mark as it was saved before there were races.
data Mark {
  id: Text,
  run: Run,
  age_class: AgeClass,
  submitted: Stamp,
  confirmed: Stamp? = none,
  struck: Statement? = none,
  protest: Statement? = none,
  rulings: List<Ruling> = [],
}

// State's tables, without its rules.
type OldState {
  names: store.Table<Text, UserName> = store.Table(),
  runners: store.Table<Text, Runner> = store.Table(),
  birth_dates: store.Table<Text, Private<Date>> = store.Table(),
  marks: store.Table<Text, Mark> = store.Table(),
}

OldState is store.Tables

OldState is saved_state.Stored {
  keeps_members = true
  keeps_jobs = true

  fn rules(_before: OldState, _after: OldState, edit _tx: Tx) {}
}

const old_database = saved_state.Database<OldState>.new()

fn play_on_old_data(scene: fn()) {
  play_with(autostart: false, () => {
    main_host().run_function(() => {
      with saved_state.Store = old_database.open_in("data", state.store_options) {
        save_twins()
        (coach_id, official_id) = (save_official("ann", "Ann"), save_official("omar", "Omar"))
        save_two_digit_years(coach_id, official_id)
        save_a_sports_day(coach_id, official_id)
        old_database.close()
      }
    })

    start([])
    scene()
  })
}

// Returns their id. They're `signed_in(address)`.
fn save_official(address: Str, name: UserName) -> Text {
  password = members.hash_password("a-password", old_database)
  old_database.change(rules.no_caller(), (db, tx) => {
    member = members.add_account(edit tx, "{address}@example.com", password, old_database)
    members.set_role(
      edit tx,
      member.id,
      Role.official.rank(),
      members.allowed_by_app(),
      old_database,
    )
    db.names.put(member.id, name)
    copy member.id
  })
}

fn save_twins() {
  for address in ["olga", "twin"] { _ = save_official(address, "Olga") }
  old_database.change(rules.no_caller(), (db, tx) => {
    member = members.add_account(edit tx, "late@example.com", members.no_password(), old_database)
    db.names.put(member.id, "Olga")
  })
}

// Tia was born in 0010. Her 12.30 is confirmed, and her 12.80 is waiting.
fn save_two_digit_years(coach_id: Text, official_id: Text) {
  old_database.change(rules.no_caller(), (db, tx) => {
    db.runners.put("tia", Runner { name: "Tia", division: :girls, coach_id })
    db.birth_dates.put("tia", Private(coach_id, day("0010-03-15")))
    waiting = Mark {
      id: "waiting",
      run: hundred("tia", 12.80, "0026-05-02"),
      age_class: :girls_2,
      submitted: Stamp { user_id: coach_id, at: tx.now },
    }

    db.marks.put("waiting", waiting)
    db.marks.put("confirmed", Mark {
      ..waiting,
      id: "confirmed",
      run: hundred("tia", 12.30, "0026-05-09"),
      confirmed: Stamp { user_id: official_id, at: tx.now },
    })
  })
}

// These are in Class 3. All are confirmed, apart from Gia's.
const old_results: [(Str, Seconds, Str)] = [
  ("Dee", 13.40, "2025-10-04"), ("Eve", 13.30, "2026-03-07"), ("Fay", 13.20, "2026-03-07"),
  ("Flo", 13.20, "2026-03-07"), ("Gia", 13.10, "2026-03-07"),
]

fn save_a_sports_day(coach_id: Text, official_id: Text) {
  old_database.change(rules.no_caller(), (db, tx) => {
    for (name, seconds, date) in old_results {
      db.runners.put(name, Runner { name, division: :girls, coach_id })
      db.birth_dates.put(name, Private(coach_id, day("2012-03-15")))
      db.marks.put(name, Mark {
        id: name,
        run: hundred(name, seconds, date),
        age_class: :girls_3,
        submitted: Stamp { user_id: coach_id, at: tx.now },
        confirmed: if name == "Gia" { none } else { Stamp { user_id: official_id, at: tx.now } },
      })
    }
  })
}

fn line_of_holders(age_class: AgeClass = :girls_2) -> List<Text> {
  history = anonymous().send(Server.records.history(age_class, :m100))
  history.reigns.flat_map(reign => reign.holders.map(it => it.runner))
}

test "a time that was saved with a two-digit year is struck out, and the line comes back"
    with test_tabs {
  play_on_old_data(() => {
    ours = School { coach: signed_in("ann"), official: signed_in("olga") }
    _ = ours.confirmed("Ava", 12.60, "2025-10-04")
    _ = ours.confirmed("Bea", 12.40, "2026-05-09")
    expect line_of_holders() == ["Tia"]
    expect submitted(ours.coach, "Tia", 12.20, "0026-05-16") fails e and e.message == year_in_full

    act(ours.official.open_tab("/desk"), "Reject", "Tia's 12.80", "The year is wrong.")
    tab = ours.official.open_tab("/times/confirmed")
    act(tab, "Strike out", "Tia's 12.30", "The year is wrong.")
    expect line_of_holders() == ["Ava", "Bea"]

    tab.click("Tia")
    tab.click("Correct details")
    tab.type("Birth date", "2010-03-15")
    tab.click("Save runner")
    expect ours.official.send(Server.careers.open("tia")).born == day("2010-03-15")
  })
}

test "a saved date before 1900 doesn't stop a decision or a correction, unless it's changed" {
  play_on_old_data(() => {
    (ann, olga) = (signed_in("ann"), signed_in("olga"))
    confirm(olga, time_by_id(olga, "waiting"))
    olga.send(Server.protests.uphold(protested(ann, time_by_id(ann, "waiting")), "It was."))

    (tia, tiana) = (girl("Tia", born: "0010-03-15"), girl("Tiana", born: "0010-03-15"))
    expect olga.send(Server.runners.correct("tia", Edit.of(tia, tiana))) == tiana
    a_day_later = Edit.of(tiana, girl("Tiana", born: "0010-03-16"))
    expect olga.send(Server.runners.correct("tia", a_day_later)) fails e
      and e.message == year_in_full
  })
}

test "times that were saved before there were races keep their line, and can still be decided"
    with test_tabs {
  play_on_old_data(() => {
    expect line_of_holders(:girls_3) == ["Dee", "Fay", "Flo"]
    olga = signed_in("olga")
    expect time_by_id(olga, "Gia").race is none
    act(olga.open_tab("/desk"), "Confirm", "Gia's 13.10")
    expect line_of_holders(:girls_3) == ["Dee", "Gia"]
  })
}

test "a time that an earlier release saved can be amended, unless it's dated before 1900" {
  play_on_old_data(() => {
    olga = signed_in("olga")
    expect amended(olga, time_by_id(olga, "waiting"), 12.08) fails e and e.message == year_in_full

    gia = amended(olga, time_by_id(olga, "Gia"), 13.01)
    confirm(signed_in("omar"), gia)
    expect line_of_holders(:girls_3) == ["Dee", "Gia"]
  })
}

test "accounts that were saved with one name still work" {
  play_on_old_data(() => {
    (admin, olga, twin) = (signed_in("admin"), signed_in("olga"), signed_in("twin"))
    confirm(twin, submitted(olga, "Kim", 12.50))

    since = checkpoint()
    admin.send(Server.people.invite("Olga", "late@example.com", :coach))
    anonymous().send(Server.reset.set_password(mailed_code("late", since), "a-password"))
    expect everyone(admin) == ["Olga", "Olga", "Olga", "Ann", "Omar", "Mrs Grant"]
    expect admin.send(Server.people.invite("Olga", "new@example.com", :coach)) fails e
      and e.kind is :invalid
  })
}
