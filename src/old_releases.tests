// Saves rows as earlier releases could have, and then starts this one on them.
import error
import time { Date }
import server/backend { Tx }
import server/members
import server/private_rows { Private }
import server/rules
import server/saved_state
import server/scenarios { main_host, start }
import server/store
import ../share/age_classes { AgeClass }
import ../share/dates { day }
import ../share/sprints { Run }
import ./main { play_with }
import ./marks { Race, Ruling, Stamp, Statement }
import ./roles { Role }
import ./state { Runner, RunnerName, UserName }

// `save` calls `save_before_races`, and then perhaps `save_later_marks`.
pub fn play_after_upgrade(save: fn() fails error.Error, scene: fn()) {
  play_with(autostart: false, () => {
    main_host().run_function(() => save())
    start([])
    scene()
  })
}

// ## Before there were races

pub data MarkBeforeRaces {
  id: Text,
  run: Run,
  age_class: AgeClass,
  submitted: Stamp,
  confirmed: Stamp? = none,
  struck: Statement? = none,
  protest: Statement? = none,
  rulings: List<Ruling> = [],
}

// State's tables, without its rules.
pub data OldState {
  names: store.Table<Text, UserName> = store.Table(),
  runners: store.Table<Text, Runner> = store.Table(),
  birth_dates: store.Table<Text, Private<Date>> = store.Table(),
  marks: store.Table<Text, MarkBeforeRaces> = store.Table(),
}

pub OldState is store.Tables

pub OldState is saved_state.Stored {
  keeps_members = true
  keeps_jobs = true

  fn rules(_before: OldState, _after: OldState, edit _tx: Tx) {}
}

const old_database = saved_state.Database<OldState>.new()

pub fn OldState.enter_girl(edit self, id: Str, name: RunnerName, born: Str, coach: Stamp) {
  @runners.put(id, Runner { name, division: :girls, coach_id: coach.user_id })
  @birth_dates.put(id, Private(coach.user_id, day(born)))
}

// What three of the officials sign with.
pub data Officials { ann: Stamp, olga: Stamp, omar: Stamp }

// Saves the accounts, and whatever `add_rows` adds.
pub fn save_before_races(add_rows: fn(edit OldState, Officials)) -> Officials {
  with saved_state.Store = old_database.open_in("data", state.store_options) {
    officials = Officials {
      ann: save_official("ann", "Ann"),
      olga: save_official("olga", "Olga"),
      omar: save_official("omar", "Omar"),
    }

    save_twin_accounts()
    old_database.change(rules.no_caller(), (db, _) => add_rows(edit db, officials))
    old_database.close()
    officials
  }
}

fn save_twin_accounts() {
  _ = save_official("twin", "Olga")
  _ = save_official("one", "Mr O'Neil")
  _ = save_official("two", "Mr O\u{2bc}Neil")
  save_invitation("late", "Olga")
  save_invitation("hidden", "Olga\u{2800}")
}

// They're `signed_in(address)`.
fn save_official(address: Str, name: UserName) -> Stamp {
  password = members.hash_password("a-password", old_database)
  old_database.change(rules.no_caller(), (db, tx) => {
    member = members.add_account(edit tx, "{address}@example.com", password, old_database)
    members.set_role(
      edit tx,
      member.id,
      Role.official.rank(),
      members.allowed_by_app(),
      old_database,
    )
    db.names.put(member.id, name)
    Stamp { user_id: member.id, at: tx.now }
  })
}

fn save_invitation(address: Str, name: UserName) {
  old_database.change(rules.no_caller(), (db, tx) => {
    member =
      members.add_account(edit tx, "{address}@example.com", members.no_password(), old_database)
    db.names.put(member.id, name)
  })
}

// ## Once there were races and amendments

// `struck` is now called `closed`.
pub data LaterMark {
  id: Text,
  run: Run,
  age_class: AgeClass,
  submitted: Stamp,
  confirmed: Stamp? = none,
  struck: Statement? = none,
  protest: Statement? = none,
  rulings: List<Ruling> = [],
  race: Race? = none,
  is_amended: Bool = false,
  original_id: Text? = none,
}

// A store's State can't have a type parameter, so each shape of mark needs its own.
data LaterState {
  names: store.Table<Text, UserName> = store.Table(),
  runners: store.Table<Text, Runner> = store.Table(),
  birth_dates: store.Table<Text, Private<Date>> = store.Table(),
  marks: store.Table<Text, LaterMark> = store.Table(),
}

LaterState is store.Tables

LaterState is saved_state.Stored {
  keeps_members = true
  keeps_jobs = true

  fn rules(_before: LaterState, _after: LaterState, edit _tx: Tx) {}
}

const later_database = saved_state.Database<LaterState>.new()

pub fn save_later_marks(marks: [LaterMark]) {
  with saved_state.Store = later_database.open_in("data", state.store_options) {
    later_database.change(rules.no_caller(), (db, _) => {
      for mark in marks { db.marks.put(mark.id, mark) }
    })

    later_database.close()
  }
}
