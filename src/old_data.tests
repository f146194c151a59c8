// Earlier releases saved rows that the rules now refuse. Those still have to open, and to work.
import calls { Seen }
import time { Date }
import server/backend { Tx }
import server/members
import server/password_reset
import server/private_rows { Private }
import server/rules
import server/saved_state
import server/scenarios { anonymous, checkpoint, main_host, start }
import server/store
import ./account { mailed_code, signed_in }
import ./decisions
import ./main { play_with }
import ./marks { Mark }
import ./people { everyone }
import ./reset
import ./roles { Role }
import ./state { Runner, UserName }
import ./times { submitted }

with scenarios

// State's tables, without its rules.
type OldState {
  names: store.Table<Text, UserName> = store.Table(),
  runners: store.Table<Text, Runner> = store.Table(),
  birth_dates: store.Table<Text, Private<Date>> = store.Table(),
  marks: store.Table<Text, Mark> = store.Table(),
}

OldState is store.Tables

OldState is saved_state.Stored {
  keeps_members = true
  keeps_jobs = true

  fn rules(_before: OldState, _after: OldState, edit _tx: Tx) {}
}

const old_database = saved_state.Database<OldState>.new()

fn play_on_old_data(scene: fn()) {
  play_with(autostart: false, () => {
    main_host().run_function(() => {
      with saved_state.Store = old_database.open_in("data", state.store_options) {
        save_twins()
        old_database.close()
      }
    })

    start([])
    scene()
  })
}

// Returns their id. They're `signed_in(address)`.
fn save_official(address: Str, name: UserName) -> Text {
  password = members.hash_password("a-password", old_database)
  old_database.change(rules.no_caller(), (db, tx) => {
    member = members.add_account(edit tx, "{address}@example.com", password, old_database)
    members.set_role(
      edit tx,
      member.id,
      Role.official.rank(),
      members.allowed_by_app(),
      old_database,
    )
    db.names.put(member.id, name)
    copy member.id
  })
}

fn save_twins() {
  for address in ["olga", "twin"] { _ = save_official(address, "Olga") }
  old_database.change(rules.no_caller(), (db, tx) => {
    member = members.add_account(edit tx, "late@example.com", members.no_password(), old_database)
    db.names.put(member.id, "Olga")
  })
}

test "accounts that were saved with one name still work" {
  play_on_old_data(() => {
    (admin, olga, twin) = (signed_in("admin"), signed_in("olga"), signed_in("twin"))
    twin.send(Server.decisions.confirm(Seen.of(submitted(olga, "Tia", 12.50))))

    since = checkpoint()
    admin.send(Server.people.invite("Olga", "late@example.com", :coach))
    anonymous().send(Server.reset.set_password(mailed_code("late", since), "a-password"))
    expect everyone(admin) == ["Olga", "Olga", "Olga", "Mrs Grant"]
    expect admin.send(Server.people.invite("Olga", "new@example.com", :coach)) fails e
      and e.kind is :invalid
  })
}
