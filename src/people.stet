// What admins do to other people's accounts. They can demote or disable each other, but nobody can
// change their own account, so an admin is always left.
//
// Nothing here sets a password or an address, since whoever can do that can sign in as anyone, and
// read what's private to them. People choose their own passwords, by a link that's mailed to them.
import calls
import settings
import server/account as logins
import server/backend { After, Staff, Tx }
import server/config
import server/members
import server/password_reset
import ./account { UserName }
import ./account_mail
import ./roles { Role }
import ./state { database, State }
import ./typed_text { name_key }

// If the role went to whoever joined first, a stranger could take over a new server. If no admin
// can sign in, a new ADMIN_EMAIL adds another, who can then disable the old ones.
pub fn add_first_admin() {
  name = UserName.of("{settings.text("ADMIN_NAME") else "Admin"}")
    else fail config.invalid("ADMIN_NAME", "set it to a name of up to 100 characters")

  // The library only logs its failure to add a later admin, and the server has to stop.
  if admin_name_problem(database.state(), name) is some(problem) and settings_would_add_admin() {
    fail config.invalid("ADMIN_NAME", problem)
  }

  members.add_admin_from_env_with(
    "ADMIN_EMAIL",
    "ADMIN_PASSWORD",
    database,
    Role.admin.rank(),
    (draft, admin) => {
      if admin_name_problem(draft.state, name) is some(problem) {
        fail config.invalid("ADMIN_NAME", problem)
      }

      draft.state.names.insert(admin.id, name)
    },
  )
}

fn admin_name_problem(db: State, name: Str) -> LogLine? {
  if not typed_text.is_all_visible(name) {
    return "type it afresh, since it has a hidden character"
  }

  if is_taken(db, name) {
    return "another account has that name, so set another, as with an initial"
  }

  none
}

fn settings_would_add_admin() -> Bool {
  setting = settings.text("ADMIN_EMAIL") else return false
  email = setting.trim()
  if not logins.is_email(email) or database.members().by_name(email) is not none { return false }

  _ = logins.hash_env_password("ADMIN_PASSWORD", logins.PasswordRules {}) catch _ { return false }
  true
}

fn is_taken(db: State, name: Str) -> Bool { db.names.count_by(it => it.name, name_key(name)) > 0 }

pub data Person {
  key id: Text,
  name: Text,
  email: Text,
  role: Role,
  is_invited: Bool,
  is_disabled: Bool,
  may_change: Bool,
}

export query list(staff: Staff) -> List<Person> {
  database.members().list().items.map(member => Person {
    id: member.id,
    name: account.name_of(database.state(), member.id),
    email: member.name,
    role: roles.with_rank(member.role),
    is_invited: member.invited,
    is_disabled: member.disabled,
    may_change: member.id != staff.id,
  })
}

// Adds a member, and mails them a link. Until they've used it, inviting them again sends a new one.
// Checking the mail settings needs a port, which a transaction can't use. So this returns `After`,
// and Invitation's `save` is the transaction.
export mutation invite(_: Staff, name: UserName, email: Text, role: Role) -> After<Invitation, ()> {
  account_mail.check_can_send()
  After(Invitation { name, email, role })
}

data Invitation { name: UserName, email: Text, role: Role }

Invitation is backend.Change {
  fn save(self, staff: Staff, edit db: State, edit tx: Tx) {
    member = password_reset.invite(edit tx, @email, members.as_staff(staff), database)

    // They may keep a name that an earlier release gave them, even one that would now be refused.
    if db.names.get(member.id) != @name { typed_text.check_all_visible(@name, field: "name") }
    keeps_name = db.names.get(member.id) is some(own) and name_key(own) == name_key(@name)
    if not keeps_name and is_taken(db, @name) {
      message = "Another account has that name. If this is someone else, add an initial."
      fail calls.invalid(message, field: "name")
    }

    members.set_role(edit tx, member.id, @role.rank(), members.as_staff(staff), database)
    if db.names.get(member.id) is some(former) and former != @name {
      check_has_not_acted(db, member.id)
    }

    db.names.put(member.id, @name)
  }
}

// Removes someone who hasn't accepted, which ends their link and frees their address.
export mutation withdraw(staff: Staff, edit db: State, edit tx: Tx, id: Text) {
  members.withdraw_invitation(edit tx, id, members.as_staff(staff), database)
  check_has_not_acted(db, id)
  db.names.remove(id)
}

// The library refuses to change an accepted invitation, but a proof doesn't know that.
fn check_has_not_acted(db: State, id: Str) {
  if db.has_acted(id) {
    panic("nobody can act before they've accepted their invitation")
  }
}

export mutation set_role(staff: Staff, edit _db: State, edit tx: Tx, id: Text, role: Role) {
  members.set_role(edit tx, id, role.rank(), members.as_staff(staff), database)
}

// For someone who has left. They're signed out and can't sign in, and their rows stay.
export mutation set_disabled(
  staff: Staff,
  edit _db: State,
  edit tx: Tx,
  id: Text,
  is_disabled: Bool,
) {
  if is_disabled {
    members.disable(edit tx, id, members.as_staff(staff), database)
  } else {
    members.enable(edit tx, id, members.as_staff(staff), database)
  }
}
