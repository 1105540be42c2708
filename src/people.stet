// What seniors and admins do to other people's accounts. Each can change those of a lower rank, and
// admins can also demote or disable each other. Nobody can change their own, so an admin is always
// left.
//
// Nothing here sets a password or an address, since whoever can do that can sign in as anyone, and
// read what's private to them. People choose their own passwords, by a link that's mailed to them.
import calls
import fields
import server/backend { After, ServerZone, Staff, Tx }
import server/members
import server/password_reset
import server/rules
import ./access
import ./account
import ./account { UserName }
import ./account_mail
import ./names
import ./roles
import ./roles { Role }
import ./roster
import ./state { database, State }

// If the role went to whoever joined first, a stranger could take over a new server. If no admin
// can sign in, a new ADMIN_EMAIL adds another, who can then disable the old ones.
pub fn add_first_admin() {
  members.add_admin_from_env_with(
    "ADMIN_EMAIL",
    "ADMIN_PASSWORD",
    database,
    Role.admin.rank(),
    (draft, admin) => {
      // This may be the only way back in, so it works even if the name is taken.
      draft.state.names.insert(admin.id, "Admin")
      draft.state.original_names.insert(admin.id, "Admin")
    },
  )
}

// Whoever was let in or invited before original names were kept gets their present one. That
// includes someone who is a newcomer again, if they were a trainee or are in the history.
pub fn add_missing_original_names() {
  db = database.state()
  authors = Set.of(db.history.all().map(row => row.value().by_id))
  for member in database.members().list().items {
    was_let_in =
      member.role > Role.newcomer.rank() or db.trainees.has(member.id) or authors.has(member.id)
    if (was_let_in or member.invited) and not db.original_names.has(member.id) {
      database.change(rules.no_caller(), (state, tx) => {
        // The name may be shared, which the rules wouldn't allow from a caller.
        if access.is_caller_in(tx) { panic("a start has no caller") }
        names.keep_as_original(edit state, member.id)
      })
    }
  }
}

pub data Person {
  key id: Text,
  name: Text,
  email: Text,
  role: Role,
  is_invited: Bool,
  is_disabled: Bool,
  may_change: Bool,
}

pub Person is fields.Fields

export query list(staff: Staff) -> List<Person> {
  database.members().list().items.map(member => Person {
    id: member.id,
    name: account.name_of(database.state(), member.id),
    email: member.name,
    role: roles.with_rank(member.role),
    is_invited: member.invited,
    is_disabled: member.disabled,
    may_change: access.may_change_account(staff, member),
  })
}

// Adds a member, and mails them a link. Until they've used it, inviting them again sends a new one.
// Checking the mail settings needs a port, which a transaction can't use. So this returns `After`,
// and Invitation's `save` is the transaction.
export mutation invite(
  _: Staff,
  zone: ServerZone,
  name: UserName,
  email: Text,
  role: Role,
) -> After<Invitation, ()> {
  account_mail.check_can_send()
  After(Invitation { name, email, role, zone })
}

data Invitation { name: UserName, email: Text, role: Role, zone: ServerZone }

Invitation is backend.Change {
  fn save(self, staff: Staff, edit db: State, edit tx: Tx) {
    access.check_may_give(staff, @role)
    member = password_reset.invite(edit tx, @email, members.as_staff(staff), database)
    members.set_role(edit tx, member.id, @role.rank(), members.as_staff(staff), database)
    is_sent_again = db.original_names.get(member.id) == @name and db.names.get(member.id) == @name
    db.names.put(member.id, @name)
    db.original_names.put(member.id, @name)
    if not is_sent_again { names.check_is_free(db, member.id, @name, field: "name") }
    roster.follow_account(edit db, edit tx, member.id, @zone)
  }
}

// Removes someone who hasn't accepted, which ends their link and frees their address and name.
export mutation withdraw(staff: Staff, edit db: State, edit tx: Tx, zone: ServerZone, id: Text) {
  members.withdraw_invitation(edit tx, id, members.as_staff(staff), database)
  db.original_names.remove(id)
  roster.follow_account(edit db, edit tx, id, zone)
}

export mutation let_in(staff: Staff, edit db: State, edit tx: Tx, zone: ServerZone, id: Text) {
  check_is_newcomer(tx, id)
  give_role(staff, edit db, edit tx, zone, id, :trainee)
}

export mutation turn_away(staff: Staff, edit _db: State, edit tx: Tx, id: Text) {
  check_is_newcomer(tx, id)
  members.disable(edit tx, id, members.as_staff(staff), database)
}

// Another senior may have let them in since the list was shown.
fn check_is_newcomer(tx: Tx, id: Str) {
  member = tx.members.get(id) else fail calls.not_found("There's no such account.")
  if member.role != Role.newcomer.rank() { fail calls.invalid("They've already been let in.") }
}

export mutation set_role(
  staff: Staff,
  edit db: State,
  edit tx: Tx,
  zone: ServerZone,
  id: Text,
  role: Role,
) {
  access.check_is_admin(staff)
  give_role(staff, edit db, edit tx, zone, id, role)
}

fn give_role(staff: Staff, edit db: State, edit tx: Tx, zone: ServerZone, id: Str, role: Role) {
  is_coming_in = role is not :newcomer and not access.is_in_now(tx, id)
  members.set_role(edit tx, id, role.rank(), members.as_staff(staff), database)
  if is_coming_in {
    names.check_is_free(db, id, account.name_of(db, id))
    names.keep_as_original(edit db, id)
  }

  roster.follow_account(edit db, edit tx, id, zone)
}

// For someone who has left. They're signed out and can't sign in, and their turns stay on record.
export mutation set_disabled(
  staff: Staff,
  edit db: State,
  edit tx: Tx,
  zone: ServerZone,
  id: Text,
  is_disabled: Bool,
) {
  if is_disabled {
    members.disable(edit tx, id, members.as_staff(staff), database)
  } else {
    members.enable(edit tx, id, members.as_staff(staff), database)
  }

  roster.follow_account(edit db, edit tx, id, zone)
}
