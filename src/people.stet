// What instructors do to other people's accounts. They can demote or disable each other, but nobody
// can change their own account, so an instructor is always left.
//
// Nothing here sets a password or an address, since whoever can do that can sign in as anyone, and
// read what's private to them. People choose their own passwords, by a link that's mailed to them.
//
// This file lists, renames and disables people. The files in people/ are parts of this module, and
// not modules of their own, so that each call keeps its address, as in `Server.people.let_in`.
part people/attendance
part people/changing_roles
part people/invitations
part people/letting_in
part people/promotions

import calls { Edit }
import fields
import server/backend { After, Staff, Tx, User }
import server/members
import server/password_reset
import ../share/direction { in_sentence }
import ./access
import ./access { Member }
import ./account
import ./account { UserName }
import ./account_mail
import ./roles
import ./roles { Role }
import ./state { database, State }

// If the role went to whoever joined first, a stranger could take over a new server. If no
// instructor can sign in, a new ADMIN_EMAIL adds another, who can then disable the old ones.
pub fn add_first_instructor() {
  members.add_admin_from_env_with(
    "ADMIN_EMAIL",
    "ADMIN_PASSWORD",
    database,
    Role.instructor.rank(),
    (draft, instructor) => { draft.state.names.insert(instructor.id, "Instructor") },
  )
}

// For an id that has come from a screen, which may be older than the withdrawal of an invitation.
fn account_of(tx: Tx, id: Str) -> members.Member {
  tx.members.get(id) else fail calls.not_found("That account has been deleted.")
}

pub data Person {
  key id: Text,
  name: UserName,
  email: Text,
  role: Role,
  entries: Int,    // not counting any that were taken out
  votes: Int?,     // none if the reader may not know
  is_here: Bool?,  // none for anyone but an active student
  is_invited: Bool,
  is_disabled: Bool,
  may_change: Bool,
}

pub Person is fields.Fields

export query list(staff: Staff) -> List<Person> {
  db = database.state()
  who = access.viewer(User.of_staff(staff))
  database.members().list().items.map(member => Person {
    id: member.id,
    name: account.name_of(db, member.id),
    email: member.name,
    role: roles.with_rank(member.role),
    entries: entries_in_contest(db, member.id).size,
    votes: access.votes_cast(db, who, member.id),
    is_here: if access.is_active_student(member) { db.bench.is_here(member.id) } else { none },
    is_invited: member.invited,
    is_disabled: member.disabled,
    may_change: member.id != staff.id,
  })
}

// The exhibit numbers of their entries, as maker or partner, apart from any that were taken out.
fn entries_in_contest(db: State, id: Str) -> List<Int> {
  db.entries.all_with_key(it => it.credited, id).keys().filter(number => db.ladder.has(number))
}

// Everyone else changes their own name.
export mutation rename_student(
  _: Staff,
  edit db: State,
  edit tx: Tx,
  id: Text,
  name: Edit<UserName>,
) -> UserName {
  if roles.with_rank(account_of(tx, id).role) is not :student {
    fail calls.forbidden("They aren't a student, so they change their own name.")
  }

  account.change_name(edit db, id, name)
}

// For someone who has left. They're signed out and can't sign in, and their rows stay.
export mutation set_disabled(
  staff: Staff,
  edit db: State,
  edit tx: Tx,
  id: Text,
  is_disabled: Bool,
) {
  if is_disabled {
    members.disable(edit tx, id, members.as_staff(staff), database)
    withdraw_all_from(staff, edit db, edit tx, id)
    db.bench.set_here(id, false)
  } else {
    members.enable(edit tx, id, members.as_staff(staff), database)
  }
}
