// What instructors do to other people's accounts. They can demote or disable each other, but nobody
// can change their own account, so an instructor is always left.
//
// Nothing here sets a password or an address, since whoever can do that can sign in as anyone, and
// read what's private to them. People choose their own passwords, by a link that's mailed to them.
import calls { Edit }
import fields
import server/backend { After, Staff, Tx, User }
import server/members
import server/password_reset
import ../share/direction { in_sentence }
import ./access
import ./access { Member }
import ./account
import ./account { UserName }
import ./account_mail
import ./roles
import ./roles { Role }
import ./state { database, State }

// If the role went to whoever joined first, a stranger could take over a new server. If no
// instructor can sign in, a new ADMIN_EMAIL adds another, who can then disable the old ones.
pub fn add_first_instructor() {
  members.add_admin_from_env_with(
    "ADMIN_EMAIL",
    "ADMIN_PASSWORD",
    database,
    Role.instructor.rank(),
    (draft, instructor) => { draft.state.names.insert(instructor.id, "Instructor") },
  )
}

pub data Person {
  key id: Text,
  name: UserName,
  email: Text,
  role: Role,
  entries: Int,    // not counting any that were taken out
  votes: Int?,     // none if the reader may not know
  is_here: Bool?,  // none for anyone but an active student
  is_invited: Bool,
  is_disabled: Bool,
  may_change: Bool,
}

pub Person is fields.Fields

export query list(staff: Staff) -> List<Person> {
  db = database.state()
  who = access.viewer(User.of_staff(staff))
  database.members().list().items.map(member => Person {
    id: member.id,
    name: db.names.get(member.id) else panic("every account is saved with a name"),
    email: member.name,
    role: roles.with_rank(member.role),
    entries: entries_in_contest(db, member.id).size,
    votes: access.votes_cast(db, who, member.id),
    is_here: if access.is_active_student(member) { db.bench.is_here(member.id) } else { none },
    is_invited: member.invited,
    is_disabled: member.disabled,
    may_change: member.id != staff.id,
  })
}

// Adds a member, and mails them a link. Until they've used it, inviting them again sends a new one.
// Checking the mail settings needs a port, which a transaction can't use. So this returns `After`,
// and Invitation's `save` is the transaction.
export mutation invite(_: Staff, name: UserName, email: Text, role: Role) -> After<Invitation, ()> {
  account_mail.check_can_send()
  After(Invitation { name, email, role })
}

data Invitation { name: UserName, email: Text, role: Role }

Invitation is backend.Change {
  fn save(self, staff: Staff, edit db: State, edit tx: Tx) {
    account.check_new_name(@name)
    member = password_reset.invite(edit tx, @email, members.as_staff(staff), database)
    give_role(staff, edit db, edit tx, member.id, @role)
    db.names.put(member.id, @name)
    db.invitations.put(member.id, state.Invitation { sender_id: tx.user_id })
  }
}

// Removes someone who hasn't accepted, which ends their link and frees their address.
export mutation withdraw(staff: Staff, edit db: State, edit tx: Tx, id: Text) {
  members.withdraw_invitation(edit tx, id, members.as_staff(staff), database)
  db.names.remove(id)
  db.invitations.remove(id)
}

// How many invitations would end if this person were disabled or demoted.
export query invitations_from(_: Staff, db: State, id: Text) -> Int {
  db.invitations.count_by(it => it.sender, id)
}

// Otherwise an instructor who is removed could come back by inviting another address of their own.
fn withdraw_all_from(staff: Staff, edit db: State, edit tx: Tx, sender_id: Str) {
  for id in db.invitations.all_with_key(it => it.sender, sender_id).keys() {
    withdraw(staff, edit db, edit tx, id)
  }
}

// Someone who's waiting, with the name that the instructor's screen showed for them.
pub data Applicant { id: Text, name: Text }

// Returns the ids of those who stay waiting, since their names have changed. This leaves
// alone anyone who is no longer waiting, so that an old screen can't demote them.
export mutation let_in(
  staff: Staff,
  edit db: State,
  edit tx: Tx,
  shown: List<Applicant>,
) -> List<Text> {
  claim before give_role(_, saved, _, id, _) {
    any applicant in shown { applicant.id == id and saved.names.row(id) == applicant.name }
  }

  var renamed = List<Text>()
  for applicant in shown {
    person =
      tx.members.get(applicant.id) else fail calls.not_found("That account has been deleted.")
    if roles.with_rank(person.role) is not :waiting { continue }
    if db.names.get(applicant.id) == applicant.name {
      give_role(staff, edit db, edit tx, applicant.id, :student)
    } else {
      renamed.push(applicant.id)
    }
  }

  renamed
}

export mutation set_role(staff: Staff, edit db: State, edit tx: Tx, id: Text, role: Role) {
  // This isn't sent a name, and someone who's waiting can change theirs at any moment.
  if role is not :waiting
      and tx.members.get(id) is some(person)
      and roles.with_rank(person.role) is :waiting {
    fail calls.invalid("They're still waiting, so let them in first.")
  }

  give_role(staff, edit db, edit tx, id, role)
}

pub fn give_role(staff: Staff, edit db: State, edit tx: Tx, id: Text, role: Role) {
  // An instructor could admit their own work, or take out its rivals.
  claim if succeeds and role is :instructor {
    (every registration_id: Text { db.registrations.row(registration_id)?.owner != id })
      and every number: Int {
        if db.ladder.has(number) { not db.is_work_of(number, id) }
      }
  }

  if role is :instructor { check_has_no_work(db, access.actor(tx), id) }
  members.set_role(edit tx, id, role.rank(), members.as_staff(staff), database)
  if role is not :instructor { withdraw_all_from(staff, edit db, edit tx, id) }
  if role is not :student { db.bench.set_here(id, false) }
}

// The refusal says what has to go first.
fn check_has_no_work(db: State, who: Member, id: Str) {
  entered = entries_in_contest(db, id)
  registered = db.registrations.all_with_key(it => it.maker, id).keys()
  if entered.is_empty() and registered.is_empty() { return }

  var steps = List<Text>()
  made = entered.filter(number => db.entry(number).maker_id == id)
  partnered = entered.filter(number => not made.has(number))
  if not made.is_empty() {
    steps.push("take {quoted_titles(db, made)} out of the contest")
  }

  if not partnered.is_empty() {
    steps.push("remove them as the partner on {quoted_titles(db, partnered)}")
  }

  if not registered.is_empty() {
    titles = registered.map(key => quoted(access.registration(db, who, key).1.illusion.title))
    steps.push("have them withdraw {titles.join(", ")}")
  }

  name = in_sentence(account.name_of(db, id))
  fail calls.invalid("{name} can't be an instructor yet. First {steps.join(", and ")}.")
}

fn quoted_titles(db: State, numbers: [Int]) -> Text {
  numbers.map(number => quoted(db.entry(number).illusion.title)).join(", ")
}

fn quoted(title: Str) -> Text { "“{in_sentence(title)}”" }

// The exhibit numbers of their entries, as maker or partner, apart from any that were taken out.
fn entries_in_contest(db: State, id: Str) -> List<Int> {
  db.entries.all_with_key(it => it.credited, id).keys().filter(number => db.ladder.has(number))
}

// Everyone else changes their own name.
export mutation rename_student(
  _: Staff,
  edit db: State,
  edit tx: Tx,
  id: Text,
  name: Edit<UserName>,
) -> UserName {
  person = tx.members.get(id) else fail calls.not_found("That account has been deleted.")
  if roles.with_rank(person.role) is not :student {
    fail calls.forbidden("They aren't a student, so they change their own name.")
  }

  account.change_name(edit db, id, name)
}

export mutation set_here(_: Staff, edit db: State, edit tx: Tx, id: Text, is_here: Bool) {
  person = tx.members.get(id) else fail calls.not_found("That account has been deleted.")
  if not access.is_active_student(person) {
    fail calls.invalid("Only an active student can be marked here or away.")
  }

  db.bench.set_here(id, is_here)
}

export mutation mark_everyone_away(_: Staff, edit db: State) { db.bench.mark_everyone_away() }

// For someone who has left. They're signed out and can't sign in, and their rows stay.
export mutation set_disabled(
  staff: Staff,
  edit db: State,
  edit tx: Tx,
  id: Text,
  is_disabled: Bool,
) {
  if is_disabled {
    members.disable(edit tx, id, members.as_staff(staff), database)
    withdraw_all_from(staff, edit db, edit tx, id)
    db.bench.set_here(id, false)
  } else {
    members.enable(edit tx, id, members.as_staff(staff), database)
  }
}
