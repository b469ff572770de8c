// Changing someone's role.
part of people

export mutation set_role(staff: Staff, edit db: State, edit tx: Tx, id: Text, role: Role) {
  check_lets_nobody_in(tx, id, role)
  appoint(staff, edit db, edit tx, id, role)
}

// Someone who's waiting can change their name at any moment, and only `let_in` checks it.
fn check_lets_nobody_in(tx: Tx, id: Str, new_role: Role) {
  if new_role is not :waiting
      and tx.members.get(id) is some(person)
      and roles.with_rank(person.role) is :waiting {
    fail calls.invalid("They're still waiting, so let them in first.")
  }
}

// Saves a role, and ends whatever someone in that role can't have. Inviting, letting in and
// `set_role` each decide who may get one, and then call this. The claims in main.stet keep it so.
pub fn appoint(staff: Staff, edit db: State, edit tx: Tx, id: Text, role: Role) {
  // An instructor could admit their own work, or take out its rivals.
  claim if succeeds and role is :instructor {
    (every registration_id: Text { db.registrations.row(registration_id)?.owner != id })
      and every number: Int {
        if db.ladder.has(number) { not db.is_work_of(number, id) }
      }
  }

  if role is :instructor { check_has_no_work(db, access.actor(tx), id) }
  members.set_role(edit tx, id, role.rank(), members.as_staff(staff), database)
  if role is not :instructor { withdraw_all_from(staff, edit db, edit tx, id) }
  if role is not :student { db.bench.set_here(id, false) }
}
