// Changing someone's role.
part of people

export mutation set_role(staff: Staff, edit db: State, edit tx: Tx, id: Text, role: Role) {
  // This isn't sent a name, and someone who's waiting can change theirs at any moment.
  if role is not :waiting
      and tx.members.get(id) is some(person)
      and roles.with_rank(person.role) is :waiting {
    fail calls.invalid("They're still waiting, so let them in first.")
  }

  give_role(staff, edit db, edit tx, id, role)
}

pub fn give_role(staff: Staff, edit db: State, edit tx: Tx, id: Text, role: Role) {
  // An instructor could admit their own work, or take out its rivals.
  claim if succeeds and role is :instructor {
    (every registration_id: Text { db.registrations.row(registration_id)?.owner != id })
      and every number: Int {
        if db.ladder.has(number) { not db.is_work_of(number, id) }
      }
  }

  if role is :instructor { check_has_no_work(db, access.actor(tx), id) }
  members.set_role(edit tx, id, role.rank(), members.as_staff(staff), database)
  if role is not :instructor { withdraw_all_from(staff, edit db, edit tx, id) }
  if role is not :student { db.bench.set_here(id, false) }
}
