// The rules about calling judges, which `State.rules` applies to every change. They read the
// bench's tables and call none of its methods, since a mistake there would then be here too.
part of state

fn check_calling(before: State, after: State, edit tx: saved_state.Tx) {
  attendance = after.bench.attendance
  is_instructor = tx.role >= Role.instructor.rank()

  // ## Who's here

  own_mark = attendance.all_changes(before.bench.attendance, (id, _, _) => {
    id == tx.user_id or is_instructor
  })

  kept_own_mark = tx.keeps_rule("only an instructor marks someone else here or away", own_mark)
  proved require kept_own_mark

  // Someone can be removed by a change that touches no table, so this reads every row.
  in_class = attendance.all().keys().all(id => {
    tx.members.get(id) is some(person)
      and Role.student.rank() <= person.role < Role.instructor.rank()
      and not person.disabled
      and not person.invited
  })

  tx.guard_rule("only an active student is here", in_class)
}
