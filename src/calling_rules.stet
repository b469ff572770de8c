// The rules about calling judges, which `State.rules` applies to every change. They read the
// bench's tables and call none of its methods, since a mistake there would then be here too.
part of state

fn check_calling(before: State, after: State, edit tx: saved_state.Tx) {
  (attendance, calls) = (after.bench.attendance, after.bench.calls)
  is_instructor = tx.role >= Role.instructor.rank()

  switched = after.bench.is_calling == before.bench.is_calling or is_instructor
  kept_switched = tx.keeps_rule("only an instructor turns calling on or off", switched)
  proved require kept_switched

  // ## Calls

  was_called = after.ballots.all_changes(before.ballots, (key, _, _) => {
    not before.bench.is_calling or before.bench.calls.has(key)
  })

  kept_was_called = tx.keeps_rule("while calling is on, only a called student votes", was_called)
  proved require kept_was_called

  fit = calls.all().keys().all(((number, id)) => after.could_judge(number, id))
  kept_fit = tx.keeps_rule("a call is only to a student who could judge", fit)
  proved require kept_fit

  tx.guard_rule("votes and open calls never exceed three", after.has_no_spare_judge())

  prompt = after.is_paused or not after.overlooks_a_free_student()
  kept_prompt = tx.keeps_rule("no comparison is short of a judge while one is free", prompt)
  proved require kept_prompt

  // ## Who's here

  own_mark = attendance.all_changes(before.bench.attendance, (id, _, _) => {
    id == tx.user_id or is_instructor
  })

  kept_own_mark = tx.keeps_rule("only an instructor marks someone else here or away", own_mark)
  proved require kept_own_mark

  // Someone can be removed by a change that touches no table, so this reads every row.
  in_class = attendance.all().keys().all(id => {
    tx.members.get(id) is some(person)
      and Role.student.rank() <= person.role < Role.instructor.rank()
      and not person.disabled
      and not person.invited
  })

  tx.guard_rule("only an active student is here", in_class)
}

// Whether they're free for this comparison, apart from any open call that they have.
fn State.could_judge(self, number: Int, id: Str) -> Bool {
  @bench.is_calling
    and @ladder.comparison() is some(waiting)
    and waiting.number == number
    and @bench.attendance.get(id) == :here
    and @is_by_someone_else(waiting.newcomer, id)
    and @is_by_someone_else(waiting.rival, id)
    and not @ballots.has((number, id))
}

fn State.seats_taken(self, number: Int) -> Int {
  @ballots.count_under(number) + @bench.calls.count_under(number)
}

fn State.has_no_spare_judge(self) -> Bool {
  waiting = @ladder.comparison() else return true
  @seats_taken(waiting.number) <= 3
}

fn State.overlooks_a_free_student(self) -> Bool {
  number = @ladder.comparison()?.number else return false
  @seats_taken(number) < 3 and @bench.attendance.all().keys().any(id => {
    @could_judge(number, id) and not @bench.calls.has((number, id))
  })
}
