// The rules about calling judges. They read the bench's tables and call none of its methods, since
// a mistake there would then be here too.
part of state

fn check_calling(before: State, after: State, edit tx: saved_state.Tx) {
  (attendance, calls) = (after.bench.attendance, after.bench.calls)

  switched = after.bench.is_calling == before.bench.is_calling or is_by_instructor(tx)
  kept_switched = tx.keeps_rule("only an instructor turns calling on or off", switched)
  proved require kept_switched

  // ## Calls

  was_called = after.ballots.all_changes(before.ballots, (key, _, _) => {
    not before.bench.is_calling or before.has_live_call(key, tx.now)
  })

  kept_was_called = tx.keeps_rule("while calling is on, only a called student votes", was_called)
  proved require kept_was_called

  own_pass = after.bench.passes.all_changes(before.bench.passes, (key, _, now) => {
    now is not none and key.1 == tx.user_id and before.has_live_call(key, tx.now)
  })

  kept_own_pass = tx.keeps_rule("only a called student passes, and for good", own_pass)
  proved require kept_own_pass

  fit = after.has_only_fit_calls()
  kept_fit = tx.keeps_rule("a call is only to a student who could judge", fit)
  proved require kept_fit

  tx.guard_rule("votes and open calls never exceed three", after.has_no_spare_judge())

  prompt = after.is_paused or not after.overlooks_a_free_student()
  kept_prompt = tx.keeps_rule("no comparison is short of a judge while one is free", prompt)
  proved require kept_prompt

  has_cause = calls.all_changes(before.bench.calls, ((number, id), _, now) => {
    now is not none or not after.could_judge(number, id)
  })

  tx.guard_rule("a call stays open while its student could judge", has_cause)

  timed = calls.all_changes(before.bench.calls, (_, was, now) => {
    call = now else return true
    if after.is_paused { return was is not none and call.deadline is none }
    was?.deadline is none and call.deadline == tx.now + 2m
  })

  tx.guard_rule("a call gets two minutes, from its start or a pause's end", timed)

  stopped = after.has_clocks_in_step()
  kept_stopped = tx.keeps_rule("a call's clock stops for a pause, and only then", stopped)
  proved require kept_stopped

  // ## Who's here

  own_mark = attendance.all_changes(before.bench.attendance, (id, _, now) => {
    if now == :ran_out {
      before.has_overdue_call(id, tx.now)
    } else {
      id == tx.user_id or is_by_instructor(tx)
    }
  })

  tx.guard_rule("only an instructor or a lapse marks someone else", own_mark)

  // Someone can be removed by a change that touches no table, so this reads every row.
  in_class = attendance.all().keys().all(id => is_active_student(tx, id))

  tx.guard_rule("only an active student is here", in_class)
}

// Whether they're free for this comparison, apart from any open call that they have.
fn State.could_judge(self, number: Int, id: Str) -> Bool {
  @bench.is_calling
    and @ladder.comparison() is some(waiting)
    and waiting.number == number
    and @bench.attendance.get(id) == :here
    and @is_by_someone_else(waiting.newcomer, id)
    and @is_by_someone_else(waiting.rival, id)
    and not @ballots.has((number, id))
    and not @bench.passes.has((number, id))
}

fn State.has_only_fit_calls(self) -> Bool {
  claim result == every key: (Int, Text) {
    if @bench.calls.has(key) { @could_judge(key.0, key.1) }
  }

  @bench.calls.all().keys().all(key => @could_judge(key.0, key.1))
}

fn State.has_clocks_in_step(self) -> Bool {
  claim result == every key: (Int, Text) {
    if @bench.calls.row(key) is some(call) { (call.deadline is none) == @is_paused }
  }

  @bench.calls.all().keys().all(key => (@bench.calls.get(key)?.deadline is none) == @is_paused)
}

fn State.has_live_call(self, key: (Int, Text), now: Moment) -> Bool {
  @bench.calls.get(key) is some(call) and not (call.deadline is some(at) and at <= now)
}

fn State.has_overdue_call(self, id: Str, now: Moment) -> Bool {
  @bench.calls.all().keys().any(key => key.1 == id and not @has_live_call(key, now))
}

fn State.seats_taken(self, number: Int) -> Int {
  @ballots.count_under(number) + @bench.calls.count_under(number)
}

fn State.has_no_spare_judge(self) -> Bool {
  waiting = @ladder.comparison() else return true
  @seats_taken(waiting.number) <= 3
}

fn State.overlooks_a_free_student(self) -> Bool {
  claim result
    == (@ladder.comparison() is some(waiting)
      and @seats_taken(waiting.number) < 3
      and any id: Text {
        @could_judge(waiting.number, id) and not @bench.calls.has((waiting.number, id))
      })

  number = @ladder.comparison()?.number else return false
  @seats_taken(number) < 3 and @bench.attendance.all().keys().any(id => {
    @could_judge(number, id) and not @bench.calls.has((number, id))
  })
}
