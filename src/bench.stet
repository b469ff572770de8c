// The students who can be called to judge, and whose turn it is. A student is known here only by
// their user id.
import server/store
import ../share/panel { panel_size }

const time_to_answer = 2m

// `ran_out` is away, because a call lapsed.
pub type Attendance = here | ran_out

// A call has no deadline during a pause.
pub data Call { deadline: Moment? }

pub fn Call.is_overdue(self, now: Moment) -> Bool { @deadline is some(at) and at <= now }

pub data CallIndexes { lapses: store.Due }

pub CallIndexes is store.Indexes<(Int, Text), Call> {
  fn add_keys(edit self, _key: (Int, Text), call: Call) { @lapses.add(call.deadline) }
}

// The comparison that's waiting, and who has a part in it already.
pub data Panel {
  comparison: Int,
  makers: (Text, Text),
  partners: (Text?, Text?),
  voters: List<Text>,
}

pub type Bench {
  // While this is false, any student may vote.
  pub readonly is_calling: Bool = false,

  // By user id. Someone who has no row is away.
  pub readonly attendance: store.Table<Text, Attendance> = store.Table(),

  // Those who have had their turn in this round.
  pub readonly turns: store.Table<Text, ()> = store.Table(),

  // The open calls, by comparison number and student.
  pub readonly calls: store.Table<(Int, Text), Call, store.InMemory, CallIndexes> = store.Table(),

  // By comparison number and student.
  pub readonly passes: store.Table<(Int, Text), ()> = store.Table(),
}

pub Bench is store.Tables

pub fn Bench.new() -> Bench { Bench {} }

pub fn Bench.set_calling(edit self, is_calling: Bool) { @is_calling = is_calling }

pub fn Bench.is_here(self, id: Str) -> Bool { @attendance.get(id) == :here }

pub fn Bench.set_here(edit self, id: Str, is_here: Bool) {
  if is_here { @attendance.put(id, :here) } else { @attendance.remove(id) }
}

pub fn Bench.mark_everyone_away(edit self) {
  for id in @attendance.all().keys() { @attendance.remove(id) }
}

pub fn Bench.pass(edit self, number: Int, id: Str) { @passes.put((number, id), ()) }

// A vote ends its call.
pub fn Bench.end_call(edit self, number: Int, id: Str) { @calls.remove((number, id)) }

// Ends the calls that no longer stand, and makes those that are needed. This runs at the end of
// every change, so no mutation has to remember to.
pub fn Bench.update_calls(edit self, waiting: Panel?, is_paused: Bool, now: Moment) {
  claim @is_calling == old @is_calling and identical(@passes, old @passes)
  claim every key: (Int, Text) {
    if @calls.row(key) is some(call) {
      @stands(key, waiting) and (call.deadline is none) == is_paused
    }
  }

  claim if @is_calling and not is_paused and waiting is some(panel) {
    @seats_taken(panel) >= 3 or every id: Text { not @is_free(panel, id) }
  }

  // A new call is only made to an empty seat.
  claim if waiting is some(panel) {
    @seats_taken(panel) <= 3
      or (@seats_taken(panel) <= (old self).seats_taken(panel) and every key: (Int, Text) {
        if @calls.has(key) { (old @calls).has(key) }
      })
  }

  @lapse_overdue_calls(now)
  @review_calls(waiting, is_paused, now)
  if @is_calling and not is_paused and waiting is some(panel) { @fill(panel, now) }
}

fn Bench.lapse_overdue_calls(edit self, now: Moment) {
  claim @has_only_lapsed(old self, now)
  claim every key: (Int, Text) { @calls.row(key)?.is_overdue(now) != true }

  keys = @calls.all().keys()
  for done, key in keys {
    invariant @has_only_lapsed(old self, now)
    invariant every i in 0..done { @calls.row(keys[i])?.is_overdue(now) != true }

    @lapse_if_overdue(key, now)
  }
}

pub fn Bench.lapse_if_overdue(edit self, key: (Int, Text), now: Moment) {
  if @calls.get(key) is some(call) and call.is_overdue(now) {
    @calls.remove(key)
    if @is_here(key.1) { @attendance.put(key.1, :ran_out) }
  }
}

// Whether all that has happened since `earlier` is that overdue calls have lapsed.
spec fn Bench.has_only_lapsed(self, earlier: Bench, now: Moment) -> Bool {
  identical(self, Bench { ..earlier, calls: @calls, attendance: @attendance })
    and (every number: Int {
      @calls.count_in(:under(number)) <= earlier.calls.count_in(:under(number))
    })
    and (every key: (Int, Text) {
      @calls.row(key) == earlier.calls.row(key)
        or (@calls.row(key) is none
          and earlier.calls.row(key)?.is_overdue(now) == true
          and not @is_here(key.1))
    })
    and every id: Text {
      @attendance.row(id) == earlier.attendance.row(id)
        or (@attendance.row(id) == :ran_out
          and any number: Int { earlier.calls.row((number, id))?.is_overdue(now) == true })
    }
}

// Ends each call that no longer stands. For the rest, a pause stops the clock, and resuming starts
// it afresh.
fn Bench.review_calls(edit self, waiting: Panel?, is_paused: Bool, now: Moment) {
  claim @has_no_more_calls(old self)
  claim every key: (Int, Text) {
    @calls.row(key) == (old self).reviewed(key, waiting, is_paused, now)
  }

  keys = @calls.all().keys()
  for done, key in keys {
    invariant @has_no_more_calls(old self)
    invariant every other: (Int, Text) {
      @calls.row(other)
        == if keys[..done].has(other) {
          (old self).reviewed(other, waiting, is_paused, now)
        } else {
          (old self).calls.row(other)
        }
    }

    if not @stands(key, waiting) {
      @calls.remove(key)
    } else if @calls.get(key) is some(call) and (call.deadline is none) != is_paused {
      @calls.put(key, Call { deadline: if is_paused { none } else { now + time_to_answer } })
    }
  }
}

spec fn Bench.has_no_more_calls(self, earlier: Bench) -> Bool {
  identical(self, Bench { ..earlier, calls: @calls }) and every number: Int {
    @calls.count_in(:under(number)) <= earlier.calls.count_in(:under(number))
  }
}

spec fn Bench.reviewed(
  self,
  key: (Int, Text),
  waiting: Panel?,
  is_paused: Bool,
  now: Moment,
) -> Call? {
  call = try @calls.row(key)
  if not @stands(key, waiting) { return none }
  Call { deadline: if is_paused { none } else { call.deadline else now + time_to_answer } }
}

// Whether a call with this key may stay open.
pub fn Bench.stands(self, key: (Int, Text), waiting: Panel?) -> Bool {
  @is_calling and waiting is some(panel) and panel.comparison == key.0 and @may_judge(panel, key.1)
}

fn Bench.may_judge(self, panel: Panel, id: Str) -> Bool {
  @is_here(id)
    and id != panel.makers.0
    and id != panel.makers.1
    and panel.partners.0 != id
    and panel.partners.1 != id
    and not panel.voters.has(id)
    and not @passes.has((panel.comparison, id))
}

pub fn Bench.is_free(self, panel: Panel, id: Str) -> Bool {
  @may_judge(panel, id) and not @calls.has((panel.comparison, id))
}

pub fn Bench.seats_taken(self, panel: Panel) -> Int {
  panel.voters.size + @calls.count_under(panel.comparison)
}

fn Bench.fill(edit self, panel: Panel, now: Moment) {
  claim @has_only_called(old self, panel, now)
  claim @seats_taken(panel) >= 3 or every id: Text { not @is_free(panel, id) }

  while @seats_taken(panel) < panel_size {
    invariant @has_only_called(old self, panel, now)

    id = @draw(panel) else return
    @calls.insert((panel.comparison, id), Call { deadline: now + time_to_answer })
  }
}

// Whether all that has happened since `earlier` is that free students were called to empty seats.
spec fn Bench.has_only_called(self, earlier: Bench, panel: Panel, now: Moment) -> Bool {
  identical(self, Bench { ..earlier, calls: @calls, turns: @turns })
    and (identical(self, earlier) or @seats_taken(panel) <= 3)
    and every key: (Int, Text) {
      @calls.row(key) == earlier.calls.row(key)
        or (key.0 == panel.comparison
          and earlier.is_free(panel, key.1)
          and @calls.row(key) == Call { deadline: now + time_to_answer })
    }
}

// Chooses one of the free students, which uses their turn. Returns none if nobody is free.
fn Bench.draw(edit self, panel: Panel) -> Text? {
  claim match result {
    some(id) => (old self).is_free(panel, id)
    none => identical(self, old self) and every id: Text { not @is_free(panel, id) }
  }

  claim identical(self, Bench { ..old self, turns: @turns })

  // Nobody gets a second turn while a free classmate is waiting for their first.
  spec is_new_round = every id: Text {
    if (old self).is_free(panel, id) { (old @turns).has(id) }
  }

  claim if result is some(chosen) {
    (is_new_round or not (old @turns).has(chosen)) and every id: Text {
      @turns.has(id) == (id == chosen or (not is_new_round and (old @turns).has(id)))
    }
  }

  free = @attendance.all().keys().filter(id => @is_free(panel, id))
  if free.is_empty() { return none }
  if free.all(id => @turns.has(id)) { @turns.clear() }
  due = free.filter(id => not @turns.has(id))
  drawn = due[Random.below(due.size)]
  @turns.put(drawn, ())
  drawn
}
