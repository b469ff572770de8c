// The students who can be called to judge, and whose turn it is. A student is known here only by
// their user id.
import server/store
import ../share/panel { panel_size }

const time_to_answer = 2m

// `ran_out` is away, because a call lapsed.
pub type Attendance = here | ran_out

// A call has no deadline during a pause.
pub data Call { deadline: Moment? }

pub fn Call.is_overdue(self, now: Moment) -> Bool { @deadline is some(at) and at <= now }

pub data CallIndexes { lapses: store.Due }

pub CallIndexes is store.Indexes<(Int, Text), Call> {
  fn add_keys(edit self, _key: (Int, Text), call: Call) { @lapses.add(call.deadline) }
}

// The comparison that's waiting, and who has a part in it already.
pub data Panel { comparison: Int, makers: (Text, Text), voters: List<Text> }

pub type Bench {
  // While this is false, any student may vote.
  pub readonly is_calling: Bool = false,

  // By user id. Someone who has no row is away.
  pub readonly attendance: store.Table<Text, Attendance> = store.Table(),

  // Those who have had their turn in this round.
  pub readonly turns: store.Table<Text, ()> = store.Table(),

  // The open calls, by comparison number and student.
  pub readonly calls: store.Table<(Int, Text), Call, store.InMemory, CallIndexes> = store.Table(),

  // By comparison number and student.
  pub readonly passes: store.Table<(Int, Text), ()> = store.Table(),
}

pub Bench is store.Tables

pub fn Bench.new() -> Bench { Bench {} }

pub fn Bench.set_calling(edit self, is_calling: Bool) { @is_calling = is_calling }

pub fn Bench.is_here(self, id: Str) -> Bool { @attendance.get(id) == :here }

pub fn Bench.set_here(edit self, id: Str, is_here: Bool) {
  if is_here { @attendance.put(id, :here) } else { @attendance.remove(id) }
}

pub fn Bench.mark_everyone_away(edit self) {
  for id in @attendance.all().keys() { @attendance.remove(id) }
}

pub fn Bench.pass(edit self, number: Int, id: Str) { @passes.put((number, id), ()) }

// Ends the calls that no longer stand, and makes those that are needed. This runs at the end of
// every change, so no mutation has to remember to.
pub fn Bench.update_calls(edit self, waiting: Panel?, is_paused: Bool, now: Moment) {
  for key in @calls.all().keys() {
    @lapse_if_overdue(key, now)
    (number, id) = key
    stands = @is_calling
      and waiting is some(panel)
      and panel.comparison == number
      and @may_judge(panel, id)
    if stands { @set_clock(key, is_paused, now) } else { @calls.remove(key) }
  }

  if @is_calling and not is_paused and waiting is some(panel) { @fill(panel, now) }
}

pub fn Bench.lapse_if_overdue(edit self, key: (Int, Text), now: Moment) {
  if @calls.get(key) is some(call) and call.is_overdue(now) {
    @calls.remove(key)
    if @is_here(key.1) { @attendance.put(key.1, :ran_out) }
  }
}

// A pause stops a call's clock, and resuming starts it afresh.
fn Bench.set_clock(edit self, key: (Int, Text), is_paused: Bool, now: Moment) {
  if @calls.get(key) is some(call) and (call.deadline is none) != is_paused {
    @calls.put(key, Call { deadline: if is_paused { none } else { now + time_to_answer } })
  }
}

fn Bench.may_judge(self, panel: Panel, id: Str) -> Bool {
  @is_here(id)
    and id != panel.makers.0
    and id != panel.makers.1
    and not panel.voters.has(id)
    and not @passes.has((panel.comparison, id))
}

fn Bench.fill(edit self, panel: Panel, now: Moment) {
  while panel.voters.size + @calls.count_under(panel.comparison) < panel_size {
    free = @attendance.all().keys().filter(id => {
      @may_judge(panel, id) and not @calls.has((panel.comparison, id))
    })

    if free.is_empty() { return }
    id = @draw(free)
    @calls.insert((panel.comparison, id), Call { deadline: now + time_to_answer })
  }
}

// Chooses one of the free students, which uses their turn.
fn Bench.draw(edit self, free: [Text]) -> Text {
  require not free.is_empty()

  if free.all(id => @turns.has(id)) { @turns.clear() }
  due = free.filter(id => not @turns.has(id))
  drawn = due[Random.below(due.size)]
  @turns.put(drawn, ())
  drawn
}
