// Calls, as the server makes them. The numbered cases are those of the ticket that asked for them.
import tasks
import server/scenarios { TestClient }
import ./access { Duty }
import ./calling
import ./desk
import ./helpers { enter, instructor, invited, names_here, ranked_titles, titled, waiting_for }
import ./main { play }
import ./people
import ./voting
import ./contest

with scenarios

// These two are for the tests that break a rule on purpose.
pub fn force_call(edit bench: Bench, key: (Int, Text), deadline: Moment? = Moment.epoch() + 1m) {
  bench.calls.put(key, Call { deadline })
}

pub fn force_end(edit bench: Bench, key: (Int, Text)) { bench.calls.remove(key) }

pub data Lesson { teacher: TestClient, students: Map<Text, (TestClient, Text)> }

pub const spiral = 1
pub const vase = 2

// Ann's Vase is being compared with Bo's Spiral. Calling is off, and everyone is away.
pub fn lesson_with(others: [Str] = ["cy", "di", "ed", "flo", "gus"]) -> Lesson {
  var lesson = Lesson { teacher: instructor(), students: Map() }
  for name in ["ann", "bo"] { lesson.students[name] = invited(name) }
  for name in others { lesson.students[name] = invited(name) }
  _ = enter(lesson.teacher, lesson.student("bo"), "Spiral")
  _ = enter(lesson.teacher, lesson.student("ann"), "Vase")
  lesson
}

// The same with calling on, after these students have come in this order.
pub fn lesson_after(arrivals: [Str]) -> Lesson {
  lesson = lesson_with()
  lesson.set_calling(true)
  lesson.mark_here(arrivals)
  lesson
}

pub fn Lesson.student(self, name: Str) -> TestClient { @students.get(name)?.0 else panic("who?") }
pub fn Lesson.id(self, name: Str) -> Text { @students.get(name)?.1 else panic("who?") }

pub fn Lesson.set_calling(self, is_on: Bool) { @teacher.send(Server.desk.set_calling(is_on)) }

pub fn Lesson.mark_here(self, names: [Str], is_here: Bool = true) {
  for name in names { @teacher.send(Server.people.set_here(@id(name), is_here)) }
}

pub fn Lesson.vote(self, name: Str, stronger: Int = vase) {
  @student(name).send(Server.voting.vote(1, stronger))
}

pub fn Lesson.pass(self, name: Str) { @student(name).send(Server.calling.pass(1)) }

pub fn Lesson.mark_self(self, name: Str, is_here: Bool) {
  @student(name).send(Server.calling.set_here(is_here))
}

pub fn Lesson.duty(self, name: Str) -> Duty { @student(name).send(Server.calling.duty()) }

pub fn Lesson.called(self) -> List<Text> {
  :called(open, _) = @teacher.send(Server.desk.judges()) else return []
  open.map(it => it.name).sorted()
}

pub fn Lesson.needed(self) -> Int? {
  :called(_, needed) = @teacher.send(Server.desk.judges()) else return none
  needed
}

test "too few are free, so the rest are called as they come, and nobody else may vote" {
  play(() => {
    lesson = lesson_after(["ann", "bo", "cy", "di"])
    expect lesson.called() == ["cy", "di"] and lesson.needed() == 1
    lesson.mark_here(["ed", "flo"])
    expect lesson.called() == ["cy", "di", "ed"] and lesson.needed() == 0
    expect lesson.vote("flo") fails e and e.message.contains("You aren't called")
    for name in ["cy", "di"] { lesson.vote(name) }
    expect lesson.called() == ["ed"] and lesson.needed() == 0
    lesson.vote("ed", spiral)
    expect ranked_titles(lesson.teacher) == ["Vase", "Spiral"]
  })
}

test "case 5: a judge who leaves the class is replaced, unless they've voted" {
  play(() => {
    lesson = lesson_after(["cy", "di", "ed", "flo", "gus"])
    teacher = lesson.teacher
    lesson.vote("cy")
    teacher.send(Server.people.set_disabled(lesson.id("cy"), true))
    expect lesson.called() == ["di", "ed"] and waiting_for(teacher).votes == 1
    teacher.send(Server.people.set_role(lesson.id("di"), :instructor))
    expect lesson.called() == ["ed", "flo"] or lesson.called() == ["ed", "gus"]
    teacher.send(Server.people.set_disabled(lesson.id("ed"), true))
    expect lesson.called() == ["flo", "gus"]
    teacher.send(Server.people.set_disabled(lesson.id("ed"), false))
    expect names_here(teacher) == ["flo", "gus"]

    teacher.send(Server.desk.take_out(vase))
    expect teacher.send(Server.desk.judges()) is :no_comparison
    expect lesson.vote("flo") fails e and e.message.contains("called off")
    expect lesson.pass("flo") fails e and e.message.contains("nothing to pass")
    expect lesson.duty("flo") is :here and lesson.duty("gus") is :here
  })
}

// Ann and Bo made all of twelve entries, and this many others are here before calling is on.
fn long_lesson(class_size: Int) -> Lesson {
  names = List.filled_by(class_size, i => "judge{i}")
  lesson = lesson_with(names.map(it => it[..]))
  for i in 3..=12 {
    title = titled("Illusion {i}")
    _ = enter(lesson.teacher, lesson.student(if i % 2 == 0 { "ann" } else { "bo" }), title)
  }

  for name in names { lesson.mark_here([name]) }
  lesson.set_calling(true)
  lesson
}

test "case 6: everyone judges as often as anyone else, even if they go away and come back" {
  set_time_limit(2m)
  (class_size, steps_out) = (each(9, 10), each(false, true))
  play(() => {
    lesson = long_lesson(class_size)
    var verdicts = 0
    while lesson.teacher.send(Server.contest.overview()).waiting is some(waiting) {
      for i, name in lesson.called() {
        lesson.student(name).send(Server.voting.vote(waiting.number, waiting.rival.number))
        if i == 0 and steps_out {
          for is_here in [false, true] { lesson.mark_self(name, is_here) }
        }
      }

      verdicts += 1
      judges = lesson.teacher.send(Server.people.list()).filter(it => it.is_here == true)
      fewest = 3 * verdicts / class_size
      expect judges.sum(it => it.votes else 0) == 3 * verdicts
      expect judges.all(it => it.votes == fewest or it.votes == fewest + 1)
    }

    expect verdicts == 25
  })
}

const first_panel = Panel {
  comparison: 1,
  makers: ("ann", "bo"),
  partners: (none, none),
  voters: [],
}

test "case 6: the first three who are called can be any three of the nine" {
  var panels = Set<List<(Int, Text)>>()
  for _ in 0..2000 {
    var bench = Bench { is_calling: true }
    for i in 0..9 { bench.set_here("{i}", true) }
    bench.update_calls(first_panel, false, Moment.epoch())
    _ = panels.add(bench.calls.all().keys())
  }

  expect panels.size == 84
}

test "a call uses the turn, even if it's ended by going away or by switching off" {
  play(() => {
    lesson = lesson_after(["cy", "di", "ed", "flo"])
    lesson.mark_here(["cy"], false)
    lesson.mark_here(["cy", "gus"])
    lesson.mark_here(["di"], false)
    expect lesson.called() == ["ed", "flo", "gus"]
  })

  play(() => {
    lesson = lesson_with(["cy", "di", "ed", "flo", "gus", "hal"])
    lesson.set_calling(true)
    lesson.mark_here(["cy", "di", "ed", "flo", "gus", "hal"])
    for is_on in [false, true] { lesson.set_calling(is_on) }
    expect lesson.called() == ["flo", "gus", "hal"]
  })
}

test "the whole class votes at once, and just the three who are called are counted" {
  play(() => {
    names: [Str] = ["cy", "di", "ed", "flo", "gus"]
    lesson = lesson_after(names)
    voting = names.map(name => lesson.student(name).new_call(Server.voting.vote(1, vase)))
    simulate(only: [], () => {
      expect tasks.map_index(5, i => voting[i].send().status()) == [200, 200, 200, 400, 400]
      expect ranked_titles(lesson.teacher) == ["Vase", "Spiral"]
    })
  })
}

test "an overdue call lapses with whatever change comes first, even one that would have ended it" {
  var bench = Bench { is_calling: true }
  for id in ["cy", "di"] { bench.set_here(id, true) }
  bench.update_calls(first_panel, false, Moment.epoch())
  bench.set_here("di", false)
  bench.set_calling(each(true, false))
  bench.update_calls(first_panel, each(true, false), Moment.epoch() + 2m)
  expect bench.calls.size() == 0
  expect bench.attendance.get("cy") == :ran_out and bench.attendance.get("di") is none
}
