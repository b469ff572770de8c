// Calls, as the server makes them.
import tasks
import server/scenarios { TestClient }
import ./classroom { Class, class_at_first_comparison, class_with_calling_on, spiral, vase }
import ./contest
import ./desk
import ./helpers { names_here, ranked_titles, titled, waiting_for }
import ./main { play }
import ./people
import ./voting

with scenarios

// These two are for the tests that break a rule on purpose.
pub fn force_call(edit bench: Bench, key: (Int, Text), deadline: Moment? = Moment.epoch() + 1m) {
  bench.calls.put(key, Call { deadline })
}

pub fn force_end(edit bench: Bench, key: (Int, Text)) { bench.calls.remove(key) }

test "when too few are free, the rest are called as they come, and nobody else may vote" {
  play(() => {
    class = class_with_calling_on(["Ann", "Bo", "Cy", "Di"])
    expect class.called() == ["Cy", "Di"] and class.needed() == 1
    class.mark_here(["Ed", "Flo"])
    expect class.called() == ["Cy", "Di", "Ed"] and class.needed() == 0
    expect class.vote("Flo", spiral) fails e and e.message.contains("You aren't called")
    for name in ["Cy", "Di"] { class.vote(name, spiral) }
    expect class.called() == ["Ed"] and class.needed() == 0
    class.vote("Ed", vase)
    expect ranked_titles(class.teacher) == ["Spiral", "Vase"]
  })
}

test "a judge who leaves the class is replaced, unless they've voted" {
  play(() => {
    class = class_with_calling_on(["Cy", "Di", "Ed", "Flo", "Gus"])
    teacher = class.teacher
    class.vote("Cy", spiral)
    class.set_disabled("Cy", true)
    expect class.called() == ["Di", "Ed"] and waiting_for(teacher).votes == 1
    class.promote("Di")
    expect class.called() == ["Ed", "Flo"] or class.called() == ["Ed", "Gus"]
    class.set_disabled("Ed", true)
    expect class.called() == ["Flo", "Gus"]
    class.set_disabled("Ed", false)
    expect names_here(teacher) == ["Flo", "Gus"]

    teacher.send(Server.desk.take_out(spiral))
    expect teacher.send(Server.desk.judges()) is :no_comparison
    expect class.vote("Flo", spiral) fails e and e.message.contains("called off")
    expect class.pass("Flo") fails e and e.message.contains("nothing to pass")
    expect class.duty("Flo") is :here and class.duty("Gus") is :here
  })
}

// Ann and Bo made all of twelve entries, and this many others are here before calling is on.
fn class_with_twelve_entries(judge_count: Int) -> Class {
  names = List.filled_by(judge_count, i => "judge{i}")
  class = class_at_first_comparison(names.map(it => it[..]))
  for i in 3..=12 {
    title = titled("Illusion {i}")
    _ = class.enter(if i % 2 == 0 { "Ann" } else { "Bo" }, title)
  }

  for name in names { class.mark_here([name]) }
  class.set_calling(true)
  class
}

test "everyone judges as often as anyone else, even if they go away and come back" {
  set_time_limit(2m)
  (judge_count, steps_out) = (each(9, 10), each(false, true))
  play(() => {
    class = class_with_twelve_entries(judge_count)
    var verdicts = 0
    while class.teacher.send(Server.contest.overview()).waiting is some(waiting) {
      for i, name in class.called() {
        class.vote(name, waiting.rival.number, comparison: waiting.number)
        if i == 0 and steps_out {
          for is_here in [false, true] { class.mark_self(name, is_here) }
        }
      }

      verdicts += 1
      judges = class.teacher.send(Server.people.list()).filter(it => it.is_here == true)
      fewest = 3 * verdicts / judge_count
      expect judges.sum(it => it.votes else 0) == 3 * verdicts
      expect judges.all(it => it.votes == fewest or it.votes == fewest + 1)
    }

    expect verdicts == 25
  })
}

test "a call uses the turn, even if it's ended by going away or by switching off" {
  play(() => {
    class = class_with_calling_on(["Cy", "Di", "Ed", "Flo"])
    class.mark_here(["Cy"], false)
    class.mark_here(["Cy", "Gus"])
    class.mark_here(["Di"], false)
    expect class.called() == ["Ed", "Flo", "Gus"]
  })

  play(() => {
    class = class_at_first_comparison(["Cy", "Di", "Ed", "Flo", "Gus", "Hal"])
    class.set_calling(true)
    class.mark_here(["Cy", "Di", "Ed", "Flo", "Gus", "Hal"])
    for is_on in [false, true] { class.set_calling(is_on) }
    expect class.called() == ["Flo", "Gus", "Hal"]
  })
}

test "the whole class votes at once, and just the three who are called are counted" {
  play(() => {
    names: [Str] = ["Cy", "Di", "Ed", "Flo", "Gus"]
    class = class_with_calling_on(names)
    voting = names.map(name => class.student(name).new_call(Server.voting.vote(1, spiral)))
    simulate(only: [], () => {
      expect tasks.map_index(5, i => voting[i].send().status()) == [200, 200, 200, 400, 400]
      expect ranked_titles(class.teacher) == ["Spiral", "Vase"]
    })
  })
}

// ## The bench alone, with no server

const first_panel = Panel {
  comparison: 1,
  makers: ("ann", "bo"),
  partners: (none, none),
  voters: [],
}

test "with nine students here, the first three who are called can be any three" {
  var panels = Set<List<(Int, Text)>>()
  for _ in 0..2000 {
    var bench = Bench { is_calling: true }
    for i in 0..9 { bench.set_here("{i}", true) }
    bench.update_calls(first_panel, false, Moment.epoch())
    _ = panels.add(bench.calls.all().keys())
  }

  expect panels.size == 84
}

test "an overdue call lapses with whatever change comes first, even one that would have ended it" {
  var bench = Bench { is_calling: true }
  for id in ["cy", "di"] { bench.set_here(id, true) }
  bench.update_calls(first_panel, false, Moment.epoch())
  bench.set_here("di", false)
  bench.set_calling(each(true, false))
  bench.update_calls(first_panel, each(true, false), Moment.epoch() + 2m)
  expect bench.calls.size() == 0
  expect bench.attendance.get("cy") == :ran_out and bench.attendance.get("di") is none
}
