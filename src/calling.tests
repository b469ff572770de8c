// A student's side of the calls. The numbered cases are those of the ticket that asked for them.
import tasks
import server/scenarios { kill, move_clock, start, stored_rows, wait }
import ./bench { Lesson, lesson_after, lesson_with, spiral, vase }
import ./main { play }
import ./people { names_here }
import ./voting { ranked_titles, waiting_for }
import ./desk

with scenarios

test "case 2: someone who passes stays here, and isn't called to that comparison again" {
  play(() => {
    lesson = lesson_after(["cy", "di", "ed", "flo"])
    lesson.pass("cy")
    expect lesson.called() == ["di", "ed", "flo"] and lesson.duty("cy") is :here
    expect lesson.vote("cy") fails e and e.message.contains("You passed on this comparison")
    lesson.pass("di")
    expect lesson.needed() == 1
    for is_here in [false, true] { lesson.mark_self("cy", is_here) }
    expect lesson.called() == ["ed", "flo"] and lesson.needed() == 1

    lesson.vote("ed", spiral)
    lesson.set_calling(false)
    expect lesson.duty("flo") is :off and lesson.pass("flo") fails _
    for name in ["cy", "gus"] { lesson.vote(name) }
    expect ranked_titles(lesson.teacher) == ["Vase", "Spiral"]
  })
}

test "a pass is refused unless it names the comparison that the student is called to" {
  play(() => {
    lesson = lesson_after(["ann", "cy", "di", "ed", "flo"])
    lesson.vote("di")
    for name in ["ann", "di", "flo", "gus"] {
      expect lesson.pass(name) fails e and e.message.contains("nothing to pass")
    }

    for number in [0, 2] {
      expect lesson.student("cy").send(Server.calling.pass(number)) fails e and e.kind is :invalid
    }

    expect lesson.called() == ["cy", "ed"]
  })
}

test "a pass outlasts the switch, but not its comparison" {
  play(() => {
    lesson = lesson_after(["cy"])
    _ = desk.enter(lesson.teacher, lesson.student("ann"), "Grid")
    lesson.pass("cy")
    for is_on in [false, true] { lesson.set_calling(is_on) }
    expect lesson.called().is_empty()
    lesson.teacher.send(Server.desk.take_out(vase))
    expect lesson.called() == ["cy"]
  })
}

test "only a student marks themselves, and only while calling is on" {
  play(() => {
    lesson = lesson_with(["cy"])
    expect lesson.mark_self("cy", true) fails e and e.message.contains("isn't calling judges")
    lesson.set_calling(true)
    expect lesson.teacher.send(Server.calling.set_here(true)) fails e and e.kind is :forbidden
    expect lesson.duty("cy") is :away
    expect lesson.vote("cy") fails e and e.message.contains("You're marked away")
    lesson.mark_self("cy", true)
    expect lesson.called() == ["cy"]
  })
}

test "someone who marks themselves here just as they're promoted or disabled ends up away" {
  // A slow request is let in as a student's, and only saved after the instructor's.
  (upload_time, is_promoted) = (each(0s, 1s), each(true, false))
  play(() => {
    lesson = lesson_after([])
    removing = if is_promoted {
      Server.people.set_role(lesson.id("cy"), :instructor)
    } else {
      Server.people.set_disabled(lesson.id("cy"), true)
    }

    racing = [
      lesson.student("cy").with_slow_body(upload_time).new_call(Server.calling.set_here(true)),
      lesson.teacher.new_call(removing),
    ]

    simulate(only: [], () => {
      statuses = tasks.map_index(2, i => racing[i].send().status())
      expect statuses == [200, 200] or statuses == [if is_promoted { 403 } else { 401 }, 200]
      expect names_here(lesson.teacher).is_empty() and lesson.needed() == 3
    })
  })
}

test "of a judge's vote and their pass at the same time, exactly one is taken" {
  play(() => {
    lesson = lesson_after(["cy", "di", "ed", "flo"])
    cy = lesson.student("cy")
    racing = [cy.new_call(Server.voting.vote(1, vase)), cy.new_call(Server.calling.pass(1))]
    simulate(only: [], () => {
      statuses = tasks.map_index(2, i => racing[i].send().status())
      if waiting_for(cy).votes == 1 {
        expect statuses == [200, 400] and lesson.called() == ["di", "ed"]
      } else {
        expect statuses == [400, 200] and lesson.called() == ["di", "ed", "flo"]
      }
    })
  })
}

// ## Time

fn seconds_left(lesson: Lesson, name: Str) -> Int? {
  :called(some(deadline)) = lesson.duty(name) else return none
  (deadline - lesson.teacher.send(Server.calling.server_time())).ms().ceil_div(1000)
}

test "case 3: a call lapses after two minutes with no screen open, even across a restart" {
  restarts = each(false, true)
  play(() => {
    lesson = lesson_after(["cy", "di", "ed", "flo"])
    for name in ["cy", "di"] { lesson.vote(name) }
    wait(1m)
    if restarts {
      kill()
      start([])
    }

    wait(55s)
    expect seconds_left(lesson, "ed") == 5

    // This reads the disk, since a request might be what set off the lapse.
    wait(10s)
    expect stored_rows().count(row => row.value.contains("ran_out")) == 1
    expect names_here(lesson.teacher) == ["cy", "di", "flo"] and lesson.called() == ["flo"]
    expect lesson.duty("ed") is :ran_out
    expect lesson.vote("ed") fails e and e.message.contains("Your call ran out")
    expect lesson.pass("ed") fails e and e.message.contains("nothing to pass")
    lesson.mark_self("ed", true)
    expect lesson.duty("ed") is :here and lesson.called() == ["flo"]
    lesson.vote("flo")
    expect ranked_titles(lesson.teacher) == ["Vase", "Spiral"]
  })
}

test "case 4: a pause stops the clocks and the calling, and resuming gives two fresh minutes" {
  play(() => {
    lesson = lesson_after(["cy", "di", "ed", "flo"])
    wait(1m)
    lesson.teacher.send(Server.desk.set_paused(true))
    lesson.mark_self("ed", false)
    wait(29m)
    expect lesson.called() == ["cy", "di"] and lesson.duty("cy") == :called(none)
    expect lesson.vote("cy") fails e and e.message.contains("paused")

    lesson.teacher.send(Server.desk.set_paused(false))
    for name in ["cy", "di", "flo"] { expect seconds_left(lesson, name) == 120 }

    // A second press, as from another screen, gives no more time.
    wait(115s)
    lesson.teacher.send(Server.desk.set_paused(false))
    lesson.set_calling(true)
    expect lesson.called() == ["cy", "di", "flo"]
    wait(10s)
    expect names_here(lesson.teacher).is_empty() and lesson.needed() == 3
  })
}

test "a restart keeps the round and the passes, and calls that fell due meanwhile lapse" {
  play(() => {
    lesson = lesson_after(["cy", "di", "ed", "flo"])
    lesson.pass("cy")
    lesson.mark_self("di", false)
    lesson.mark_here(["gus", "di"])
    kill()
    wait(1h)
    start([])
    expect lesson.vote("ed") fails e and e.message.contains("Your call ran out")
    wait(5s)
    expect names_here(lesson.teacher) == ["cy", "di"] and lesson.called() == ["di"]
  })
}

test "a vote is refused after its deadline, even before the lapse has been saved" {
  play(() => {
    lesson = lesson_after(["cy"])
    move_clock(2m)
    expect lesson.vote("cy") fails e and e.message.contains("Your call ran out")
    expect lesson.pass("cy") fails e and e.message.contains("nothing to pass")
  })
}
