// A student's side of the calls. The numbered cases are those of the ticket that asked for them.
import tasks
import test_tabs { BrowserTab, css, role }
import server/scenarios { becomes_true, kill, move_clock, start, stored_rows, wait }
import ./bench { Lesson, lesson_after, lesson_with, spiral, vase }
import ./helpers { enter, names_here, ranked_titles, vote_in, waiting_for }
import ./main { play }
import ./people
import ./voting
import ./desk

with scenarios

test "case 2: someone who passes stays here, and isn't called to that comparison again" {
  play(() => {
    lesson = lesson_after(["cy", "di", "ed", "flo"])
    lesson.pass("cy")
    expect lesson.called() == ["di", "ed", "flo"] and lesson.duty("cy") is :here
    expect lesson.vote("cy") fails e and e.message.contains("You passed on this comparison")
    lesson.pass("di")
    expect lesson.needed() == 1
    for is_here in [false, true] { lesson.mark_self("cy", is_here) }
    expect lesson.called() == ["ed", "flo"] and lesson.needed() == 1

    lesson.vote("ed", spiral)
    lesson.set_calling(false)
    expect lesson.duty("flo") is :off and lesson.pass("flo") fails _
    for name in ["cy", "gus"] { lesson.vote(name) }
    expect ranked_titles(lesson.teacher) == ["Vase", "Spiral"]
  })
}

test "a pass is refused unless it names the comparison that the student is called to" {
  play(() => {
    lesson = lesson_after(["ann", "cy", "di", "ed", "flo"])
    lesson.vote("di")
    for name in ["ann", "di", "flo", "gus"] {
      expect lesson.pass(name) fails e and e.message.contains("nothing to pass")
    }

    for number in [0, 2] {
      expect lesson.student("cy").send(Server.calling.pass(number)) fails e and e.kind is :invalid
    }

    expect lesson.called() == ["cy", "ed"]
  })
}

test "a pass outlasts the switch, but not its comparison" {
  play(() => {
    lesson = lesson_after(["cy"])
    _ = enter(lesson.teacher, lesson.student("ann"), "Grid")
    lesson.pass("cy")
    for is_on in [false, true] { lesson.set_calling(is_on) }
    expect lesson.called().is_empty()
    lesson.teacher.send(Server.desk.take_out(vase))
    expect lesson.called() == ["cy"]
  })
}

test "only a student marks themselves, and only while calling is on" {
  play(() => {
    lesson = lesson_with(["cy"])
    expect lesson.mark_self("cy", true) fails e and e.message.contains("isn't calling judges")
    lesson.set_calling(true)
    expect lesson.teacher.send(Server.calling.set_here(true)) fails e and e.kind is :forbidden
    expect lesson.duty("cy") is :away
    expect lesson.vote("cy") fails e and e.message.contains("You're marked away")
    lesson.mark_self("cy", true)
    expect lesson.called() == ["cy"]
  })
}

test "someone who marks themselves here just as they're promoted or disabled ends up away" {
  // A slow request is let in as a student's, and only saved after the instructor's.
  (upload_time, is_promoted) = (each(0s, 1s), each(true, false))
  play(() => {
    lesson = lesson_after([])
    removing = if is_promoted {
      Server.people.set_role(lesson.id("cy"), :instructor)
    } else {
      Server.people.set_disabled(lesson.id("cy"), true)
    }

    racing = [
      lesson.student("cy").with_slow_body(upload_time).new_call(Server.calling.set_here(true)),
      lesson.teacher.new_call(removing),
    ]

    simulate(only: [], () => {
      statuses = tasks.map_index(2, i => racing[i].send().status())
      expect statuses == [200, 200] or statuses == [if is_promoted { 403 } else { 401 }, 200]
      expect names_here(lesson.teacher).is_empty() and lesson.needed() == 3
    })
  })
}

test "of a judge's vote and their pass at the same time, exactly one is taken" {
  play(() => {
    lesson = lesson_after(["cy", "di", "ed", "flo"])
    cy = lesson.student("cy")
    racing = [cy.new_call(Server.voting.vote(1, vase)), cy.new_call(Server.calling.pass(1))]
    simulate(only: [], () => {
      statuses = tasks.map_index(2, i => racing[i].send().status())
      if waiting_for(cy).votes == 1 {
        expect statuses == [200, 400] and lesson.called() == ["di", "ed"]
      } else {
        expect statuses == [400, 200] and lesson.called() == ["di", "ed", "flo"]
      }
    })
  })
}

// ## Time

fn seconds_left(lesson: Lesson, name: Str) -> Int? {
  :called(some(deadline)) = lesson.duty(name) else return none
  (deadline - lesson.teacher.send(Server.calling.server_time())).ms().ceil_div(1000)
}

test "case 3: a call lapses after two minutes with no screen open, even across a restart" {
  restarts = each(false, true)
  play(() => {
    lesson = lesson_after(["cy", "di", "ed", "flo"])
    for name in ["cy", "di"] { lesson.vote(name) }
    wait(1m)
    if restarts {
      kill()
      start([])
    }

    wait(55s)
    expect seconds_left(lesson, "ed") == 5

    // This reads the disk, since a request might be what set off the lapse.
    wait(10s)
    expect stored_rows().count(row => row.value.contains("ran_out")) == 1
    expect names_here(lesson.teacher) == ["cy", "di", "flo"] and lesson.called() == ["flo"]
    expect lesson.duty("ed") is :ran_out
    expect lesson.vote("ed") fails e and e.message.contains("Your call ran out")
    expect lesson.pass("ed") fails e and e.message.contains("nothing to pass")
    lesson.mark_self("ed", true)
    expect lesson.duty("ed") is :here and lesson.called() == ["flo"]
    lesson.vote("flo")
    expect ranked_titles(lesson.teacher) == ["Vase", "Spiral"]
  })
}

test "case 4: a pause stops the clocks and the calling, and resuming gives two fresh minutes" {
  play(() => {
    lesson = lesson_after(["cy", "di", "ed", "flo"])
    wait(1m)
    lesson.teacher.send(Server.desk.set_paused(true))
    lesson.mark_self("ed", false)
    wait(29m)
    expect lesson.called() == ["cy", "di"] and lesson.duty("cy") == :called(none)
    expect lesson.vote("cy") fails e and e.message.contains("paused")

    lesson.teacher.send(Server.desk.set_paused(false))
    for name in ["cy", "di", "flo"] { expect seconds_left(lesson, name) == 120 }

    // A second press, as from another screen, gives no more time.
    wait(115s)
    lesson.teacher.send(Server.desk.set_paused(false))
    lesson.set_calling(true)
    expect lesson.called() == ["cy", "di", "flo"]
    wait(10s)
    expect names_here(lesson.teacher).is_empty() and lesson.needed() == 3
  })
}

test "a restart keeps the round and the passes, and calls that fell due meanwhile lapse" {
  play(() => {
    lesson = lesson_after(["cy", "di", "ed", "flo"])
    lesson.pass("cy")
    lesson.mark_self("di", false)
    lesson.mark_here(["gus", "di"])
    kill()
    wait(1h)
    start([])
    expect lesson.vote("ed") fails e and e.message.contains("Your call ran out")
    wait(5s)
    expect names_here(lesson.teacher) == ["cy", "di"] and lesson.called() == ["di"]
  })
}

test "a vote is refused after its deadline, even before the lapse has been saved" {
  play(() => {
    lesson = lesson_after(["cy"])
    move_clock(2m)
    expect lesson.vote("cy") fails e and e.message.contains("Your call ran out")
    expect lesson.pass("cy") fails e and e.message.contains("nothing to pass")
  })
}

// ## The screens

const called = "You're called to judge"

fn phone(lesson: Lesson, name: Str, address: Str = "/") -> BrowserTab {
  lesson.student(name).open_tab(address, browser: name)
}

test "case 1: students come, and three are called, told wherever they are, and vote"
    with test_tabs {
  play(() => {
    lesson = lesson_after(["ann", "bo", "di"])
    cy = phone(lesson, "cy", "/verdicts")
    expect cy.title() == "Verdicts"
    lesson.mark_here(["cy"])
    expect lesson.called() == ["cy", "di"] and lesson.needed() == 1
    expect becomes_true(3s, () => cy.is_visible(called)) and cy.title() == called

    (ed, flo) = (phone(lesson, "ed"), phone(lesson, "flo"))
    expect ed.is_visible("You're away.") and ed.count(css(".contender button")) == 0
    ed.click("I'm here")
    expect ed.is_visible(called) and ed.title() == called
    flo.click("I'm here")
    expect flo.is_visible("You're here.") and not flo.is_visible(called)
    expect flo.texts(css(".contender h2")) == ["Vase", "Spiral"] and flo.is_visible("0 of 3 votes")
    expect flo.count(css("#comparison button")) == 0 and flo.title() == "Strongest Illusion Contest"
    expect lesson.vote("flo") fails e and e.message.contains("You aren't called")

    cy.click("See the pair")
    vote_in(cy, "Vase")
    expect not cy.is_visible(called) and cy.title() == "Strongest Illusion Contest"
    lesson.vote("di")
    vote_in(ed, "Spiral")
    expect ed.texts(css("#ranking h3")) == ["Vase", "Spiral"]
    ed.click("Mark me away")
    expect ed.is_visible("You're away.") and not names_here(lesson.teacher).has("ed")
  })
}

test "every screen tells a student of their call, and so does a tab that's behind another"
    with test_tabs {
  address = each("/", "/verdicts", "/my-entries", "/exhibits/1", "/account", "/nowhere", "/desk")
  play(() => {
    lesson = lesson_after([])
    tab = phone(lesson, "cy", address)
    tab.hide()
    lesson.mark_here(["cy"])
    expect becomes_true(16s, () => tab.title() == called)
    tab.show()
    expect tab.is_visible(called)
  })
}

test "the time left counts down by the server's clock, and a lapse says why" with test_tabs {
  (skew, address) = each((0s, "/"), (1h, "/verdicts"), (-1h, "/"))
  play(() => {
    lesson = lesson_after([])
    move_clock(skew)
    lesson.mark_here(["cy"])
    tab = phone(lesson, "cy", address)
    wait(30_500ms)
    expect tab.texts(role(:timer)) == ["1:29 left"]

    lesson.teacher.send(Server.desk.set_paused(true))
    wait(3m)
    expect tab.is_visible(called) and tab.texts(role(:timer)) == ["Paused"]
    lesson.teacher.send(Server.desk.set_paused(false))
    wait(115_500ms)
    expect tab.texts(role(:timer)) == ["0:04 left"]

    wait(10s)
    expect tab.is_visible("Your call ran out, so you've been marked away.")
    expect not tab.is_visible(called) and tab.title() != called
    tab.click("I'm here")
    expect tab.is_visible(called) and tab.count(css("#ran-out")) == 0
  })
}

test "a student passes on the comparison that they were looking at, and no other" with test_tabs {
  is_replaced = each(false, true)
  play(() => {
    lesson = lesson_after(["cy"])
    _ = enter(lesson.teacher, lesson.student("ann"), "Grid")
    tab = phone(lesson, "cy")
    tab.click("Pass on this one")
    if is_replaced { lesson.teacher.send(Server.desk.take_out(vase)) }
    wait(5s)
    tab.click("Pass")
    expect tab.is_visible(called) == is_replaced
    expect tab.is_visible("You passed on this one.") != is_replaced
    expect tab.has_text(css("body"), "nothing to pass") == is_replaced
  })
}

test "while calling is off, the contest screen says nothing of it" with test_tabs {
  play(() => {
    lesson = lesson_after(["cy"])
    lesson.set_calling(false)
    tab = phone(lesson, each("cy", "di"))
    expect tab.count(css("#attendance, .notice, .pass")) == 0 and tab.is_visible("Vote for Vase")
  })
}

test "a call reaches a screen that has been through an outage, or a new sign-in" with test_tabs {
  is_outage = each(true, false)
  play(() => {
    lesson = lesson_after([])
    tab = phone(lesson, "cy", "/verdicts")
    if is_outage {
      tab.set_network(:offline)
      tab.hide()
      wait(2m)
      tab.show()
      tab.set_network(:ok)
    } else {
      for is_disabled in [true, false] {
        lesson.teacher.send(Server.people.set_disabled(lesson.id("cy"), is_disabled))
        wait(10s)
      }

      tab.type("Email", "cy@example.com")
      tab.type("Password", "a-password")
      tab.click("Sign in")
    }

    wait(1m)
    lesson.mark_here(["cy"])
    expect becomes_true(3s, () => tab.is_visible(called))
  })
}

test "on a phone, a call spans the top however far down they are, and the card's tags are small"
    with test_tabs {
  set_time_limit(2m)
  play(() => {
    lesson = lesson_after(["cy"])
    tab = phone(lesson, "cy")
    for width in [1280, 390] {
      tab.resize(width, 600)
      tags = tab.bounding_boxes(css(".contender .tag"))
      expect tags.size == 2
        and tags.all(it => it.width <= tab.bounding_box(css("#ranking .tag")).width)
    }

    tab.scroll_by(css("main"), 0.0, 2000.0)
    wait(1s)
    notice = tab.bounding_box(css("#call"))
    expect tab.bounding_box(css("#attendance")).y < 0.0
    expect notice.y == 0.0 and notice.width >= 370.0 and notice.height >= 48.0
  })
}
