// A student's side of the calls.
import tasks
import test_tabs { BrowserTab, css, role }
import server/scenarios { becomes_true, kill, move_clock, start, stored_rows, wait }
import ./classroom { Class, class_at_first_comparison, class_with_calling_on, spiral, vase }
import ./desk
import ./helpers { names_here, ranked_titles, vote_in, waiting_for }
import ./main { play }
import ./people
import ./voting

with scenarios

// ## Passing, coming and going

test "someone who passes stays here, and isn't called to that comparison again" {
  play(() => {
    class = class_with_calling_on(["Cy", "Di", "Ed", "Flo"])
    class.pass("Cy")
    expect class.called() == ["Di", "Ed", "Flo"] and class.duty("Cy") is :here
    expect class.vote("Cy", spiral) fails e and e.message.contains("You passed on this comparison")
    class.pass("Di")
    expect class.needed() == 1
    for is_here in [false, true] { class.mark_self("Cy", is_here) }
    expect class.called() == ["Ed", "Flo"] and class.needed() == 1

    class.vote("Ed", vase)
    class.set_calling(false)
    expect class.duty("Flo") is :off and class.pass("Flo") fails _
    for name in ["Cy", "Gus"] { class.vote(name, spiral) }
    expect ranked_titles(class.teacher) == ["Spiral", "Vase"]
  })
}

test "a pass is refused unless it names the comparison that the student is called to" {
  play(() => {
    class = class_with_calling_on(["Ann", "Cy", "Di", "Ed", "Flo"])
    class.vote("Di", spiral)
    for name in ["Ann", "Di", "Flo", "Gus"] {
      expect class.pass(name) fails e and e.message.contains("nothing to pass")
    }

    for number in [0, 2] {
      expect class.student("Cy").send(Server.calling.pass(number)) fails e and e.kind is :invalid
    }

    expect class.called() == ["Cy", "Ed"]
  })
}

test "a pass outlasts the switch, but not its comparison" {
  play(() => {
    class = class_with_calling_on(["Cy"])
    _ = class.enter("Bo", "Grid")
    class.pass("Cy")
    for is_on in [false, true] { class.set_calling(is_on) }
    expect class.called().is_empty()
    class.teacher.send(Server.desk.take_out(spiral))
    expect class.called() == ["Cy"]
  })
}

test "only a student marks themselves, and only while calling is on" {
  play(() => {
    class = class_at_first_comparison(["Cy"])
    expect class.mark_self("Cy", true) fails e and e.message.contains("isn't calling judges")
    class.set_calling(true)
    expect class.teacher.send(Server.calling.set_here(true)) fails e and e.kind is :forbidden
    expect class.duty("Cy") is :away
    expect class.vote("Cy", spiral) fails e and e.message.contains("You're marked away")
    class.mark_self("Cy", true)
    expect class.called() == ["Cy"]
  })
}

test "someone who marks themselves here just as they're promoted or disabled ends up away" {
  // A slow request is let in as a student's, and only saved after the instructor's.
  (upload_time, is_promoted) = (each(0s, 1s), each(true, false))
  play(() => {
    class = class_with_calling_on([])
    removing = if is_promoted {
      Server.people.set_role(class.id("Cy"), :instructor)
    } else {
      Server.people.set_disabled(class.id("Cy"), true)
    }

    racing = [
      class.student("Cy").with_slow_body(upload_time).new_call(Server.calling.set_here(true)),
      class.teacher.new_call(removing),
    ]

    simulate(only: [], () => {
      statuses = tasks.map_index(2, i => racing[i].send().status())
      expect statuses == [200, 200] or statuses == [if is_promoted { 403 } else { 401 }, 200]
      expect names_here(class.teacher).is_empty() and class.needed() == 3
    })
  })
}

test "of a judge's vote and their pass at the same time, exactly one is taken" {
  play(() => {
    class = class_with_calling_on(["Cy", "Di", "Ed", "Flo"])
    cy = class.student("Cy")
    racing = [cy.new_call(Server.voting.vote(1, spiral)), cy.new_call(Server.calling.pass(1))]
    simulate(only: [], () => {
      statuses = tasks.map_index(2, i => racing[i].send().status())
      if waiting_for(cy).votes == 1 {
        expect statuses == [200, 400] and class.called() == ["Di", "Ed"]
      } else {
        expect statuses == [400, 200] and class.called() == ["Di", "Ed", "Flo"]
      }
    })
  })
}

// ## Time

fn seconds_left(class: Class, name: Str) -> Int? {
  :called(some(deadline)) = class.duty(name) else return none
  (deadline - class.teacher.send(Server.calling.server_time())).ms().ceil_div(1000)
}

test "a call lapses after two minutes with no screen open, even across a restart" {
  restarts = each(false, true)
  play(() => {
    class = class_with_calling_on(["Cy", "Di", "Ed", "Flo"])
    for name in ["Cy", "Di"] { class.vote(name, spiral) }
    wait(1m)
    if restarts {
      kill()
      start([])
    }

    wait(55s)
    expect seconds_left(class, "Ed") == 5

    // This reads the disk, since a request might be what set off the lapse.
    wait(10s)
    expect stored_rows().count(row => row.value.contains("ran_out")) == 1
    expect names_here(class.teacher) == ["Cy", "Di", "Flo"] and class.called() == ["Flo"]
    expect class.duty("Ed") is :ran_out
    expect class.vote("Ed", spiral) fails e and e.message.contains("Your call ran out")
    expect class.pass("Ed") fails e and e.message.contains("nothing to pass")
    class.mark_self("Ed", true)
    expect class.duty("Ed") is :here and class.called() == ["Flo"]
    class.vote("Flo", spiral)
    expect ranked_titles(class.teacher) == ["Spiral", "Vase"]
  })
}

test "a pause stops the clocks and the calling, and resuming gives two fresh minutes" {
  play(() => {
    class = class_with_calling_on(["Cy", "Di", "Ed", "Flo"])
    wait(1m)
    class.teacher.send(Server.desk.set_paused(true))
    class.mark_self("Ed", false)
    wait(29m)
    expect class.called() == ["Cy", "Di"] and class.duty("Cy") == :called(none)
    expect class.vote("Cy", spiral) fails e and e.message.contains("paused")

    class.teacher.send(Server.desk.set_paused(false))
    for name in ["Cy", "Di", "Flo"] { expect seconds_left(class, name) == 120 }

    // A second press, as from another screen, gives no more time.
    wait(115s)
    class.teacher.send(Server.desk.set_paused(false))
    class.set_calling(true)
    expect class.called() == ["Cy", "Di", "Flo"]
    wait(10s)
    expect names_here(class.teacher).is_empty() and class.needed() == 3
  })
}

test "a restart keeps the round and the passes, and calls that fell due meanwhile lapse" {
  play(() => {
    class = class_with_calling_on(["Cy", "Di", "Ed", "Flo"])
    class.pass("Cy")
    class.mark_self("Di", false)
    class.mark_here(["Gus", "Di"])
    kill()
    wait(1h)
    start([])
    expect class.vote("Ed", spiral) fails e and e.message.contains("Your call ran out")
    wait(5s)
    expect names_here(class.teacher) == ["Cy", "Di"] and class.called() == ["Di"]
  })
}

test "a vote is refused after its deadline, even before the lapse has been saved" {
  play(() => {
    class = class_with_calling_on(["Cy"])
    move_clock(2m)
    expect class.vote("Cy", spiral) fails e and e.message.contains("Your call ran out")
    expect class.pass("Cy") fails e and e.message.contains("nothing to pass")
  })
}

// ## The screens

const called = "You're called to judge"

test "students come, and three are called, told wherever they are, and vote" with test_tabs {
  play(() => {
    class = class_with_calling_on(["Ann", "Bo", "Di"])
    cy = class.phone("Cy", "/verdicts")
    expect cy.title() == "Verdicts"
    class.mark_here(["Cy"])
    expect class.called() == ["Cy", "Di"] and class.needed() == 1
    expect becomes_true(3s, () => cy.is_visible(called)) and cy.title() == called

    (ed, flo) = (class.phone("Ed"), class.phone("Flo"))
    expect ed.is_visible("You're away.") and ed.count(css(".contender button")) == 0
    ed.click("I'm here")
    expect ed.is_visible(called) and ed.title() == called
    flo.click("I'm here")
    expect flo.is_visible("You're here.") and not flo.is_visible(called)
    expect flo.texts(css(".contender h2")) == ["Spiral", "Vase"] and flo.is_visible("0 of 3 votes")
    expect flo.count(css("#comparison button")) == 0 and flo.title() == "Strongest Illusion Contest"
    expect class.vote("Flo", spiral) fails e and e.message.contains("You aren't called")

    cy.click("See the pair")
    vote_in(cy, "Spiral")
    expect not cy.is_visible(called) and cy.title() == "Strongest Illusion Contest"
    class.vote("Di", spiral)
    vote_in(ed, "Vase")
    expect ed.texts(css("#ranking h3")) == ["Spiral", "Vase"]
    ed.click("Mark me away")
    expect ed.is_visible("You're away.") and not names_here(class.teacher).has("Ed")
  })
}

test "every screen tells a student of their call, and so does a tab that's behind another"
    with test_tabs {
  address = each("/", "/verdicts", "/my-entries", "/exhibits/1", "/account", "/nowhere", "/desk")
  play(() => {
    class = class_with_calling_on([])
    tab = class.phone("Cy", address)
    tab.hide()
    class.mark_here(["Cy"])
    expect becomes_true(16s, () => tab.title() == called)
    tab.show()
    expect tab.is_visible(called)
  })
}

test "the time left counts down by the server's clock, and a lapse says why" with test_tabs {
  (skew, address) = each((0s, "/"), (1h, "/verdicts"), (-1h, "/"))
  play(() => {
    class = class_with_calling_on([])
    move_clock(skew)
    class.mark_here(["Cy"])
    tab = class.phone("Cy", address)
    wait(30_500ms)
    expect tab.texts(role(:timer)) == ["1:29 left"]

    class.teacher.send(Server.desk.set_paused(true))
    wait(3m)
    expect tab.is_visible(called) and tab.texts(role(:timer)) == ["Paused"]
    class.teacher.send(Server.desk.set_paused(false))
    wait(115_500ms)
    expect tab.texts(role(:timer)) == ["0:04 left"]

    wait(10s)
    expect tab.is_visible("Your call ran out, so you've been marked away.")
    expect not tab.is_visible(called) and tab.title() != called
    tab.click("I'm here")
    expect tab.is_visible(called) and tab.count(css("#ran-out")) == 0
  })
}

test "a student passes on the comparison that they were looking at, and no other" with test_tabs {
  is_replaced = each(false, true)
  play(() => {
    class = class_with_calling_on(["Cy"])
    _ = class.enter("Bo", "Grid")
    tab = class.phone("Cy")
    tab.click("Pass on this one")
    if is_replaced { class.teacher.send(Server.desk.take_out(spiral)) }
    wait(5s)
    tab.click("Pass")
    expect tab.is_visible(called) == is_replaced
    expect tab.is_visible("You passed on this one.") != is_replaced
    expect tab.has_text(css("body"), "nothing to pass") == is_replaced
  })
}

test "while calling is off, the contest screen says nothing of it" with test_tabs {
  play(() => {
    class = class_with_calling_on(["Cy"])
    class.set_calling(false)
    tab = class.phone(each("Cy", "Di"))
    expect tab.count(css("#attendance, .notice, .pass")) == 0 and tab.is_visible("Vote for Spiral")
  })
}

test "a call reaches a screen that has been through an outage, or a new sign-in" with test_tabs {
  is_outage = each(true, false)
  play(() => {
    class = class_with_calling_on([])
    tab = class.phone("Cy", "/verdicts")
    if is_outage {
      tab.set_network(:offline)
      tab.hide()
      wait(2m)
      tab.show()
      tab.set_network(:ok)
    } else {
      for is_disabled in [true, false] {
        class.set_disabled("Cy", is_disabled)
        wait(10s)
      }

      tab.type("Email", "cy@example.com")
      tab.type("Password", "a-password")
      tab.click("Sign in")
    }

    wait(1m)
    class.mark_here(["Cy"])
    expect becomes_true(3s, () => tab.is_visible(called))
  })
}

test "on a phone, a call spans the top however far down they are, and the card's tags are small"
    with test_tabs {
  set_time_limit(2m)
  play(() => {
    class = class_with_calling_on(["Cy"])
    tab = class.phone("Cy")
    for width in [1280, 390] {
      tab.resize(width, 600)
      tags = tab.bounding_boxes(css(".contender .tag"))
      expect tags.size == 2
        and tags.all(it => it.width <= tab.bounding_box(css("#ranking .tag")).width)
    }

    tab.scroll_by(css("main"), 0.0, 2000.0)
    wait(1s)
    notice = tab.bounding_box(css("#call"))
    expect tab.bounding_box(css("#attendance")).y < 0.0
    expect notice.y == 0.0 and notice.width >= 370.0 and notice.height >= 48.0
  })
}
