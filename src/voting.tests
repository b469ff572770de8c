import tasks
import server/scenarios { TestClient, anonymous, kill, start, wait }
import ./classroom { class_at_first_comparison, spiral, vase }
import ./desk
import ./helpers { joined, ranked_titles, waiting_for }
import ./main { play }
import ./people
import ./verdicts

with scenarios

test "it takes three votes to decide, and the majority wins" {
  play(() => {
    class = class_at_first_comparison()
    ann = class.student("Ann")
    votes = [each(vase, spiral), each(vase, spiral), each(vase, spiral)]
    for cast, name in ["Cy", "Di", "Ed"] {
      expect waiting_for(ann).votes == cast and ranked_titles(ann) == ["Vase"]
      class.vote(name, votes[cast])
    }

    expected: List<Text> = if votes.count(it => it == spiral) >= 2 {
      ["Spiral", "Vase"]
    } else {
      ["Vase", "Spiral"]
    }

    expect ranked_titles(ann) == expected
  })
}

test "neither maker can vote, for their own work or against it" {
  play(() => {
    class = class_at_first_comparison()
    for maker in [class.student("Ann"), class.student("Bo")] {
      expect waiting_for(maker).turn is :own_work
      for stronger in [vase, spiral] {
        expect maker.send(Server.voting.vote(1, stronger)) fails e
          and e.message == "You can't vote on a comparison that involves your own work."
      }
    }

    expect waiting_for(class.student("Ann")).votes == 0
  })
}

test "the instructor, someone who hasn't been let in and a visitor can't vote" {
  play(() => {
    (class, voting) = (class_at_first_comparison(), Server.voting.vote(1, spiral))
    expect class.teacher.send(voting) fails e and e.message == "Only students vote."
    expect joined("Mal").send(voting) fails e and e.code == "waiting"
    expect anonymous().send(voting) fails e and e.kind is :signed_out
  })
}

test "a vote can't be repeated or changed, or be for anything but the waiting pair" {
  play(() => {
    class = class_at_first_comparison()
    _ = class.enter("Ann", "Rails")
    cy = class.student("Cy")
    expect cy.send(Server.voting.vote(1, 3)) fails e and e.message.contains("isn't in this")
    expect cy.send(Server.voting.vote(2, vase)) fails e and e.kind is :not_found
    cy.send(Server.voting.vote(1, spiral))
    expect cy.send(Server.voting.vote(1, each(vase, spiral))) fails e
      and e.message.contains("already voted")
    expect waiting_for(cy).turn == :voted(spiral) and waiting_for(cy).votes == 1
  })
}

test "a late vote is refused, and doesn't count for the next comparison" {
  play(() => {
    class = class_at_first_comparison()
    _ = class.enter("Ann", "Rails")
    for name in ["Cy", "Di", "Ed"] { class.vote(name, spiral) }
    expect class.vote("Flo", vase) fails e and e.message.contains("already been decided")
    next = waiting_for(class.student("Ann"))
    expect (next.newcomer.title, next.rival.title, next.votes) == ("Rails", "Vase", 0)
  })
}

test "four classmates vote at once, and exactly three are counted" {
  play(() => {
    judges: [Str] = ["Cy", "Di", "Ed", "Flo"]
    class = class_at_first_comparison(judges)
    ann = class.student("Ann")
    _ = class.enter("Ann", "Rails")
    simulate(only: [], () => {
      replies = tasks.map_index(4, i => {
        class.student(judges[i]).post_call(Server.voting.vote(1, [vase, spiral][i % 2]))
      })

      expect replies.count(reply => reply.contains("already been decided")) == 1
      expect replies.count(reply => reply.status() == 200) == 3

      // The votes are two against two, so whoever was refused leaves their side the loser.
      refused = replies.find_where(reply => reply.status() != 200) else panic("one was")
      expect ranked_titles(ann)[0] == if refused % 2 == 0 { "Spiral" } else { "Vase" }
      expect waiting_for(ann).votes == 0
    })
  })
}

test "a student who votes both ways at once is counted once" {
  play(() => {
    class = class_at_first_comparison(["Cy"])
    cy = class.student("Cy")
    simulate(only: [], () => {
      replies = tasks.map_index(2, i => cy.post_call(Server.voting.vote(1, [vase, spiral][i])))
      counted = replies.find_where(reply => reply.status() == 200) else panic("one has to be")
      expect replies[1 - counted].contains("already voted")
      waiting = waiting_for(cy)
      expect waiting.votes == 1 and waiting.turn == :voted([vase, spiral][counted])
    })
  })
}

test "the deciding vote races its rival being taken out, and never counts for the next pair" {
  play(() => {
    class = class_at_first_comparison(["Cy", "Di", "Ed"])
    ann = class.student("Ann")
    _ = class.enter("Ann", "Rails")
    for name in ["Cy", "Di"] { class.vote(name, spiral) }
    racing = [
      class.student("Ed").new_call(Server.voting.vote(1, spiral)),
      class.teacher.new_call(Server.desk.take_out(vase)),
    ]

    simulate(only: [], () => {
      replies = tasks.map_index(2, i => racing[i].send())
      was_counted = replies[0].status() == 200
      expect was_counted or replies[0].contains("called off")
      expect replies[1].status() == 200
      expect ann.send(Server.verdicts.all()).size == if was_counted { 1 } else { 0 }
      next = waiting_for(ann)
      expect (next.newcomer.title, next.rival.title, next.votes) == ("Rails", "Spiral", 0)
    })
  })
}

test "the deciding vote counts once, even if the server crashes or its disk fails" {
  play(() => {
    class = class_at_first_comparison()
    ann = class.student("Ann")
    _ = class.enter("Ann", "Rails")
    class.vote("Cy", vase)
    class.vote("Di", spiral)
    same_call = class.student("Ed").with_header("idempotency-key", "third")
    _ = simulate(() => same_call.post_call(Server.voting.vote(1, spiral)))
    same_call.send(Server.voting.vote(1, spiral))
    kill()
    start([])
    expect ranked_titles(ann) == ["Spiral", "Vase"]
    expect (waiting_for(ann).number, waiting_for(ann).votes) == (2, 0)
  })
}

test "a vote that's on its way is counted just when its voter is an active student as it arrives" {
  (role, is_disabled, is_calling) =
    (each(Role.waiting, Role.student, Role.instructor), each(false, true), each(false, true))
  play(() => {
    class = class_at_first_comparison(["Cy"])
    class.mark_here(["Cy"])
    class.set_calling(is_calling)
    voting = class.student("Cy").with_slow_body(5s).new_call(Server.voting.vote(1, spiral))
    statuses = tasks.map_index(2, i => {
      if i == 0 { return voting.send().status() }
      wait(1s)
      class.teacher.send(Server.people.set_role(class.id("Cy"), role))
      class.teacher.post_call(Server.people.set_disabled(class.id("Cy"), is_disabled)).status()
    })

    // The store itself turns back a write whose maker has lost access, and asks for it again.
    has_lost_access = is_disabled or role is :waiting
    expected = if has_lost_access { 503 } else if role is :student { 200 } else { 403 }
    expect statuses == [expected, 200]
    if has_lost_access {
      expect class.vote("Cy", spiral) fails e
        and e.kind == if is_disabled { :signed_out } else { :forbidden }
    }

    expect waiting_for(class.teacher).votes == if expected == 200 { 1 } else { 0 }
  })
}

test "a vote that arrives after its voter's promotion is refused, and an earlier one stays" {
  play(() => {
    class = class_at_first_comparison()
    racing = [
      class.student("Cy").with_slow_body(5s).new_call(Server.voting.vote(1, spiral)),
      class.teacher.new_call(Server.people.set_role(class.id("Cy"), :instructor)),
    ]

    replies = tasks.map_index(2, i => {
      wait(1s * i)
      racing[i].send()
    })

    expect replies.map(it => it.status()) == [403, 200]
    expect replies[0].contains("Only students vote.") and waiting_for(class.teacher).votes == 0

    class.vote("Di", vase)
    class.promote("Di")
    expect waiting_for(class.teacher).votes == 1
    class.vote("Ed", vase)
    class.vote("Flo", spiral)
    expect ranked_titles(class.teacher) == ["Vase", "Spiral"]
  })
}
