import tasks
import server/scenarios { TestClient, anonymous, kill, start, wait }
import ./bench { lesson_with, spiral, vase }
import ./desk
import ./helpers { enter, instructor, joined, ranked_titles, student, waiting_for }
import ./main { play }
import ./people
import ./verdicts

with scenarios

// Ann and Bo make the illusions, and the others are free to judge them.
pub data Class { teacher: TestClient, ann: TestClient, bo: TestClient, judges: List<TestClient> }

// Ann's Spiral is exhibit 1, and is ranked. Bo's Grid is exhibit 2, and is being compared with it.
pub fn class_at_first_comparison() -> Class {
  judges = ["cy", "di", "ed", "flo"].map(name => student(name))
  class = Class { teacher: instructor(), ann: student("ann"), bo: student("bo"), judges }
  _ = enter(class.teacher, class.ann, "Spiral", "By the window.")
  _ = enter(class.teacher, class.bo, "Grid")
  class
}

test "it takes three votes to decide, and the majority wins" {
  play(() => {
    class = class_at_first_comparison()
    votes = [each(1, 2), each(1, 2), each(1, 2)]
    for cast, stronger in votes {
      expect waiting_for(class.ann).votes == cast and ranked_titles(class.ann) == ["Spiral"]
      class.judges[cast].send(Server.voting.vote(1, stronger))
    }

    expected: List<Text> = if votes.count(it => it == 2) >= 2 {
      ["Grid", "Spiral"]
    } else {
      ["Spiral", "Grid"]
    }

    expect ranked_titles(class.ann) == expected
  })
}

test "neither maker can vote, for their own work or against it" {
  play(() => {
    class = class_at_first_comparison()
    for maker in [copy class.ann, copy class.bo] {
      expect waiting_for(maker).turn is :own_work
      for stronger in [1, 2] {
        expect maker.send(Server.voting.vote(1, stronger)) fails e
          and e.message == "You can't vote on a comparison that involves your own work."
      }
    }

    expect waiting_for(class.ann).votes == 0
  })
}

test "the instructor, someone who hasn't been let in and a visitor can't vote" {
  play(() => {
    (class, voting) = (class_at_first_comparison(), Server.voting.vote(1, 2))
    expect class.teacher.send(voting) fails e and e.message == "Only students vote."
    expect joined("mal").send(voting) fails e and e.code == "waiting"
    expect anonymous().send(voting) fails e and e.kind is :signed_out
  })
}

test "a vote can't be repeated or changed, or be for anything but the waiting pair" {
  play(() => {
    class = class_at_first_comparison()
    _ = enter(class.teacher, class.ann, "Rails")
    cy = class.judges[0]
    expect cy.send(Server.voting.vote(1, 3)) fails e and e.message.contains("isn't in this")
    expect cy.send(Server.voting.vote(2, 1)) fails e and e.kind is :not_found
    cy.send(Server.voting.vote(1, 2))
    expect cy.send(Server.voting.vote(1, each(1, 2))) fails e
      and e.message.contains("already voted")
    expect waiting_for(cy).turn == :voted(2) and waiting_for(cy).votes == 1
  })
}

test "a late vote is refused, and doesn't count for the next comparison" {
  play(() => {
    class = class_at_first_comparison()
    _ = enter(class.teacher, class.ann, "Rails")
    for judge in class.judges[..3] { judge.send(Server.voting.vote(1, 2)) }
    expect class.judges[3].send(Server.voting.vote(1, 1)) fails e
      and e.message.contains("already been decided")
    next = waiting_for(class.ann)
    expect (next.newcomer.title, next.rival.title, next.votes) == ("Rails", "Spiral", 0)
  })
}

test "four classmates vote at once, and exactly three are counted" {
  play(() => {
    class = class_at_first_comparison()
    _ = enter(class.teacher, class.ann, "Rails")
    simulate(only: [], () => {
      replies = tasks.map_index(4, i => class.judges[i].post_call(Server.voting.vote(1, 1 + i % 2)))
      expect replies.count(reply => reply.contains("already been decided")) == 1
      expect replies.count(reply => reply.status() == 200) == 3

      // The votes are two against two, so whoever was refused leaves their side the loser.
      refused = replies.find_where(reply => reply.status() != 200) else panic("one was")
      expect ranked_titles(class.ann)[0] == if refused % 2 == 0 { "Grid" } else { "Spiral" }
      expect waiting_for(class.ann).votes == 0
    })
  })
}

test "a student who votes both ways at once is counted once" {
  play(() => {
    class = class_at_first_comparison()
    cy = class.judges[0]
    simulate(only: [], () => {
      replies = tasks.map_index(2, i => cy.post_call(Server.voting.vote(1, 1 + i)))
      counted = replies.find_where(reply => reply.status() == 200) else panic("one has to be")
      expect replies[1 - counted].contains("already voted")
      waiting = waiting_for(cy)
      expect waiting.votes == 1 and waiting.turn == :voted(1 + counted)
    })
  })
}

test "the deciding vote races its rival being taken out, and never counts for the next pair" {
  play(() => {
    class = class_at_first_comparison()
    _ = enter(class.teacher, class.ann, "Rails")
    for judge in class.judges[..2] { judge.send(Server.voting.vote(1, 2)) }
    racing = [
      class.judges[2].new_call(Server.voting.vote(1, 2)),
      class.teacher.new_call(Server.desk.take_out(1)),
    ]

    simulate(only: [], () => {
      replies = tasks.map_index(2, i => racing[i].send())
      was_counted = replies[0].status() == 200
      expect was_counted or replies[0].contains("called off")
      expect replies[1].status() == 200
      expect class.ann.send(Server.verdicts.all()).size == if was_counted { 1 } else { 0 }
      next = waiting_for(class.ann)
      expect (next.newcomer.title, next.rival.title, next.votes) == ("Rails", "Grid", 0)
    })
  })
}

test "the deciding vote counts once, even if the server crashes or its disk fails" {
  play(() => {
    class = class_at_first_comparison()
    _ = enter(class.teacher, class.ann, "Rails")
    class.judges[0].send(Server.voting.vote(1, 1))
    class.judges[1].send(Server.voting.vote(1, 2))
    same_call = class.judges[2].with_header("idempotency-key", "third")
    _ = simulate(() => same_call.post_call(Server.voting.vote(1, 2)))
    same_call.send(Server.voting.vote(1, 2))
    kill()
    start([])
    expect ranked_titles(class.ann) == ["Grid", "Spiral"]
    expect (waiting_for(class.ann).number, waiting_for(class.ann).votes) == (2, 0)
  })
}

test "a vote that's on its way is counted just when its voter is an active student as it arrives" {
  (role, is_disabled, is_calling) =
    (each(Role.waiting, Role.student, Role.instructor), each(false, true), each(false, true))
  play(() => {
    lesson = lesson_with(["cy"])
    lesson.mark_here(["cy"])
    lesson.set_calling(is_calling)
    voting = lesson.student("cy").with_slow_body(5s).new_call(Server.voting.vote(1, vase))
    statuses = tasks.map_index(2, i => {
      if i == 0 { return voting.send().status() }
      wait(1s)
      lesson.teacher.send(Server.people.set_role(lesson.id("cy"), role))
      lesson.teacher.post_call(Server.people.set_disabled(lesson.id("cy"), is_disabled)).status()
    })

    // The store itself turns back a write whose maker has lost access, and asks for it again.
    has_lost_access = is_disabled or role is :waiting
    expected = if has_lost_access { 503 } else if role is :student { 200 } else { 403 }
    expect statuses == [expected, 200]
    if has_lost_access {
      expect lesson.vote("cy") fails e
        and e.kind == if is_disabled { :signed_out } else { :forbidden }
    }

    expect waiting_for(lesson.teacher).votes == if expected == 200 { 1 } else { 0 }
  })
}

// This is case 8 of the ticket about five faults.
test "a vote that arrives after its voter's promotion is refused, and an earlier one stays" {
  play(() => {
    lesson = lesson_with()
    racing = [
      lesson.student("cy").with_slow_body(5s).new_call(Server.voting.vote(1, vase)),
      lesson.teacher.new_call(Server.people.set_role(lesson.id("cy"), :instructor)),
    ]

    replies = tasks.map_index(2, i => {
      wait(1s * i)
      racing[i].send()
    })

    expect replies.map(it => it.status()) == [403, 200]
    expect replies[0].contains("Only students vote.") and waiting_for(lesson.teacher).votes == 0

    lesson.vote("di", spiral)
    lesson.teacher.send(Server.people.set_role(lesson.id("di"), :instructor))
    expect waiting_for(lesson.teacher).votes == 1
    lesson.vote("ed", spiral)
    lesson.vote("flo", vase)
    expect ranked_titles(lesson.teacher) == ["Spiral", "Vase"]
  })
}
