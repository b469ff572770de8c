import calls { Edit }
import test_tabs { css }
import server/access_test { Customer }
import server/scenarios { TestClient, anonymous, wait }
import server/two_worlds
import ./account
import ./calling
import ./classroom {
  Class, class_at_first_comparison, class_of, class_with_calling_on, spiral, vase,
}
import ./contest
import ./desk
import ./helpers {
  enter, id_of, instructor, invited, joined, ranked_titles, student, titled, waiting_for,
}
import ./main { play }
import ./partners
import ./people
import ./registrations { Illusion }
import ./verdicts
import ./voting

// This fails if a user can see or change what's another's, or use what's only for staff. It finds
// each export by itself, so a new one is covered too. What everyone is meant to share is listed.
test "each route keeps users apart" with scenarios {
  set_time_limit(5m)
  access_test.run(play, set_up_users, [
    :shared("/_calls/account/join"),
    :shared("/_calls/reset/*"),
    :shared("/_calls/contest/*"),
    :shared("/_calls/exhibits/story"),
    :shared("/_calls/verdicts/*"),
    :shared("/_calls/voting/vote"),
  ])
}

// This lists what someone who is waiting may use, so a route that's added later is refused too.
const only_for_the_class =
  "/* except /_calls/account/* /_calls/reset/* /_calls/session /_calls/sign_out"

// This is called for each of two students, on one server. If the test can't make an export work, it
// prints a line to add here, and a release waits for that.
fn set_up_users(name: Str) -> Customer {
  (user, signed_out, teacher) = (student(name), student("old-{name}"), instructor())
  expect signed_out.post("/_calls/sign_out", "").status() == 204
  newcomer = joined("new-{name}")  // Unlike a student, they may change their own name.
  (leaver, leaver_id) = invited("left-{name}", :instructor)
  (outsider, (maker, maker_id)) = (joined("waiting-{name}"), invited("maker-{name}"))
  teacher.send(Server.people.set_role(invited("helper-{name}").1, :instructor))
  for title in ["Spiral {name}", "Grid {name}"] { _ = enter(teacher, maker, titled(title)) }
  waiting = waiting_for(user)
  teacher.send(Server.desk.set_calling(true))
  user.send(Server.calling.set_here(true))
  user.send(Server.calling.pass(waiting.number))
  teacher.send(Server.desk.set_calling(false))
  user.send(Server.voting.vote(waiting.number, waiting.newcomer.number))
  rails = enter(teacher, user, titled("Rails {name}"))
  _ = teacher.send(Server.partners.set(rails, Edit.of(none, maker_id)))
  Customer {
    people: [user, newcomer],
    staff: [copy teacher],  // They may see every student's data.
    staff_only: ["/_calls/people/* /_calls/desk/* /_calls/partners/* /ranking.csv"],
    refused: [(signed_out, "/_calls/account/me"), (outsider, only_for_the_class)],
    leavers: [(leaver, teacher.new_call(Server.people.set_disabled(leaver_id, true)))],
  }
}

// ## Addresses and registrations

// The first test lets a `:shared` route send anything. This one plays a scene twice, changing only
// a secret, and fails if any route then sends an outsider something different. Those below do the
// same for each of the app's other secrets.
test "only an instructor can tell what a member's email address is" with scenarios {
  set_time_limit(5m)
  two_worlds.run(play, worlds => {
    (teacher, bo) = (instructor(), student("Bo"))
    _ = enter(teacher, bo, "Spiral")
    _ = worlds.secretly_either(
      owner: teacher,
      outsiders: [bo, anonymous()],
      () => teacher.post_call(Server.people.invite("Ann", "ann@example.com", :student)),
      () => teacher.post_call(Server.people.invite("Ann", "amy@example.com", :student)),
    )
    expect bo.send(Server.desk.take_out(1)) fails e and e.kind is :forbidden
  })
}

test "a classmate can't tell that an illusion has been registered" with scenarios {
  set_time_limit(5m)
  two_worlds.run(play, worlds => {
    (ann, bo) = (student("Ann"), student("Bo"))
    registering = Server.registrations.register(Illusion { title: "Vase", note: "Squint" })
    _ = worlds.secretly(owner: ann, outsiders: [bo, anonymous()], () => ann.post_call(registering))
  })
}

// ## Which way a vote went

test "nobody else can tell which way a vote went while the comparison is waiting" with scenarios {
  set_time_limit(5m)
  two_worlds.run(play, worlds => {
    class = class_at_first_comparison()
    (cy, di) = (class.student("Cy"), class.student("Di"))
    _ = worlds.secretly_either(
      owner: cy,
      outsiders: [copy class.teacher, class.student("Ann"), copy di],
      () => cy.post_call(Server.voting.vote(1, vase)),
      () => cy.post_call(Server.voting.vote(1, spiral)),
    )
    di.send(Server.voting.vote(1, spiral))
  })
}

test "a split verdict doesn't tell anyone who dissented" with scenarios {
  set_time_limit(5m)
  two_worlds.run(play, worlds => {
    class = class_at_first_comparison()
    (cy, di, ed) = (class.student("Cy"), class.student("Di"), class.student("Ed"))
    _ = worlds.secretly_either(
      owner: cy,
      outsiders: [copy class.teacher, class.student("Ann"), copy ed],
      () => {
        di.send(Server.voting.vote(1, spiral))
        cy.post_call(Server.voting.vote(1, vase))
      },
      () => {
        di.send(Server.voting.vote(1, vase))
        cy.post_call(Server.voting.vote(1, spiral))
      },
    )
    ed.send(Server.voting.vote(1, spiral))
  })
}

// Anyone who knows who the judges were could read all three votes from a score of 3–0. The class
// list tells the instructor that, and in a small class everyone can work it out.
test "a unanimous verdict looks just like a split one, even to those who know who judged it"
    with scenarios {
  set_time_limit(5m)
  two_worlds.run(play, worlds => {
    class = class_at_first_comparison()
    (cy, di, ed) = (class.student("Cy"), class.student("Di"), class.student("Ed"))
    _ = worlds.secretly_either(
      owner: cy,
      outsiders: [copy class.teacher, class.student("Ann"), copy di, copy ed],
      () => cy.post_call(Server.voting.vote(1, spiral)),
      () => cy.post_call(Server.voting.vote(1, vase)),
    )
    for judge in [di, ed] { judge.send(Server.voting.vote(1, spiral)) }
    expect ranked_titles(class.student("Ann")) == ["Spiral", "Vase"]
  })
}

// ## Who judged

// A judge who was outvoted knows how the other two voted, so they mustn't be told who those were.
test "a student can't tell who else judged a comparison" with scenarios {
  set_time_limit(5m)
  two_worlds.run(play, worlds => {
    class = class_at_first_comparison()
    (cy, di, ed) = (class.student("Cy"), class.student("Di"), class.student("Ed"))
    _ = worlds.secretly_either(
      owner: cy,
      outsiders: [class.student("Ann"), copy di],
      () => cy.post_call(Server.voting.vote(1, spiral)),
      () => class.student("Flo").post_call(Server.voting.vote(1, spiral)),
    )
    di.send(Server.voting.vote(1, vase))
    ed.send(Server.voting.vote(1, spiral))
  })
}

// Here the judges have entries and earlier votes of their own, which a leak could be attached to.
test "nothing that's shown of a judge's own work tells a student that they voted" with scenarios {
  set_time_limit(5m)
  later_votes = each(0, 1, 2)
  two_worlds.run(play, worlds => {
    names: [Str] = ["Ann", "Cy", "Di", "Bo", "Ed", "Flo"]
    class = class_of(names)
    rank_one_entry_each(class, names)
    [ann, cy, di, bo, ed, flo] = names.map(it => class.student(it)) else panic("there are six")
    anns = class.enter("Ann", "Vase")
    waiting = waiting_for(ann)
    expect waiting.rival.maker == "Bo"
    for_anns = Server.voting.vote(waiting.number, anns)
    _ = worlds.secretly_either(
      owner: cy,
      outsiders: [copy ann, copy bo, copy di, copy ed],
      () => cy.post_call(for_anns),
      () => flo.post_call(for_anns),
    )
    if later_votes >= 1 {
      di.send(Server.voting.vote(waiting.number, waiting.rival.number))
    }

    if later_votes == 2 { ed.send(for_anns) }
  })
}

// The ranking ends up in the order of `names`, and everyone has judged.
fn rank_one_entry_each(class: Class, names: [Str]) {
  for i, name in names { _ = class.enter(name, titled("Illusion {i}")) }
  while class.teacher.send(Server.contest.overview()).waiting is some(waiting) {
    makers = [waiting.newcomer.number - 1, waiting.rival.number - 1]
    in_turn = List.filled_by(names.size, i => (waiting.number + i) % names.size)
    for i in in_turn.filter(it => not makers.has(it))[..3] {
      class.vote(names[i], waiting.rival.number, comparison: waiting.number)
    }
  }

  expect class.teacher.send(Server.people.list()).count(it => it.entries == 1 and it.votes != 0)
    == names.size
}

test "a judge who has since been made an instructor can't tell who else judged" with scenarios {
  set_time_limit(5m)
  two_worlds.run(play, worlds => {
    class = class_at_first_comparison()
    (cy, di, ed) = (class.student("Cy"), class.student("Di"), class.student("Ed"))
    di.send(Server.voting.vote(1, vase))
    class.promote("Di")
    ed.send(Server.voting.vote(1, spiral))
    _ = worlds.secretly_either(
      owner: cy,
      outsiders: [copy di],
      () => cy.post_call(Server.voting.vote(1, spiral)),
      () => class.student("Flo").post_call(Server.voting.vote(1, spiral)),
    )
  })
}

test "a former judge can't learn who else judged an entry by trying each student as its partner"
    with scenarios {
  set_time_limit(5m)
  is_decided = each(false, true)
  two_worlds.run(play, worlds => {
    class = class_at_first_comparison()
    (cy, di, ed) = (class.student("Cy"), class.student("Di"), class.student("Ed"))
    di.send(Server.voting.vote(1, vase))
    class.promote("Di")
    if is_decided { ed.send(Server.voting.vote(1, spiral)) }
    _ = worlds.secretly_either(
      owner: cy,
      outsiders: [copy di],
      () => cy.post_call(Server.voting.vote(1, spiral)),
      () => class.student("Flo").post_call(Server.voting.vote(1, spiral)),
    )
    for number in [vase, spiral] {
      expect di.send(Server.partners.set(number, Edit.of(none, id_of(di, "Cy")))) fails e
        and e.message.starts_with("You judged this entry as a student")
    }
  })
}

// ## Who's here, and who's called

// The three votes, as far as `count`. Only one of Ed and Flo is called, so the other is refused.
fn cast_votes(class: Class, count: Int) {
  if count >= 1 { class.vote("Cy", vase) }
  if count >= 2 {
    for name in ["Ed", "Flo"] {
      _ = class.student(name).post_call(Server.voting.vote(1, spiral))
    }
  }

  if count == 3 { class.vote("Di", spiral) }
}

test "no student can tell who the third judge is, before or after any vote" with scenarios {
  set_time_limit(5m)
  votes = each(0..=3)
  two_worlds.run(play, worlds => {
    class = class_with_calling_on(["Cy", "Di"])
    coming = Server.calling.set_here(true)
    _ = worlds.secretly_either(
      owner: class.student("Ed"),
      outsiders: ["Ann", "Bo", "Cy", "Di"].map(name => class.student(name)),
      () => class.student("Ed").post_call(coming),
      () => class.student("Flo").post_call(coming),
    )
    cast_votes(class, votes)
  })
}

test "the instructor's contest screen is sent the same whoever the third judge is" with scenarios {
  var runs = List<List<Text>>()
  for third in ["Ed", "Flo"] {
    play(() => {
      class = class_with_calling_on(["Cy", "Di", third])
      var sent = sent_to_contest_screen(class.teacher)
      for (name, stronger) in [("Cy", vase), (third, spiral), ("Di", spiral)] {
        class.vote(name, stronger)
        sent.append(sent_to_contest_screen(class.teacher))
      }

      runs.push(sent)
    })
  }

  expect runs.size == 2 and runs[0] == runs[1]
}

// A verdict's time is left out, since two runs' network delays differ by a few milliseconds.
fn sent_to_contest_screen(teacher: TestClient) -> List<Text> {
  latest = teacher.post_call(Server.verdicts.latest())
  [
    teacher.post_call(Server.account.me()).body,
    teacher.post_call(Server.calling.duty()).body,
    teacher.post_call(Server.contest.overview()).body,
    teacher.post_call(Server.desk.status()).body,
    if latest.body == "[]" { latest.body } else { latest.body.replace(latest.text_at("0.at"), "") },
  ]
}

test "nothing that reaches the instructor's contest screen has a judge's name or id"
    with scenarios, test_tabs {
  play(() => {
    judges: [Str] = ["Cyril", "Dinah", "Edgar"]
    class = class_at_first_comparison(judges)
    projector = class.teacher.open_tab("/")
    class.set_calling(true)
    class.mark_here(judges)
    for name in judges {
      wait(5s)
      class.vote(name, spiral)
    }

    wait(5s)
    expect projector.texts(css("#ranking h3")) == ["Spiral", "Vase"]
    received = projector.received_text()
    expect received.contains("Spiral")
    expect judges.all(name => not received.contains(name) and not received.contains(class.id(name)))
  })
}

test "a student can't tell that a classmate came, was called and passed" with scenarios {
  set_time_limit(5m)
  two_worlds.run(play, worlds => {
    class = class_with_calling_on(["Cy", "Di"])
    (di, ed) = (class.student("Di"), class.student("Ed"))
    _ = worlds.secretly(
      owner: ed,
      outsiders: [class.student("Ann"), class.student("Cy"), copy di],
      () => {
        class.mark_self("Ed", true)
        ed.post_call(Server.calling.pass(1))
      },
    )
    class.pass("Di")
  })
}
