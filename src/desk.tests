import tasks
import test_tabs { BrowserTab, css, role }
import server/scenarios { TestClient, becomes_true, kill, start, wait }
import ./classroom {
  class_at_first_comparison, class_of, class_with_calling_on, class_with_four_ranked, spiral, vase,
}
import ./contest
import ./helpers {
  enter, instructor, joined, names_here, ranked_titles, register_as, student, waiting_for,
}
import ./main { play }
import ./people
import ./registrations { Illusion }

with scenarios

// ## Admitting

test "the first entry admitted is ranked, and the rest queue in the order of admission"
    with test_tabs {
  play(() => {
    (ann, bo) = (student("Ann"), student("Bo"))
    _ = (
      register_as(ann, "Vase"),
      register_as(ann, "Grid"),
      register_as(bo, "Rails"),
      register_as(ann, "Dots"),
    )
    office = instructor().open_tab("/desk")
    expect office.texts(css("#to-admit h3")) == ["Vase", "Grid", "Rails", "Dots"]
    for title in ["Grid", "Rails", "Vase"] { office.click("Admit {title}") }
    expect office.is_visible("“Vase” is exhibit C.")
      and office.texts(css("#to-admit h3")) == ["Dots"]

    tab = ann.open_tab("/", browser: "phone")
    expect tab.texts(css("#ranking h3")) == ["Grid"]
      and tab.texts(css(".contender:has(.newcomer) h2")) == ["Rails"]
      and tab.texts(css("#queue h3")) == ["Vase"]
    tab.click("My entries")
    expect tab.texts(css("li h3")) == ["Grid", "Vase", "Dots"]
    expect tab.texts(css("li .badge")) == ["1st place", "In the queue, 1 ahead"]
  })
}

test "a registration isn't admitted if it has changed since the instructor read it, or twice" {
  play(() => {
    (teacher, ann) = (instructor(), student("Ann"))
    seen = register_as(ann, "Vase")
    editing = Server.registrations.update(seen.id, none, calls.Edit.of(seen.illusion, Illusion {
      title: "Rude",
    }))

    _ = ann.send(editing)
    expect teacher.send(Server.desk.admit(Seen.of(seen))) fails e and e.code == "changed_elsewhere"

    admitting = Server.desk.admit(Seen.of(ann.send(Server.registrations.mine())[0]))
    expect teacher.send(admitting) == 1
    expect teacher.send(admitting) fails e and e.message.contains("already been admitted")
    expect ann.send(editing) fails e and e.message.contains("already been admitted")
  })
}

test "an edit that races its admission never gets unread words into the contest" {
  play(() => {
    (teacher, ann) = (instructor(), student("Ann"))
    seen = register_as(ann, "Vase")
    edited = calls.Edit.of(seen.illusion, Illusion { title: "Rude" })
    racing = [
      teacher.new_call(Server.desk.admit(Seen.of(seen))),
      ann.new_call(Server.registrations.update(seen.id, none, edited)),
    ]

    simulate(only: [], () => {
      replies = tasks.map_index(2, i => racing[i].send())
      registered = ann.send(Server.registrations.mine()).map(it => Text(it.illusion.title))
      if replies[0].status() == 200 {
        expect replies[1].contains("already been admitted")
        expect ranked_titles(ann) == ["Vase"] and registered.is_empty()
      } else {
        expect replies[0].contains("changed_elsewhere") and replies[1].status() == 200
        expect ranked_titles(ann).is_empty() and registered == ["Rude"]
      }
    })
  })
}

test "two entries can't share a title, even if both were registered before either was admitted"
    with test_tabs {
  play(() => {
    (teacher, ann, bo) = (instructor(), student("Ann"), student("Bo"))
    twin = register_as(bo, "CAFÉ WALL")
    _ = enter(teacher, ann, "Café Wall")
    expect teacher.send(Server.desk.admit(Seen.of(twin))) fails e
      and e.message.contains("already has that title")

    tab = ann.open_tab("/my-entries")
    tab.type("Title", "café wall ")
    tab.click("Register")
    expect tab.is_visible("Another entry already has that title.")
  })
}

test "a student can't read the desk, admit an entry or send one back" {
  play(() => {
    (ann, bo) = (student("Ann"), student("Bo"))
    seen = Seen.of(register_as(ann, "Vase"))
    expect bo.send(Server.desk.submissions()) fails e and e.kind is :forbidden
    expect ann.send(Server.desk.admit(seen)) fails e and e.kind is :forbidden
    expect bo.send(Server.desk.send_back(seen, "No.")) fails e and e.kind is :forbidden
  })
}

// ## Taking out and pausing

test "taking out the rival calls its comparison off, and its votes don't carry over"
    with test_tabs {
  play(() => {
    class = class_with_four_ranked()
    _ = class.enter("Ann", "Cube")
    for name in ["Cy", "Di"] { class.vote(name, 5, comparison: 5) }
    office = class.teacher.open_tab("/")
    office.click(css(".contender a", text: "Vase"))
    office.click("Take out")
    office.click("Take it out")
    expect office.is_visible("Taken out") and not office.is_visible("Take out")
    expect office.count(css("#challenges li")) == 3

    expect class.vote("Ed", 5, comparison: 5) fails e and e.message.contains("called off")
    next = waiting_for(class.student("Cy"))
    expect (next.rival.title, next.votes, next.turn) == ("Dots", 0, :may_vote)
    expect ranked_titles(class.student("Ann")) == ["Spiral", "Dots", "Rails"]
    expect class.teacher.send(Server.desk.take_out(vase)) fails e
      and e.message.contains("isn't in the contest")
  })
}

test "a maker can't take their own entry out" with test_tabs {
  play(() => {
    class = class_at_first_comparison()
    expect not class.phone("Bo", "/exhibits/{spiral}").is_visible("Take out")
    expect class.student("Bo").send(Server.desk.take_out(spiral)) fails e and e.kind is :forbidden
  })
}

test "a pause stops the voting, and keeps the votes that are in" with test_tabs {
  play(() => {
    class = class_at_first_comparison()
    class.vote("Cy", spiral)
    (office, di) = (class.teacher.open_tab("/desk"), class.phone("Di"))
    di.click("Vote for Spiral")
    office.click("Pause judging")
    di.click("Cast my vote")
    expect di.is_visible("The instructor has paused the judging, so your vote wasn't counted.")
    di.click("Cancel")
    expect becomes_true(5s, () => di.is_visible("You can vote when the judging resumes."))
    expect di.count(css(".contender button")) == 0
    expect class.student("Di").send(Server.desk.set_paused(false)) fails e and e.kind is :forbidden

    office.click("Resume judging")
    expect becomes_true(5s, () => di.is_visible("Vote for Spiral"))
      and di.is_visible("1 of 3 votes")
  })
}

// ## What the desk sums up

test "the desk says when too few students are free to judge" with test_tabs {
  play(() => {
    class = class_at_first_comparison(["Cy", "Di", "Ed", "Flo"])
    class.vote("Cy", spiral)
    office = class.teacher.open_tab("/desk")

    // Cy's vote stays counted, so Di and Ed are enough.
    for name in ["Cy", "Flo"] { class.set_disabled(name, true) }

    wait(5s)
    expect office.count(css(".alert")) == 0

    // Someone who hasn't accepted their invitation can't take Ed's seat.
    class.teacher.send(Server.people.invite("Gus", "gus@example.com", :student))
    class.vote("Di", spiral)
    class.set_disabled("Ed", true)
    expect becomes_true(5s, () => office.has_text(css("main"), "needs 1 more student,"))
  })
}

test "the instructor's links count what's waiting for them" with test_tabs {
  play(() => {
    (teacher, ann, _) = (instructor(), student("Ann"), joined("Bo"))
    _ = (register_as(ann, "Vase"), register_as(ann, "Grid"))
    teacher.send(Server.desk.send_back(Seen.of(register_as(ann, "Untitled")), "Name it."))
    expect teacher.open_tab("/").texts(css("nav .count")) == ["2", "1"]
  })
}

test "the desk sums up the contest" with test_tabs {
  play(() => {
    class = class_with_four_ranked()
    _ = (class.enter("Ann", "Cube"), class.enter("Ann", "Grid"))
    for name in ["Cy", "Di"] { class.vote(name, 5, comparison: 5) }
    office = class.teacher.open_tab("/desk")
    expect office.is_visible("Comparison 5 · 2 of 3 votes")
    expect office.texts(css("aside h3")) == ["Cube", "Vase"]
      and office.texts(css("aside dd")) == ["4", "1"]
  })
}

// ## Calling judges

test "the desk switches calling, names the open calls and says how many more are needed"
    with test_tabs {
  play(() => {
    class = class_at_first_comparison()
    class.mark_here(["Ann", "Bo", "Cy"])
    office = class.teacher.open_tab("/desk")
    expect not office.is_checked("Call judges") and office.count(css("#judges li")) == 0
    office.click("Call judges")
    expect office.is_visible("2 more judges are needed.")
    wait(30s)
    class.mark_here(["Di"])
    wait(10_200ms)
    expect office.texts(css("#judges li > div")) == ["Cy", "Di"]
    expect office.texts(role(:timer)) == ["1:19 left", "1:49 left"]
    expect office.is_visible("1 more judge is needed.")

    class.vote("Cy", spiral)
    class.mark_here(["Ed"])
    office.click("Pause judging")
    expect office.texts(css("#judges li > div")) == ["Di", "Ed"]
    expect office.texts(role(:timer)) == ["Paused", "Paused"]
    expect office.is_visible("No more judges are needed.")

    office.click("Call judges")
    expect office.count(css("#judges li")) == 0 and class.duty("Di") is :off
    expect office.is_visible("Comparison 1 · 1 of 3 votes")
  })
}

test "the desk says why nobody is called, with no comparison, in a pause, or with nobody free"
    with test_tabs {
  play(() => {
    class = class_of(["Ann", "Bo", "Cy", "Di", "Ed"])
    class.set_calling(true)
    class.mark_here(["Cy"])
    office = class.teacher.open_tab("/desk")
    expect office.is_checked("Call judges")
    expect office.texts(css("#judges p")) == ["Judges will be called when a comparison is waiting."]

    office.click("Pause judging")
    _ = (class.enter("Ann", "Vase"), class.enter("Bo", "Spiral"))
    wait(5s)
    expect office.count(css("#judges li")) == 0
    expect office.texts(css("#judges p"))
      == ["3 more judges are needed. Nobody new is called until you resume."]

    office.click("Resume judging")
    expect office.texts(css("#judges li > div")) == ["Cy"]
    expect office.texts(css("#judges p"))
      == ["2 more judges are needed. Nobody else who's here is free. See who's here"]
  })
}

// test/old_data_calling.py does this on data that the earlier build really saved.
test "a vote from before calling was turned on keeps its seat" with test_tabs {
  play(() => {
    class = class_at_first_comparison()
    class.vote("Cy", spiral)
    class.mark_here(["Cy", "Di", "Ed", "Flo"])
    class.set_calling(true)
    called = class.called()
    expect called.size == 2 and not called.has("Cy") and waiting_for(class.teacher).votes == 1

    di = class.student("Di")
    for call in [
      Server.desk.set_calling(false),
      Server.people.set_here(class.id("Ed"), false),
      Server.people.mark_everyone_away(),
    ] {
      expect di.send(call) fails e and e.kind is :forbidden
    }

    expect class.called() == called and names_here(class.teacher).size == 4
    class.teacher.send(Server.people.mark_everyone_away())
    office = class.teacher.open_tab("/desk")
    expect office.count(css("#judges li")) == 0 and office.is_visible("2 more judges are needed.")
  })
}

// ## An instructor who once voted

const why_hidden = "You once voted as a student, so the calls are hidden from you."

fn sent_to_desk(teacher: TestClient) -> List<Text> {
  [
    teacher.post_call(Server.desk.status()).body,
    teacher.post_call(Server.desk.submissions()).body,
    teacher.post_call(Server.contest.overview()).body,
    teacher.post_call(Server.desk.judges()).body,
  ]
}

test "an instructor who voted isn't told who's called or how many are needed, even later"
    with test_tabs {
  play(() => {
    class = class_with_calling_on(["Cy", "Di"])
    _ = class.enter("Bo", "Grid")
    class.vote("Cy", vase)
    class.promote("Cy")
    for name in ["Ed", "Flo", "Gus"] { class.set_disabled(name, true) }

    expect class.needed() == 1 and class.teacher.send(Server.desk.status()).judges_short == 1
    expect class.student("Cy").send(Server.desk.judges()) is :hidden(true)
    office = class.phone("Cy", "/desk")
    expect office.is_visible(why_hidden)
    expect office.count(css("#judges li")) == 0 and not office.has_text(css("main"), "need")

    class.teacher.send(Server.desk.take_out(spiral))
    expect becomes_true(5s, () => office.is_visible("Comparison 2 · 0 of 3 votes"))
    expect class.called() == ["Di"] and office.count(css("#judges li")) == 0
    expect office.is_visible(why_hidden) and not office.has_text(css("main"), "need")
  })
}

test "a former judge who was outvoted isn't shown who's called to the next comparison"
    with test_tabs {
  play(() => {
    judges: [Str] = ["Cyril", "Dinah", "Edgar", "Flora", "Gustav", "Hallie"]
    class = class_at_first_comparison(judges)
    grid = class.enter("Bo", "Grid")
    class.mark_here(judges)
    class.set_calling(true)
    first = class.called()
    for i, name in first {
      class.vote(name, if i == 0 { vase } else { spiral })
    }

    class.promote(first[0])
    outvoted = class.student(first[0])
    second = judges.filter(name => not first.has(name)).map(name => Text(name))

    for _ in 0..2 {
      office = class.teacher.open_tab("/desk")
      expect office.texts(css("#judges li > div")).sorted() == second
      expect office.is_visible("No more judges are needed.") and not office.is_visible(why_hidden)
      hers = outvoted.open_tab("/desk", browser: "hers")
      expect hers.count(css("#judges li")) == 0 and not hers.has_text(css("main"), "need")
      expect hers.is_visible(why_hidden) and hers.is_checked("Call judges")
      received = hers.received_text()
      expect second.all(it => not received.contains(it) and not received.contains(class.id(it)))
      for tab in [office, hers] { tab.close() }
      kill()
      start([])
    }

    for name in second { class.vote(name, grid, comparison: 2) }
    expect waiting_for(outvoted).number == 3
  })
}

test "enabling one student at a time doesn't show a former judge who else voted" with test_tabs {
  play(() => {
    class = class_at_first_comparison()
    class.vote("Di", vase)
    class.vote("Cy", spiral)
    class.promote("Di")
    di = class.student("Di")
    (office, hers) = (class.teacher.open_tab("/desk"), di.open_tab("/desk", browser: "hers"))
    (drawn, sent) = (hers.screen(), sent_to_desk(di))
    students: [Str] = ["Cy", "Ed", "Flo", "Gus"]
    for enabled in students {
      for name in students {
        di.send(Server.people.set_disabled(class.id(name), name != enabled))
      }

      wait(5s)
      expect office.has_text(css("main"), "needs 1 more student,") == (enabled == "Cy")
      expect office.count(css(".alert")) == if enabled == "Cy" { 1 } else { 0 }
      expect hers.count(css(".alert")) == 0
      expect hers.screen() == drawn and sent_to_desk(di) == sent
    }

    expect hers.is_visible(why_hidden) and not hers.is_checked("Call judges")
    for is_on in [true, false] {
      hers.click("Call judges")
      expect hers.is_checked("Call judges") == is_on and hers.is_visible(why_hidden)
      expect (class.teacher.send(Server.desk.judges()) is :off) != is_on
    }
  })
}
