// The numbered cases are those of the ticket that asked for partners.
import csv
import tasks
import test_tabs { BrowserTab, css, role }
import server/scenarios { becomes_true, kill, start }
import ./bench { Lesson }
import ./desk
import ./helpers {
  enter, expect_cards_to_fit, id_of, instructor, invitation_from, invited, joined, ranked_titles,
  rename_to, signed_in, waiting_for,
}
import ./main { play }
import ./people
import ./voting
import ./contest
import ./exhibits
import ./verdicts

with scenarios

const vase = 1
const spiral = 2

// Ann's Vase is ranked, and Bo's Spiral is being compared with it.
fn before_the_verdict() -> Lesson {
  var lesson = Lesson { teacher: instructor(), students: Map() }
  for name in ["Ann", "Bo", "Cy", "Di", "Ed", "Flo", "Gus"] {
    lesson.students[name] = invited(name)
  }

  _ = enter(lesson.teacher, lesson.student("Ann"), "Vase")
  _ = enter(lesson.teacher, lesson.student("Bo"), "Spiral")
  lesson
}

// Where each case starts: Vase is first and Spiral second, as Cy, Di and Ed decided.
fn both_ranked() -> Lesson {
  lesson = before_the_verdict()
  for (name, stronger) in [("Cy", vase), ("Di", spiral), ("Ed", vase)] {
    lesson.vote(name, stronger)
  }

  lesson
}

fn crediting(lesson: Lesson, name: Str?, instead_of: Str? = none) -> Edit<Text?> {
  Edit.of(instead_of.map(it => lesson.id(it)), name.map(it => lesson.id(it)))
}

fn credit(lesson: Lesson, number: Int, name: Str?, instead_of: Str? = none) {
  change = crediting(lesson, name, instead_of: instead_of)
  _ = lesson.teacher.send(Server.partners.set(number, change))
}

fn byline(lesson: Lesson, number: Int) -> Text {
  copy lesson.student("Bo").send(Server.exhibits.story(number)).exhibit.maker
}

fn phone(lesson: Lesson, name: Str, address: Str = "/") -> BrowserTab {
  lesson.student(name).open_tab(address, browser: name)
}

// Each row of their My entries screen.
fn my_entries(lesson: Lesson, name: Str) -> List<Text> {
  tab = phone(lesson, name, "/my-entries")
  (titles, standings) = (tab.texts(css(".list h3")), tab.texts(css(".list .badge")))
  tab.close()
  List.filled_by(titles.size, i => "{titles[i]}: {standings[i]}")
}

// Those who have any entries on the Class screen.
fn entry_counts(lesson: Lesson) -> List<Text> {
  everyone = lesson.teacher.send(Server.people.list())
  everyone.filter(it => it.entries > 0).map(it => "{it.name} {it.entries}").sorted()
}

fn spreadsheet(lesson: Lesson) -> List<Text> {
  rows = csv.rows(lesson.teacher.get("/ranking.csv").body, ',').map(cells => cells.join(","))
  expect rows[0] == "Place,Title,Maker,Email"
  rows[1..]
}

test "case 1: a partner is named beside the maker, and the entry is theirs too" with test_tabs {
  play(() => {
    lesson = both_ranked()
    flo = phone(lesson, "Flo")
    record = lesson.teacher.send(Server.verdicts.all())
    credit(lesson, vase, "Flo")
    expect becomes_true(5s, () => flo.texts(css("#ranking small")).has("Ann and Flo (you)"))

    bo = phone(lesson, "Bo")
    expect bo.texts(css("#ranking .byline small")) == ["Ann and Flo", "Bo (you)"]
    expect bo.is_visible("by Ann and Flo")
    bo.visit("/exhibits/{vase}")
    expect bo.texts(css(".label .maker")) == ["by Ann and Flo"]
    bo.set_printing(true)
    expect bo.is_visible("by Ann and Flo")

    for name in ["Ann", "Flo"] { expect my_entries(lesson, name) == ["Vase: 1st place"] }
    expect entry_counts(lesson) == ["Ann 1", "Bo 1", "Flo 1"]
    expect ranked_titles(lesson.teacher) == ["Vase", "Spiral"]
    expect record.size == 1 and lesson.teacher.send(Server.verdicts.all()) == record
  })
}

test "case 2: a partner's row follows each maker's in the spreadsheet, after a restart too" {
  play(() => {
    lesson = both_ranked()
    for number in [vase, spiral] { credit(lesson, number, "Flo") }
    for _ in 0..2 {
      expect spreadsheet(lesson) == [
        "1,Vase,Ann,ann@example.com",
        "1,Vase,Flo,flo@example.com",
        "2,Spiral,Bo,bo@example.com",
        "2,Spiral,Flo,flo@example.com",
      ]
      expect entry_counts(lesson) == ["Ann 1", "Bo 1", "Flo 2"]
      kill()
      start([])
    }
  })
}

test "case 3: a partner is replaced, renamed and removed" with test_tabs {
  play(() => {
    lesson = both_ranked()
    credit(lesson, vase, "Flo")
    credit(lesson, vase, "Gus", instead_of: "Flo")
    expect byline(lesson, vase) == "Ann and Gus" and my_entries(lesson, "Flo").is_empty()
    rename_to(lesson.teacher, "Gus", "Gus Lee")
    expect byline(lesson, vase) == "Ann and Gus Lee"
    credit(lesson, vase, none, instead_of: "Gus")
    expect byline(lesson, vase) == "Ann"
    expect spreadsheet(lesson) == ["1,Vase,Ann,ann@example.com", "2,Spiral,Bo,bo@example.com"]
  })
}

test "case 4: only an instructor chooses, and only an active student who isn't the maker" {
  play(() => {
    lesson = both_ranked()
    teacher = lesson.teacher
    credit(lesson, vase, "Flo")
    for (caller, name) in [("Ann", some("Gus")), ("Flo", none)] {
      setting = Server.partners.set(vase, crediting(lesson, name, instead_of: "Flo"))
      expect lesson.student(caller).send(setting) fails e
        and e.kind is :forbidden
        and e.message == "You don't have permission to do that."
    }

    expect credit(lesson, vase, "Ann", instead_of: "Flo") fails e
      and e.message == "An entry's maker can't be its partner too."

    _ = (joined("hal"), invitation_from(teacher, "ivy"))
    teacher.send(Server.people.set_disabled(lesson.id("Gus"), true))
    for id in ["admin", "hal", "ivy", "Gus"].map(name => id_of(teacher, name)) + ["nobody"] {
      expect teacher.send(Server.partners.set(vase, Edit.of(some(lesson.id("Flo")), id))) fails e
        and e.message == "Only an active student can be a partner."
    }

    expect credit(lesson, 3, "Flo") fails e and e.message == "There's no such exhibit."
    expect byline(lesson, vase) == "Ann and Flo"
  })
}

test "case 5: a partner stays credited when they're disabled, or the entry is taken out"
    with test_tabs {
  play(() => {
    var lesson = both_ranked()
    credit(lesson, vase, "Flo")
    lesson.teacher.send(Server.people.set_disabled(lesson.id("Flo"), true))
    expect byline(lesson, vase) == "Ann and Flo"
    expect spreadsheet(lesson)[1] == "1,Vase,Flo,flo@example.com"

    lesson.teacher.send(Server.people.set_disabled(lesson.id("Flo"), false))
    lesson.students["Flo"] = (signed_in("Flo"), lesson.id("Flo"))
    lesson.teacher.send(Server.desk.take_out(vase))
    for name in [some("Gus"), none] {
      expect credit(lesson, vase, name, instead_of: "Flo") fails e
        and e.message == "That entry has been taken out, so its partner can't be changed."
    }

    expect phone(lesson, "Bo", "/exhibits/{vase}").is_visible("by Ann and Flo")
    expect my_entries(lesson, "Flo") == ["Vase: Taken out"] and entry_counts(lesson) == ["Bo 1"]
    expect spreadsheet(lesson) == ["1,Spiral,Bo,bo@example.com"]
  })
}

test "case 6: entries that aren't ranked yet keep their turns, and long names fit" with test_tabs {
  set_time_limit(2m)
  play(() => {
    lesson = both_ranked()
    teacher = lesson.teacher
    grid = enter(teacher, lesson.student("Ann"), "Grid")
    rails = enter(teacher, lesson.student("Bo"), "Rails")
    was = waiting_for(teacher)
    for number in [grid, rails] { credit(lesson, number, "Gus") }
    now = waiting_for(teacher)
    expect (now.number, now.newcomer.title, now.rival) == (was.number, "Grid", was.rival)

    (cy, office) = (phone(lesson, "Cy"), teacher.open_tab("/desk"))
    expect cy.texts(css(".contender small")) == ["Ann and Gus", "Bo"]
    expect cy.texts(css("#queue h3")) == ["Rails"]
      and cy.texts(css("#queue small")) == ["Bo and Gus"]
    expect office.texts(css(".byline small")) == ["Ann and Gus", "Bo"]
    expect my_entries(lesson, "Gus") == ["Grid: Being placed", "Rails: In the queue, 1 ahead"]

    long_name = state.UserName.of("W".repeat(40)) else panic("that's a fair name")
    rename_to(teacher, "Ann", long_name)
    rename_to(teacher, "Gus", long_name)
    office.visit("/")
    for tab in [cy, office] {
      expect becomes_true(5s, () => tab.is_visible("{long_name} and {long_name}"))
      expect_cards_to_fit(tab)
    }
  })
}

test "a screen that hasn't shown another instructor's choice doesn't undo it" {
  play(() => {
    lesson = both_ranked()
    credit(lesson, vase, "Flo")
    expect credit(lesson, vase, "Gus") fails e and e.message.contains("has changed since")
    expect credit(lesson, vase, none, instead_of: "Gus") fails e
      and e.message.contains("has changed since")
    expect byline(lesson, vase) == "Ann and Flo"
  })
}

// ## A partner's own work

test "a partner sits out the entry's comparisons, until they're removed" with test_tabs {
  number = each(vase, spiral)
  play(() => {
    lesson = before_the_verdict()
    flo = phone(lesson, "Flo")
    flo.click("Vote for Vase")
    credit(lesson, number, "Flo")
    flo.click("Cast my vote")
    expect flo.is_visible("You can't vote on a comparison that involves your own work.")
    flo.click("Cancel")
    expect becomes_true(
      5s,
      () => flo.is_visible("Your own work is in this one, so you sit it out."),
    )
    expect flo.count(css(".contender button")) == 0 and waiting_for(lesson.teacher).votes == 0

    credit(lesson, number, none, instead_of: "Flo")
    lesson.vote("Flo")
    expect waiting_for(lesson.teacher).votes == 1
  })
}

test "crediting a called student ends their call, and removing them frees them to be called" {
  number = each(vase, spiral)
  play(() => {
    lesson = before_the_verdict()
    lesson.set_calling(true)
    lesson.mark_here(["Cy", "Di", "Flo", "Gus"])
    credit(lesson, number, "Flo")
    expect lesson.called() == ["Cy", "Di", "Gus"] and lesson.duty("Flo") is :here
    lesson.pass("Cy")
    expect lesson.called() == ["Di", "Gus"] and lesson.needed() == 1
    credit(lesson, number, "Gus", instead_of: "Flo")
    expect lesson.called() == ["Di", "Flo"]
  })
}

test "the desk doesn't count a partner among those who could judge" {
  play(() => {
    lesson = before_the_verdict()
    lesson.teacher.send(Server.people.set_disabled(lesson.id("Ed"), true))
    credit(lesson, vase, "Flo")
    expect lesson.teacher.send(Server.desk.status()).judges_short == 0
    credit(lesson, spiral, "Gus")
    expect lesson.teacher.send(Server.desk.status()).judges_short == 1
  })
}

test "a partner can't be made an instructor while the entry is theirs and in the contest" {
  play(() => {
    lesson = both_ranked()
    credit(lesson, spiral, "Ann")
    promoting = Server.people.set_role(lesson.id("Ann"), :instructor)
    expect lesson.teacher.send(promoting) fails e
      and e.message
        == "Ann can't be an instructor yet. First take “Vase” out of the contest, and remove them as the partner on “Spiral”."

    lesson.teacher.send(Server.desk.take_out(vase))
    expect lesson.teacher.send(promoting) fails e and e.message.contains("First remove them")
    if each(true, false) {
      credit(lesson, spiral, none, instead_of: "Ann")
    } else {
      lesson.teacher.send(Server.desk.take_out(spiral))
    }

    lesson.teacher.send(promoting)
  })
}

test "of crediting a student and promoting them at the same time, exactly one succeeds" {
  play(() => {
    lesson = both_ranked()
    racing = [
      lesson.teacher.new_call(Server.partners.set(vase, crediting(lesson, "Flo"))),
      lesson.teacher.new_call(Server.people.set_role(lesson.id("Flo"), :instructor)),
    ]

    simulate(only: [], () => {
      statuses = tasks.map_index(2, i => racing[i].send().status())
      expect statuses == if byline(lesson, vase) == "Ann" { [400, 200] } else { [200, 400] }
    })
  })
}

// ## Those who have already judged

test "someone who has judged an entry can't be its partner, whether or not that's decided" {
  (number, voters) = (each(vase, spiral), each(1, 3))
  play(() => {
    lesson = before_the_verdict()
    credit(lesson, number, "Flo")
    for name in ["Cy", "Di", "Ed"][..voters] { lesson.vote(name) }
    shown = lesson.teacher.send(Server.contest.overview())
    expect credit(lesson, number, "Cy", instead_of: "Flo") fails e
      and e.message.starts_with("They have already judged this entry")
    expect lesson.teacher.send(Server.contest.overview()) == shown

    // The votes that are in stay in.
    credit(lesson, number, "Gus", instead_of: "Flo")
    expect lesson.teacher.send(Server.contest.overview()).waiting?.votes == shown.waiting?.votes
  })
}

test "a vote on other entries is no bar, and nor is one on a comparison that was called off" {
  play(() => {
    lesson = before_the_verdict()
    grid = enter(lesson.teacher, lesson.student("Bo"), "Grid")
    lesson.vote("Cy", vase)
    credit(lesson, grid, "Cy")
    lesson.teacher.send(Server.desk.take_out(spiral))
    credit(lesson, vase, "Cy")
    expect byline(lesson, grid) == "Bo and Cy" and byline(lesson, vase) == "Ann and Cy"
  })
}

test "of a student's vote and their being credited at the same time, exactly one is taken" {
  earlier_votes = each(0, 2)
  play(() => {
    lesson = before_the_verdict()
    for name in ["Cy", "Di"][..earlier_votes] { lesson.vote(name) }
    racing = [
      lesson.student("Flo").new_call(Server.voting.vote(1, vase)),
      lesson.teacher.new_call(Server.partners.set(vase, crediting(lesson, "Flo"))),
    ]

    simulate(only: [], () => {
      statuses = tasks.map_index(2, i => racing[i].send().status())
      expect statuses == if byline(lesson, vase) == "Ann" { [200, 400] } else { [403, 200] }
    })
  })
}

test "an instructor who judged an entry can remove its partner, and choose one for other entries" {
  play(() => {
    var lesson = both_ranked()
    credit(lesson, vase, "Flo")
    lesson.teacher.send(Server.people.set_role(lesson.id("Di"), :instructor))
    grid = enter(lesson.teacher, lesson.student("Ann"), "Grid")
    lesson.teacher = lesson.student("Di")
    for name in ["Cy", "Gus"] {
      expect credit(lesson, vase, name, instead_of: "Flo") fails e
        and e.message.starts_with("You judged this entry as a student")
    }

    credit(lesson, vase, none, instead_of: "Flo")
    credit(lesson, grid, "Cy")
    expect byline(lesson, vase) == "Ann" and byline(lesson, grid) == "Ann and Cy"
  })
}

// ## The entry's page

fn partner_dialog(lesson: Lesson) -> BrowserTab {
  office = lesson.teacher.open_tab("/exhibits/{vase}")
  office.click("Choose partner")
  office
}

fn pick(office: BrowserTab, search: Str, option: Str) {
  office.type("New partner", search)
  office.click(css("[role=option]", text: option))
}

test "an instructor chooses a partner on the entry's page, replaces them and removes them"
    with test_tabs {
  play(() => {
    lesson = both_ranked()
    office = partner_dialog(lesson)
    expect not office.is_visible("Remove partner")
    pick(office, "fl", "Flo (flo@example.com)")
    office.click("Save")
    expect office.is_visible("by Ann and Flo") and office.count(role(:dialog)) == 0

    office.click("Choose partner")
    expect office.is_visible("It's now Flo (flo@example.com).")
    pick(office, "cy", "Cy (cy@example.com)")
    office.click("Save")
    expect office.has_text(role(:dialog), "They have already judged this entry")
    pick(office, "gus@", "Gus (gus@example.com)")
    office.click("Save")
    expect office.is_visible("by Ann and Gus")

    lesson.teacher.send(Server.people.set_disabled(lesson.id("Gus"), true))
    office.click("Choose partner")
    expect office.is_visible("It's now Gus (gus@example.com).")
    office.click("Remove partner")
    expect office.is_visible("by Ann") and office.count(role(:dialog)) == 0
  })
}

test "the dialog shows another instructor's choice, and a blank Save doesn't remove it"
    with test_tabs {
  play(() => {
    lesson = both_ranked()
    office = partner_dialog(lesson)
    credit(lesson, vase, "Gus")
    expect becomes_true(5s, () => office.is_visible("It's now Gus (gus@example.com)."))
    office.click("Save")
    expect byline(lesson, vase) == "Ann and Gus"
    pick(office, "flo", "Flo (flo@example.com)")
    office.click("Save")
    expect office.is_visible("by Ann and Flo")
  })
}

test "the choice is of the other active students, and only an instructor is offered it"
    with test_tabs {
  play(() => {
    lesson = both_ranked()
    _ = (joined("hal"), invitation_from(lesson.teacher, "ivy"))
    lesson.teacher.send(Server.people.set_disabled(lesson.id("Gus"), true))
    office = partner_dialog(lesson)
    office.press_in("New partner", "down")
    expect office.texts(role(:option)).map(it => Text(it.cut(' ').0))
      == ["Bo", "Cy", "Di", "Ed", "Flo"]
    expect not phone(lesson, "Ann", "/exhibits/{vase}").is_visible("Choose partner")

    lesson.teacher.send(Server.desk.take_out(vase))
    office.reload()
    expect office.is_visible("Taken out") and not office.is_visible("Choose partner")
  })
}

test "case 7: two students of one name are told apart by addresses that no classmate is sent"
    with test_tabs {
  play(() => {
    lesson = both_ranked()
    rename_to(lesson.teacher, "Gus", "Flo")
    office = partner_dialog(lesson)
    office.type("New partner", "Flo")
    expect office.texts(role(:option)) == ["Flo (flo@example.com)", "Flo (gus@example.com)"]
    office.click(css("[role=option]", text: "Flo (gus@example.com)"))
    office.click("Save")
    expect my_entries(lesson, "Gus") == ["Vase: 1st place"] and my_entries(lesson, "Flo").is_empty()

    for name in ["Ann", "Bo"] {
      tab = phone(lesson, name)
      for address in ["/exhibits/{vase}", "/my-entries", "/verdicts"] { tab.visit(address) }
      received = tab.received_text()
      expect received.contains("Ann and Flo")
      expect not received.contains("flo@") and not received.contains("gus@")
      expect lesson.student(name).send(Server.partners.choices(vase)) fails e
        and e.kind is :forbidden
    }
  })
}

test "two long names fit wherever else they're shown on a small phone" with test_tabs {
  set_time_limit(2m)
  play(() => {
    lesson = both_ranked()
    credit(lesson, vase, "Flo")
    long_name = state.UserName.of("W".repeat(100)) else panic("that's the longest name")
    rename_to(lesson.teacher, "Ann", long_name)
    rename_to(lesson.teacher, "Flo", long_name)
    tab = lesson.teacher.open_tab("/")
    tab.resize(320, 640)
    expect not tab.overflows_horizontally(css("html, #lull, .rung"))
    tab.visit("/exhibits/{vase}")
    expect not tab.overflows_horizontally(css("html, .label"))
    tab.click("Choose partner")
    tab.type("New partner", "W")
    expect not tab.overflows_horizontally(css("html, dialog, [role=listbox]"))
  })
}
