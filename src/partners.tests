import csv
import tasks
import test_tabs { BrowserTab, css, role }
import server/scenarios { becomes_true, kill, start }
import ./classroom { Class, class_at_first_comparison, spiral, vase }
import ./contest
import ./desk
import ./exhibits
import ./helpers {
  expect_cards_to_fit, id_of, invitation_from, joined, ranked_titles, rename_to, signed_in,
  waiting_for,
}
import ./main { play }
import ./people
import ./verdicts
import ./voting

with scenarios

// Vase is first and Spiral second, as Cy, Di and Ed decided.
fn both_ranked() -> Class {
  class = class_at_first_comparison()
  class.decide_for("Vase")
  class
}

fn crediting(class: Class, name: Str?, instead_of: Str? = none) -> Edit<Text?> {
  Edit.of(instead_of.map(it => class.id(it)), name.map(it => class.id(it)))
}

fn credit(class: Class, number: Int, name: Str?, instead_of: Str? = none) {
  change = crediting(class, name, instead_of: instead_of)
  _ = class.teacher.send(Server.partners.set(number, change))
}

fn byline(class: Class, number: Int) -> Text {
  copy class.student("Bo").send(Server.exhibits.story(number)).exhibit.maker
}

// Each row of their My entries screen.
fn my_entries(class: Class, name: Str) -> List<Text> {
  tab = class.phone(name, "/my-entries")
  (titles, standings) = (tab.texts(css(".list h3")), tab.texts(css(".list .badge")))
  tab.close()
  List.filled_by(titles.size, i => "{titles[i]}: {standings[i]}")
}

// Those who have any entries on the Class screen.
fn entry_counts(class: Class) -> List<Text> {
  everyone = class.teacher.send(Server.people.list())
  everyone.filter(it => it.entries > 0).map(it => "{it.name} {it.entries}").sorted()
}

fn spreadsheet(class: Class) -> List<Text> {
  rows = csv.rows(class.teacher.get("/ranking.csv").body, ',').map(cells => cells.join(","))
  expect rows[0] == "Place,Title,Maker,Email"
  rows[1..]
}

// ## Giving credit

test "a partner is named beside the maker, and the entry is theirs too" with test_tabs {
  play(() => {
    class = both_ranked()
    flo = class.phone("Flo")
    record = class.teacher.send(Server.verdicts.all())
    credit(class, vase, "Flo")
    expect becomes_true(5s, () => flo.texts(css("#ranking small")).has("Ann and Flo (you)"))

    bo = class.phone("Bo")
    expect bo.texts(css("#ranking .byline small")) == ["Ann and Flo", "Bo (you)"]
    expect bo.is_visible("by Ann and Flo")
    bo.visit("/exhibits/{vase}")
    expect bo.texts(css(".label .maker")) == ["by Ann and Flo"]
    bo.set_printing(true)
    expect bo.is_visible("by Ann and Flo")

    for name in ["Ann", "Flo"] { expect my_entries(class, name) == ["Vase: 1st place"] }
    expect entry_counts(class) == ["Ann 1", "Bo 1", "Flo 1"]
    expect ranked_titles(class.teacher) == ["Vase", "Spiral"]
    expect record.size == 1 and class.teacher.send(Server.verdicts.all()) == record
  })
}

test "a partner's row follows each maker's in the spreadsheet, after a restart too" {
  play(() => {
    class = both_ranked()
    for number in [vase, spiral] { credit(class, number, "Flo") }
    for _ in 0..2 {
      expect spreadsheet(class) == [
        "1,Vase,Ann,ann@example.com",
        "1,Vase,Flo,flo@example.com",
        "2,Spiral,Bo,bo@example.com",
        "2,Spiral,Flo,flo@example.com",
      ]
      expect entry_counts(class) == ["Ann 1", "Bo 1", "Flo 2"]
      kill()
      start([])
    }
  })
}

test "a partner is replaced, renamed and removed" with test_tabs {
  play(() => {
    class = both_ranked()
    credit(class, vase, "Flo")
    credit(class, vase, "Gus", instead_of: "Flo")
    expect byline(class, vase) == "Ann and Gus" and my_entries(class, "Flo").is_empty()
    rename_to(class.teacher, "Gus", "Gus Lee")
    expect byline(class, vase) == "Ann and Gus Lee"
    credit(class, vase, none, instead_of: "Gus")
    expect byline(class, vase) == "Ann"
    expect spreadsheet(class) == ["1,Vase,Ann,ann@example.com", "2,Spiral,Bo,bo@example.com"]
  })
}

test "only an instructor chooses a partner, and only an active student who isn't the maker" {
  play(() => {
    class = both_ranked()
    teacher = class.teacher
    credit(class, vase, "Flo")
    for (caller, name) in [("Ann", some("Gus")), ("Flo", none)] {
      setting = Server.partners.set(vase, crediting(class, name, instead_of: "Flo"))
      expect class.student(caller).send(setting) fails e
        and e.kind is :forbidden
        and e.message == "You don't have permission to do that."
    }

    expect credit(class, vase, "Ann", instead_of: "Flo") fails e
      and e.message == "An entry's maker can't be its partner too."

    _ = (joined("Hal"), invitation_from(teacher, "Ivy"))
    class.set_disabled("Gus", true)
    for id in ["admin", "Hal", "Ivy", "Gus"].map(name => id_of(teacher, name)) + ["nobody"] {
      expect teacher.send(Server.partners.set(vase, Edit.of(some(class.id("Flo")), id))) fails e
        and e.message == "Only an active student can be a partner."
    }

    expect credit(class, 3, "Flo") fails e and e.message == "There's no such exhibit."
    expect byline(class, vase) == "Ann and Flo"
  })
}

test "a partner stays credited when they're disabled, or the entry is taken out" with test_tabs {
  play(() => {
    var class = both_ranked()
    credit(class, vase, "Flo")
    class.set_disabled("Flo", true)
    expect byline(class, vase) == "Ann and Flo"
    expect spreadsheet(class)[1] == "1,Vase,Flo,flo@example.com"

    class.set_disabled("Flo", false)
    class.sign_in_again("Flo")
    class.teacher.send(Server.desk.take_out(vase))
    for name in [some("Gus"), none] {
      expect credit(class, vase, name, instead_of: "Flo") fails e
        and e.message == "That entry has been taken out, so its partner can't be changed."
    }

    expect class.phone("Bo", "/exhibits/{vase}").is_visible("by Ann and Flo")
    expect my_entries(class, "Flo") == ["Vase: Taken out"] and entry_counts(class) == ["Bo 1"]
    expect spreadsheet(class) == ["1,Spiral,Bo,bo@example.com"]
  })
}

test "entries that get a partner before they're ranked keep their turns, and long names fit"
    with test_tabs {
  set_time_limit(2m)
  play(() => {
    class = both_ranked()
    teacher = class.teacher
    grid = class.enter("Ann", "Grid")
    rails = class.enter("Bo", "Rails")
    was = waiting_for(teacher)
    for number in [grid, rails] { credit(class, number, "Gus") }
    now = waiting_for(teacher)
    expect (now.number, now.newcomer.title, now.rival) == (was.number, "Grid", was.rival)

    (cy, office) = (class.phone("Cy"), teacher.open_tab("/desk"))
    expect cy.texts(css(".contender small")) == ["Ann and Gus", "Bo"]
    expect cy.texts(css("#queue h3")) == ["Rails"]
      and cy.texts(css("#queue small")) == ["Bo and Gus"]
    expect office.texts(css(".byline small")) == ["Ann and Gus", "Bo"]
    expect my_entries(class, "Gus") == ["Grid: Being placed", "Rails: In the queue, 1 ahead"]

    long_name = state.UserName.of("W".repeat(40)) else panic("that's a fair name")
    rename_to(teacher, "Ann", long_name)
    rename_to(teacher, "Gus", long_name)
    office.visit("/")
    for tab in [cy, office] {
      expect becomes_true(5s, () => tab.is_visible("{long_name} and {long_name}"))
      expect_cards_to_fit(tab)
    }
  })
}

test "a screen that hasn't shown another instructor's choice of partner doesn't undo it" {
  play(() => {
    class = both_ranked()
    credit(class, vase, "Flo")
    expect credit(class, vase, "Gus") fails e and e.message.contains("has changed since")
    expect credit(class, vase, none, instead_of: "Gus") fails e
      and e.message.contains("has changed since")
    expect byline(class, vase) == "Ann and Flo"
  })
}

// ## A partner's own work

test "a partner sits out the entry's comparisons, until they're removed" with test_tabs {
  number = each(vase, spiral)
  play(() => {
    class = class_at_first_comparison()
    flo = class.phone("Flo")
    flo.click("Vote for Vase")
    credit(class, number, "Flo")
    flo.click("Cast my vote")
    expect flo.is_visible("You can't vote on a comparison that involves your own work.")
    flo.click("Cancel")
    expect becomes_true(
      5s,
      () => flo.is_visible("Your own work is in this one, so you sit it out."),
    )
    expect flo.count(css(".contender button")) == 0 and waiting_for(class.teacher).votes == 0

    credit(class, number, none, instead_of: "Flo")
    class.vote("Flo", spiral)
    expect waiting_for(class.teacher).votes == 1
  })
}

test "crediting a called student ends their call, and removing them frees them to be called" {
  number = each(vase, spiral)
  play(() => {
    class = class_at_first_comparison()
    class.set_calling(true)
    class.mark_here(["Cy", "Di", "Flo", "Gus"])
    credit(class, number, "Flo")
    expect class.called() == ["Cy", "Di", "Gus"] and class.duty("Flo") is :here
    class.pass("Cy")
    expect class.called() == ["Di", "Gus"] and class.needed() == 1
    credit(class, number, "Gus", instead_of: "Flo")
    expect class.called() == ["Di", "Flo"]
  })
}

test "the desk doesn't count a partner among those who could judge" {
  play(() => {
    class = class_at_first_comparison()
    class.set_disabled("Ed", true)
    credit(class, vase, "Flo")
    expect class.teacher.send(Server.desk.status()).judges_short == 0
    credit(class, spiral, "Gus")
    expect class.teacher.send(Server.desk.status()).judges_short == 1
  })
}

test "a partner can't be made an instructor while the entry is theirs and in the contest" {
  play(() => {
    class = both_ranked()
    credit(class, spiral, "Ann")
    promoting = Server.people.set_role(class.id("Ann"), :instructor)
    expect class.teacher.send(promoting) fails e
      and e.message
        == "Ann can't be an instructor yet. First take “Vase” out of the contest, and remove them as the partner on “Spiral”."

    class.teacher.send(Server.desk.take_out(vase))
    expect class.teacher.send(promoting) fails e and e.message.contains("First remove them")
    if each(true, false) {
      credit(class, spiral, none, instead_of: "Ann")
    } else {
      class.teacher.send(Server.desk.take_out(spiral))
    }

    class.teacher.send(promoting)
  })
}

test "of crediting a student and promoting them at the same time, exactly one succeeds" {
  play(() => {
    class = both_ranked()
    racing = [
      class.teacher.new_call(Server.partners.set(vase, crediting(class, "Flo"))),
      class.teacher.new_call(Server.people.set_role(class.id("Flo"), :instructor)),
    ]

    simulate(only: [], () => {
      statuses = tasks.map_index(2, i => racing[i].send().status())
      expect statuses == if byline(class, vase) == "Ann" { [400, 200] } else { [200, 400] }
    })
  })
}

// ## Those who have already judged

test "someone who has judged an entry can't be its partner, whether or not that's decided" {
  (number, voters) = (each(vase, spiral), each(1, 3))
  play(() => {
    class = class_at_first_comparison()
    credit(class, number, "Flo")
    for name in ["Cy", "Di", "Ed"][..voters] { class.vote(name, spiral) }
    shown = class.teacher.send(Server.contest.overview())
    expect credit(class, number, "Cy", instead_of: "Flo") fails e
      and e.message.starts_with("They have already judged this entry")
    expect class.teacher.send(Server.contest.overview()) == shown

    // The votes that are in stay in.
    credit(class, number, "Gus", instead_of: "Flo")
    expect class.teacher.send(Server.contest.overview()).waiting?.votes == shown.waiting?.votes
  })
}

test "a vote on other entries, or on a comparison that was called off, doesn't bar a partner" {
  play(() => {
    class = class_at_first_comparison()
    grid = class.enter("Bo", "Grid")
    class.vote("Cy", vase)
    credit(class, grid, "Cy")
    class.teacher.send(Server.desk.take_out(spiral))
    credit(class, vase, "Cy")
    expect byline(class, grid) == "Bo and Cy" and byline(class, vase) == "Ann and Cy"
  })
}

test "of a student's vote and their being credited at the same time, exactly one is taken" {
  earlier_votes = each(0, 2)
  play(() => {
    class = class_at_first_comparison()
    for name in ["Cy", "Di"][..earlier_votes] { class.vote(name, spiral) }
    racing = [
      class.student("Flo").new_call(Server.voting.vote(1, vase)),
      class.teacher.new_call(Server.partners.set(vase, crediting(class, "Flo"))),
    ]

    simulate(only: [], () => {
      statuses = tasks.map_index(2, i => racing[i].send().status())
      expect statuses == if byline(class, vase) == "Ann" { [200, 400] } else { [403, 200] }
    })
  })
}

test "an instructor who judged an entry can remove its partner, and choose one for other entries" {
  play(() => {
    var class = both_ranked()
    credit(class, vase, "Flo")
    class.promote("Di")
    grid = class.enter("Ann", "Grid")
    class.teacher = class.student("Di")
    for name in ["Cy", "Gus"] {
      expect credit(class, vase, name, instead_of: "Flo") fails e
        and e.message.starts_with("You judged this entry as a student")
    }

    credit(class, vase, none, instead_of: "Flo")
    credit(class, grid, "Cy")
    expect byline(class, vase) == "Ann" and byline(class, grid) == "Ann and Cy"
  })
}

// ## The entry's page

fn partner_dialog(class: Class) -> BrowserTab {
  office = class.teacher.open_tab("/exhibits/{vase}")
  office.click("Choose partner")
  office
}

fn pick(office: BrowserTab, search: Str, option: Str) {
  office.type("New partner", search)
  office.click(css("[role=option]", text: option))
}

test "an instructor chooses a partner on the entry's page, replaces them and removes them"
    with test_tabs {
  play(() => {
    class = both_ranked()
    office = partner_dialog(class)
    expect not office.is_visible("Remove partner")
    pick(office, "fl", "Flo (flo@example.com)")
    office.click("Save")
    expect office.is_visible("by Ann and Flo") and office.count(role(:dialog)) == 0

    office.click("Choose partner")
    expect office.is_visible("It's now Flo (flo@example.com).")
    pick(office, "Cy", "Cy (cy@example.com)")
    office.click("Save")
    expect office.has_text(role(:dialog), "They have already judged this entry")
    pick(office, "gus@", "Gus (gus@example.com)")
    office.click("Save")
    expect office.is_visible("by Ann and Gus")

    class.set_disabled("Gus", true)
    office.click("Choose partner")
    expect office.is_visible("It's now Gus (gus@example.com).")
    office.click("Remove partner")
    expect office.is_visible("by Ann") and office.count(role(:dialog)) == 0
  })
}

test "the dialog shows another instructor's choice, and a blank Save doesn't remove it"
    with test_tabs {
  play(() => {
    class = both_ranked()
    office = partner_dialog(class)
    credit(class, vase, "Gus")
    expect becomes_true(5s, () => office.is_visible("It's now Gus (gus@example.com)."))
    office.click("Save")
    expect byline(class, vase) == "Ann and Gus"
    pick(office, "Flo", "Flo (flo@example.com)")
    office.click("Save")
    expect office.is_visible("by Ann and Flo")
  })
}

test "the choice of partners is the other active students, and only an instructor is offered it"
    with test_tabs {
  play(() => {
    class = both_ranked()
    _ = (joined("Hal"), invitation_from(class.teacher, "Ivy"))
    class.set_disabled("Gus", true)
    office = partner_dialog(class)
    office.press_in("New partner", "down")
    expect office.texts(role(:option)).map(it => Text(it.cut(' ').0))
      == ["Bo", "Cy", "Di", "Ed", "Flo"]
    expect not class.phone("Ann", "/exhibits/{vase}").is_visible("Choose partner")

    class.teacher.send(Server.desk.take_out(vase))
    office.reload()
    expect office.is_visible("Taken out") and not office.is_visible("Choose partner")
  })
}

test "two students of one name are told apart by addresses that no classmate is sent"
    with test_tabs {
  play(() => {
    class = both_ranked()
    rename_to(class.teacher, "Gus", "Flo")
    office = partner_dialog(class)
    office.type("New partner", "Flo")
    expect office.texts(role(:option)) == ["Flo (flo@example.com)", "Flo (gus@example.com)"]
    office.click(css("[role=option]", text: "Flo (gus@example.com)"))
    office.click("Save")
    expect my_entries(class, "Gus") == ["Vase: 1st place"] and my_entries(class, "Flo").is_empty()

    for name in ["Ann", "Bo"] {
      tab = class.phone(name)
      for address in ["/exhibits/{vase}", "/my-entries", "/verdicts"] { tab.visit(address) }
      received = tab.received_text()
      expect received.contains("Ann and Flo")
      expect not received.contains("flo@") and not received.contains("gus@")
      expect class.student(name).send(Server.partners.choices(vase)) fails e
        and e.kind is :forbidden
    }
  })
}

test "a long credit fits the ranking, the label and the partner's dialog on a small phone"
    with test_tabs {
  set_time_limit(2m)
  play(() => {
    class = both_ranked()
    credit(class, vase, "Flo")
    long_name = state.UserName.of("W".repeat(100)) else panic("that's the longest name")
    rename_to(class.teacher, "Ann", long_name)
    rename_to(class.teacher, "Flo", long_name)
    tab = class.teacher.open_tab("/")
    tab.resize(320, 640)
    expect not tab.overflows_horizontally(css("html, #lull, .rung"))
    tab.visit("/exhibits/{vase}")
    expect not tab.overflows_horizontally(css("html, .label"))
    tab.click("Choose partner")
    tab.type("New partner", "W")
    expect not tab.overflows_horizontally(css("html, dialog, [role=listbox]"))
  })
}
