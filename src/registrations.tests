import test_tabs { BrowserTab, css }
import server/scenarios { TestClient, anonymous, becomes_true, kill, start, wait }
import ./classroom { class_at_first_comparison, spiral }
import ./desk { Reason }
import ./helpers { direction_controls, enter, instructor, joined, register_as, student }
import ./main { play }

with scenarios

test "a student registers an illusion, but not with a blank title" with test_tabs {
  play(() => {
    tab = student("Ann").open_tab("/my-entries")
    tab.type("Title", " ")
    tab.click("Register")
    expect tab.is_visible("Enter a title of up to 80 characters.")
    tab.type("Title", "Bent Rails")
    tab.click("Register")
    expect tab.texts(css("li h3")) == ["Bent Rails"] and tab.value("Title") == ""
  })
}

test "the limits on a title, a note and a reason count characters, and not bytes" with test_tabs {
  play(() => {
    ann = student("Ann")
    tab = ann.open_tab("/my-entries", browser: "phone")
    title = "é".repeat(80)
    tab.type("Title", "{title}é")
    tab.click("Register")
    expect tab.is_visible("Enter a title of up to 80 characters.")
    tab.type("Title", title)
    tab.type("Viewing note (optional)", "é".repeat(301))
    tab.click("Register")
    expect tab.is_visible("Keep the note to 300 characters.")
    tab.type("Viewing note (optional)", "é".repeat(300))
    tab.click("Register")
    expect tab.texts(css("li h3")) == [title]

    teacher = instructor()
    office = teacher.open_tab("/desk")
    office.click("Send back {title}")
    for reason in ["é".repeat(301), " "] {
      office.type("What should Ann change?", reason)
      office.click("Send back")
      expect office.is_visible("Give a reason of up to 300 characters.")
      expect on_desk(teacher) == [("é".repeat(300), none)]
    }

    office.type("What should Ann change?", "é".repeat(300))
    office.click("Send back")
    expect on_desk(teacher) == [("é".repeat(300), some("é".repeat(300)))]
  })
}

test "a student can have three registrations waiting, and no more" {
  play(() => {
    (ann, bo) = (student("Ann"), student("Bo"))
    registering = Server.registrations.register(Illusion { title: "Vase" })
    for _ in 0..3 { ann.send(registering) }
    expect ann.send(registering) fails e and e.message.contains("You already have 3 illusions")
    bo.send(registering)
  })
}

test "an illusion is registered once, even if it's sent again after the server is killed" {
  play(() => {
    ann = student("Ann")
    same_call = ann.with_header("idempotency-key", "k1")
    same_call.send(Server.registrations.register(Illusion { title: "Vase" }))
    kill()
    start([])
    same_call.send(Server.registrations.register(Illusion { title: "Vase" }))
    expect ann.send(Server.registrations.mine()).size == 1
    expect anonymous().send(Server.registrations.mine()) fails e and e.kind is :signed_out
  })
}

test "only a student can register an illusion" {
  play(() => {
    registering = Server.registrations.register(Illusion { title: "Vase" })
    expect instructor().send(registering) fails e
      and e.message == "Only students can enter the contest."
    expect joined("Mal").send(registering) fails e and e.code == "waiting"
  })
}

test "a student withdraws a registration, after being asked" with test_tabs {
  play(() => {
    ann = student("Ann")
    _ = (register_as(ann, "Vase"), register_as(ann, "Grid"))
    tab = ann.open_tab("/my-entries")
    tab.click("Withdraw Vase")
    tab.click("Cancel")
    expect tab.texts(css("li h3")) == ["Vase", "Grid"]
    tab.click("Withdraw Vase")
    tab.click("Withdraw it")
    expect tab.texts(css("li h3")) == ["Grid"]
  })
}

test "nobody but its maker can edit or withdraw a registration" {
  play(() => {
    (ann, bo, teacher) = (student("Ann"), student("Bo"), instructor())
    seen = register_as(ann, "Vase")
    editing =
      Server.registrations.update(seen.id, none, Edit.of(seen.illusion, Illusion { title: "Mine" }))
    withdrawing = Server.registrations.withdraw(Seen.of(seen))
    expect bo.send(editing) fails e and e.kind is :not_found
    expect bo.send(withdrawing) fails e and e.kind is :not_found
    expect teacher.send(editing) fails e and e.kind is :forbidden
    expect teacher.send(withdrawing) fails e and e.kind is :forbidden
    expect ann.send(Server.registrations.mine()) == [seen]
  })
}

// ## Saving one that was sent back

test "a registration that's sent back returns to the desk when its maker saves it" with test_tabs {
  play(() => {
    ann = student("Ann")
    _ = register_as(ann, "Untitled")
    (office, tab) = (instructor().open_tab("/desk"), ann.open_tab("/my-entries", browser: "phone"))
    office.click("Send back Untitled")
    office.type("What should Ann change?", "Give it a real title.")
    office.click("Send back")
    expect office.texts(css("#sent-back h3")) == ["Untitled"]
      and office.count(css("#to-admit h3")) == 0

    expect becomes_true(15s, () => tab.is_visible("Your instructor says: Give it a real title."))
    tab.click("Edit Untitled")
    tab.type(css("li input"), "Bent Rails")
    tab.click("Save")
    expect becomes_true(15s, () => office.texts(css("#to-admit h3")) == ["Bent Rails"])
    expect office.count(css("#sent-back")) == 0
  })
}

test "a maker who has only mended the paper sends it in again by saving it unchanged"
    with test_tabs {
  play(() => {
    ann = student("Ann")
    instructor().send(Server.desk.send_back(Seen.of(register_as(ann, "Vase")), "It's torn."))
    tab = ann.open_tab("/my-entries")
    tab.click("Edit Vase")
    tab.click("Save")
    expect tab.is_visible("Waiting for your instructor to admit it")
  })
}

test "a save from a screen that hasn't shown a send-back is refused, and keeps what was typed"
    with test_tabs {
  play(() => {
    (teacher, bo) = (instructor(), student("Bo"))
    grid = register_as(bo, "Grid", "Wall 2")
    tab = bo.open_tab("/my-entries")
    tab.click("Edit Grid")
    tab.type(css("li textarea"), "Wall 3")
    reason: Reason = "It's copied from the textbook."
    teacher.send(Server.desk.send_back(Seen.of(grid), reason))
    expect not tab.has_text(css("main"), reason)
    tab.click("Save")
    expect on_desk(teacher) == [("Wall 2", some(Text(reason)))]
    expect tab.is_visible("Your instructor says: {reason}")
    expect tab.value(css("li textarea")) == "Wall 3"

    tab.click("Save")
    expect on_desk(teacher) == [("Wall 3", none)]
  })
}

// A screen only catches up with other people's changes when time passes.
type Step = send_back(is_copied: Bool) | catch_up | save | save_elsewhere
type Steps = List<Step> where it.size <= 8

test "a save goes through just when its screen has shown the present reason, if there is one" (
  steps: Steps,
) with test_tabs {
  set_time_limit(5m)
  play(() => {
    (teacher, bo) = (instructor(), student("Bo"))
    _ = register_as(bo, "Grid", "Wall 2")
    tabs = ["phone", "laptop"].map(name => bo.open_tab("/my-entries", browser: name))
    for step in steps {
      match step {
        :send_back(is_copied) => {
          seen = Seen.of(teacher.send(Server.desk.submissions())[0].registration)
          teacher.send(Server.desk.send_back(seen, if is_copied { "Copied." } else { "Torn." }))
        }
        :catch_up => wait(5s)
        :save => try_saving(teacher, tabs[0])
        :save_elsewhere => try_saving(teacher, tabs[1])
      }
    }
  })
}

fn try_saving(teacher: TestClient, tab: BrowserTab) {
  if tab.is_visible("Edit Grid") { tab.click("Edit Grid") }
  before = on_desk(teacher)
  if before[0].1 is some(reason) and not tab.has_text(css("main"), reason) {
    tab.click("Save")
    expect on_desk(teacher) == before and tab.is_visible("Your instructor says: {reason}")
  } else {
    tab.click("Save")
    expect on_desk(teacher) == [("Wall 2", none)] and not tab.is_visible("Save")
  }
}

// Each registration's note, and why it was sent back, if it was.
fn on_desk(teacher: TestClient) -> List<(Text, Text?)> {
  registered = teacher.send(Server.desk.submissions()).map(it => it.registration)
  registered.map(it => (Text(it.illusion.note), it.sent_back))
}

// ## Titles

test "a title is saved without the spaces around it" {
  play(() => {
    ann = student("Ann")
    ann.send(Server.registrations.register(Illusion { title: "  Vase ", note: " Squint.\n" }))
    saved = ann.send(Server.registrations.mine()).map(it => it.illusion)
    expect saved == [Illusion { title: "Vase", note: "Squint." }]
  })
}

test "a title is taken while its entry waits to be placed, and free once that's taken out" {
  play(() => {
    class = class_at_first_comparison()
    registering = Server.registrations.register(Illusion { title: "Spiral" })
    expect class.student("Ann").send(registering) fails e and e.field == "title"
    class.teacher.send(Server.desk.take_out(spiral))
    class.student("Ann").send(registering)
  })
}

test "a title that looks just like another entry's is refused" {
  play(() => {
    (teacher, ann, bo) = (instructor(), student("Ann"), student("Bo"))
    twins: List<Title> = [
      "Café  Wall",
      "Café\u{a0}Wall",
      "Café\nWall",
      "Café Wall\u{200b}",
      "Ca\u{ad}fé Wall",
    ]
    early = register_as(bo, twins[0])
    _ = enter(teacher, ann, "Café Wall")
    expect teacher.send(Server.desk.admit(Seen.of(early))) fails e
      and e.message.contains("already has that title")
    for title in twins {
      registering = Server.registrations.register(Illusion { title })
      editing =
        Server.registrations.update(early.id, none, Edit.of(early.illusion, Illusion { title }))
      expect bo.send(registering) fails e and e.message == "Another entry already has that title."
      expect bo.send(editing) fails e and e.message == "Another entry already has that title."
    }
  })
}

test "a title that can't be seen, or that turns the text after it around, is refused" {
  play(() => {
    ann = student("Ann")
    titles: List<Title> = ["\u{ad}", "\u{200e}", "\u{3164}", "\u{2800}", "\u{7}", "\u{202e}larips"]
    for title in titles {
      expect ann.send(Server.registrations.register(Illusion { title })) fails e
        and e.field == "title"
    }

    // Emoji and Persian need their invisible joiners, so those are kept.
    fair: List<Title> = ["❤\u{fe0f}", "👩\u{200d}🎨", "خطای\u{200c}دید"]
    for title in fair { expect register_as(ann, title).illusion.title == title }
  })
}

// What a reader sees of a title. There are few of these, so that two titles often match.
table Glyph | shown: Str {
  plain     | "a"
  accented  | "é"
  gap       | " "
}

// A glyph, and one of the many ways to type it that all read the same.
data Stroke { glyph: Glyph, is_capital: Bool, is_decomposed: Bool, blank: u8, hidden: u16? }
type Strokes = List<Stroke> where it.size <= 4

// This picks from Unicode's own lists, and not from the code's idea of what can't be seen.
fn char_with(property: Str, choice: Int) -> Char {
  ranges = unicode.property_ranges(property) else panic("Unicode has that property")
  (first, last) = (ranges[choice * 2 % ranges.size], ranges[choice * 2 % ranges.size + 1])
  Char(first + choice / ranges.size % (last - first + 1))
}

fn as_typed(strokes: [Stroke]) -> Text {
  var title = ""
  for stroke in strokes {
    cased = if stroke.is_capital {
      unicode.upper(stroke.glyph.shown)
    } else {
      Text(stroke.glyph.shown)
    }

    if stroke.glyph is :gap {
      title.push_char(char_with("White_Space", stroke.blank))
    } else {
      title.add(if stroke.is_decomposed { unicode.nfd(cased) } else { cased })
    }

    if stroke.hidden is some(choice) {
      title.push_char(char_with("Default_Ignorable_Code_Point", choice))
    }
  }

  title
}

fn as_read(strokes: [Stroke]) -> Text {
  letters = strokes.map(stroke => stroke.glyph.shown).join("")
  letters.words().list().join(" ")
}

test "a title is accepted just when it can be read, and reads like no other in the contest" (
  admitted: Strokes,
  wanted: Strokes,
) {
  var db = State {}
  if Title.of(as_typed(admitted)) is some(title) {
    db.entries.insert(db.ladder.admit(), state.Entry {
      illusion: Illusion { title },
      maker_id: "ann",
    })
  }

  title = Title.of(as_typed(wanted)) else return
  has_control = direction_controls.chars.any(control => title.contains("{control}"))
  if as_read(wanted).is_empty() or as_read(wanted) == as_read(admitted) or has_control {
    expect checked(db, Illusion { title }) fails e and e.field == "title"
  } else {
    _ = checked(db, Illusion { title })
  }
}
