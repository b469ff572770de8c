import test_tabs { css }
import server/scenarios { TestClient, anonymous, kill, start }
import ./desk
import ./helpers { direction_controls, enter, instructor, joined, register_as, student }
import ./main { play }

with scenarios

test "a student registers an illusion, but not with a blank title" with test_tabs {
  play(() => {
    tab = student("Ann").open_tab("/my-entries")
    tab.type("Title", " ")
    tab.click("Register")
    expect tab.is_visible("Enter a title of up to 80 characters.")
    tab.type("Title", "Bent Rails")
    tab.click("Register")
    expect tab.texts(css("li h3")) == ["Bent Rails"] and tab.value("Title") == ""
  })
}

test "a title is saved without the spaces around it" {
  play(() => {
    ann = student("Ann")
    ann.send(Server.registrations.register(Illusion { title: "  Vase ", note: " Squint.\n" }))
    saved = ann.send(Server.registrations.mine()).map(it => it.illusion)
    expect saved == [Illusion { title: "Vase", note: "Squint." }]
  })
}

test "a student can have three registrations waiting, and no more" {
  play(() => {
    (ann, bo) = (student("Ann"), student("Bo"))
    registering = Server.registrations.register(Illusion { title: "Vase" })
    for _ in 0..3 { ann.send(registering) }
    expect ann.send(registering) fails e and e.message.contains("You already have 3 illusions")
    bo.send(registering)
  })
}

test "an illusion is registered once, even if it's sent again after the server is killed" {
  play(() => {
    ann = student("Ann")
    same_call = ann.with_header("idempotency-key", "k1")
    same_call.send(Server.registrations.register(Illusion { title: "Vase" }))
    kill()
    start([])
    same_call.send(Server.registrations.register(Illusion { title: "Vase" }))
    expect ann.send(Server.registrations.mine()).size == 1
    expect anonymous().send(Server.registrations.mine()) fails e and e.kind is :signed_out
  })
}

test "only a student can register an illusion" {
  play(() => {
    registering = Server.registrations.register(Illusion { title: "Vase" })
    expect instructor().send(registering) fails e
      and e.message == "Only students can enter the contest."
    expect joined("Mal").send(registering) fails e and e.code == "waiting"
  })
}

test "a student withdraws a registration, after being asked" with test_tabs {
  play(() => {
    ann = student("Ann")
    _ = (register_as(ann, "Vase"), register_as(ann, "Grid"))
    tab = ann.open_tab("/my-entries")
    tab.click("Withdraw Vase")
    tab.click("Cancel")
    expect tab.texts(css("li h3")) == ["Vase", "Grid"]
    tab.click("Withdraw Vase")
    tab.click("Withdraw it")
    expect tab.texts(css("li h3")) == ["Grid"]
  })
}

test "nobody but its maker can edit or withdraw a registration" {
  play(() => {
    (ann, bo, teacher) = (student("Ann"), student("Bo"), instructor())
    seen = register_as(ann, "Vase")
    editing =
      Server.registrations.update(seen.id, none, Edit.of(seen.illusion, Illusion { title: "Mine" }))
    withdrawing = Server.registrations.withdraw(Seen.of(seen))
    expect bo.send(editing) fails e and e.kind is :not_found
    expect bo.send(withdrawing) fails e and e.kind is :not_found
    expect teacher.send(editing) fails e and e.kind is :forbidden
    expect teacher.send(withdrawing) fails e and e.kind is :forbidden
    expect ann.send(Server.registrations.mine()) == [seen]
  })
}

test "a title that looks just like another entry's is refused" {
  play(() => {
    (teacher, ann, bo) = (instructor(), student("Ann"), student("Bo"))
    twins: List<Title> = [
      "Café  Wall",
      "Café\u{a0}Wall",
      "Café\nWall",
      "Café Wall\u{200b}",
      "Ca\u{ad}fé Wall",
    ]
    early = register_as(bo, twins[0])
    _ = enter(teacher, ann, "Café Wall")
    expect teacher.send(Server.desk.admit(Seen.of(early))) fails e
      and e.message.contains("already has that title")
    for title in twins {
      registering = Server.registrations.register(Illusion { title })
      editing =
        Server.registrations.update(early.id, none, Edit.of(early.illusion, Illusion { title }))
      expect bo.send(registering) fails e and e.message == "Another entry already has that title."
      expect bo.send(editing) fails e and e.message == "Another entry already has that title."
    }
  })
}

test "a title that can't be seen, or that turns the text after it around, is refused" {
  play(() => {
    ann = student("Ann")
    titles: List<Title> = ["\u{ad}", "\u{200e}", "\u{3164}", "\u{2800}", "\u{7}", "\u{202e}larips"]
    for title in titles {
      expect ann.send(Server.registrations.register(Illusion { title })) fails e
        and e.field == "title"
    }

    // Emoji and Persian need their invisible joiners, so those are kept.
    fair: List<Title> = ["❤\u{fe0f}", "👩\u{200d}🎨", "خطای\u{200c}دید"]
    for title in fair { expect register_as(ann, title).illusion.title == title }
  })
}

// What a reader sees of a title. There are few of these, so that two titles often match.
table Glyph | shown: Str {
  plain     | "a"
  accented  | "é"
  gap       | " "
}

// A glyph, and one of the many ways to type it that all read the same.
data Stroke { glyph: Glyph, is_capital: Bool, is_decomposed: Bool, blank: u8, hidden: u16? }
type Strokes = List<Stroke> where it.size <= 4

// This picks from Unicode's own lists, and not from the code's idea of what can't be seen.
fn char_with(property: Str, choice: Int) -> Char {
  ranges = unicode.property_ranges(property) else panic("Unicode has that property")
  (first, last) = (ranges[choice * 2 % ranges.size], ranges[choice * 2 % ranges.size + 1])
  Char(first + choice / ranges.size % (last - first + 1))
}

fn as_typed(strokes: [Stroke]) -> Text {
  var title = ""
  for stroke in strokes {
    cased = if stroke.is_capital {
      unicode.upper(stroke.glyph.shown)
    } else {
      Text(stroke.glyph.shown)
    }

    if stroke.glyph is :gap {
      title.push_char(char_with("White_Space", stroke.blank))
    } else {
      title.add(if stroke.is_decomposed { unicode.nfd(cased) } else { cased })
    }

    if stroke.hidden is some(choice) {
      title.push_char(char_with("Default_Ignorable_Code_Point", choice))
    }
  }

  title
}

fn as_read(strokes: [Stroke]) -> Text {
  letters = strokes.map(stroke => stroke.glyph.shown).join("")
  letters.words().list().join(" ")
}

test "a title is accepted just when it can be read, and reads like no other in the contest" (
  admitted: Strokes,
  wanted: Strokes,
) {
  var db = State {}
  if Title.of(as_typed(admitted)) is some(title) {
    db.entries.insert(db.ladder.admit(), state.Entry {
      illusion: Illusion { title },
      maker_id: "ann",
    })
  }

  title = Title.of(as_typed(wanted)) else return
  has_control = direction_controls.chars.any(control => title.contains("{control}"))
  if as_read(wanted).is_empty() or as_read(wanted) == as_read(admitted) or has_control {
    expect checked(db, Illusion { title }) fails e and e.field == "title"
  } else {
    _ = checked(db, Illusion { title })
  }
}
