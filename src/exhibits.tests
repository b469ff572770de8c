import calls { Seen }
import test_tabs { BoundingBox, css }
import unicode
import server/scenarios
import ./classroom { Class, class_at_first_comparison, class_of, class_with_four_ranked, spiral }
import ./desk
import ./helpers { joined, register_as, titled }
import ./main { play }
import ./state { ViewingNote }

with scenarios

test "an entry's page retraces its placement" with test_tabs {
  play(() => {
    tab = class_with_four_ranked().phone("Ann")
    tab.click(css("#ranking a", text: "Dots"))
    expect tab.address() == "/exhibits/4"
      and tab.is_visible("Exhibit D")
      and tab.is_visible("by Bo")
    expect tab.is_visible("2nd place") and tab.count(css("#challenges")) == 0
    expect tab.texts(css(".step p")) == [
      "It beat Vase (2nd), and could still come 1st or 2nd.",
      "It lost to Spiral (1st), and slotted in 2nd.",
    ]
    expect tab.texts(css(".step:nth-child(1) .strong")) == ["1", "2"]
    expect tab.texts(css(".step:nth-child(1) .faint")) == ["3", "4"]
    expect tab.texts(css(".step:nth-child(2) .strong")) == ["2"]
    expect tab.texts(css(".step:nth-child(2) .faint")) == ["1"]
  })
}

test "the first entry's page has no placement, and lists the newcomers that it met" with test_tabs {
  play(() => {
    tab = class_with_four_ranked().phone("Bo", "/exhibits/1")
    expect tab.is_visible("3rd place") and tab.is_visible("By the window.")
    expect tab.is_visible("There was nothing to compare it with, so it was ranked at once.")
    expect tab.texts(css("#challenges p"))
      == ["Spiral beat Vase", "Vase beat Rails", "Dots beat Vase"]
  })
}

test "an entry that isn't ranked yet says where it stands" {
  play(() => {
    class = class_at_first_comparison()
    _ = (class.enter("Ann", "Rails"), class.enter("Ann", "Cube"))
    standings =
      [2, 3, 4].map(number => class.student("Ann").send(Server.exhibits.story(number)).standing)
    expect standings == [:being_placed, :queued(1), :queued(2)]
    expect class.student("Ann").send(Server.exhibits.story(5)) fails e and e.kind is :not_found
    expect joined("Mal").send(Server.exhibits.story(1)) fails e and e.code == "waiting"
  })
}

test "a letter isn't used again, and an unranked entry's page says what it's waiting for"
    with test_tabs {
  play(() => {
    class = class_of(["Ann"])
    for number in 1..=26 { _ = class.enter("Ann", titled("Illusion {number}")) }
    class.teacher.send(Server.desk.take_out(26))
    expect class.enter("Ann", "Illusion 26") == 27
    for (number, letter, standing, why) in [
      (
        27,
        "AA",
        "In the queue, 24 ahead",
        "Its comparisons begin when those ahead of it are placed.",
      ),
      (2, "B", "Being placed", "It's in the comparison that's waiting now."),
      (26, "Z", "Taken out", "The instructor has taken it out of the contest."),
    ] {
      tab = class.teacher.open_tab("/exhibits/{number}")
      expect tab.is_visible("Exhibit {letter}") and tab.texts(css(".badge")) == [standing]
      expect tab.texts(css("#placement p")) == [why]
    }
  })
}

// Enters an illusion with this note against Vase, and takes it out again. Returns where the note
// is drawn on the desk, the voting card, its printed label and its page, and where the vote buttons
// are.
fn layout_with(class: Class, note: ViewingNote) -> List<BoundingBox> {
  registration = register_as(class.student("Bo"), "Grid", note)
  expect registration.illusion.note == note
  office = class.teacher.open_tab("/desk")
  var boxes = office.bounding_boxes(css(".note", text: "a b"))
  office.close()

  number = class.teacher.send(Server.desk.admit(Seen.of(registration)))
  tab = class.phone("Cy")
  boxes.append(tab.bounding_boxes(css(".note", text: "a b")))
  boxes.append(tab.bounding_boxes(css(".contender button")))
  tab.visit("/exhibits/{number}")
  for is_printing in [true, false] {
    tab.set_printing(is_printing)
    boxes.append(tab.bounding_boxes(css(".note", text: "a b")))
  }

  tab.close()
  expect class.student("Ann").send(Server.exhibits.story(number)).exhibit.note == note
  class.teacher.send(Server.desk.take_out(number))
  boxes
}

// Everything that Unicode counts as a line break or a space. A browser only folds a few of them.
fn every_blank() -> Text {
  ranges = unicode.property_ranges("White_Space") else panic("Unicode has that property")
  var blanks = ""
  for range in ranges.chunks(2) {
    for code in range[0]..=range[1] { blanks.push_char(Char(code)) }
  }

  blanks
}

test "a run of line breaks and spaces in a note takes the room of one space, on every screen"
    with test_tabs {
  set_time_limit(2m)
  play(() => {
    class = class_at_first_comparison()
    class.teacher.send(Server.desk.take_out(spiral))
    plain = layout_with(class, "a b")
    expect plain.size == 6
    for gap in [every_blank().repeat(11), "\n".repeat(298)] {
      note = ViewingNote.of("a{gap}b") else panic("that's within 300 characters")
      expect layout_with(class, note) == plain
    }
  })
}
