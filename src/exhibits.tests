import calls { Seen }
import test_tabs { BoundingBox, css }
import unicode
import server/scenarios
import ./contest { class_with_four_ranked }
import ./desk
import ./helpers { enter, joined, register_as }
import ./main { play }
import ./state { ViewingNote }
import ./voting { Class, class_at_first_comparison }

with scenarios

test "an entry's page retraces its placement" with test_tabs {
  play(() => {
    tab = class_with_four_ranked().ann.open_tab("/")
    tab.click(css("#ranking a", text: "Dots"))
    expect tab.address() == "/exhibits/4"
      and tab.is_visible("Exhibit D")
      and tab.is_visible("by bo")
    expect tab.is_visible("2nd place") and tab.count(css("#challenges")) == 0
    expect tab.texts(css(".step p")) == [
      "It beat Spiral (2nd), and could still come 1st or 2nd.",
      "It lost to Grid (1st), and slotted in 2nd.",
    ]
    expect tab.texts(css(".step:nth-child(1) .strong")) == ["1", "2"]
    expect tab.texts(css(".step:nth-child(1) .faint")) == ["3", "4"]
    expect tab.texts(css(".step:nth-child(2) .strong")) == ["2"]
    expect tab.texts(css(".step:nth-child(2) .faint")) == ["1"]
  })
}

test "the first entry's page has no placement, and lists the newcomers that it met" with test_tabs {
  play(() => {
    tab = class_with_four_ranked().bo.open_tab("/exhibits/1")
    expect tab.is_visible("3rd place") and tab.is_visible("By the window.")
    expect tab.is_visible("There was nothing to compare it with, so it was ranked at once.")
    expect tab.texts(css("#challenges p"))
      == ["Grid beat Spiral", "Spiral beat Rails", "Dots beat Spiral"]
  })
}

test "an entry that isn't ranked yet says where it stands" {
  play(() => {
    class = class_at_first_comparison()
    _ = (enter(class.teacher, class.ann, "Rails"), enter(class.teacher, class.ann, "Cube"))
    standings = [2, 3, 4].map(number => class.ann.send(Server.exhibits.story(number)).standing)
    expect standings == [:being_placed, :queued(1), :queued(2)]
    expect class.ann.send(Server.exhibits.story(5)) fails e and e.kind is :not_found
    expect joined("mal").send(Server.exhibits.story(1)) fails e and e.code == "waiting"
  })
}

// Enters an illusion with this note against Spiral, and takes it out again. Returns where the note
// is drawn on the desk, the voting card, its printed label and its page, and where the vote buttons
// are.
fn layout_with(class: Class, note: ViewingNote) -> List<BoundingBox> {
  registration = register_as(class.bo, "Vase", note)
  expect registration.illusion.note == note
  office = class.teacher.open_tab("/desk")
  var boxes = office.bounding_boxes(css(".note", text: "a b"))
  office.close()

  number = class.teacher.send(Server.desk.admit(Seen.of(registration)))
  tab = class.judges[0].open_tab("/")
  boxes.append(tab.bounding_boxes(css(".note", text: "a b")))
  boxes.append(tab.bounding_boxes(css(".contender button")))
  tab.visit("/exhibits/{number}")
  for is_printing in [true, false] {
    tab.set_printing(is_printing)
    boxes.append(tab.bounding_boxes(css(".note", text: "a b")))
  }

  tab.close()
  expect class.ann.send(Server.exhibits.story(number)).exhibit.note == note
  class.teacher.send(Server.desk.take_out(number))
  boxes
}

// Everything that Unicode counts as a line break or a space. A browser only folds a few of them.
fn every_blank() -> Text {
  ranges = unicode.property_ranges("White_Space") else panic("Unicode has that property")
  var blanks = ""
  for range in ranges.chunks(2) {
    for code in range[0]..=range[1] { blanks.push_char(Char(code)) }
  }

  blanks
}

test "a run of line breaks and spaces in a note takes the room of one space, on every screen"
    with test_tabs {
  set_time_limit(2m)
  play(() => {
    class = class_at_first_comparison()
    class.teacher.send(Server.desk.take_out(2))
    plain = layout_with(class, "a b")
    expect plain.size == 6
    for gap in [every_blank().repeat(11), "\n".repeat(298)] {
      note = ViewingNote.of("a{gap}b") else panic("that's within 300 characters")
      expect layout_with(class, note) == plain
    }
  })
}
