import test_tabs { css }
import server/scenarios
import ./account { joined }
import ./contest { class_with_four_ranked }
import ./desk { enter }
import ./main { play }
import ./voting { class_at_first_comparison }

with scenarios

test "an entry's page retraces its placement" with test_tabs {
  play(() => {
    tab = class_with_four_ranked().ann.open_tab("/")
    tab.click(css("#ranking a", text: "Dots"))
    expect tab.address() == "/exhibits/4"
      and tab.is_visible("Exhibit D")
      and tab.is_visible("by bo")
    expect tab.is_visible("2nd place") and tab.count(css("#challenges")) == 0
    expect tab.texts(css(".step p")) == [
      "It beat Spiral (2nd), and could still come 1st or 2nd.",
      "It lost to Grid (1st), and slotted in 2nd.",
    ]
    expect tab.texts(css(".step:nth-child(1) .strong")) == ["1", "2"]
    expect tab.texts(css(".step:nth-child(1) .faint")) == ["3", "4"]
    expect tab.texts(css(".step:nth-child(2) .strong")) == ["2"]
    expect tab.texts(css(".step:nth-child(2) .faint")) == ["1"]
  })
}

test "the first entry's page has no placement, and lists the newcomers that it met" with test_tabs {
  play(() => {
    tab = class_with_four_ranked().bo.open_tab("/exhibits/1")
    expect tab.is_visible("3rd place") and tab.is_visible("By the window.")
    expect tab.is_visible("There was nothing to compare it with, so it was ranked at once.")
    expect tab.texts(css("#challenges p"))
      == ["Grid beat Spiral", "Spiral beat Rails", "Dots beat Spiral"]
  })
}

test "an entry that isn't ranked yet says where it stands" {
  play(() => {
    class = class_at_first_comparison()
    _ = (enter(class.teacher, class.ann, "Rails"), enter(class.teacher, class.ann, "Cube"))
    standings = [2, 3, 4].map(number => class.ann.send(Server.exhibits.story(number)).standing)
    expect standings == [:being_placed, :queued(1), :queued(2)]
    expect class.ann.send(Server.exhibits.story(5)) fails e and e.kind is :not_found
    expect joined("mal").send(Server.exhibits.story(1)) fails e and e.code == "waiting"
  })
}
