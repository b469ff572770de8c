import test_tabs { BrowserTab, css }
import server/scenarios { becomes_true, wait }
import ./classroom { class_at_first_comparison, class_with_four_ranked, spiral }
import ./desk
import ./helpers { expect_cards_to_fit, rename_to, student, vote_in, waiting_for }
import ./main { play }
import ./state { Title, UserName }

with scenarios

test "an empty contest says how it works" with test_tabs {
  play(() => {
    tab = student("Ann").open_tab("/")
    expect tab.is_visible("The wall is still empty") and tab.count(css("#ranking li")) == 0
    tab.click("Register an illusion")
    expect tab.address() == "/my-entries"
  })
}

test "three classmates vote on their phones, and a maker watches the newcomer slot in"
    with test_tabs {
  play(() => {
    class = class_at_first_comparison()
    maker = class.phone("Bo")
    expect maker.texts(css(".contender h2")) == ["Spiral", "Vase"]
    expect maker.texts(css(".contender small")) == ["Bo (you)", "Ann"]
    expect maker.is_visible("By the window.") and maker.count(css(".contender button")) == 0
    expect maker.is_visible("Your own work is in this one, so you sit it out.")

    cy = class.phone("Cy")
    expect cy.title() == "Your vote is needed"
    vote_in(cy, "Vase")
    expect cy.texts(css(".chosen h2")) == ["Vase"] and cy.count(css(".contender button")) == 0
    expect cy.title() == "Strongest Illusion Contest"
    expect becomes_true(5s, () => maker.is_visible("1 of 3 votes"))
    expect maker.count(css(".seats .taken")) == 1 and maker.count(css(".chosen")) == 0

    vote_in(class.phone("Di"), "Spiral")
    vote_in(class.phone("Ed"), "Spiral")
    expect becomes_true(5s, () => maker.texts(css("#ranking h3")) == ["Spiral", "Vase"])
    expect maker.texts(css("#lull h1")) == ["Spiral"]
  })
}

test "the screen shows the range halving, in words, in the strip and in the ranking"
    with test_tabs {
  play(() => {
    class = class_with_four_ranked()
    _ = (class.enter("Ann", "Cube"), class.enter("Ann", "Grid"))
    tab = class.teacher.open_tab("/")
    expect tab.is_visible("“Cube” can still come 1st to 5th") and tab.is_visible("Ranked 3rd")
    expect tab.texts(css(".outcomes p")) == ["If it wins: 1st to 3rd", "If it loses: 4th or 5th"]
    expect tab.texts(css(".strip .strong")) == ["1", "2", "3"]
      and tab.texts(css(".strip .faint")) == ["4", "5"]
    expect tab.texts(css(".in-range h3")) == ["Spiral", "Dots", "Vase", "Rails"]
    expect tab.texts(css("#queue h3")) == ["Grid"] and tab.count(css(".contender button")) == 0

    class.decide_for("Cube")
    expect becomes_true(5s, () => tab.is_visible("“Cube” can still come 1st to 3rd"))
    expect tab.texts(css(".in-range h3")) == ["Spiral", "Dots"]
    expect tab.texts(css("li:has(.bound) h3")) == ["Spiral", "Dots"]
    expect tab.texts(css(".rung:has(.badge) h3")) == ["Dots"]

    class.decide_for("Cube")
    expect becomes_true(
      5s,
      () => tab.texts(css(".outcomes p")) == ["If it wins: 1st", "If it loses: 2nd"],
    )
    class.decide_for("Spiral")
    expect becomes_true(
      5s,
      () => tab.texts(css("#ranking h3")) == ["Spiral", "Cube", "Dots", "Vase", "Rails"],
    )
    expect tab.texts(css(".place")) == ["1", "2", "3", "4", "5"]
  })
}

test "someone who is still choosing when it's decided is told that their vote wasn't counted"
    with test_tabs {
  play(() => {
    class = class_at_first_comparison()
    is_another_waiting = each(true, false)
    if is_another_waiting { _ = class.enter("Ann", "Rails") }
    flo = class.phone("Flo")
    flo.click("Vote for Vase")
    class.decide_for("Spiral")
    wait(5s)
    flo.click("Cast my vote")
    expect flo.is_visible("That comparison has already been decided, so your vote wasn't counted.")
    if is_another_waiting { expect waiting_for(class.student("Ann")).votes == 0 }
  })
}

test "a vote counts once, whatever the network does" with test_tabs {
  play(() => {
    class = class_at_first_comparison()
    tab = class.phone("Cy")
    tab.click("Vote for Spiral")
    tab.set_network(each(:lost_request(1), :lost_reply(1), :repeat(5s)))
    tab.click("Cast my vote")
    wait(45s)
    expect waiting_for(class.student("Ann")).votes == 1
      and tab.texts(css(".chosen h2")) == ["Spiral"]
    expect not tab.has_text(css("body"), "already voted")
  })
}

test "after a loss, the ranking marks only the stretch below the winner" with test_tabs {
  play(() => {
    class = class_with_four_ranked()
    _ = class.enter("Ann", "Cube")
    for winner in ["Cube", "Dots"] { class.decide_for(winner) }
    _ = class.enter("Ann", "Grid")
    class.decide_for("Cube")
    tab = class.phone("Ann")
    expect tab.texts(css("#ranking h3")) == ["Spiral", "Dots", "Cube", "Vase", "Rails"]
    expect tab.texts(css(".in-range h3")) == ["Vase", "Rails"]
    expect tab.texts(css("li:has(.bound) h3")) == ["Vase", "Rails"]
    expect tab.texts(css(".strip .strong")) == ["4", "5"]
      and tab.texts(css(".strip .faint")) == ["6"]

    // There have been seven verdicts, and this screen has room for the last four.
    expect tab.texts(css("#latest p"))
      == ["Cube beat Grid", "Dots beat Cube", "Cube beat Vase", "Spiral beat Dots"]
  })
}

test "a tab that's behind another says when a vote is needed, and when it no longer is"
    with test_tabs {
  play(() => {
    class = class_at_first_comparison()
    _ = class.enter("Ann", "Rails")
    tab = class.phone("Bo")
    tab.hide()
    wait(5m)
    expect tab.title() == "Strongest Illusion Contest"

    // Rails now meets Vase, and Bo made neither.
    class.decide_for("Spiral")
    expect becomes_true(20s, () => tab.title() == "Your vote is needed")
    class.decide_for("Vase")
    expect becomes_true(20s, () => tab.title() == "Strongest Illusion Contest")
  })
}

test "on a small phone nothing spills out of the cards, before a vote or after it" with test_tabs {
  set_time_limit(2m)
  play(() => {
    class = class_at_first_comparison()
    tab = class.phone("Cy")
    expect_cards_to_fit(tab)

    class.teacher.send(Server.desk.take_out(spiral))
    title = Title.of("W".repeat(80)) else panic("that's the longest title")
    _ = class.enter("Bo", title)
    rename_to(class.teacher, "Bo", UserName.of("W".repeat(100)) else panic("and the longest name"))
    expect becomes_true(5s, () => tab.is_visible("W".repeat(100)))
    expect_cards_to_fit(tab)
    vote_in(tab, title)
    expect tab.is_visible("Your vote")
    expect_cards_to_fit(tab)
  })
}
