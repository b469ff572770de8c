import test_tabs { BrowserTab, css }
import server/scenarios { becomes_true, wait }
import ./desk
import ./helpers { enter, expect_cards_to_fit, rename_to, student, vote_in, waiting_for }
import ./main { play }
import ./state { Title, UserName }
import ./voting { Class, class_at_first_comparison }

with scenarios

// Has three judges decide the waiting comparison, by two votes to one.
pub fn decide_for(class: Class, winner: Str) {
  waiting = waiting_for(class.teacher)
  (stronger, weaker) = if waiting.newcomer.title == winner {
    (waiting.newcomer, waiting.rival)
  } else {
    (waiting.rival, waiting.newcomer)
  }

  expect stronger.title == winner
  for i, choice in [stronger.number, weaker.number, stronger.number] {
    class.judges[i].send(Server.voting.vote(waiting.number, choice))
  }
}

// The ranking is Grid, Dots, Spiral, Rails, after four comparisons. Bo made Grid and Dots.
pub fn class_with_four_ranked() -> Class {
  class = class_at_first_comparison()
  _ = (enter(class.teacher, class.ann, "Rails"), enter(class.teacher, class.bo, "Dots"))
  for winner in ["Grid", "Spiral", "Dots", "Grid"] { decide_for(class, winner) }
  class
}

test "an empty contest says how it works" with test_tabs {
  play(() => {
    tab = student("ann").open_tab("/")
    expect tab.is_visible("The wall is still empty") and tab.count(css("#ranking li")) == 0
    tab.click("Register an illusion")
    expect tab.address() == "/my-entries"
  })
}

test "three classmates vote on their phones, and a maker watches the newcomer slot in"
    with test_tabs {
  play(() => {
    class = class_at_first_comparison()
    maker = class.bo.open_tab("/")
    expect maker.texts(css(".contender h2")) == ["Grid", "Spiral"]
    expect maker.texts(css(".contender small")) == ["bo (you)", "ann"]
    expect maker.is_visible("By the window.") and maker.count(css(".contender button")) == 0
    expect maker.is_visible("Your own work is in this one, so you sit it out.")

    cy = class.judges[0].open_tab("/", browser: "cy")
    expect cy.title() == "Your vote is needed"
    vote_in(cy, "Spiral")
    expect cy.texts(css(".chosen h2")) == ["Spiral"] and cy.count(css(".contender button")) == 0
    expect cy.title() == "Strongest Illusion Contest"
    expect becomes_true(5s, () => maker.is_visible("1 of 3 votes"))
    expect maker.count(css(".seats .taken")) == 1 and maker.count(css(".chosen")) == 0

    vote_in(class.judges[1].open_tab("/", browser: "di"), "Grid")
    vote_in(class.judges[2].open_tab("/", browser: "ed"), "Grid")
    expect becomes_true(5s, () => maker.texts(css("#ranking h3")) == ["Grid", "Spiral"])
    expect maker.texts(css("#lull h1")) == ["Grid"]
  })
}

test "the screen shows the range halving, in words, in the strip and in the ranking"
    with test_tabs {
  play(() => {
    class = class_with_four_ranked()
    _ = (enter(class.teacher, class.ann, "Cube"), enter(class.teacher, class.ann, "Vase"))
    tab = class.teacher.open_tab("/")
    expect tab.is_visible("“Cube” can still come 1st to 5th") and tab.is_visible("Ranked 3rd")
    expect tab.texts(css(".outcomes p")) == ["If it wins: 1st to 3rd", "If it loses: 4th or 5th"]
    expect tab.texts(css(".strip .strong")) == ["1", "2", "3"]
      and tab.texts(css(".strip .faint")) == ["4", "5"]
    expect tab.texts(css(".in-range h3")) == ["Grid", "Dots", "Spiral", "Rails"]
    expect tab.texts(css("#queue h3")) == ["Vase"] and tab.count(css(".contender button")) == 0

    decide_for(class, "Cube")
    expect becomes_true(5s, () => tab.is_visible("“Cube” can still come 1st to 3rd"))
    expect tab.texts(css(".in-range h3")) == ["Grid", "Dots"]
    expect tab.texts(css("li:has(.bound) h3")) == ["Grid", "Dots"]
    expect tab.texts(css(".rung:has(.badge) h3")) == ["Dots"]

    decide_for(class, "Cube")
    expect becomes_true(
      5s,
      () => tab.texts(css(".outcomes p")) == ["If it wins: 1st", "If it loses: 2nd"],
    )
    decide_for(class, "Grid")
    expect becomes_true(
      5s,
      () => tab.texts(css("#ranking h3")) == ["Grid", "Cube", "Dots", "Spiral", "Rails"],
    )
    expect tab.texts(css(".place")) == ["1", "2", "3", "4", "5"]
  })
}

test "someone who is still choosing when it's decided is told that their vote wasn't counted"
    with test_tabs {
  play(() => {
    class = class_at_first_comparison()
    is_another_waiting = each(true, false)
    if is_another_waiting { _ = enter(class.teacher, class.ann, "Rails") }
    flo = class.judges[3].open_tab("/")
    flo.click("Vote for Spiral")
    decide_for(class, "Grid")
    wait(5s)
    flo.click("Cast my vote")
    expect flo.is_visible("That comparison has already been decided, so your vote wasn't counted.")
    if is_another_waiting { expect waiting_for(class.ann).votes == 0 }
  })
}

test "a vote counts once, whatever the network does" with test_tabs {
  play(() => {
    class = class_at_first_comparison()
    tab = class.judges[0].open_tab("/")
    tab.click("Vote for Grid")
    tab.set_network(each(:lost_request(1), :lost_reply(1), :repeat(5s)))
    tab.click("Cast my vote")
    wait(45s)
    expect waiting_for(class.ann).votes == 1 and tab.texts(css(".chosen h2")) == ["Grid"]
    expect not tab.has_text(css("body"), "already voted")
  })
}

test "after a loss, the ranking marks only the stretch below the winner" with test_tabs {
  play(() => {
    class = class_with_four_ranked()
    _ = enter(class.teacher, class.ann, "Cube")
    for winner in ["Cube", "Dots"] { decide_for(class, winner) }
    _ = enter(class.teacher, class.ann, "Vase")
    decide_for(class, "Cube")
    tab = class.ann.open_tab("/")
    expect tab.texts(css("#ranking h3")) == ["Grid", "Dots", "Cube", "Spiral", "Rails"]
    expect tab.texts(css(".in-range h3")) == ["Spiral", "Rails"]
    expect tab.texts(css("li:has(.bound) h3")) == ["Spiral", "Rails"]
    expect tab.texts(css(".strip .strong")) == ["4", "5"]
      and tab.texts(css(".strip .faint")) == ["6"]

    // There have been seven verdicts, and this screen has room for the last four.
    expect tab.texts(css("#latest p"))
      == ["Cube beat Vase", "Dots beat Cube", "Cube beat Spiral", "Grid beat Dots"]
  })
}

test "a tab that's behind another says when a vote is needed, and when it no longer is"
    with test_tabs {
  play(() => {
    class = class_at_first_comparison()
    _ = enter(class.teacher, class.ann, "Rails")
    tab = class.bo.open_tab("/")
    tab.hide()
    wait(5m)
    expect tab.title() == "Strongest Illusion Contest"

    // Rails now meets Spiral, and Bo made neither.
    decide_for(class, "Grid")
    expect becomes_true(20s, () => tab.title() == "Your vote is needed")
    decide_for(class, "Spiral")
    expect becomes_true(20s, () => tab.title() == "Strongest Illusion Contest")
  })
}

test "on a small phone nothing spills out of the cards, before a vote or after it" with test_tabs {
  set_time_limit(2m)
  play(() => {
    class = class_at_first_comparison()
    tab = class.judges[0].open_tab("/")
    expect_cards_to_fit(tab)

    class.teacher.send(Server.desk.take_out(2))
    title = Title.of("W".repeat(80)) else panic("that's the longest title")
    _ = enter(class.teacher, class.bo, title)
    rename_to(class.teacher, "bo", UserName.of("W".repeat(100)) else panic("and the longest name"))
    expect becomes_true(5s, () => tab.is_visible("W".repeat(100)))
    expect_cards_to_fit(tab)
    vote_in(tab, title)
    expect tab.is_visible("Your vote")
    expect_cards_to_fit(tab)
  })
}
