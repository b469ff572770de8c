import test_tabs { css }
import server/scenarios
import ./contest { class_with_four_ranked }
import ./helpers { enter, student }
import ./main { play }
import ./voting

with scenarios, test_tabs

test "the first screen says what each of the latest verdicts meant for its newcomer" {
  play(() => {
    tab = class_with_four_ranked().ann.open_tab("/")
    expect tab.texts(css("#latest p"))
      == ["Grid beat Dots", "Dots beat Spiral", "Spiral beat Rails", "Grid beat Spiral"]
    expect tab.texts(css("#latest .effect")) == [
      "“Dots” slotted in 2nd",
      "“Dots” could still come 1st or 2nd",
      "“Rails” slotted in 3rd",
      "“Grid” slotted in 1st",
    ]
  })
}

test "the record has every verdict, and the reader's own votes" {
  play(() => {
    // Di dissented from the first four verdicts, and now joins Flo and Cy in a unanimous one.
    class = class_with_four_ranked()
    _ = enter(class.teacher, class.ann, "Cube")
    for i in [1, 3, 0] { class.judges[i].send(Server.voting.vote(5, 1)) }

    di = class.judges[1].open_tab("/verdicts")
    expect di.texts(css("td:nth-child(2) a")) == ["Spiral", "Grid", "Dots", "Spiral", "Grid"]
    expect di.texts(css("td:nth-child(3) a")) == ["Cube", "Dots", "Spiral", "Rails", "Spiral"]
    expect di.count(css("th", text: "Score")) == 0
    expect di.texts(css("td .badge"))
      == ["Agreed", "Dissented", "Dissented", "Dissented", "Dissented"]
    expect di.texts(css(".stats dd")) == ["5", "5", "4"]
    di.type("Search by title", "rails")
    expect di.texts(css("td a")) == ["Spiral", "Rails"]

    flo = class.judges[3].open_tab("/verdicts", browser: "flo")
    expect flo.texts(css(".stats dd")) == ["5", "1", "0"]
      and flo.texts(css("td .badge")) == ["Agreed"]
  })
}

test "the record says so when it's empty" {
  play(() => {
    expect student("ann").open_tab("/verdicts").is_visible("No comparison has been decided yet.")
  })
}
