import test_tabs { css }
import server/scenarios
import ./classroom { class_with_four_ranked, vase }
import ./helpers { student }
import ./main { play }

with scenarios, test_tabs

test "the first screen says what each of the latest verdicts meant for its newcomer" {
  play(() => {
    tab = class_with_four_ranked().phone("Ann")
    expect tab.texts(css("#latest p"))
      == ["Spiral beat Dots", "Dots beat Vase", "Vase beat Rails", "Spiral beat Vase"]
    expect tab.texts(css("#latest .effect")) == [
      "“Dots” slotted in 2nd",
      "“Dots” could still come 1st or 2nd",
      "“Rails” slotted in 3rd",
      "“Spiral” slotted in 1st",
    ]
  })
}

test "the record has every verdict, and the reader's own votes" {
  play(() => {
    // Di dissented from the first four verdicts, and now joins Flo and Cy in a unanimous one.
    class = class_with_four_ranked()
    _ = class.enter("Ann", "Cube")
    for name in ["Di", "Flo", "Cy"] { class.vote(name, vase, comparison: 5) }

    di = class.phone("Di", "/verdicts")
    expect di.texts(css("td:nth-child(2) a")) == ["Vase", "Spiral", "Dots", "Vase", "Spiral"]
    expect di.texts(css("td:nth-child(3) a")) == ["Cube", "Dots", "Vase", "Rails", "Vase"]
    expect di.count(css("th", text: "Score")) == 0
    expect di.texts(css("td .badge"))
      == ["Agreed", "Dissented", "Dissented", "Dissented", "Dissented"]
    expect di.texts(css(".stats dd")) == ["5", "5", "4"]
    di.type("Search by title", "rails")
    expect di.texts(css("td a")) == ["Vase", "Rails"]

    flo = class.phone("Flo", "/verdicts")
    expect flo.texts(css(".stats dd")) == ["5", "1", "0"]
      and flo.texts(css("td .badge")) == ["Agreed"]
  })
}

test "the record says so when it's empty" {
  play(() => {
    expect student("Ann").open_tab("/verdicts").is_visible("No comparison has been decided yet.")
  })
}
