import calls { Edit }
import server/scenarios
import ./account
import ./contest { class_with_four_ranked }
import ./desk { enter }
import ./main { play }

test "the instructor downloads the ranking, without entries that aren't placed yet" with scenarios {
  play(() => {
    class = class_with_four_ranked()
    _ = enter(class.teacher, class.ann, "Cube")
    lines = class.teacher.get("/ranking.csv").body.lines()
    expect lines[1..] == ["1,Grid,bo", "2,Dots,bo", "3,Spiral,ann", "4,Rails,ann"]
    expect class.ann.get("/ranking.csv").status() == 403
  })
}

test "the spreadsheet says who won, even if a classmate has taken their name" with scenarios {
  play(() => {
    class = class_with_four_ranked()
    _ = class.ann.send(Server.account.rename(Edit.of("ann", "bo")))
    lines = class.teacher.get("/ranking.csv").body.lines()
    expect lines[1].contains("bo@example.com") and lines[4].contains("ann@example.com")
  })
}
