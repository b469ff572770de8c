import server/scenarios
import ./account { UserName }
import ./classroom { class_at_first_comparison, class_of, class_with_four_ranked }
import ./helpers { rename_to }
import ./main { play }

test "the instructor downloads the ranking, without entries that aren't placed yet" with scenarios {
  play(() => {
    class = class_with_four_ranked()
    _ = class.enter("Ann", "Cube")
    rows = csv.rows(class.teacher.get("/ranking.csv").body, ',')
    expect rows[1..].map(cells => cells.join("|")) == [
      "1|Spiral|Bo|bo@example.com",
      "2|Dots|Bo|bo@example.com",
      "3|Vase|Ann|ann@example.com",
      "4|Rails|Ann|ann@example.com",
    ]
    expect class.student("Ann").get("/ranking.csv").status() == 403
  })
}

test "the spreadsheet starts as just its heading, and a title can't break a row or be a formula"
    with scenarios {
  play(() => {
    class = class_of(["Ann", "Bo", "Cy", "Di", "Ed"])
    heading = "Place,Title,Maker,Email"
    expect class.teacher.get("/ranking.csv").body.lines() == [heading]
    _ = class.enter("Ann", "=1+1")
    bos = class.enter("Bo", `Café, "Wall"`)
    for name in ["Cy", "Di", "Ed"] { class.vote(name, bos) }
    expect class.teacher.get("/ranking.csv").body.lines() == [
      heading,
      `"1","Café, ""Wall""","Bo","bo@example.com"`,
      `"2","'=1+1","Ann","ann@example.com"`,
    ]
  })
}

test "the spreadsheet says who won, even if a classmate has the same name" with scenarios {
  play(() => {
    class = class_with_four_ranked()
    rename_to(class.teacher, "Ann", "Bo")

    // A maker who has left is still credited.
    class.set_disabled("Bo", true)
    lines = class.teacher.get("/ranking.csv").body.lines()
    expect lines[1].contains("bo@example.com") and lines[4].contains("ann@example.com")
  })
}

test "each row has its maker's address, whatever the makers are called" (
  anns_name: UserName,
  bos_name: UserName,
) with scenarios {
  set_time_limit(2m)
  play(() => {
    class = class_at_first_comparison()
    class.decide_for("Spiral")
    rename_to(class.teacher, "Ann", anns_name)
    rename_to(class.teacher, "Bo", bos_name)
    var sheet = csv.named_reader(class.teacher.get("/ranking.csv").body, ',')
    for (title, email) in [("Spiral", "bo@example.com"), ("Vase", "ann@example.com")] {
      expect sheet.next() and sheet.get("Title") == title and sheet.get("Email") == email
    }

    expect not sheet.next()
  })
}
