import server/scenarios
import ./account { UserName }
import ./contest { class_with_four_ranked, decide_for }
import ./helpers { enter, id_of, rename_to }
import ./main { play }
import ./people
import ./voting { class_at_first_comparison }

test "the instructor downloads the ranking, without entries that aren't placed yet" with scenarios {
  play(() => {
    class = class_with_four_ranked()
    _ = enter(class.teacher, class.ann, "Cube")
    rows = csv.rows(class.teacher.get("/ranking.csv").body, ',')
    expect rows[1..].map(cells => cells.join("|")) == [
      "1|Grid|bo|bo@example.com",
      "2|Dots|bo|bo@example.com",
      "3|Spiral|ann|ann@example.com",
      "4|Rails|ann|ann@example.com",
    ]
    expect class.ann.get("/ranking.csv").status() == 403
  })
}

test "the spreadsheet says who won, even if a classmate has the same name" with scenarios {
  play(() => {
    class = class_with_four_ranked()
    rename_to(class.teacher, "ann", "bo")

    // A maker who has left is still credited.
    class.teacher.send(Server.people.set_disabled(id_of(class.teacher, "bo"), true))
    lines = class.teacher.get("/ranking.csv").body.lines()
    expect lines[1].contains("bo@example.com") and lines[4].contains("ann@example.com")
  })
}

test "each row has its maker's address, whatever the makers are called" (
  anns_name: UserName,
  bos_name: UserName,
) with scenarios {
  set_time_limit(2m)
  play(() => {
    class = class_at_first_comparison()
    decide_for(class, "Grid")
    rename_to(class.teacher, "ann", anns_name)
    rename_to(class.teacher, "bo", bos_name)
    var sheet = csv.named_reader(class.teacher.get("/ranking.csv").body, ',')
    for (title, email) in [("Grid", "bo@example.com"), ("Spiral", "ann@example.com")] {
      expect sheet.next() and sheet.get("Title") == title and sheet.get("Email") == email
    }

    expect not sheet.next()
  })
}
