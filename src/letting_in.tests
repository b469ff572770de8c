// The list of people who are waiting, on the Class screen. The numbered cases are those of the
// ticket about five faults.
import test_tabs { BrowserTab, css }
import server/scenarios { TestClient }
import ./account { UserName, joined_as }
import ./main { play }
import ./people { instructor }
import ./roles { Role }

with scenarios, test_tabs

fn role_of(person: TestClient) -> Role { person.send(Server.account.me()).role }

// Each row has its whole name and address, and its two buttons are on the screen and clear of them.
fn expect_whole_rows(office: BrowserTab, width: Int, waiting: [(Text, Text)]) {
  office.resize(width, 800)
  expect office.texts(css(".list li > div")).sorted()
    == waiting.map(((name, email)) => "{name} {email}").sorted()
  expect not office.overflows_horizontally(css("html, .list, .list li, .list div, .list small"))
  for (_, email) in waiting {
    words = office.bounding_box(css(".list li > div", showing: email))
    for label in ["Turn away {email}", "Let in {email}"] {
      button = office.bounding_box(label)
      expect button.x >= 0.0 and button.x + button.width <= F64(width)
      expect not button.overlaps(words)
    }
  }
}

test "case 1: on a phone, every letter of a waiting person's name and address can be seen" {
  set_time_limit(2m)
  play(() => {
    waiting: List<(Text, Text)> = [
      ("Maria Garcia", "maria.garcia@students.example.edu"),
      ("Maria Garcia", "maria.garcia@students.example.com"),
      ("W".repeat(40), "{"w".repeat(48)}@example.com"),
    ]
    people = waiting.map(((name, email)) => joined_as(name, email))
    office = instructor().open_tab("/class")
    for width in [480, 390, 320] { expect_whole_rows(office, width, waiting) }

    office.click("Let in maria.garcia@students.example.edu")
    expect people.map(role_of) == [:student, :waiting, :waiting]
  })
}
