import calls { Edit }
import tasks
import test_tabs { BrowserTab, css, open_tab }
import server/scenarios { TestClient, anonymous, becomes_true, wait }
import ../account { UserName }
import ../classroom { class_at_first_comparison, spiral }
import ../contest
import ../helpers {
  as_listed, id_of, instructor, invited, join_by_form, joined, joined_as, signed_in, student,
}
import ../main { play }
import ../people
import ../roles { Role }
import ../voting

with scenarios, test_tabs

fn role_of(person: TestClient) -> Role { person.send(Server.account.me()).role }

fn standing(person: TestClient) -> (Text, Role) {
  me = person.send(Server.account.me())
  (me.name, me.role)
}

test "someone who signs up waits until an instructor lets them in" {
  play(() => {
    (teacher, ann, mal) = (instructor(), student("Ann"), joined("Mal"))
    letting_in = Server.people.let_in(as_listed(teacher, id_of(teacher, "Mal")))
    expect mal.send(letting_in) fails e and e.kind is :forbidden
    expect ann.send(letting_in) fails e and e.kind is :forbidden
    expect mal.send(Server.account.me()).role is :waiting
    expect teacher.send(letting_in).is_empty()
    expect mal.send(Server.account.me()).role is :student
  })
}

test "letting someone in from an old screen doesn't demote them" {
  play(() => {
    (ann, ann_id) = invited("Ann", :instructor)
    shown = people.Applicant { id: ann_id, name: each("Ann", "an earlier name") }
    expect instructor().send(Server.people.let_in([shown])).is_empty()
    expect ann.send(Server.account.me()).role is :instructor
  })
}

test "a newcomer's page opens by itself once they're let in" {
  play(() => {
    tab = open_tab("/")
    join_by_form(tab, "Ann")
    expect tab.is_visible("You're on the list")
    instructor().open_tab("/class", browser: "office").click("Let in ann@example.com")
    expect becomes_true(15s, () => tab.is_visible("The wall is still empty"))
  })
}

test "letting everyone in leaves out someone who was turned away, or came late" {
  play(() => {
    (ann, bo, mal) = (joined("Ann"), joined("Bo"), joined("Mal"))
    office = instructor().open_tab("/class")
    office.click("Turn away mal@example.com")
    office.click("Let everyone in")
    expect office.is_visible("Let 2 people in?")
    late = joined("Cy")
    wait(5s)
    office.click("Let them in")
    expect [ann, bo, late].map(it => it.send(Server.account.me()).role)
      == [:student, :student, :waiting]
    expect mal.send(Server.account.me()) fails e and e.kind is :signed_out
  })
}

test "someone who was turned away can't sign in, and goes back to waiting if they're enabled" {
  play(() => {
    _ = joined("Mal")
    office = instructor().open_tab("/class")
    office.click("Turn away mal@example.com")
    expect not office.is_visible("Waiting to be let in")
    expect office.texts(css("td .badge")) == ["Instructor", "Disabled"]
    expect anonymous().send(Server.account.sign_in("mal@example.com", "a-password")) fails e
      and e.message == "That account has been disabled."

    office.click("Change mal@example.com")
    office.click("Enable")
    expect office.texts(css(".list li > div")) == ["Mal mal@example.com"]
    expect office.texts(css("td .badge")) == ["Instructor"]
    mal = signed_in("Mal")
    expect role_of(mal) is :waiting
    expect mal.send(Server.contest.overview()) fails e and e.code == "waiting"
  })
}

test "inviting the address of someone who's waiting doesn't let them in" {
  play(() => {
    zed = joined_as("Zed", "zed@example.com")
    expect instructor().send(Server.people.invite("Ann", "zed@example.com", :student)) fails _
    expect standing(zed) == ("Zed", :waiting)
  })
}

// ## On a phone

// Each row has its whole name and address, and its two buttons are on the screen and clear of them.
fn expect_whole_rows(office: BrowserTab, width: Int, waiting: [(Text, Text)]) {
  office.resize(width, 800)
  expect office.texts(css(".list li > div")).sorted()
    == waiting.map(((name, email)) => "{name} {email}").sorted()
  expect not office.overflows_horizontally(css("html, .list, .list li, .list div, .list small"))
  for (_, email) in waiting {
    words = office.bounding_box(css(".list li > div", showing: email))
    for label in ["Turn away {email}", "Let in {email}"] {
      button = office.bounding_box(label)
      expect button.x >= 0.0 and button.x + button.width <= F64(width)
      expect not button.overlaps(words)
    }
  }
}

test "on a phone, every letter of a waiting person's name and address can be seen" {
  set_time_limit(2m)
  play(() => {
    waiting: List<(Text, Text)> = [
      ("Maria Garcia", "maria.garcia@students.example.edu"),
      ("Maria Garcia", "maria.garcia@students.example.com"),
      ("W".repeat(40), "{"w".repeat(48)}@example.com"),
    ]
    people = waiting.map(((name, email)) => joined_as(name, email))
    office = instructor().open_tab("/class")
    for width in [480, 390, 320] { expect_whole_rows(office, width, waiting) }

    office.click("Let in maria.garcia@students.example.edu")
    expect people.map(role_of) == [:student, :waiting, :waiting]

    office.click("Let in {waiting[2].1}")
    office.click("Change {waiting[2].1}")
    office.click("Change their name")
    expect office.has_text(css("dialog"), waiting[2].1)
    expect not office.overflows_horizontally(css("html, dialog, dialog p"))
  })
}

// The longest name has 100 characters, and the longest mailbox 64.
test "whoever is waiting, their whole name and address are shown at any width from 320 px" {
  set_time_limit(5m)
  play(() => {
    var waiting = List<(Text, Text)>()
    for name in ["i", "Maria Garcia ".repeat(7).trim(), "W".repeat(25), "W".repeat(100)] {
      for (mailbox_size, domain_parts) in [(0, 0), (20, 0), (62, 0), (62, 3)] {
        domain = "{"m".repeat(50)}.".repeat(domain_parts)
        email: Text = "{waiting.size.zero_pad(2)}{"w".repeat(mailbox_size)}@{domain}example.com"
        _ = joined_as(name, email)
        waiting.push((name, email))
      }
    }

    office = instructor().open_tab("/class")
    for width in 320..=1280 by 40 { expect_whole_rows(office, width, waiting) }
  })
}

// ## Under the name that was shown

fn rename(person: TestClient, name: UserName) {
  _ = person.send(Server.account.rename(Edit.of(person.send(Server.account.me()).name, name)))
}

const zed_was_held = "zed@example.com wasn't let in, because their name changed."

test "someone who renames himself while the question about letting everyone in is open stays out" {
  play(() => {
    class = class_at_first_comparison()
    (yan, zed) = (joined_as("Yan", "yan@example.com"), joined_as("Zed", "zed@example.com"))
    office = class.teacher.open_tab("/class")
    office.click("Let everyone in")
    rename(zed, "Ann")

    // It makes no difference whether the list behind the question has caught up.
    wait(each(0s, 5s))
    office.click("Let them in")
    expect [standing(yan), standing(zed)] == [("Yan", :student), ("Ann", :waiting)]
    wait(1m)
    expect office.is_visible(zed_was_held)
    expect office.texts(css(".list li > div")) == ["Ann zed@example.com"]
    expect zed.send(Server.voting.vote(1, spiral)) fails e and e.code == "waiting"

    rename(zed, "Zed")
    expect becomes_true(5s, () => office.texts(css(".list li > div")) == ["Zed zed@example.com"])
    office.click("Let in zed@example.com")
    expect standing(zed) == ("Zed", :student) and not office.is_visible(zed_was_held)
  })
}

test "someone who renames himself while the press is on its way stays waiting" {
  play(() => {
    zed = joined_as("Zed", "zed@example.com")
    office = instructor().open_tab("/class")
    office.set_network(:late_request(3s))
    office.click("Let in zed@example.com")
    rename(zed, "Ann")
    wait(5s)
    expect standing(zed) == ("Ann", :waiting) and office.is_visible(zed_was_held)

    expect office.texts(css(".list li > div")) == ["Ann zed@example.com"]
    office.click("Let in zed@example.com")
    expect standing(zed) == ("Ann", :student)
  })
}

test "a row still says why someone wasn't let in after a visit to another screen" {
  play(() => {
    zed = joined("Zed")
    office = instructor().open_tab("/class")
    rename(zed, "Ann")
    office.click("Let in zed@example.com")
    office.click(css("nav a", text: "Verdicts"))
    expect not office.is_visible(zed_was_held)
    office.back()
    expect office.is_visible(zed_was_held)
  })
}

type Guest = xi | yan | zed
type Alias = ann | bo
data Renaming { guest: Guest, alias: Alias }
type Renamings = List<Renaming> where it.size <= 2

// The instructor's screen only catches up when time passes. A press with no guest is "Let everyone
// in", and `meanwhile` comes between the press and its arrival.
type Step =
  | rename(Renaming)
  | catch_up
  | press(Guest?, meanwhile: Renamings)
  | set_role(Guest, Role)

type Steps = List<Step> where it.size <= 6

data Door { teacher: TestClient, office: BrowserTab, guests: List<TestClient> }

fn Door.rename(self, renaming: Renaming) {
  guest = @guests[Int(renaming.guest)]
  if role_of(guest) is :waiting { rename(guest, renaming.alias.name) }
}

// Takes a step, and returns each row that the instructor approved in it, as their screen had it.
fn Door.take_step(self, step: Step) -> List<Text> {
  rows = @office.texts(css(".list li > div"))
  match step {
    :rename(renaming) => @rename(renaming)
    :catch_up => wait(5s)
    :set_role(guest, role) => if role_of(@guests[Int(guest)]) is :waiting {
      _ = @teacher.post_call(Server.people.set_role(id_of(@teacher, guest.name), role))
    }
    :press(guest, meanwhile) => {
      button: Text = guest.map(it => "Let in {it.name}@example.com") else "Let everyone in"
      if not @office.is_visible(button) { return [] }
      @office.set_network(:late_request(3s))
      @office.click(button)
      for renaming in meanwhile { @rename(renaming) }
      if guest is none { @office.click("Let them in") }
      wait(5s)
      return rows.filter(row => guest is none or button.ends_with(row.cut(' ').1 else ""))
    }
  }

  []
}

test "someone gets in just when the instructor presses on a row that has their present name" (
  steps: Steps,
) {
  set_time_limit(5m)
  play(() => {
    guests = Guest.all.map(it => joined_as(Alias.ann.name, "{it.name}@example.com"))
    teacher = instructor()
    door = Door { teacher, office: teacher.open_tab("/class"), guests }
    for step in steps {
      roles = guests.map(role_of)
      approved = door.take_step(step)
      for i, guest in Guest.all {
        ((name, role), email) = (standing(guests[i]), "{guest.name}@example.com")
        expect role == if approved.has("{name} {email}") { :student } else { roles[i] }
        if role is :waiting and approved.any(row => row.ends_with(email)) {
          expect door.office.count(css(".list .alert", showing: email)) == 1
        }
      }
    }
  })
}

test "of a rename and a letting in at the same time, exactly one goes through" {
  play(() => {
    (teacher, zed) = (instructor(), joined_as("Zed", "zed@example.com"))
    zed_id = id_of(teacher, "Zed")
    racing = [
      teacher.new_call(Server.people.let_in(as_listed(teacher, zed_id))),
      zed.new_call(Server.account.rename(Edit.of("Zed", "Ann"))),
    ]

    simulate(only: [], () => {
      replies = tasks.map_index(2, i => racing[i].send())
      is_renamed = replies[1].status() == 200
      expect replies[0].status() == 200 and replies[0].contains(zed_id) == is_renamed
      expect standing(zed) == if is_renamed { ("Ann", :waiting) } else { ("Zed", :student) }
    })
  })
}

test "everyone who was held back is named, and that fits a phone" {
  set_time_limit(2m)
  play(() => {
    emails = ["{"w".repeat(48)}@example.com", "zed@example.com"]
    guests = emails.map(email => joined_as("Zed", email))
    office = instructor().open_tab("/class")
    office.resize(320, 640)
    office.click("Let everyone in")
    for guest in guests { rename(guest, "Ann") }
    office.click("Let them in")
    expect office.texts(css(".list .alert"))
      == emails.map(email => "{email} wasn't let in, because their name changed.")
    expect not office.overflows_horizontally(css("html, .list .alert"))
  })
}
