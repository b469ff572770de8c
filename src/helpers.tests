// The steps that many scenes share. A scene that needs a whole class gets it from classroom.tests.
//
// `Server.FILE.NAME(…)` makes the call that the page would. A client's `send` sends it and returns
// the result, or fails as it would on the page. `post_call` returns the whole reply.
import calls { Edit, Seen }
import test_tabs { BrowserTab, css }
import server/scenarios {
  Checkpoint, TestClient, anonymous, as_user, becomes_true, checkpoint, last_as_reply,
}
import ../share/joining { anyone_may_join }
import ./account { UserName }
import ./contest { Waiting }
import ./desk
import ./people { Applicant }
import ./registrations { Illusion, Registration }
import ./reset
import ./roles { Role }
import ./state { Title, ViewingNote }

// ## Accounts

pub fn address_of(name: Str) -> Text { "{name.lower_ascii()}@example.com" }

// The settings in `play` add this account.
pub fn instructor() -> TestClient { signed_in("admin") }

pub fn student(name: Str) -> TestClient { invited(name).0 }

pub fn signed_in(name: Str) -> TestClient {
  signing_in = Server.account.sign_in(address_of(name), "a-password")
  as_user(name).with_login(anonymous().post_call(signing_in))
}

// Returns someone who has created an account, and is waiting to be let in.
pub fn joined(name: Str) -> TestClient {
  if not anyone_may_join { return invited(name).0 }
  joined_as(name, address_of(name))
}

pub fn joined_as(name: UserName, email: Str) -> TestClient {
  since = checkpoint()
  _ = anonymous().post_call(Server.account.join(name, email, "a-password", none))
  joining = Server.account.join(name, email, "a-password", code_mailed_to(email, since))
  as_user(email).with_login(anonymous().post_call(joining))
}

// Returns someone whom the instructor has invited, and their account's id.
pub fn invited(name: Str, role: Role = :student) -> (TestClient, Text) {
  teacher = instructor()
  accept(invitation_from(teacher, name, role))
  (signed_in(name), id_of(teacher, name))
}

// Returns the code in the link that they're mailed.
pub fn invitation_from(sender: TestClient, name: Str, role: Role = :student) -> Text {
  since = checkpoint()
  sender.send(Server.people.invite(name, address_of(name), role))
  mailed_code(name, since)
}

pub fn accept(code: Str) {
  anonymous().send(Server.reset.set_password(code, "a-password"))
}

pub fn mailed_code(name: Str, since: Checkpoint) -> Text { code_mailed_to(address_of(name), since) }

// Returns the code in the newest mail to them, which starts with that or with a link that ends in
// it.
fn code_mailed_to(email: Str, since: Checkpoint) -> Text {
  to_them: Text = "MAIL {email.lower_ascii()}"
  expect becomes_true(20s, () => not since.outgoing_calls(to_them).is_empty())
  line = copy last_as_reply(since.outgoing_calls(to_them)).body.lines()[0]
  Text(line.cut('#').1 else line)
}

// ## The class list

pub fn id_of(teacher: TestClient, name: Str) -> Text {
  everyone = teacher.send(Server.people.list())
  copy (everyone.first_where(it => it.email == address_of(name)) else panic("not listed")).id
}

pub fn listed_names(teacher: TestClient) -> List<Text> {
  teacher.send(Server.people.list()).map(it => it.name).sorted()
}

pub fn names_here(teacher: TestClient) -> List<Text> {
  teacher.send(Server.people.list()).filter(it => it.is_here == true).map(it => it.name).sorted()
}

// What a screen that shows their present name sends to let them in.
pub fn as_listed(teacher: TestClient, id: Str) -> List<Applicant> {
  everyone = teacher.send(Server.people.list())
  everyone.filter(it => it.id == id).map(it => Applicant { id, name: it.name })
}

pub fn rename_to(teacher: TestClient, name: UserName, new_name: UserName) {
  _ = teacher.send(Server.people.rename_student(id_of(teacher, name), Edit.of(name, new_name)))
}

// ## Entries

// The tests' own list, so that a slip in share/direction.stet isn't here too.
pub const direction_controls =
  "\u{202a}\u{202b}\u{202c}\u{202d}\u{202e}\u{2066}\u{2067}\u{2068}\u{2069}"

pub fn titled(text: Str) -> Title { Title.of(text) else panic("that's a fair title") }

pub fn register_as(maker: TestClient, title: Title, note: ViewingNote = "") -> Registration {
  maker.send(Server.registrations.register(Illusion { title, note }))
  copy maker.send(Server.registrations.mine()).last() else panic("it has just been added")
}

// Registers an illusion and has it admitted. Returns its exhibit number.
pub fn enter(teacher: TestClient, maker: TestClient, title: Title, note: ViewingNote = "") -> Int {
  teacher.send(Server.desk.admit(Seen.of(register_as(maker, title, note))))
}

pub fn waiting_for(member: TestClient) -> Waiting {
  member.send(Server.contest.overview()).waiting else panic("no comparison is waiting")
}

pub fn ranked_titles(member: TestClient) -> List<Text> {
  member.send(Server.contest.overview()).ranking.map(it => it.title)
}

// ## In a tab

pub fn join_by_form(tab: BrowserTab, name: Str) {
  if not anyone_may_join {
    _ = invited(name)
    return sign_in_by_form(tab, name, "a-password")
  }

  tab.click("Create an account")
  tab.type("Email", address_of(name))
  tab.type("Name", name)
  tab.type("Password", "a-password")
  since = checkpoint()
  tab.click("Join")
  tab.type("Code", mailed_code(name, since))
  tab.click("Join")
}

pub fn sign_in_by_form(tab: BrowserTab, name: Str, password: Str) {
  tab.type("Email", address_of(name))
  tab.type("Password", password)
  tab.click("Sign in")
}

pub fn vote_in(tab: BrowserTab, title: Str) {
  tab.click("Vote for {title}")
  tab.click("Cast my vote")
}

// Checks both of a comparison's cards at the width of a small phone.
pub fn expect_cards_to_fit(tab: BrowserTab) {
  tab.resize(320, 640)
  for side in ["first-of-type", "last-of-type"] {
    card = tab.bounding_box(css(".contender:{side}"))
    for part in tab.bounding_boxes(css(".contender:{side} *")) {
      expect card.x <= part.x and part.x + part.width <= card.x + card.width
      expect card.y <= part.y and part.y + part.height <= card.y + card.height
    }
  }

  expect not tab.overflows_horizontally(css("html, .contender, .contender > *"))
}
