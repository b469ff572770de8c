// Titles and names that could turn a sentence around. test/old_data_direction.py tries those that
// an earlier build saved.
import calls { Edit }
import test_tabs { BrowserTab, css, open_tab }
import server/scenarios { anonymous, checkpoint, wait }
import ../share/direction
import ./account
import ./classroom { class_of }
import ./exhibits
import ./helpers { direction_controls, id_of, instructor, joined, register_as, rename_to, student }
import ./main { play }
import ./people
import ./registrations { Illusion }

with scenarios

const why = "has a hidden character that changes the direction of text, so type it afresh."

test "a title or a name with a direction control is refused, however it's entered" {
  set_time_limit(2m)
  play(() => {
    (teacher, ann, zed) = (instructor(), student("Ann"), joined("Zed"))
    (saved, ann_id) = (register_as(ann, "Vase"), id_of(teacher, "Ann"))
    (listed, since) = (teacher.send(Server.people.list()), checkpoint())
    for control in direction_controls.chars {
      for text in ["{control}Bob", "B{control}ob", "Bob{control}"] {
        illusion = Illusion { title: text }
        editing = Server.registrations.update(saved.id, none, Edit.of(saved.illusion, illusion))
        for reply in [
          ann.post_call(Server.registrations.register(illusion)),
          ann.post_call(editing),
        ] {
          expect reply.status() == 400 and reply.contains("That title {why}")
        }

        for reply in [
          anonymous().post_call(Server.account.join(text, "bob@example.com", "a-password", none)),
          teacher.post_call(Server.people.invite(text, "bob@example.com", :student)),
          zed.post_call(Server.account.rename(Edit.of("Zed", text))),
          teacher.post_call(Server.account.rename(Edit.of("Instructor", text))),
          teacher.post_call(Server.people.rename_student(ann_id, Edit.of("Ann", text))),
        ] {
          expect reply.status() == 400 and reply.contains("That name {why}")
        }

        wait(1m)
      }
    }

    expect ann.send(Server.registrations.mine()) == [saved]
    expect teacher.send(Server.people.list()) == listed and since.outgoing_calls("MAIL").is_empty()
  })
}

test "just the nine direction controls are taken for one" {
  for code in 0..0x110000 {
    character = Char.of(code) else continue
    expect direction.has_controls("{character}") == direction_controls.contains("{character}")
  }
}

test direction.in_sentence {
  "Café Wall"            => "Café Wall"
  "Ann\u{202e}"          => "Ann"
  "\u{2067}Vase\u{200f}" => "Vase\u{200f}\u{200e}"
  "نیک\u{200c}نام"       => "نیک\u{200c}نام\u{200e}"
}

fn expect_refusal(tab: BrowserTab, field: Str, button: Str, noun: Str) {
  tab.type(field, "Bob\u{202e}")
  tab.click(button)
  expect tab.texts(css("label + .field-error")) == ["That {noun} {why}"]
  expect tab.attribute(field, "aria-invalid") == "true"
}

test "each form that refuses a direction control says why beside its field" with test_tabs {
  name_field = "Name, as the class sees it"
  play(() => {
    ann = student("Ann")
    _ = register_as(ann, "Vase")
    tab = ann.open_tab("/my-entries", browser: "Ann")
    expect_refusal(tab, "Title", "Register", "title")
    tab.reload()
    tab.click("Edit Vase")
    expect_refusal(tab, css("li input"), "Save", "title")

    visitor = open_tab("/", browser: "visitor")
    visitor.click("Create an account")
    visitor.type("Email", "bob@example.com")
    visitor.type("Password", "a-password")
    expect_refusal(visitor, "Name", "Join", "name")
    zed = joined("Zed").open_tab("/account", browser: "Zed")
    expect_refusal(zed, name_field, "Change name", "name")

    office = instructor().open_tab("/account")
    expect_refusal(office, name_field, "Change name", "name")
    office.visit("/class")
    office.click("Invite by email")
    office.type("Their email", "bob@example.com")
    expect_refusal(office, "Their name", "Invite", "name")
    office.click("Cancel")
    office.click("Change ann@example.com")
    office.click("Change their name")
    expect_refusal(office, name_field, "Change name", "name")
  })
}

test "Hebrew, marks and joiners are accepted, and the winner is drawn first" with test_tabs {
  set_time_limit(2m)
  winner = each("אגרטל", "Vase\u{200f}")
  play(() => {
    class = class_of(["Ann", "Bo", "Cy", "Di", "Ed"])
    rename_to(class.teacher, "Ann", "نیک\u{200c}نام")
    _ = class.enter("Ann", winner)
    _ = class.enter("Bo", "ספירלה")
    for name in ["Cy", "Di", "Ed"] { class.vote(name, 1) }
    expect class.teacher.send(Server.exhibits.story(1)).exhibit.title == winner

    tab = class.teacher.open_tab("/")
    [left, right] = [1, 2].map(it => tab.bounding_box(css("#latest a[href='/exhibits/{it}']")))
      else panic("there are two")
    expect left.x + left.width < right.x
  })
}
