import test_tabs { css }
import server/scenarios { TestClient, becomes_true }
import ./main { play }
import ./people { instructor, student }
import ./registrations { Illusion, register_as }

with scenarios

test "a registration that's sent back returns to the desk when its maker saves it" with test_tabs {
  play(() => {
    ann = student("ann")
    _ = register_as(ann, "Untitled")
    (office, tab) = (instructor().open_tab("/desk"), ann.open_tab("/", browser: "phone"))
    office.click("Send back Untitled")
    office.type("What should ann change?", "Give it a real title.")
    office.click("Send back")
    expect office.texts(css("#sent-back h3")) == ["Untitled"]
      and office.count(css("#to-admit h3")) == 0

    expect becomes_true(15s, () => tab.is_visible("Your instructor says: Give it a real title."))
    tab.click("Edit Untitled")
    tab.type(css("li input"), "Bent Rails")
    tab.click("Save")
    expect becomes_true(15s, () => office.texts(css("#to-admit h3")) == ["Bent Rails"])
    expect office.count(css("#sent-back")) == 0
  })
}

test "a student can't read the desk, or send anything back" {
  play(() => {
    (ann, bo) = (student("ann"), student("bo"))
    seen = Seen.of(register_as(ann, "Spiral"))
    expect bo.send(Server.desk.submissions()) fails e and e.kind is :forbidden
    expect bo.send(Server.desk.send_back(seen, "No.")) fails e and e.kind is :forbidden
  })
}
