import test_tabs { css }
import server/scenarios { TestClient, anonymous, kill, start }
import ./account { joined }
import ./desk { enter }
import ./main { play }
import ./people { instructor, student }

with scenarios

pub fn register_as(maker: TestClient, title: Title, note: ViewingNote = "") -> Registration {
  maker.send(Server.registrations.register(Illusion { title, note }))
  copy maker.send(Server.registrations.mine()).last() else panic("it has just been added")
}

test "a student registers an illusion, but not with a blank title" with test_tabs {
  play(() => {
    tab = student("ann").open_tab("/my-entries")
    tab.type("Title", " ")
    tab.click("Register")
    expect tab.is_visible("Enter a title of up to 80 characters.")
    tab.type("Title", "Bent Rails")
    tab.click("Register")
    expect tab.texts(css("li h3")) == ["Bent Rails"] and tab.value("Title") == ""
  })
}

test "a title is saved without the spaces around it" {
  play(() => {
    ann = student("ann")
    ann.send(Server.registrations.register(Illusion { title: "  Spiral ", note: " Squint.\n" }))
    saved = ann.send(Server.registrations.mine()).map(it => it.illusion)
    expect saved == [Illusion { title: "Spiral", note: "Squint." }]
  })
}

test "a student can have three registrations waiting, and no more" {
  play(() => {
    (ann, bo) = (student("ann"), student("bo"))
    registering = Server.registrations.register(Illusion { title: "Spiral" })
    for _ in 0..3 { ann.send(registering) }
    expect ann.send(registering) fails e and e.message.contains("You already have 3 illusions")
    bo.send(registering)
  })
}

test "an illusion is registered once, even if it's sent again after the server is killed" {
  play(() => {
    ann = student("ann")
    same_call = ann.with_header("idempotency-key", "k1")
    same_call.send(Server.registrations.register(Illusion { title: "Spiral" }))
    kill()
    start([])
    same_call.send(Server.registrations.register(Illusion { title: "Spiral" }))
    expect ann.send(Server.registrations.mine()).size == 1
    expect anonymous().send(Server.registrations.mine()) fails e and e.kind is :signed_out
  })
}

test "only a student can register an illusion" {
  play(() => {
    registering = Server.registrations.register(Illusion { title: "Spiral" })
    expect instructor().send(registering) fails e
      and e.message == "Only students can enter the contest."
    expect joined("mal").send(registering) fails e and e.code == "waiting"
  })
}

test "a student withdraws a registration, after being asked" with test_tabs {
  play(() => {
    ann = student("ann")
    _ = (register_as(ann, "Spiral"), register_as(ann, "Grid"))
    tab = ann.open_tab("/my-entries")
    tab.click("Withdraw Spiral")
    tab.click("Cancel")
    expect tab.texts(css("li h3")) == ["Spiral", "Grid"]
    tab.click("Withdraw Spiral")
    tab.click("Withdraw it")
    expect tab.texts(css("li h3")) == ["Grid"]
  })
}

test "nobody but its maker can edit or withdraw a registration" {
  play(() => {
    (ann, bo, teacher) = (student("ann"), student("bo"), instructor())
    seen = register_as(ann, "Spiral")
    editing =
      Server.registrations.update(seen.id, Edit.of(seen.illusion, Illusion { title: "Mine" }))
    withdrawing = Server.registrations.withdraw(Seen.of(seen))
    expect bo.send(editing) fails e and e.kind is :not_found
    expect bo.send(withdrawing) fails e and e.kind is :not_found
    expect teacher.send(editing) fails e and e.kind is :forbidden
    expect teacher.send(withdrawing) fails e and e.kind is :forbidden
    expect ann.send(Server.registrations.mine()) == [seen]
  })
}

test "a title that looks just like another entry's is refused" {
  play(() => {
    (teacher, ann, bo) = (instructor(), student("ann"), student("bo"))
    twins: List<Title> = [
      "Café  Wall",
      "Café\u{a0}Wall",
      "Café\nWall",
      "Café Wall\u{200b}",
      "Ca\u{ad}fé Wall",
    ]
    early = register_as(bo, twins[0])
    _ = enter(teacher, ann, "Café Wall")
    expect teacher.send(Server.desk.admit(Seen.of(early))) fails e
      and e.message.contains("already has that title")
    for title in twins {
      registering = Server.registrations.register(Illusion { title })
      editing = Server.registrations.update(early.id, Edit.of(early.illusion, Illusion { title }))
      expect bo.send(registering) fails e and e.message == "Another entry already has that title."
      expect bo.send(editing) fails e and e.message == "Another entry already has that title."
    }
  })
}

test "a title that can't be seen, or that turns the text after it around, is refused" {
  play(() => {
    ann = student("ann")
    titles: List<Title> = ["\u{ad}", "\u{200e}", "\u{3164}", "\u{2800}", "\u{7}", "\u{202e}larips"]
    for title in titles {
      expect ann.send(Server.registrations.register(Illusion { title })) fails e
        and e.field == "title"
    }

    // Emoji and Persian need their invisible joiners, so those are kept.
    fair: List<Title> = ["❤\u{fe0f}", "👩\u{200d}🎨", "خطای\u{200c}دید"]
    for title in fair { expect register_as(ann, title).illusion.title == title }
  })
}
