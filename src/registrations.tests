import test_tabs { css }
import server/scenarios { TestClient, anonymous, kill, start }
import ./account { joined }
import ./main { play }
import ./people { instructor, student }

with scenarios

pub fn register_as(maker: TestClient, title: Title, note: ViewingNote = "") -> Registration {
  maker.send(Server.registrations.register(Illusion { title, note }))
  copy maker.send(Server.registrations.mine()).last() else panic("it has just been added")
}

test "a student registers an illusion, but not with a blank title" with test_tabs {
  play(() => {
    tab = student("ann").open_tab("/my-entries")
    tab.type("Title", " ")
    tab.click("Register")
    expect tab.is_visible("Enter a title of up to 80 characters.")
    tab.type("Title", "Bent Rails")
    tab.click("Register")
    expect tab.texts(css("li h3")) == ["Bent Rails"] and tab.value("Title") == ""
  })
}

test "a title is saved without the spaces around it" {
  play(() => {
    ann = student("ann")
    ann.send(Server.registrations.register(Illusion { title: "  Spiral ", note: " Squint.\n" }))
    saved = ann.send(Server.registrations.mine()).map(it => it.illusion)
    expect saved == [Illusion { title: "Spiral", note: "Squint." }]
  })
}

test "a student can have three registrations waiting, and no more" {
  play(() => {
    (ann, bo) = (student("ann"), student("bo"))
    registering = Server.registrations.register(Illusion { title: "Spiral" })
    for _ in 0..3 { ann.send(registering) }
    expect ann.send(registering) fails e and e.message.contains("You already have 3 illusions")
    bo.send(registering)
  })
}

test "an illusion is registered once, even if it's sent again after the server is killed" {
  play(() => {
    ann = student("ann")
    same_call = ann.with_header("idempotency-key", "k1")
    same_call.send(Server.registrations.register(Illusion { title: "Spiral" }))
    kill()
    start([])
    same_call.send(Server.registrations.register(Illusion { title: "Spiral" }))
    expect ann.send(Server.registrations.mine()).size == 1
    expect anonymous().send(Server.registrations.mine()) fails e and e.kind is :signed_out
  })
}

test "only a student can register an illusion" {
  play(() => {
    registering = Server.registrations.register(Illusion { title: "Spiral" })
    expect instructor().send(registering) fails e
      and e.message == "Only students can enter the contest."
    expect joined("mal").send(registering) fails e and e.code == "waiting"
  })
}

test "a student withdraws a registration, after being asked" with test_tabs {
  play(() => {
    ann = student("ann")
    _ = (register_as(ann, "Spiral"), register_as(ann, "Grid"))
    tab = ann.open_tab("/my-entries")
    tab.click("Withdraw Spiral")
    tab.click("Cancel")
    expect tab.texts(css("li h3")) == ["Spiral", "Grid"]
    tab.click("Withdraw Spiral")
    tab.click("Withdraw it")
    expect tab.texts(css("li h3")) == ["Grid"]
  })
}

test "nobody but its maker can edit or withdraw a registration" {
  play(() => {
    (ann, bo, teacher) = (student("ann"), student("bo"), instructor())
    seen = register_as(ann, "Spiral")
    editing =
      Server.registrations.update(seen.id, Edit.of(seen.illusion, Illusion { title: "Mine" }))
    withdrawing = Server.registrations.withdraw(Seen.of(seen))
    expect bo.send(editing) fails e and e.kind is :not_found
    expect bo.send(withdrawing) fails e and e.kind is :not_found
    expect teacher.send(editing) fails e and e.kind is :forbidden
    expect teacher.send(withdrawing) fails e and e.kind is :forbidden
    expect ann.send(Server.registrations.mine()) == [seen]
  })
}
