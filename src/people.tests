import calls { Seen }
import csv
import tasks
import test_tabs { css, open_tab }
import server/scenarios { TestClient, anonymous, becomes_true, checkpoint, kill, start, wait }
import ./classroom { class_at_first_comparison, class_of, class_with_four_ranked, spiral, vase }
import ./desk
import ./helpers {
  as_listed, enter, id_of, instructor, invitation_from, invited, joined, listed_names, mailed_code,
  rename_to, signed_in, student,
}
import ./main { play }
import ./reset

with scenarios

// ## Accounts

test "an instructor invites another, demotes them, and disables them" with test_tabs {
  play(() => {
    (office, since) = (instructor().open_tab("/class"), checkpoint())
    office.click("Invite by email")
    office.type("Their name", "Ann")
    office.type("Their email", "ann@example.com")
    office.type("Their role", "Instructor")
    office.click("Invite")
    anonymous().send(Server.reset.set_password(mailed_code("Ann", since), "a-password"))

    ann = signed_in("Ann")
    expect ann.send(Server.people.list()).size == 2
    office.click("Change ann@example.com")
    office.click("Make a student")
    expect ann.send(Server.people.list()) fails e and e.kind is :forbidden
    office.click("Change ann@example.com")
    office.click("Disable")
    expect ann.send(Server.people.list()) fails e and e.kind is :signed_out
  })
}

test "an instructor can disable another, even the first, but not themselves" {
  play(() => {
    ((ann, ann_id), first) = (invited("Ann", :instructor), instructor())
    ann.send(Server.people.set_disabled(id_of(ann, "admin"), true))
    expect first.send(Server.people.list()) fails e and e.kind is :signed_out
    expect ann.send(Server.people.set_disabled(ann_id, true)) fails e and e.kind is :forbidden
  })
}

test "letting in, renaming or marking an account that's gone is refused, and says so" {
  play(() => {
    teacher = instructor()
    _ = invitation_from(teacher, "Ivy")
    id = id_of(teacher, "Ivy")
    teacher.send(Server.people.withdraw(id))
    for reply in [
      teacher.post_call(Server.people.let_in([Applicant { id, name: "Ivy" }])),
      teacher.post_call(Server.people.rename_student(id, Edit.of("Ivy", "Ivy Lee"))),
      teacher.post_call(Server.people.set_here(id, true)),
    ] {
      expect reply.status() == 404 and reply.contains("That account has been deleted.")
    }
  })
}

// ## The class list

test "the class list counts each person's entries and votes" with test_tabs {
  play(() => {
    class = class_with_four_ranked()
    _ = class.enter("Ann", "Cube")
    class.vote("Di", 5, comparison: 5)
    class.teacher.send(Server.desk.take_out(4))
    office = class.teacher.open_tab("/class")
    expect office.texts(css("td:nth-child(1)"))
      == ["Ann", "Bo", "Cy", "Di", "Ed", "Flo", "Gus", "Instructor"]
    expect office.texts(css("td:nth-child(4)")) == ["3", "1", "0", "0", "0", "0", "0", "0"]
    expect office.texts(css("td:nth-child(5)")) == ["0", "0", "4", "5", "4", "0", "0", "0"]
  })
}

test "the class list is in order of name, whatever its case" with test_tabs {
  play(() => {
    office = class_of(["Ed", "di", "Ann"]).teacher.open_tab("/class")
    expect office.texts(css("td:nth-child(1)")) == ["Ann", "di", "Ed", "Instructor"]
  })
}

test "the class list hides its vote counts from a judge who has become an instructor"
    with test_tabs {
  play(() => {
    class = class_at_first_comparison()
    for (name, stronger) in [("Cy", vase), ("Di", spiral), ("Flo", spiral)] {
      class.vote(name, stronger)
    }

    class.promote("Cy")
    office = class.phone("Cy", "/class")
    expect office.texts(css("td:nth-child(1)")).size == 8
    expect office.count(css("th", showing: "Votes cast")) == 0
    expect class.teacher.open_tab("/class", browser: "first")
        .count(css("th", showing: "Votes cast"))
      == 1
  })
}

// ## Names

test "someone corrects their name while they wait, and after that only an instructor does"
    with test_tabs {
  play(() => {
    (teacher, ann, bo) = (instructor(), joined("An"), student("Bo"))
    tab = ann.open_tab("/", browser: "phone")
    tab.click("Check your name")
    tab.type("Name, as the class sees it", "Ann")
    tab.click("Change name")
    ann_id = id_of(teacher, "An")
    _ = teacher.send(Server.people.let_in(as_listed(teacher, ann_id)))
    _ = enter(teacher, ann, "Vase")
    tab.reload()
    expect tab.texts(css("#name h2")) == ["Ann"] and not tab.is_visible("Change name")
    expect tab.is_visible("To change it, ask your instructor.")
    posing = Server.people.rename_student(ann_id, Edit.of("Ann", "Bo"))
    for poser in [ann, bo] { expect poser.send(posing) fails e and e.kind is :forbidden }

    office = teacher.open_tab("/class")
    office.click("Change an@example.com")
    office.click("Change their name")
    expect office.value("Name, as the class sees it") == "Ann"
    office.type("Name, as the class sees it", "Ann Lee")
    office.click("Change name")
    expect office.texts(css("td:nth-child(1)")) == ["Ann Lee", "Bo", "Instructor"]
    office.visit("/")
    expect office.texts(css("#ranking .byline small")) == ["Ann Lee"]
    office.visit("/exhibits/1")
    expect office.texts(css(".label .maker")) == ["by Ann Lee"]
    expect csv.rows(teacher.get("/ranking.csv").body, ',')[1].join("|")
      == "1|Vase|Ann Lee|an@example.com"
  })
}

test "an instructor renames only students, and not over a newer name" {
  play(() => {
    (teacher, _, _, _) = (instructor(), student("Ann"), joined("Bo"), invited("Tam", :instructor))
    expect rename_to(teacher, "Bo", "Bob") fails e and e.kind is :forbidden
    expect rename_to(teacher, "Tam", "Tom") fails e and e.kind is :forbidden
    rename_to(teacher, "Ann", "Ann Lee")
    expect rename_to(teacher, "Ann", "Ann Ames") fails e and e.code == "changed_elsewhere"
    expect listed_names(teacher) == ["Ann Lee", "Bo", "Instructor", "Tam"]
  })
}

test "an instructor who is made a student keeps the name that they chose, and can't change it" {
  play(() => {
    (teacher, _, (tam, tam_id)) = (instructor(), student("Ann"), invited("Tam", :instructor))
    _ = tam.send(Server.account.rename(Edit.of("Tam", "Ann")))
    teacher.send(Server.people.set_role(tam_id, :student))
    expect tam.send(Server.account.me()) == account.Profile { name: "Ann", role: :student }
    expect tam.send(Server.account.rename(Edit.of("Ann", "Tam"))) fails e and e.kind is :forbidden
    _ = teacher.send(Server.people.rename_student(tam_id, Edit.of("Ann", "Tam")))
    expect tam.send(Server.account.me()).name == "Tam"
  })
}
