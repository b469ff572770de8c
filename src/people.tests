import calls { Seen }
import csv
import tasks
import test_tabs { css, open_tab }
import server/scenarios { TestClient, anonymous, becomes_true, checkpoint, kill, start, wait }
import ./account
import ./classroom { class_at_first_comparison, class_of, class_with_four_ranked, spiral, vase }
import ./desk
import ./helpers {
  accept, address_of, as_listed, enter, id_of, instructor, invitation_from, invited, join_by_form,
  joined, listed_names, mailed_code, names_here, register_as, rename_to, signed_in, student,
}
import ./main { play }
import ./people
import ./registrations { Illusion }
import ./reset

test "an instructor invites another, demotes them, and disables them" with scenarios, test_tabs {
  play(() => {
    (office, since) = (instructor().open_tab("/class"), checkpoint())
    office.click("Invite by email")
    office.type("Their name", "Ann")
    office.type("Their email", "ann@example.com")
    office.type("Their role", "Instructor")
    office.click("Invite")
    anonymous().send(Server.reset.set_password(mailed_code("Ann", since), "a-password"))

    ann = signed_in("Ann")
    expect ann.send(Server.people.list()).size == 2
    office.click("Change ann@example.com")
    office.click("Make a student")
    expect ann.send(Server.people.list()) fails e and e.kind is :forbidden
    office.click("Change ann@example.com")
    office.click("Disable")
    expect ann.send(Server.people.list()) fails e and e.kind is :signed_out
  })
}

test "someone who signs up waits until an instructor lets them in" with scenarios {
  play(() => {
    (teacher, ann, mal) = (instructor(), student("Ann"), joined("Mal"))
    letting_in = Server.people.let_in(as_listed(teacher, id_of(teacher, "Mal")))
    expect mal.send(letting_in) fails e and e.kind is :forbidden
    expect ann.send(letting_in) fails e and e.kind is :forbidden
    expect mal.send(Server.account.me()).role is :waiting
    expect teacher.send(letting_in).is_empty()
    expect mal.send(Server.account.me()).role is :student
  })
}

test "letting someone in from an old screen doesn't demote them" with scenarios {
  play(() => {
    (ann, ann_id) = invited("Ann", :instructor)
    shown = Applicant { id: ann_id, name: each("Ann", "an earlier name") }
    expect instructor().send(Server.people.let_in([shown])).is_empty()
    expect ann.send(Server.account.me()).role is :instructor
  })
}

test "an instructor can disable another, even the first, but not themselves" with scenarios {
  play(() => {
    ((ann, ann_id), first) = (invited("Ann", :instructor), instructor())
    ann.send(Server.people.set_disabled(id_of(ann, "admin"), true))
    expect first.send(Server.people.list()) fails e and e.kind is :signed_out
    expect ann.send(Server.people.set_disabled(ann_id, true)) fails e and e.kind is :forbidden
  })
}

test "a newcomer's page opens by itself once they're let in" with scenarios, test_tabs {
  play(() => {
    tab = open_tab("/")
    join_by_form(tab, "Ann")
    expect tab.is_visible("You're on the list")
    instructor().open_tab("/class", browser: "office").click("Let in ann@example.com")
    expect becomes_true(15s, () => tab.is_visible("The wall is still empty"))
  })
}

test "letting everyone in leaves out someone who was turned away, or came late"
    with scenarios, test_tabs {
  play(() => {
    (ann, bo, mal) = (joined("Ann"), joined("Bo"), joined("Mal"))
    office = instructor().open_tab("/class")
    office.click("Turn away mal@example.com")
    office.click("Let everyone in")
    expect office.is_visible("Let 2 people in?")
    late = joined("Cy")
    wait(5s)
    office.click("Let them in")
    expect [ann, bo, late].map(it => it.send(Server.account.me()).role)
      == [:student, :student, :waiting]
    expect mal.send(Server.account.me()) fails e and e.kind is :signed_out
  })
}

test "the class list counts each person's entries and votes" with scenarios, test_tabs {
  play(() => {
    class = class_with_four_ranked()
    _ = class.enter("Ann", "Cube")
    class.vote("Di", 5, comparison: 5)
    class.teacher.send(Server.desk.take_out(4))
    office = class.teacher.open_tab("/class")
    expect office.texts(css("td:nth-child(1)"))
      == ["Ann", "Bo", "Cy", "Di", "Ed", "Flo", "Gus", "Instructor"]
    expect office.texts(css("td:nth-child(4)")) == ["3", "1", "0", "0", "0", "0", "0", "0"]
    expect office.texts(css("td:nth-child(5)")) == ["0", "0", "4", "5", "4", "0", "0", "0"]
  })
}

test "the class list is in order of name, whatever its case" with scenarios, test_tabs {
  play(() => {
    office = class_of(["Ed", "di", "Ann"]).teacher.open_tab("/class")
    expect office.texts(css("td:nth-child(1)")) == ["Ann", "di", "Ed", "Instructor"]
  })
}

test "an outvoted judge who becomes an instructor isn't shown who outvoted them"
    with scenarios, test_tabs {
  play(() => {
    class = class_at_first_comparison()
    for (name, stronger) in [("Cy", vase), ("Di", spiral), ("Flo", spiral)] {
      class.vote(name, stronger)
    }

    class.promote("Cy")
    office = class.phone("Cy", "/class")
    expect office.texts(css("td:nth-child(1)")).size == 8
    expect office.count(css("th", showing: "Votes cast")) == 0
    expect class.teacher.open_tab("/class", browser: "first")
        .count(css("th", showing: "Votes cast"))
      == 1
  })
}

// ## Invitations

test "a removed instructor's invitations end for good, and nobody else's do" with scenarios {
  (is_demoted, is_restarted) = (each(false, true), each(false, true))
  play(() => {
    (teacher, (tam, tam_id)) = (instructor(), invited("Tam", :instructor))
    tams_links = [invitation_from(tam, "Tam2", :instructor), invitation_from(tam, "Cy")]
    accept(invitation_from(tam, "Di"))
    eds_link = invitation_from(teacher, "Ed")
    if is_restarted {
      kill()
      start([])
    }

    (removing, restoring) = if is_demoted {
      (Server.people.set_role(tam_id, :student), Server.people.set_role(tam_id, :instructor))
    } else {
      (Server.people.set_disabled(tam_id, true), Server.people.set_disabled(tam_id, false))
    }

    for change in [removing, restoring] {
      teacher.send(change)
      for link in tams_links { expect accept(link) fails e and e.code == "bad-link" }
      expect listed_names(teacher) == ["Di", "Ed", "Instructor", "Tam"]

      // A link is only mailed again once the last one is ten minutes old.
      wait(11m)
      since = checkpoint()
      for name in ["Tam2", "Cy"] { anonymous().send(Server.reset.send_link(address_of(name))) }

      wait(1m)
      expect since.outgoing_calls("MAIL").is_empty()
    }

    accept(eds_link)
    for name in ["Di", "Ed"] {
      expect signed_in(name).send(Server.account.me()).role is :student
    }
  })
}

test "an invitation that's sent again belongs to whoever sent it last" with scenarios {
  play(() => {
    (teacher, (tam, tam_id)) = (instructor(), invited("Tam", :instructor))
    _ = (invitation_from(tam, "Cy"), invitation_from(teacher, "Di"))
    (cys_link, dis_link) = (invitation_from(teacher, "Cy"), invitation_from(tam, "Di"))
    teacher.send(Server.people.set_disabled(tam_id, true))
    accept(cys_link)
    expect accept(dis_link) fails e and e.code == "bad-link"
  })
}

test "an invitation that's on its way when its sender is removed doesn't outlast them"
    with scenarios {
  is_demoted = each(false, true)
  play(() => {
    (teacher, (tam, tam_id)) = (instructor(), invited("Tam", :instructor))
    removing = if is_demoted {
      Server.people.set_role(tam_id, :student)
    } else {
      Server.people.set_disabled(tam_id, true)
    }

    inviting = Server.people.invite("Tam2", "tam2@example.com", :instructor)
    racing = [teacher.new_call(removing), tam.new_call(inviting)]
    simulate(only: [], () => {
      expect tasks.map_index(2, i => racing[i].send())[0].status() == 200
      expect listed_names(teacher) == ["Instructor", "Tam"]
    })
  })
}

test "someone who accepts just as their sender is disabled is either in or gone" with scenarios {
  play(() => {
    (teacher, (tam, tam_id)) = (instructor(), invited("Tam", :instructor))
    accepting = Server.reset.set_password(invitation_from(tam, "Cy"), "a-password")
    racing = [
      teacher.new_call(Server.people.set_disabled(tam_id, true)),
      anonymous().new_call(accepting),
    ]
    simulate(only: [], () => {
      replies = tasks.map_index(2, i => racing[i].send())
      expect replies[0].status() == 200
      expect listed_names(teacher).has("Cy") == (replies[1].status() == 200)
    })
  })
}

test "the class screen says how many invitations will end, and asks first"
    with scenarios, test_tabs {
  (choice, consent) = each(("Disable", "Disable them"), ("Make a student", "Make student"))
  play(() => {
    (teacher, tam) = (instructor(), invited("Tam", :instructor).0)
    _ = (invitation_from(tam, "Tam2", :instructor), invitation_from(teacher, "Ed"))
    accept(invitation_from(tam, "Di"))

    // Cy is counted, though the list takes two seconds to show her.
    office = teacher.open_tab("/class")
    _ = invitation_from(tam, "Cy")
    expect not office.is_visible("cy@example.com")
    for answer in ["Cancel", consent] {
      expect listed_names(teacher).size == 6 and tam.send(Server.account.me()).role is :instructor
      office.click("Change tam@example.com")
      office.click(choice)
      expect office.has_text(css("dialog"), "2 invitations that they sent will end.")
      office.click(answer)
    }

    expect office.texts(css("td:nth-child(1)")) == ["Di", "Ed", "Instructor", "Tam"]
  })
}

// ## Promotions

test "a contestant can't be made an instructor until her work is out of the contest"
    with scenarios {
  play(() => {
    class = class_at_first_comparison()
    class.decide_for("Spiral")
    (teacher, ann_id) = (class.teacher, class.id("Ann"))
    rails = register_as(class.student("Ann"), "Rails")
    promoting = Server.people.set_role(ann_id, :instructor)
    teacher.send(Server.people.set_role(ann_id, :waiting))
    expect teacher.send(promoting) fails e
      and e.message == "They're still waiting, so let them in first."
    _ = teacher.send(Server.people.let_in(as_listed(teacher, ann_id)))
    expect teacher.send(promoting) fails e
      and e.message
        == "Ann can't be an instructor yet. First take “Vase” out of the contest, and have them withdraw “Rails”."

    teacher.send(Server.desk.take_out(vase))
    expect teacher.send(promoting) fails e
      and e.message == "Ann can't be an instructor yet. First have them withdraw “Rails”."
    class.student("Ann").send(Server.registrations.withdraw(Seen.of(rails)))
    teacher.send(promoting)
    expect class.student("Ann").send(Server.account.me()).role is :instructor
  })
}

test "of a registration and its maker's promotion at the same time, exactly one succeeds"
    with scenarios {
  // A slow request is let in as a student's, and only saved after the promotion.
  upload_time = each(0s, 1s)
  play(() => {
    (teacher, (ann, ann_id)) = (instructor(), invited("Ann"))
    registering = Server.registrations.register(Illusion { title: "Vase" })
    racing = [
      ann.with_slow_body(upload_time).new_call(registering),
      teacher.new_call(Server.people.set_role(ann_id, :instructor)),
    ]

    simulate(only: [], () => {
      statuses = tasks.map_index(2, i => racing[i].send().status())
      is_promoted = ann.send(Server.account.me()).role is :instructor
      expect statuses == if is_promoted { [403, 200] } else { [200, 400] }
      expect teacher.send(Server.desk.submissions()).is_empty() == is_promoted
    })
  })
}

test "the class screen says what stands in the way of a promotion" with scenarios, test_tabs {
  play(() => {
    class = class_at_first_comparison()
    _ = class.enter("Bo", "Dots")
    class.teacher.send(
      Server.desk.send_back(Seen.of(register_as(class.student("Bo"), "Cube")), "It's torn.")
    )
    office = class.teacher.open_tab("/class")
    office.click("Change bo@example.com")
    office.click("Make an instructor")
    office.click("Make instructor")
    expect office.is_visible(
      "Bo can't be an instructor yet. First take “Spiral”, “Dots” out of the contest, and have them withdraw “Cube”."
    )
    expect class.student("Bo").send(Server.account.me()).role is :student
  })
}

// ## Names

test "someone corrects their name while they wait, and after that only an instructor does"
    with scenarios, test_tabs {
  play(() => {
    (teacher, ann, bo) = (instructor(), joined("An"), student("Bo"))
    tab = ann.open_tab("/", browser: "phone")
    tab.click("Check your name")
    tab.type("Name, as the class sees it", "Ann")
    tab.click("Change name")
    ann_id = id_of(teacher, "An")
    _ = teacher.send(Server.people.let_in(as_listed(teacher, ann_id)))
    _ = enter(teacher, ann, "Vase")
    tab.reload()
    expect tab.texts(css("#name h2")) == ["Ann"] and not tab.is_visible("Change name")
    expect tab.is_visible("To change it, ask your instructor.")
    posing = Server.people.rename_student(ann_id, Edit.of("Ann", "Bo"))
    for poser in [ann, bo] { expect poser.send(posing) fails e and e.kind is :forbidden }

    office = teacher.open_tab("/class")
    office.click("Change an@example.com")
    office.click("Change their name")
    expect office.value("Name, as the class sees it") == "Ann"
    office.type("Name, as the class sees it", "Ann Lee")
    office.click("Change name")
    expect office.texts(css("td:nth-child(1)")) == ["Ann Lee", "Bo", "Instructor"]
    office.visit("/")
    expect office.texts(css("#ranking .byline small")) == ["Ann Lee"]
    office.visit("/exhibits/1")
    expect office.texts(css(".label .maker")) == ["by Ann Lee"]
    expect csv.rows(teacher.get("/ranking.csv").body, ',')[1].join("|")
      == "1|Vase|Ann Lee|an@example.com"
  })
}

test "an instructor renames only students, and not over a newer name" with scenarios {
  play(() => {
    (teacher, _, _, _) = (instructor(), student("Ann"), joined("Bo"), invited("Tam", :instructor))
    expect rename_to(teacher, "Bo", "Bob") fails e and e.kind is :forbidden
    expect rename_to(teacher, "Tam", "Tom") fails e and e.kind is :forbidden
    rename_to(teacher, "Ann", "Ann Lee")
    expect rename_to(teacher, "Ann", "Ann Ames") fails e and e.code == "changed_elsewhere"
    expect listed_names(teacher) == ["Ann Lee", "Bo", "Instructor", "Tam"]
  })
}

// ## Who's here

test "the class screen shows who's here, and marks one student or everyone"
    with scenarios, test_tabs {
  play(() => {
    class = class_at_first_comparison()
    office = class.teacher.open_tab("/class")
    expect office.count(css("td input")) == 7 and names_here(class.teacher).is_empty()
    for name in ["Cy", "Di", "Ed", "Di"] { office.click("{address_of(name)} is here") }
    expect names_here(class.teacher) == ["Cy", "Ed"]

    class.mark_here(["Flo"])
    expect becomes_true(5s, () => office.is_checked("flo@example.com is here"))
    expect office.is_checked("cy@example.com is here")
      and not office.is_checked("di@example.com is here")

    office.click("Mark everyone away")
    office.click("Mark them away")
    expect names_here(class.teacher).is_empty() and not office.is_checked("cy@example.com is here")
  })
}

test "being disabled or ceasing to be a student marks someone away, and coming back doesn't undo it"
    with scenarios {
  play(() => {
    (teacher, (_, id)) = (instructor(), invited("Ann"))
    teacher.send(Server.people.set_here(id, true))
    teacher.send(Server.people.set_role(id, :student))
    expect names_here(teacher) == ["Ann"]

    teacher.send(
      each(
        Server.people.set_disabled(id, true),
        Server.people.set_role(id, :instructor),
        Server.people.set_role(id, :waiting),
      )
    )
    expect teacher.send(Server.people.set_here(id, true)) fails e and e.kind is :invalid
    teacher.send(Server.people.set_disabled(id, false))
    _ = teacher.send(Server.people.let_in(as_listed(teacher, id)))
    teacher.send(Server.people.set_role(id, :student))
    expect names_here(teacher).is_empty()
  })
}

test "someone who hasn't accepted their invitation can't be marked here" with scenarios {
  play(() => {
    teacher = instructor()
    _ = invitation_from(teacher, "Ann")
    expect teacher.send(Server.people.set_here(id_of(teacher, "Ann"), true)) fails e
      and e.message == "Only an active student can be marked here or away."
  })
}
