import tasks
import test_tabs { css }
import server/scenarios { TestClient, anonymous, checkpoint, kill, start, wait }
import ../account
import ../helpers {
  accept, address_of, as_listed, id_of, instructor, invitation_from, invited, listed_names,
  signed_in,
}
import ../main { play }
import ../people
import ../reset
import ../roles { Role }

with scenarios

test "withdrawing an invitation ends its link, and frees its address for another" with test_tabs {
  play(() => {
    teacher = instructor()
    link = invitation_from(teacher, "Ivy")
    office = teacher.open_tab("/class")
    expect office.texts(css("td .badge")) == ["Instructor", "Student, invited"]
    office.click("Change ivy@example.com")
    office.click("Withdraw the invitation")
    expect office.texts(css("td:nth-child(1)")) == ["Instructor"]
    expect accept(link) fails e and e.message == "This link has been used or has expired."

    accept(invitation_from(teacher, "Ivy"))
    expect signed_in("Ivy").send(Server.account.me()).role is :student
  })
}

test "a removed instructor's invitations end for good, and nobody else's do" {
  (is_demoted, is_restarted) = (each(false, true), each(false, true))
  play(() => {
    (teacher, (tam, tam_id)) = (instructor(), invited("Tam", :instructor))
    tams_links = [invitation_from(tam, "Tam2", :instructor), invitation_from(tam, "Cy")]
    accept(invitation_from(tam, "Di"))
    eds_link = invitation_from(teacher, "Ed")
    if is_restarted {
      kill()
      start([])
    }

    (removing, restoring) = if is_demoted {
      (Server.people.set_role(tam_id, :student), Server.people.set_role(tam_id, :instructor))
    } else {
      (Server.people.set_disabled(tam_id, true), Server.people.set_disabled(tam_id, false))
    }

    for change in [removing, restoring] {
      teacher.send(change)
      for link in tams_links { expect accept(link) fails e and e.code == "bad-link" }
      expect listed_names(teacher) == ["Di", "Ed", "Instructor", "Tam"]

      // A link is only mailed again once the last one is ten minutes old.
      wait(11m)
      since = checkpoint()
      for name in ["Tam2", "Cy"] { anonymous().send(Server.reset.send_link(address_of(name))) }

      wait(1m)
      expect since.outgoing_calls("MAIL").is_empty()
    }

    accept(eds_link)
    for name in ["Di", "Ed"] {
      expect signed_in(name).send(Server.account.me()).role is :student
    }
  })
}

test "an invitation that's sent again belongs to whoever sent it last" {
  play(() => {
    (teacher, (tam, tam_id)) = (instructor(), invited("Tam", :instructor))
    _ = (invitation_from(tam, "Cy"), invitation_from(teacher, "Di"))
    (cys_link, dis_link) = (invitation_from(teacher, "Cy"), invitation_from(tam, "Di"))
    teacher.send(Server.people.set_disabled(tam_id, true))
    accept(cys_link)
    expect accept(dis_link) fails e and e.code == "bad-link"
  })
}

test "an invitation that's on its way when its sender is removed doesn't outlast them" {
  is_demoted = each(false, true)
  play(() => {
    (teacher, (tam, tam_id)) = (instructor(), invited("Tam", :instructor))
    removing = if is_demoted {
      Server.people.set_role(tam_id, :student)
    } else {
      Server.people.set_disabled(tam_id, true)
    }

    inviting = Server.people.invite("Tam2", "tam2@example.com", :instructor)
    racing = [teacher.new_call(removing), tam.new_call(inviting)]
    simulate(only: [], () => {
      expect tasks.map_index(2, i => racing[i].send())[0].status() == 200
      expect listed_names(teacher) == ["Instructor", "Tam"]
    })
  })
}

test "someone who accepts just as their sender is disabled is either in or gone" {
  play(() => {
    (teacher, (tam, tam_id)) = (instructor(), invited("Tam", :instructor))
    accepting = Server.reset.set_password(invitation_from(tam, "Cy"), "a-password")
    racing = [
      teacher.new_call(Server.people.set_disabled(tam_id, true)),
      anonymous().new_call(accepting),
    ]
    simulate(only: [], () => {
      replies = tasks.map_index(2, i => racing[i].send())
      expect replies[0].status() == 200
      expect listed_names(teacher).has("Cy") == (replies[1].status() == 200)
    })
  })
}

test "the class screen says how many invitations will end, and asks first" with test_tabs {
  (choice, consent) = each(("Disable", "Disable them"), ("Make a student", "Make student"))
  play(() => {
    (teacher, tam) = (instructor(), invited("Tam", :instructor).0)
    _ = (invitation_from(tam, "Tam2", :instructor), invitation_from(teacher, "Ed"))
    accept(invitation_from(tam, "Di"))

    // Cy is counted, though the list takes two seconds to show her.
    office = teacher.open_tab("/class")
    _ = invitation_from(tam, "Cy")
    expect not office.is_visible("cy@example.com")
    for answer in ["Cancel", consent] {
      expect listed_names(teacher).size == 6 and tam.send(Server.account.me()).role is :instructor
      office.click("Change tam@example.com")
      office.click(choice)
      expect office.has_text(css("dialog"), "2 invitations that they sent will end.")
      office.click(answer)
    }

    expect office.texts(css("td:nth-child(1)")) == ["Di", "Ed", "Instructor", "Tam"]
  })
}

// ## Generated histories
// This draws histories of inviting, accepting and removing, and holds the server to rule 12 in
// NOTES.md: a link works just while it's the newest for its address, and its sender has remained
// an active instructor.

type Sender = tam | uma
type Guest = cy | di | ed

type Action =
  | invite(Sender, Guest, Role)
  | accept(Guest)
  | withdraw(Guest)
  | set_role(Sender, Role)
  | set_disabled(Sender, Bool)
  | crash

type Actions = List<Action> where it.size <= 10

data Standing { role: Role = :instructor, is_disabled: Bool = false }

fn Standing.is_active_instructor(self) -> Bool { @role is :instructor and not @is_disabled }

data Link { code: Text, sender: Sender, guest: Guest, works: Bool = true }

data Scene {
  teacher: TestClient,
  standings: List<Standing> = [Standing {}, Standing {}],
  links: List<Link> = [],
  accepted: List<Guest> = [],
}

fn Scene.open_link(self, guest: Guest) -> Link? {
  @links.first_where(link => link.works and link.guest == guest)
}

fn Scene.end_links(edit self, is_ended: fn(Link) -> Bool) {
  for edit link in @links {
    if is_ended(link) { link.works = false }
  }
}

fn Scene.act(edit self, action: Action) {
  match action {
    :invite(sender, guest, role) => {
      if not @standings[Int(sender)].is_active_instructor() or @accepted.has(guest) { return }
      code = invitation_from(signed_in(sender.name), guest.name, role)
      @end_links(link => link.guest == guest)
      @links.push(Link { code, sender, guest })
    }
    :accept(guest) => {
      accept(@open_link(guest)?.code else return)
      @end_links(link => link.guest == guest)
      @accepted.push(guest)
    }
    :withdraw(guest) => {
      if @open_link(guest) is none { return }
      @teacher.send(Server.people.withdraw(id_of(@teacher, guest.name)))
      @end_links(link => link.guest == guest)
    }
    :set_role(sender, role) => {
      id = id_of(@teacher, sender.name)
      _ = @teacher.send(Server.people.let_in(as_listed(@teacher, id)))
      @teacher.send(Server.people.set_role(id, role))
      @standings[Int(sender)].role = role
    }
    :set_disabled(sender, is_disabled) => {
      @teacher.send(Server.people.set_disabled(id_of(@teacher, sender.name), is_disabled))
      @standings[Int(sender)].is_disabled = is_disabled
    }
    :crash => {
      kill()
      start([])
    }
  }

  removed = Sender.all.filter(sender => not @standings[Int(sender)].is_active_instructor())
  @end_links(link => removed.has(link.sender))
}

fn Scene.compare(self) {
  everyone = @teacher.send(Server.people.list())
  for guest in Guest.all {
    is_listed = everyone.any(person => person.name == guest.name)
    expect is_listed == (@accepted.has(guest) or @open_link(guest) is not none)
  }
}

test "a link works only while its sender has remained an active instructor" (actions: Actions) {
  set_time_limit(5m)
  play(() => {
    var scene = Scene { teacher: instructor() }
    for sender in Sender.all { _ = invited(sender.name, :instructor) }
    scene.act(:invite(:tam, :cy, :instructor))
    scene.act(:invite(:uma, :di, :student))
    for action in actions {
      scene.act(action)
      scene.compare()
    }

    for link in scene.links {
      if link.works {
        accept(link.code)
      } else {
        expect accept(link.code) fails e and e.code == "bad-link"
      }
    }
  })
}
