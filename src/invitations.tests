// Draws histories of inviting, accepting and removing, and holds the server to rule 12: a link
// works just while it's the newest for its address, and its sender has remained an active
// instructor.
import server/scenarios { TestClient, kill, start }
import ./helpers { accept, as_listed, id_of, instructor, invitation_from, invited, signed_in }
import ./main { play }
import ./people
import ./roles { Role }

type Sender = tam | uma
type Guest = cy | di | ed

type Action =
  | invite(Sender, Guest, Role)
  | accept(Guest)
  | withdraw(Guest)
  | set_role(Sender, Role)
  | set_disabled(Sender, Bool)
  | crash

type Actions = List<Action> where it.size <= 10

data Standing { role: Role = :instructor, is_disabled: Bool = false }

fn Standing.is_active_instructor(self) -> Bool { @role is :instructor and not @is_disabled }

data Link { code: Text, sender: Sender, guest: Guest, works: Bool = true }

data Scene {
  teacher: TestClient,
  standings: List<Standing> = [Standing {}, Standing {}],
  links: List<Link> = [],
  accepted: List<Guest> = [],
}

fn Scene.open_link(self, guest: Guest) -> Link? {
  @links.first_where(link => link.works and link.guest == guest)
}

fn Scene.end_links(edit self, is_ended: fn(Link) -> Bool) {
  for edit link in @links {
    if is_ended(link) { link.works = false }
  }
}

fn Scene.act(edit self, action: Action) {
  match action {
    :invite(sender, guest, role) => {
      if not @standings[Int(sender)].is_active_instructor() or @accepted.has(guest) { return }
      code = invitation_from(signed_in(sender.name), guest.name, role)
      @end_links(link => link.guest == guest)
      @links.push(Link { code, sender, guest })
    }
    :accept(guest) => {
      accept(@open_link(guest)?.code else return)
      @end_links(link => link.guest == guest)
      @accepted.push(guest)
    }
    :withdraw(guest) => {
      if @open_link(guest) is none { return }
      @teacher.send(Server.people.withdraw(id_of(@teacher, guest.name)))
      @end_links(link => link.guest == guest)
    }
    :set_role(sender, role) => {
      id = id_of(@teacher, sender.name)
      _ = @teacher.send(Server.people.let_in(as_listed(@teacher, id)))
      @teacher.send(Server.people.set_role(id, role))
      @standings[Int(sender)].role = role
    }
    :set_disabled(sender, is_disabled) => {
      @teacher.send(Server.people.set_disabled(id_of(@teacher, sender.name), is_disabled))
      @standings[Int(sender)].is_disabled = is_disabled
    }
    :crash => {
      kill()
      start([])
    }
  }

  removed = Sender.all.filter(sender => not @standings[Int(sender)].is_active_instructor())
  @end_links(link => removed.has(link.sender))
}

fn Scene.compare(self) {
  everyone = @teacher.send(Server.people.list())
  for guest in Guest.all {
    is_listed = everyone.any(person => person.name == guest.name)
    expect is_listed == (@accepted.has(guest) or @open_link(guest) is not none)
  }
}

test "a link works only while its sender has remained an active instructor" (actions: Actions)
    with scenarios {
  set_time_limit(5m)
  play(() => {
    var scene = Scene { teacher: instructor() }
    for sender in Sender.all { _ = invited(sender.name, :instructor) }
    scene.act(:invite(:tam, :cy, :instructor))
    scene.act(:invite(:uma, :di, :student))
    for action in actions {
      scene.act(action)
      scene.compare()
    }

    for link in scene.links {
      if link.works {
        accept(link.code)
      } else {
        expect accept(link.code) fails e and e.code == "bad-link"
      }
    }
  })
}
