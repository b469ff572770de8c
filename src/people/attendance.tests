import test_tabs { css }
import server/scenarios { becomes_true }
import ../classroom { class_at_first_comparison }
import ../helpers { address_of, as_listed, id_of, instructor, invitation_from, invited, names_here }
import ../main { play }
import ../people

with scenarios

test "the class screen shows who's here, and marks one student or everyone" with test_tabs {
  play(() => {
    class = class_at_first_comparison()
    office = class.teacher.open_tab("/class")
    expect office.count(css("td input")) == 7 and names_here(class.teacher).is_empty()
    for name in ["Cy", "Di", "Ed", "Di"] { office.click("{address_of(name)} is here") }
    expect names_here(class.teacher) == ["Cy", "Ed"]

    class.mark_here(["Flo"])
    expect becomes_true(5s, () => office.is_checked("flo@example.com is here"))
    expect office.is_checked("cy@example.com is here")
      and not office.is_checked("di@example.com is here")

    office.click("Mark everyone away")
    office.click("Mark them away")
    expect names_here(class.teacher).is_empty() and not office.is_checked("cy@example.com is here")
  })
}

test "being disabled or ceasing to be a student marks someone away, and coming back doesn't undo it" {
  play(() => {
    (teacher, (_, id)) = (instructor(), invited("Ann"))
    teacher.send(Server.people.set_here(id, true))
    teacher.send(Server.people.set_role(id, :student))
    expect names_here(teacher) == ["Ann"]

    teacher.send(
      each(
        Server.people.set_disabled(id, true),
        Server.people.set_role(id, :instructor),
        Server.people.set_role(id, :waiting),
      )
    )
    expect teacher.send(Server.people.set_here(id, true)) fails e and e.kind is :invalid
    teacher.send(Server.people.set_disabled(id, false))
    _ = teacher.send(Server.people.let_in(as_listed(teacher, id)))
    teacher.send(Server.people.set_role(id, :student))
    expect names_here(teacher).is_empty()
  })
}

test "someone who hasn't accepted their invitation can't be marked here" {
  play(() => {
    teacher = instructor()
    _ = invitation_from(teacher, "Ann")
    expect teacher.send(Server.people.set_here(id_of(teacher, "Ann"), true)) fails e
      and e.message == "Only an active student can be marked here or away."
  })
}
