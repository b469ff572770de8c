import calls { Seen }
import tasks
import test_tabs
import server/scenarios
import ../account
import ../classroom { class_at_first_comparison, vase }
import ../desk
import ../helpers { as_listed, instructor, invited, register_as }
import ../main { play }
import ../people
import ../registrations { Illusion }

with scenarios

test "a contestant can't be made an instructor until her work is out of the contest" {
  play(() => {
    class = class_at_first_comparison()
    class.decide_for("Spiral")
    (teacher, ann_id) = (class.teacher, class.id("Ann"))
    rails = register_as(class.student("Ann"), "Rails")
    promoting = Server.people.set_role(ann_id, :instructor)
    teacher.send(Server.people.set_role(ann_id, :waiting))
    expect teacher.send(promoting) fails e
      and e.message == "They're still waiting, so let them in first."
    _ = teacher.send(Server.people.let_in(as_listed(teacher, ann_id)))
    expect teacher.send(promoting) fails e
      and e.message
        == "Ann can't be an instructor yet. First take “Vase” out of the contest, and have them withdraw “Rails”."

    teacher.send(Server.desk.take_out(vase))
    expect teacher.send(promoting) fails e
      and e.message == "Ann can't be an instructor yet. First have them withdraw “Rails”."
    class.student("Ann").send(Server.registrations.withdraw(Seen.of(rails)))
    teacher.send(promoting)
    expect class.student("Ann").send(Server.account.me()).role is :instructor
  })
}

test "of a registration and its maker's promotion at the same time, exactly one succeeds" {
  // A slow request is let in as a student's, and only saved after the promotion.
  upload_time = each(0s, 1s)
  play(() => {
    (teacher, (ann, ann_id)) = (instructor(), invited("Ann"))
    registering = Server.registrations.register(Illusion { title: "Vase" })
    racing = [
      ann.with_slow_body(upload_time).new_call(registering),
      teacher.new_call(Server.people.set_role(ann_id, :instructor)),
    ]

    simulate(only: [], () => {
      statuses = tasks.map_index(2, i => racing[i].send().status())
      is_promoted = ann.send(Server.account.me()).role is :instructor
      expect statuses == if is_promoted { [403, 200] } else { [200, 400] }
      expect teacher.send(Server.desk.submissions()).is_empty() == is_promoted
    })
  })
}

test "the class screen says what stands in the way of a promotion" with test_tabs {
  play(() => {
    class = class_at_first_comparison()
    _ = class.enter("Bo", "Dots")
    class.teacher.send(
      Server.desk.send_back(Seen.of(register_as(class.student("Bo"), "Cube")), "It's torn.")
    )
    office = class.teacher.open_tab("/class")
    office.click("Change bo@example.com")
    office.click("Make an instructor")
    office.click("Make instructor")
    expect office.is_visible(
      "Bo can't be an instructor yet. First take “Spiral”, “Dots” out of the contest, and have them withdraw “Cube”."
    )
    expect class.student("Bo").send(Server.account.me()).role is :student
  })
}
