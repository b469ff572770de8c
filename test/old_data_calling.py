#!/usr/bin/env python3
"""Opens data that was saved by the last build before judges were called, and turns calling on.

In it, Ann's Vase is being compared with Bo's Spiral, and Cy has voted for Vase.
"""
from helpers.classroom import Person, Refused, open_calls, running_server


def is_forbidden(person, export, **arguments):
    try:
        person.call(export, **arguments)
    except Refused as refusal:
        return "forbidden" in str(refusal)
    return False


with running_server(archive="before_calling") as server:
    instructor = server.instructor
    students = [person for person in instructor.call("people/list") if person["role"] == "student"]
    assert instructor.call("desk/judges") == "off"
    assert [student["is_here"] for student in students] == [False] * 7

    ids = {student["name"]: student["id"] for student in students}
    for name in ["cy", "di", "ed", "flo"]:
        instructor.call("people/set_here", id=ids[name], is_here=True)
    instructor.call("desk/set_calling", is_calling=True)
    called, needed = open_calls(instructor)
    assert len(called) == 2 and called < {"di", "ed", "flo"} and needed == 0
    assert instructor.call("contest/overview")["waiting"]["votes"] == 1

    di = Person("di").sign_in()
    assert is_forbidden(di, "desk/set_calling", is_calling=False)
    assert is_forbidden(di, "people/set_here", id=ids["ed"], is_here=False)
    assert open_calls(instructor) == (called, 0)

    instructor.call("people/mark_everyone_away")
    assert open_calls(instructor) == (set(), 2)
