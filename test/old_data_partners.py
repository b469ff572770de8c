#!/usr/bin/env python3
"""Opens data that was saved by the last build before partners, and credits one.

In it, Ann's Vase is first and Bo's Spiral is second, as Cy, Di and Ed decided.
"""
from helpers.classroom import Person, Refused, credit, running_server

# This is what that build gave, byte for byte.
HEADING = b"\xef\xbb\xbfPlace,Title,Maker,Email\r\n"
ANN = b'"1","Vase","ann","ann@example.com"\r\n'
BO = b'"2","Spiral","bo","bo@example.com"\r\n'

FLO = b'"1","Vase","flo","flo@example.com"\r\n'


def bylines(person):
    return [exhibit["maker"] for exhibit in person.call("contest/overview")["ranking"]]


def own_entries(name):
    return [(own["exhibit"]["title"], own["standing"]) for own in Person(name).sign_in().call("exhibits/mine")]


with running_server(archive="before_partners") as server:
    instructor = server.instructor
    assert bylines(instructor) == ["ann", "bo"]
    assert instructor.download("/ranking.csv") == HEADING + ANN + BO
    verdicts = instructor.call("verdicts/all")

    try:
        credit(instructor, 1, "cy")
        raise AssertionError("a judge from the old data was credited")
    except Refused as refusal:
        assert "already judged" in str(refusal), refusal
    credit(instructor, 1, "flo")

    server.restart()
    assert bylines(instructor) == ["ann and flo", "bo"]
    assert instructor.download("/ranking.csv") == HEADING + ANN + FLO + BO
    assert own_entries("ann") == own_entries("flo") == [("Vase", {"ranked": 1})]
    counts = {person["name"]: person["entries"] for person in instructor.call("people/list") if person["entries"]}
    assert counts == {"ann": 1, "bo": 1, "flo": 1}
    assert len(verdicts) == 1 and instructor.call("verdicts/all") == verdicts
