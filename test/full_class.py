#!/usr/bin/env python3
"""Runs a large contest on the built server, with every student voting at the same time.

The judges all agree on how strong each illusion is, so the ranking has to come out sorted. The
server is then killed, and has to come back with the same ranking. Every third entry has a partner.
"""
import time
from concurrent.futures import ThreadPoolExecutor

from helpers.classroom import SECONDS_PER_CALL, Refused, credit, enter_by_strength, invite, ranked_titles, running_server, vote_for_stronger

STUDENTS = 8
ENTRIES = 100


def judge(student, deadline):
    """Votes until nothing is waiting, and returns how many of the votes were counted."""
    counted = 0
    while waiting := student.call("contest/overview").get("waiting"):
        assert time.monotonic() < deadline, "the contest is stuck"
        time.sleep(SECONDS_PER_CALL)
        if waiting["turn"] != "may_vote":
            continue
        try:
            vote_for_stronger(student, waiting)
            counted += 1
        except Refused as refusal:
            assert "already been decided" in str(refusal), refusal
        time.sleep(SECONDS_PER_CALL)
    return counted


with running_server() as server:
    instructor = server.instructor
    students = [invite(instructor, f"student{i}") for i in range(STUDENTS)]
    strongest_first = enter_by_strength(instructor, students, ENTRIES)
    for i in range(0, ENTRIES, 3):
        credit(instructor, i + 1, f"student{(i + 1) % STUDENTS}")
        time.sleep(2 * SECONDS_PER_CALL)

    deadline = time.monotonic() + 300
    with ThreadPoolExecutor(STUDENTS) as pool:
        votes = sum(pool.map(lambda student: judge(student, deadline), students))

    verdicts = len(instructor.call("verdicts/all"))
    assert votes == 3 * verdicts, (votes, verdicts)
    assert ranked_titles(instructor) == strongest_first

    server.restart()
    assert ranked_titles(instructor) == strongest_first
    rows = instructor.download("/ranking.csv").splitlines()[1:]
    assert len(rows) == ENTRIES + len(range(0, ENTRIES, 3))
    print(f"{ENTRIES} entries were placed by {verdicts} verdicts.")
