#!/usr/bin/env python3
"""Runs a large contest on the built server, with every student voting at the same time.

The judges all agree on how strong each illusion is, so the ranking has to come out sorted. The
server is then killed, and has to come back with the same ranking. Every third entry has a partner.
"""
import random
import time
from concurrent.futures import ThreadPoolExecutor

from helpers.classroom import SECONDS_PER_CALL, Person, Refused, credit, enter, invite, ranked_titles, start_server, wait_for

STUDENTS = 8
ENTRIES = 100


def judge(student, deadline):
    """Votes until nothing is waiting, and returns how many of the votes were counted."""
    counted = 0
    while waiting := student.call("contest/overview").get("waiting"):
        assert time.monotonic() < deadline, "the contest is stuck"
        time.sleep(SECONDS_PER_CALL)
        if waiting["turn"] != "may_vote":
            continue
        stronger = max(waiting["newcomer"], waiting["rival"], key=lambda exhibit: exhibit["title"])
        try:
            student.call("voting/vote", number=waiting["number"], stronger=stronger["number"])
            counted += 1
        except Refused as refusal:
            assert "already been decided" in str(refusal), refusal
        time.sleep(SECONDS_PER_CALL)
    return counted


server = start_server()
try:
    instructor = wait_for(Person("instructor").sign_in)
    students = [invite(instructor, f"student{i}") for i in range(STUDENTS)]
    titles = [f"Strength {strength:03}" for strength in random.Random(1).sample(range(1000), ENTRIES)]
    for i, title in enumerate(titles):
        enter(instructor, students[i % STUDENTS], title)
    for i in range(0, ENTRIES, 3):
        credit(instructor, i + 1, f"student{(i + 1) % STUDENTS}")
        time.sleep(2 * SECONDS_PER_CALL)

    deadline = time.monotonic() + 300
    with ThreadPoolExecutor(STUDENTS) as pool:
        votes = sum(pool.map(lambda student: judge(student, deadline), students))

    verdicts = len(instructor.call("verdicts/all"))
    assert votes == 3 * verdicts, (votes, verdicts)
    assert ranked_titles(instructor) == sorted(titles, reverse=True)

    server.kill()
    server.wait()
    server = start_server()
    assert wait_for(lambda: ranked_titles(instructor)) == sorted(titles, reverse=True)
    rows = instructor.download("/ranking.csv").splitlines()[1:]
    assert len(rows) == ENTRIES + len(range(0, ENTRIES, 3))
    print(f"{ENTRIES} entries were placed by {verdicts} verdicts.")
finally:
    server.kill()
    server.wait()
