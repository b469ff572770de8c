#!/usr/bin/env python3
"""Runs a lesson of 30 students on the built server, with calling on and everyone watching at once.

No vote from a called student may be refused, and nobody may judge twice more than anyone else.
"""
import random
import time
from concurrent.futures import ThreadPoolExecutor

from helpers.classroom import SECONDS_PER_CALL, Person, enter, invite, ranked_titles, start_server, wait_for

JUDGES = 28  # Two more students make the entries, and stay away.
ENTRIES = 30


def judge(student, deadline):
    """Votes whenever called, until nothing is waiting, and returns how many times that was."""
    votes = 0
    while waiting := student.call("contest/overview").get("waiting"):
        assert time.monotonic() < deadline, "the contest is stuck"
        if waiting["turn"] == "may_vote":
            stronger = max(waiting["newcomer"], waiting["rival"], key=lambda exhibit: exhibit["title"])
            student.call("voting/vote", number=waiting["number"], stronger=stronger["number"])
            votes += 1
        time.sleep(2 * SECONDS_PER_CALL)
    return votes


server = start_server()
try:
    instructor = wait_for(Person("instructor").sign_in)
    makers = [invite(instructor, name) for name in ["ann", "bo"]]
    judges = [invite(instructor, f"student{i}") for i in range(JUDGES)]
    titles = [f"Strength {strength:03}" for strength in random.Random(1).sample(range(1000), ENTRIES)]
    for i, title in enumerate(titles):
        enter(instructor, makers[i % 2], title)

    instructor.call("desk/set_calling", is_calling=True)
    deadline = time.monotonic() + 300
    with ThreadPoolExecutor(JUDGES) as pool:
        list(pool.map(lambda student: student.call("calling/set_here", is_here=True), judges))
        votes = list(pool.map(lambda student: judge(student, deadline), judges))

    verdicts = len(instructor.call("verdicts/all"))
    assert sum(votes) == 3 * verdicts and max(votes) - min(votes) <= 1, (votes, verdicts)
    assert ranked_titles(instructor) == sorted(titles, reverse=True)
    print(f"{verdicts} verdicts took {min(votes)} to {max(votes)} votes from each judge.")
finally:
    server.kill()
    server.wait()
