#!/usr/bin/env python3
"""Runs a lesson of 30 students on the built server, with calling on and everyone watching at once.

No vote from a called student may be refused, and nobody may judge twice more than anyone else.
"""
import time
from concurrent.futures import ThreadPoolExecutor

from helpers.classroom import SECONDS_PER_CALL, enter_by_strength, invite, ranked_titles, running_server, vote_for_stronger

JUDGES = 28  # Two more students make the entries, and stay away.
ENTRIES = 30


def judge(student, deadline):
    """Votes whenever called, until nothing is waiting, and returns how many times that was."""
    votes = 0
    while waiting := student.call("contest/overview").get("waiting"):
        assert time.monotonic() < deadline, "the contest is stuck"
        if waiting["turn"] == "may_vote":
            vote_for_stronger(student, waiting)
            votes += 1
        time.sleep(2 * SECONDS_PER_CALL)
    return votes


with running_server() as server:
    instructor = server.instructor
    makers = [invite(instructor, name) for name in ["ann", "bo"]]
    judges = [invite(instructor, f"student{i}") for i in range(JUDGES)]
    strongest_first = enter_by_strength(instructor, makers, ENTRIES)

    instructor.call("desk/set_calling", is_calling=True)
    deadline = time.monotonic() + 300
    with ThreadPoolExecutor(JUDGES) as pool:
        list(pool.map(lambda student: student.call("calling/set_here", is_here=True), judges))
        votes = list(pool.map(lambda student: judge(student, deadline), judges))

    verdicts = len(instructor.call("verdicts/all"))
    assert sum(votes) == 3 * verdicts and max(votes) - min(votes) <= 1, (votes, verdicts)
    assert ranked_titles(instructor) == strongest_first
    print(f"{verdicts} verdicts took {min(votes)} to {max(votes)} votes from each judge.")
