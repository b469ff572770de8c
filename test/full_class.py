#!/usr/bin/env python3
"""Runs a large contest on the built server, with every student voting at the same time.

The judges all agree on how strong each illusion is, so the ranking has to come out sorted. The
server is then killed, and has to come back with the same ranking.
"""
import http.cookiejar
import json
import os
import random
import re
import subprocess
import time
import urllib.error
import urllib.request
import uuid
from concurrent.futures import ThreadPoolExecutor

STUDENTS = 8
ENTRIES = 100
SECONDS_PER_CALL = 1 / 50  # the fastest that the server lets one account keep going
PASSWORD = "a-long-password"
URL = os.environ["URL"]
LOG = "server.log"


class Refused(Exception):
    pass


class Person:
    def __init__(self, name):
        self.email = f"{name}@example.com"
        cookies = urllib.request.HTTPCookieProcessor(http.cookiejar.CookieJar())
        self.browser = urllib.request.build_opener(urllib.request.ProxyHandler({}), cookies)

    def call(self, export, **arguments):
        headers = {"Content-Type": "application/json", "Idempotency-Key": str(uuid.uuid4()), "Origin": URL}
        request = urllib.request.Request(f"{URL}/_calls/{export}", json.dumps(arguments).encode(), headers)
        try:
            with self.browser.open(request, timeout=30) as reply:
                return json.load(reply)
        except urllib.error.HTTPError as error:
            raise Refused(error.read().decode()) from None

    def sign_in(self):
        self.call("account/sign_in", email=self.email, password=PASSWORD)
        return self


def wait_for(find):
    for _ in range(300):
        try:
            if found := find():
                return found
        except OSError:
            pass
        time.sleep(0.1)
    raise TimeoutError(open(LOG).read()[-2000:])


def start_server():
    settings = {"SMTP": "log", "ADMIN_EMAIL": "instructor@example.com", "ADMIN_PASSWORD": PASSWORD}
    log = open(LOG, "a")
    return subprocess.Popen([os.environ["PROGRAM"]], env=os.environ | settings, stdout=log, stderr=log)


def invite(instructor, name):
    """With SMTP=log, the server prints each invitation's link in its log."""
    student, log_size = Person(name), os.path.getsize(LOG)
    instructor.call("people/invite", name=name, email=student.email, role="student")
    link = wait_for(lambda: re.search(rb"/reset#([\w-]+)", open(LOG, "rb").read()[log_size:]))
    student.call("reset/set_password", code=link[1].decode(), password=PASSWORD)
    return student.sign_in()


def enter(instructor, maker, title):
    maker.call("registrations/register", illusion={"title": title, "note": "n" * 300})
    instructor.call("desk/admit", seen=maker.call("registrations/mine")[0])


def judge(student, deadline):
    """Votes until nothing is waiting, and returns how many of the votes were counted."""
    counted = 0
    while waiting := student.call("contest/overview").get("waiting"):
        assert time.monotonic() < deadline, "the contest is stuck"
        time.sleep(SECONDS_PER_CALL)
        if waiting["turn"] != "may_vote":
            continue
        stronger = max(waiting["newcomer"], waiting["rival"], key=lambda exhibit: exhibit["title"])
        try:
            student.call("voting/vote", number=waiting["number"], stronger=stronger["number"])
            counted += 1
        except Refused as refusal:
            assert "already been decided" in str(refusal), refusal
        time.sleep(SECONDS_PER_CALL)
    return counted


def ranked_titles(person):
    return [exhibit["title"] for exhibit in person.call("contest/overview")["ranking"]]


server = start_server()
try:
    instructor = wait_for(Person("instructor").sign_in)
    students = [invite(instructor, f"student{i}") for i in range(STUDENTS)]
    titles = [f"Strength {strength:03}" for strength in random.Random(1).sample(range(1000), ENTRIES)]
    for i, title in enumerate(titles):
        enter(instructor, students[i % STUDENTS], title)

    deadline = time.monotonic() + 300
    with ThreadPoolExecutor(STUDENTS) as pool:
        votes = sum(pool.map(lambda student: judge(student, deadline), students))

    verdicts = len(instructor.call("verdicts/all"))
    assert votes == 3 * verdicts, (votes, verdicts)
    assert ranked_titles(instructor) == sorted(titles, reverse=True)

    server.kill()
    server.wait()
    server = start_server()
    assert wait_for(lambda: ranked_titles(instructor)) == sorted(titles, reverse=True)
    print(f"{ENTRIES} entries were placed by {verdicts} verdicts.")
finally:
    server.kill()
    server.wait()
