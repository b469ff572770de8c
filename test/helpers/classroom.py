"""What the scripts share: starting the built server, and calling it as a person's browser would."""
import contextlib
import http.cookiejar
import json
import os
import random
import re
import subprocess
import time
import urllib.error
import urllib.request
import uuid

from helpers.archives import unpack

SECONDS_PER_CALL = 1 / 50  # the fastest that the server lets one account keep going
PASSWORD = "a-long-password"
URL = os.environ["URL"]
LOG = "server.log"


class Refused(Exception):
    pass


class Person:
    def __init__(self, name):
        self.email = f"{name}@example.com"
        self.cookies = http.cookiejar.CookieJar()
        cookies = urllib.request.HTTPCookieProcessor(self.cookies)
        self.browser = urllib.request.build_opener(urllib.request.ProxyHandler({}), cookies)

    def call(self, export, **arguments):
        headers = {"Content-Type": "application/json", "Idempotency-Key": str(uuid.uuid4()), "Origin": URL}
        request = urllib.request.Request(f"{URL}/_calls/{export}", json.dumps(arguments).encode(), headers)
        try:
            with self.browser.open(request, timeout=30) as reply:
                return json.load(reply)
        except urllib.error.HTTPError as error:
            raise Refused(error.read().decode()) from None

    def download(self, path):
        with self.browser.open(URL + path, timeout=30) as reply:
            return reply.read()

    def sign_in(self):
        self.call("account/sign_in", email=self.email, password=PASSWORD)
        return self


def wait_for(find):
    for _ in range(300):
        try:
            if found := find():
                return found
        except OSError:
            pass
        time.sleep(0.1)
    raise TimeoutError(open(LOG).read()[-2000:])


class Server:
    def __init__(self):
        self.instructor = Person("instructor")
        self.start()

    def start(self):
        settings = {"SMTP": "log", "ADMIN_EMAIL": self.instructor.email, "ADMIN_PASSWORD": PASSWORD}
        with open(LOG, "a") as log:
            self.process = subprocess.Popen([os.environ["PROGRAM"]], env=os.environ | settings, stdout=log, stderr=log)

    def kill(self):
        self.process.kill()
        self.process.wait()

    def restart(self):
        """Kills it with no warning, and waits until it answers the instructor's old session again."""
        self.kill()
        self.start()
        wait_for(lambda: self.instructor.call("account/me"))


@contextlib.contextmanager
def running_server(archive=None):
    """Runs the built server, on no data or on one of those in archives.py, with its instructor signed in."""
    if archive:
        unpack(archive)
    server = Server()
    try:
        wait_for(server.instructor.sign_in)
        yield server
    finally:
        server.kill()


def invite(instructor, name, shown_as=None):
    """With SMTP=log, the server prints each invitation's link in its log."""
    student, log_size = Person(name), os.path.getsize(LOG)
    instructor.call("people/invite", name=shown_as or name, email=student.email, role="student")
    link = wait_for(lambda: re.search(rb"/reset#([\w-]+)", open(LOG, "rb").read()[log_size:]))
    student.call("reset/set_password", code=link[1].decode(), password=PASSWORD)
    return student.sign_in()


def enter(instructor, maker, title):
    maker.call("registrations/register", illusion={"title": title, "note": "n" * 300})
    instructor.call("desk/admit", seen=maker.call("registrations/mine")[0])


def enter_by_strength(instructor, makers, count):
    """The makers take turns to enter illusions whose titles say how strong they are, in a random
    order that's the same on each run. Returns the titles as they should be ranked."""
    titles = [f"Strength {strength:03}" for strength in random.Random(1).sample(range(1000), count)]
    for i, title in enumerate(titles):
        enter(instructor, makers[i % len(makers)], title)
    return sorted(titles, reverse=True)


def vote_for_stronger(student, waiting):
    """Goes by the titles that `enter_by_strength` gave."""
    stronger = max(waiting["newcomer"], waiting["rival"], key=lambda exhibit: exhibit["title"])
    student.call("voting/vote", number=waiting["number"], stronger=stronger["number"])


def credit(instructor, number, name):
    """Gives a partner to an entry that has none."""
    students = instructor.call("partners/choices", number=number)["students"]
    [partner] = [student["user_id"] for student in students if student["name"] == name]
    instructor.call("partners/set", number=number, partner={"was": None, "now": partner})


def ranked_titles(person):
    return [exhibit["title"] for exhibit in person.call("contest/overview")["ranking"]]


def open_calls(instructor):
    """Returns the names of those who are called, and how many more judges are needed."""
    calls, needed = instructor.call("desk/judges")["called"]
    return {call["name"] for call in calls}, needed
