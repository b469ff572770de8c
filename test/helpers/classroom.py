"""What the scripts share: starting the built server, and calling it as a person's browser would."""
import http.cookiejar
import json
import os
import re
import subprocess
import time
import urllib.error
import urllib.request
import uuid

SECONDS_PER_CALL = 1 / 50  # the fastest that the server lets one account keep going
PASSWORD = "a-long-password"
URL = os.environ["URL"]
LOG = "server.log"


class Refused(Exception):
    pass


class Person:
    def __init__(self, name):
        self.email = f"{name}@example.com"
        self.cookies = http.cookiejar.CookieJar()
        cookies = urllib.request.HTTPCookieProcessor(self.cookies)
        self.browser = urllib.request.build_opener(urllib.request.ProxyHandler({}), cookies)

    def call(self, export, **arguments):
        headers = {"Content-Type": "application/json", "Idempotency-Key": str(uuid.uuid4()), "Origin": URL}
        request = urllib.request.Request(f"{URL}/_calls/{export}", json.dumps(arguments).encode(), headers)
        try:
            with self.browser.open(request, timeout=30) as reply:
                return json.load(reply)
        except urllib.error.HTTPError as error:
            raise Refused(error.read().decode()) from None

    def download(self, path):
        with self.browser.open(URL + path, timeout=30) as reply:
            return reply.read()

    def sign_in(self):
        self.call("account/sign_in", email=self.email, password=PASSWORD)
        return self


def wait_for(find):
    for _ in range(300):
        try:
            if found := find():
                return found
        except OSError:
            pass
        time.sleep(0.1)
    raise TimeoutError(open(LOG).read()[-2000:])


def start_server():
    settings = {"SMTP": "log", "ADMIN_EMAIL": "instructor@example.com", "ADMIN_PASSWORD": PASSWORD}
    log = open(LOG, "a")
    return subprocess.Popen([os.environ["PROGRAM"]], env=os.environ | settings, stdout=log, stderr=log)


def invite(instructor, name, shown_as=None):
    """With SMTP=log, the server prints each invitation's link in its log."""
    student, log_size = Person(name), os.path.getsize(LOG)
    instructor.call("people/invite", name=shown_as or name, email=student.email, role="student")
    link = wait_for(lambda: re.search(rb"/reset#([\w-]+)", open(LOG, "rb").read()[log_size:]))
    student.call("reset/set_password", code=link[1].decode(), password=PASSWORD)
    return student.sign_in()


def enter(instructor, maker, title):
    maker.call("registrations/register", illusion={"title": title, "note": "n" * 300})
    instructor.call("desk/admit", seen=maker.call("registrations/mine")[0])


def credit(instructor, number, name):
    """Gives a partner to an entry that has none."""
    students = instructor.call("partners/choices", number=number)["students"]
    [partner] = [student["user_id"] for student in students if student["name"] == name]
    instructor.call("partners/set", number=number, partner={"was": None, "now": partner})


def ranked_titles(person):
    return [exhibit["title"] for exhibit in person.call("contest/overview")["ranking"]]


def open_calls(instructor):
    """Returns the names of those who are called, and how many more judges are needed."""
    calls, needed = instructor.call("desk/judges")["called"]
    return {call["name"] for call in calls}, needed
