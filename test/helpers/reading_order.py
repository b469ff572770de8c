"""Puts odd titles and names in each of the app's sentences, and measures where Chromium draws them.

A title or a name may be drawn in any order within itself, but everything else has to be drawn in
the order that it's written. The odd ones have no ASCII, which is how the two are told apart.
"""
import re

from helpers.browser import Browser
from helpers.classroom import Person, invite, running_server

# Students 0 to 5 are in the old data, each with a registration. Their names and titles have all nine
# direction controls, left open, closed without being opened, and nested. These are accepted today.
NAMES_AND_TITLES = [
    ("שרה", "ספירלה"),
    ("θ\u200f", "\u200fι\u200f"),
    ("٣", "\u061cκ٤"),
    ("﴾ש\u2029ﻻ", "\U0001e900\u0085\U00010900"),
]
OLD_STUDENTS = 6
ALL_STUDENTS = OLD_STUDENTS + len(NAMES_AND_TITLES)
ODD = re.compile(r"[^ -~“”·…]+")

misread = set()


def check(browser):
    def settled(line):
        return ODD.sub(lambda odd: "".join(sorted(odd[0])), line.replace(" ", ""))

    lines = browser.lines()
    assert any(ODD.search(written) for written, _ in lines), lines
    misread.update((written, drawn) for written, drawn in lines if settled(written) != settled(drawn))


def look(browser, person, path, words, *presses):
    """Checks a screen, and then checks it again after each press."""
    browser.visit(person, path, words)
    check(browser)
    for label, then in presses:
        browser.click(label, then)
        check(browser)


def go_through_the_contest(browser, instructor, judges, maker, partner_id):
    """The maker's registration is admitted, credited, and judged until it is in first place."""
    look(browser, maker, "/my-entries", "Waiting for your", ("Withdraw", "Withdraw it"))
    [registration] = maker.call("registrations/mine")
    title = registration["illusion"]["title"]
    look(browser, instructor, "/desk", "Send back", ("Send back " + title, "What should"), ("Cancel", "Desk"), ("Admit " + title, "is exhibit"))
    number = maker.call("exhibits/mine")[-1]["exhibit"]["number"]
    instructor.call("partners/set", number=number, partner={"was": None, "now": partner_id})

    # Two titles in a row are only separated by punctuation.
    for twin in ["א", "ב"]:
        maker.call("registrations/register", illusion={"title": twin, "note": ""})
    look(browser, instructor, "/class", "Invite by email", ("Change " + maker.email, "Disable"), ("Make an instructor", "can't vote"), ("Make instructor", "can't be an instructor"))
    for twin in maker.call("registrations/mine"):
        maker.call("registrations/withdraw", seen=twin)

    look(browser, maker, "/", "can still come")
    look(browser, judges[0], "/", "can still come", ("Vote for " + title, "papers first"), ("Cast my vote", "is in."))
    while waiting := instructor.call("contest/overview").get("waiting"):
        for judge in judges[waiting["votes"]:]:
            judge.call("voting/vote", number=waiting["number"], stronger=number)
    look(browser, maker, "/", "Every entry has its place")
    look(browser, maker, "/verdicts", "Stronger")
    look(browser, instructor, f"/exhibits/{number}", "It beat", ("Choose partner", "It's now"), ("Cancel", "It beat"), ("Take out", "can't be undone"))


def check_sentences(students):
    """Takes the entry of each of these students, who are given by number, through the contest."""
    with running_server(archive="before_direction") as server:
        instructor = server.instructor
        judges = [Person(name).sign_in() for name in ["cy", "di", "ed"]]

        # Each address starts with a digit, since right-to-left text draws a number after it to its left.
        makers = [Person(i).sign_in() for i in range(OLD_STUDENTS)]
        for name, title in NAMES_AND_TITLES:
            makers.append(invite(instructor, len(makers), name))
            makers[-1].call("registrations/register", illusion={"title": title, "note": ""})
        ids = {person["email"]: person["id"] for person in instructor.call("people/list")}

        with Browser() as browser:
            for i in students:
                go_through_the_contest(browser, instructor, judges, makers[i], ids[makers[i - 1].email])

            # These two questions are only asked about an instructor who has invited someone.
            instructor.call("desk/take_out", number=1)
            instructor.call("people/set_role", id=ids["ann@example.com"], role="instructor")
            Person("ann").sign_in().call("people/invite", name="Xi", email="xi@example.com", role="student")
            for choice in ["Disable", "Make a student"]:
                look(browser, instructor, "/class", "Invite by email", ("Change ann@example.com", "Disable"), (choice, "will end"))
        assert not misread, "\n".join(f"{written!a} is drawn as {drawn!a}" for written, drawn in sorted(misread))
