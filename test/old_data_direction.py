#!/usr/bin/env python3
"""Opens data that was saved by the last build before direction controls were refused.

In it, Ann's name ends in U+202E, Flo is her partner, and her title has beaten Bo's Spiral. Zed, who
is waiting, has a name like hers. The other students in it are for helpers/reading_order.py.
"""
from helpers.browser import Browser
from helpers.classroom import Person, running_server, wait_for

# This is what that build gave, byte for byte.
SPREADSHEET = (
    "\ufeffPlace,Title,Maker,Email\r\n"
    '"1","\u2067Vase\u200f","Ann\u202e","ann@example.com"\r\n'
    '"1","\u2067Vase\u200f","Flo","flo@example.com"\r\n'
    '"2","Spiral","Bo","bo@example.com"\r\n'
).encode()

with running_server(archive="before_direction") as server:
    instructor = server.instructor
    people = {name: Person(name).sign_in() for name in ["ann", "bo", "cy", "di", "ed", "flo", "gus", "zed"]}
    with Browser() as browser:
        browser.visit(people["gus"], "/", "Latest verdicts")
        assert {"Vase beat Spiral", "Ann and Flo", "by Ann and Flo"} <= set(browser.drawn()), browser.drawn()
        browser.visit(people["ann"], "/", "Latest verdicts")
        assert "Ann and Flo (you)" in browser.drawn(), browser.drawn()
        browser.visit(people["gus"], "/exhibits/2", "It lost to")
        assert "It lost to Vase (1st), and slotted in 2nd." in browser.drawn(), browser.drawn()
        browser.visit(people["gus"], "/exhibits/1", "Later newcomers")
        assert {"Vase beat Spiral", "by Ann and Flo"} <= set(browser.drawn()), browser.drawn()
        browser.send("Emulation.setEmulatedMedia", media="print")
        assert browser.drawn() == ["A", "Exhibit A", "Vase", "by Ann and Flo"], browser.drawn()
        browser.send("Emulation.setEmulatedMedia", media="")
        assert instructor.download("/ranking.csv") == SPREADSHEET

        browser.visit(instructor, "/class", "Waiting to be let in")
        browser.click("Let in zed@example.com", "Class")
        browser.wait_until("!document.querySelector('.arrival')")
        assert people["zed"].call("account/me") == {"name": "Zed\u202e", "role": "student"}
        browser.click("Change ann@example.com", "Change their name")
        browser.click("Change their name", "Change a student's name")
        browser.run("document.querySelector('dialog input').select()")
        browser.send("Input.insertText", text="Ann")
        browser.click("Change name", "Class")
        wait_for(lambda: people["ann"].call("account/me")["name"] == "Ann")
