# Strongest Illusion Contest

This web app runs a perception class's illusion contest. Students build optical illusions on paper and register them by title, and the instructor admits them. The app then places one entry at a time. It names a ranked illusion to compare it with, three classmates vote for the stronger, and each verdict halves the places that are still possible.

NOTES.md has the rules, and AGENTS.md guides a programmer through the code.

## A first contest
You need Stet, and Node 22.15 or later. Start the server from this folder:

    ADMIN_EMAIL=you@example.com ADMIN_PASSWORD=a-long-password stet run

Open http://127.0.0.1:8080, and play each person in turn. "Sign out" is in the menu at the top right.

1. Press "Create an account", and join as Ann, with ann@example.com and a password of your choice. The code that it asks for is printed in the terminal. Do the same for Bo, Cy, Di and Ed.
2. Sign in as you@example.com, who is the instructor. Under Class, press "Let everyone in" and then "Let them in".
3. As Ann, register the title "Vase" under My entries. As Bo, register "Spiral".
4. As the instructor, admit Vase and then Spiral under Desk. Vase is ranked at once, and Spiral waits to be compared with it.
5. Under Contest, vote for Spiral as Cy, for Vase as Di, and for Spiral as Ed. Each presses "Vote for this one" and then "Cast my vote".

The Contest screen now says "Spiral beat Vase", and ranks Spiral first and Vase second. As the instructor, press "Download the ranking" on the Desk to get this:

    Place,Title,Maker,Email
    "1","Spiral","Bo","bo@example.com"
    "2","Vase","Ann","ann@example.com"

The contest is saved in data/. To start afresh, stop the server and delete that folder.

## Running a contest
- **On the Class screen** you let people in or invite them, rename or disable them, and make other instructors. Any instructor can demote or disable any other.
- **On the Desk** you admit a registration once its paper is up, or send it back with a reason. You can pause the judging while the papers aren't on show.
- **On an entry's page** you print its label, take it out for good, or choose a partner who shares the credit and doesn't judge it.
- **A comparison needs three students** besides its makers and their partners, and at first the quickest three decide. Turn on "Call judges" at the Desk, and the app instead calls three of those who are marked here, in fair turns. Each has two minutes to vote or pass.

## Limits to know
- A student with two accounts can vote for their own work. Only your care in letting people in prevents that.
- Titles that merely look alike, as with a Latin and a Cyrillic a, are admitted with no warning.
- A student who has judged an entry can't be its partner, so credit partners early.
- A partner who is removed by mistake may then judge the entry, and so can't be credited again.
- A disabled student's registration can't be removed from the Desk, and can be admitted with no warning.
- Disabling an invited student ends their link even if you enable them again, so invite them afresh.
- If the mail relay refuses an invitation, only the server's log says so.
- An instructor who is made a student keeps whatever name they last gave themselves.
- On a phone held sideways, the vote's confirmation has to be scrolled up to show the chosen entry.
- An outvoted judge knows how the other two voted, and a small class or a partner's credit can show who they were (rule 11).
- Promote a former judge only if you'd trust them with the votes. They still see who's here, and could invite another address of their own as an instructor who sees the calls.
- A refused partner is known to have judged the entry. Even an instructor who once voted can learn that, by trying each student on an entry that they didn't judge themselves.
- Whoever runs the server can read the votes on its disk, and its log says who voted.
- Data from earlier versions keeps what later rules forbid, such as an instructor's own work, or an invitation with no recorded sender.
- Removing an instructor leaves those old invitations, and any that were already accepted, so look over the Class screen afterward.

## What's proved, and what's only tested
The numbers are those of the rules in NOTES.md. Every proof trusts Stet's store and its sign-in, and knows people only by their accounts.

**These are proved of every change to the saved data,** including any kind that's added later. They say what a change may do, and not that it does what was asked. Those about a contest's whole history assume that it began under these rules.
- Only a student votes, at most once on a comparison, and only on the one that's waiting. No vote is saved on the voter's own work, as maker or partner, and no verdict ever rests on one (1 to 3, 22).
- The third vote decides a comparison for the majority, and no vote or verdict is ever changed (3, 4).
- Each verdict halves the newcomer's range, and only a verdict puts one entry above another. Ranked entries never change their order, and the ranking agrees with every verdict (6 to 8).
- Only an instructor admits or takes out an entry, pauses the judging, renames a student, switches calling or sets a partner. An entry keeps the title and note that its maker registered (9, 14, 15, 21).
- While calling is on, only a called student votes, and except in a pause no comparison is short of a judge while a student is free (15, 16).

**These are proved of today's requests.**
- A vote that the rules allow is saved as it was cast, and the Contest screen is sent the saved ranking and the waiting pair.
- Nobody is made an instructor while they have work registered or in the contest (13).
- "Let in" admits someone only under a name that its request carried (26). That the page sends the name that it showed is only tested.
- A draw picks a free student whose turn it is (17). That every call comes from a draw, and that it's random, are only tested.
- No reply to a student depends on a classmate's registration, on who cast the other votes, or on who else is here or called, though their own call does depend on that (10, 11, 20).
- A classmate's saved vote changes no reply to a student, and a verdict is shown the same for 3–0 as for 2–1 (11). That these together hide everything but the winner is only tested.
- The Desk of an instructor who once voted doesn't depend on who else voted or is called (23).

The proofs about what a reply gives away cover only the requests that src/privacy.stet lists. They leave out registering, the class list, the spreadsheet, and how long a reply takes.

**Some rules are checked on every change, and not proved.** An invitation's sender is an active instructor (12), a call gets two minutes (18), and only an active student is here (19).

**Rely on the rest only as tested.** That includes all that the screens and the spreadsheet show, the wording of refusals, titles and names in any script, calls lapsing on time, simultaneous requests, crashes, and opening older data. The tests also compare the server with a plain model, and run a contest of 100 entries on the built program.

    stet prove --thorough             # proves the claims
    stet test --thorough --scripts    # runs the tests, some of which need Chromium

## Putting it online
Stet's web pages are experimental. Run `stet release --verify --target x86_64-linux-gnu` and then `stet deploy docker`, which adds a Dockerfile and out/backup. That last step and the backups haven't been tried with this app. Ship everything in out/, and give it these settings.
- HOST=0.0.0.0 serves other machines, and PORT is 8080 by default. HOSTS lists the names that people call it by, separated by commas. It refuses any other, apart from an address or a local name such as localhost.
- STET_BEHIND_PROXY=https says that a proxy in front of it handles TLS. With no proxy, set it to `none`, and passwords then travel unencrypted.
- DATA is the folder that it saves in, on a disk that lasts. After the first start, set DATA_THERE=1, so that it won't start empty if that disk is missing. Back it up with `out/backup --from FOLDER --to NEW_FOLDER`, and never with cp.
- ADMIN_EMAIL and ADMIN_PASSWORD add an instructor. Use your own address, since its mail can reset the password. If no instructor can sign in, a new address adds another.
- SMTP is the mail relay's HOST:PORT, and SMTP_LOGIN is user:password@HOST if it needs a login. MAIL_FROM is the sender's address, and SITE_URL is where a mail's links lead. Nobody can join until those are set, though SMTP=log prints the mail for a trial.

The server logs to standard error, so have the host rotate that. Anyone with an email address can create an account and wait to be let in. To stop that, set `anyone_may_join` to false in share/joining.stet, and invite the class.

## The page's parts
The page uses Stet's look, data_table, combobox, dialog, menus, toasts, relative_time, avatar and icons. The ranking is neither a data_table nor sortable, since it has one true order, and the open calls are too few for a table. A call and a refusal to let someone in aren't toasts, since each has to stay until it's dealt with. The countdown isn't relative_time, which goes by the device's clock. There are no uploads, since judges are meant to look at the paper.
