# Strongest Illusion Contest

A perception class's illusion contest. Students build optical illusions on paper and register them by title, and the instructor admits them. The app then places one entry at a time: it names a ranked illusion to compare it with, three classmates vote for the stronger, and each verdict halves the places that are still possible. Everyone follows the ranking and the waiting comparison live, and each entry has a page that retraces its placement and prints its label. NOTES.md has the rules.

## Starting it
It's written in Stet, and needs Node 22.15 or later.

    ADMIN_EMAIL=you@example.com ADMIN_PASSWORD=a-long-password stet run --watch

Open http://127.0.0.1:8081 and sign in with those, as the instructor. Students create their own accounts, with a code that's mailed to them (`stet run` prints the mail), and you let them in on the Class screen. Voting takes three students besides the makers of the two entries. With no settings the server still starts, but has no instructor to let anyone in. Any instructor can demote or disable another.

    stet prove             # proves the claims
    stet test --scripts    # runs the tests, and then the built server
    stet accept            # records the saved types, after they change

## What's proved, and what's only tested
**Proved for every mutation,** trusting Stet's store and its sign-in:
- No account's vote is saved on a comparison that involves that account's work.
- A vote is saved only for the comparison that's waiting, so never for one that's decided, and not during a pause.
- Only students vote, once each on a comparison, in their own name. A vote is never changed.
- A comparison gets its verdict at its third vote and no sooner, and the verdict is never changed.
- Two ranked entries never change their order.
- Whenever a verdict's two entries are both ranked, its winner is above its loser.
- Only an instructor admits an entry or pauses the judging, and an admitted entry's title, note and maker never change.

**Proved of the functions that decide.** That the exports call them rightly is only tested.
- A verdict halves the newcomer's range, rounding up or down, and the newcomer is ranked just when one place is left. No entry is lost or ranked twice, and a comparison is waiting whenever an entry is.
- A student who made neither entry and hasn't voted is offered a vote, unless the judging is paused.
- Outside the rules, only three functions can look inside a registration or a ballot. They give a registration to its maker or an instructor, a vote to its voter, and a tally only once three votes are in.

**Checked on every change, and not proved:** a verdict's score is a true count of its votes, only its maker writes a registration, and only an instructor takes an entry out.

**Only tested:** everything that the screens show, the wording of refusals, unique titles, and that no reply gives away a registration or which way a vote went. So are simultaneous votes, lost replies, crashes and restarts. test/full_class.py places 100 entries on the built server, with eight students voting at once.

Votes are private on the screens, and not on the disk, so whoever runs the server could read them.

## Where things are
- src/ladder.stet is the ranking and its binary search. Start there.
- src/state.stet is what's saved, src/rules.stet is what every change has to obey, and src/access.stet is who may see and do what.
- The other files in src/ export what the screens in site/src/ call. Each one's tests are beside it.

The page uses Stet's look, data_table, dialog, menus, toasts, relative_time, avatar and icons. The ranking is a plain list and not a data_table, since it has one true order and the newcomer's range is drawn between its rows. Nor is it sortable, since nobody may reorder it by hand. There are no uploads, since judges are meant to look at the paper, and this toolchain can't strip the location from a photo.

## Putting it online
Stet's pages are experimental, and `stet doc KNOWN.pages` lists their known bugs.

For a hosting service, run `stet release --verify --target x86_64-linux-gnu` and then `stet deploy docker`, which adds a Dockerfile and out/backup. Ship everything in out/, and give it these settings. `stet doc DEPLOY BACKUPS` has the rest.
- HOST=0.0.0.0 serves other machines, and PORT is 8080 by default. HOSTS lists the names that people call it by, separated by commas, such as notes.example.com or a router's nas.lan or nas.fritz.box. The server refuses any other, apart from an address or a local name such as localhost.
- STET_BEHIND_PROXY=https says that a proxy in front of it handles TLS. With no proxy, as on a local network, set it to `none`. Passwords and cookies then travel unencrypted.
- DATA is the folder that it saves in, which has to be on a disk that lasts. After the first start, set DATA_THERE=1, so that it won't start empty if that disk is missing. Back it up with `out/backup --from FOLDER --to NEW_FOLDER`, and never with cp.
- ADMIN_EMAIL and ADMIN_PASSWORD add an instructor. Use an address that's yours, since its mail can reset the password. If no instructor can sign in, a new address adds another.
- SMTP is the mail relay's HOST:PORT, and SMTP_LOGIN is user:password@HOST if it needs a login. MAIL_FROM is the sender's address, and SITE_URL is where a mail's links lead. Nobody can join until those are set. To try a built server with no relay, SMTP=log prints the mail.
