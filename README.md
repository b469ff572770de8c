# Strongest Illusion Contest

A perception class's illusion contest. Students build optical illusions on paper and register them by title, and the instructor admits them. The app then places one entry at a time: it names a ranked illusion to compare it with, three classmates vote for the stronger, and each verdict halves the places that are still possible. Everyone follows the ranking and the waiting comparison live, and each entry has a page that retraces its placement and prints its label. NOTES.md has the rules.

If two students built an entry, choose its partner on its page. It's then their work too: they're named beside the maker, get a row in the spreadsheet, and don't judge it. Someone who has already judged it can't be chosen.

At first any student may vote, and the first three decide. Turn on "Call judges" at the desk, and the app instead calls three of the students who have marked themselves here, in fair turns, and gives each two minutes to vote or pass.

## Starting it
It's written in Stet, and needs Node 22.15 or later.

    ADMIN_EMAIL=you@example.com ADMIN_PASSWORD=a-long-password stet run --watch

Open http://127.0.0.1:8081 and sign in with those, as the instructor. Students create their own accounts, with a code that's mailed to them (`stet run` prints the mail), and you let them in on the Class screen. Voting takes three students besides the makers of the two entries and their partners. With no settings the server still starts, but has no instructor to let anyone in. Any instructor can demote or disable another, which withdraws the other's invitations. An invitation that was saved before the app recorded senders has no known sender, so it stays. Withdraw it on the Class screen, or send it again to make it yours. Accounts that have been accepted stay too, so look over the class list after you remove an instructor.

    stet prove             # proves the claims
    stet test --scripts    # runs the tests, and then the built server
    stet accept            # records the saved types, after they change

Several tests and scripts measure the screens, so they need Chromium.

## What's proved, and what's only tested
The numbers are those of the rules in NOTES.md. Every proof trusts Stet's store and its sign-in, and knows people only by their accounts. That nobody has two is up to the instructor who lets them in.

**Proved of every change to the saved data,** including any kind that's added later:
- (1, 10) A registration's title and note are written only by its maker. An entry has the maker, title and note of the registration that it replaces, and every number in the ranking or the queue has an entry.
- (1) No vote is saved on a comparison that involves the voter's work, as maker or as partner. A new pair always gets a new comparison with no votes, so none carry over.
- (2) A vote is saved only for the comparison that's waiting, so never for one that's decided, and not during a pause.
- (3) A vote is saved only from someone whose role is student at that moment, whatever it was when they sent it. Each votes once on a comparison, in their own name. A vote is never changed, and a comparison isn't started again while its pair stays the same.
- (4) A comparison gets its verdict at its third vote and no sooner. The winner is the entry that most of those votes chose, the verdict records the range as it stood, and it's never changed.
- (5) Only the first entry in the queue is compared, and with one that's ranked. The queue stays in the order of admission.
- (6) A verdict halves the newcomer's range once, rounding up or down, and the newcomer slots in just when one place is left. Without a verdict, no change puts one entry above another, even an instructor's.
- (7) Two ranked entries never change their order.
- (8) Whenever a verdict's two entries are both ranked, its winner is above its loser.
- (9) Only an instructor admits an entry, takes one out or pauses the judging. An entry that's taken out never comes back, and an admitted entry's title, note and maker's account never change. The name that's shown for that account can.
- (13) No registration is added for someone who is an instructor by the time that it's saved.
- (14) A student's name is changed only by an instructor.
- (15) Only an instructor turns calling on or off. While it's on, a vote is saved only from a student whose call is open and not overdue, and so is a pass, which is never taken back. While a comparison has an open call, its votes and calls make three at most. While calling is off, no call is open.
- (16) An open call is to the waiting comparison, and to someone who's here, is the maker or partner of neither entry, and hasn't voted on it or passed it. While calling is on and the judging isn't paused, no such student is left uncalled while votes and calls make fewer than three.
- (18) An open call has a deadline just when the judging isn't paused.
- (21) Only an instructor changes a partner, and only on an entry that's ranked, being placed or queued. An entry starts with none. A new partner is an active student and isn't the maker, and the change leaves the ranking, the queue, the votes and the verdicts as they were.
- (24) No name or title is saved with a direction control, unless its row had that same text already. An entry takes its registration's title, so one that was registered by an earlier build may still have one. That the check knows just those nine characters is tested, on every character.
- (1, 22) Nobody becomes the partner on an entry after voting on a comparison of it that's waiting or decided. So no verdict ever rests on a vote from the maker or the present partner of either entry.

These say what a change may do, and not that it does what was asked. The code that keeps the ranking is proved to add just one entry on an admission, and to remove just the named one on a take-out. That Admit and Take out use it properly is only tested.

The rules that span the contest's history, such as 8 and 22, are proved to hold in a new contest and to go on holding. When the server starts on data that another build saved, it checks only that every number has an entry, and that the ranking agrees with every verdict.

**Proved of the requests that the server has today:**
- A vote is refused just when rules 1 to 3 or a pause forbid it, or it names neither entry, or calling is on and the voter has no call or an overdue one. Otherwise it's saved as it was cast.
- A student who is the maker or partner of neither entry and hasn't voted is offered a vote, unless the judging is paused, or calling is on and they aren't called. That's proved of the contest screen's reply. That nobody else is offered one is only tested, though their vote would be refused.
- The contest screen is sent the saved ranking and the waiting pair, by their exhibit numbers.
- (13) Nobody is given the instructor's role while they have a registration, or are the maker or partner of an entry in the contest. That's proved of `give_role`, and the compiler checks that the app gives roles in no other way, apart from adding ADMIN_EMAIL's new account.
- (26) Letting in gives a role only to someone whose saved name is one that the request sent with their id. That the page sends the name that it showed, that those whose names match do get in, and that no other request lets in someone who's waiting are tested.
- Setting a partner changes no other entry, and a refusal changes none. That the student who was chosen is the one who's saved is tested.
- (11) If an instructor voted on a comparison, who else voted on it makes no difference to the answer when they set a partner.
- A save clears a send-back's reason only if it quotes that reason. That the page quotes the one on its screen is tested.
- (17) A draw picks a free student who hasn't had a turn in this round, and uses their turn. Only if every free student has had one does it start a new round, and for everyone. That's proved of the function that draws. That every call comes from it, that nothing else gives a turn back, and that the draw is random are tested.
- (11) Apart from who won, nothing that a student can read, and no answer to their vote, depends on which way someone else voted. That's proved in two parts: a classmate's saved vote changes no reply, and a verdict is shown the same for 3–0 as for 2–1. That the two together hide a vote from start to finish is tested.
- (11) If one other person cast a vote in place of another, a student gets the same reply to every query, and the same answer to a vote, an edit or a withdrawal. So none of those says who else voted.
- (20) Who else is here, is called, has passed or has had a turn makes no difference to the reply to a student's queries, or to the answer to their vote, pass, or marking themselves. Their own call still depends on the others, so a student who is here and isn't called can tell that the places are taken.
- (10) A classmate's registration makes no difference to the reply to a student's queries, edits or withdrawals. For their own list, what's proved is that it has their registrations and no others.
- (23) If an instructor has ever voted, the status, the registrations and the calls that their desk is sent are the same whatever other votes there are, and whoever is here, is called, has passed or has had a turn. The desk's summary of the contest is the reply that students get, which has the number of votes and not who cast them.

The four before the last cover the students' requests that src/privacy.stet lists, and the last covers the desk's queries that it lists. None covers the class list or the spreadsheet, the desk of an instructor who never voted, or how long a reply takes. For all other code, the compiler limits which functions can read or make up a registration, a vote or a verdict's score. But any code can see who voted, and whether two saved rows are equal, so a request that isn't listed there is only tested for such a leak.

**Checked on every change, and not proved:**
- Only an instructor sets someone else's name.
- (12) An invitation's recorded sender is an active instructor, and stays on record until it's accepted or withdrawn.
- (13) No change gives the instructor's role to someone who has work in the contest.
- (18) A call stays open while its student could still judge. It gets two minutes when it's made and when a pause ends, and no more, and none is made during a pause.
- (19) Only an active student is here. Only they or an instructor mark them here or away, unless their call is overdue.

**Only tested:**
- Everything that the screens show, the wording of refusals, unique and readable titles, the addresses in the spreadsheet, the limit on an account's calls, and that a fair registration, save, admission, promotion, change of name, choice of partner, pass or marking is accepted.
- That a partner is named, listed, counted and put in the spreadsheet, that students aren't sent their address, and that the cards fit a phone 320 px wide.
- That the whole name and address of someone who's waiting are shown from 320 px up.
- (25) That titles and names leave the words around them in order. test/reading_order_old.py and test/reading_order_new.py put odd ones in each sentence and measure every letter in Chromium, and test/old_data_direction.py opens data that has direction controls.
- (12) That inviting records its sender, that removing an instructor ends their links and no others, and that a withdrawn link is dead. src/invitations.tests tries every link after generated histories.
- That the instructor's desk, class list and spreadsheet don't show which way a vote went, that they don't name the other judges to a judge who has become an instructor, and that registering doesn't give away a classmate's registration.
- (18) That a call lapses on time with no screen open, and what a restart keeps.
- (20) That the instructor's contest screen is sent no judge's name. (23) That the desk says why its calls are hidden, and shows them to an instructor who never voted.
- That data from before judges were called opens with calling off and everyone away. test/old_data.py starts the built server on a small store that the earlier build saved. test/old_data_partners.py does the same for data from before partners.
- Simultaneous requests, lost replies, crashes and restarts. src/model.tests compares the server with a plain model on generated actions, and test/full_class.py places 100 entries on the built server, with eight students voting at once. test/called_class.py runs a lesson of 30 there with calling on.

Votes are private on the screens, and not on the disk, so whoever runs the server could read them. And a judge who was outvoted knows that the other two chose the winner, as rule 11 explains. As that rule also says, anyone can tell that an entry's partner wasn't one of its judges, and an instructor who is refused a partner learns that they were.

A judge who is made an instructor is sent no calls, and no count of votes by person or of the judges still needed. That has limits. They still see who's here, which in a small lesson narrows down who judged, and shows whose call has run out. They could also invite another address of their own as an instructor, and that account, which never voted, sees everything. And on an entry that they didn't judge, they can try each student as its partner. So promote a former judge only if you'd trust them with the votes.

## Where things are
- src/ladder.stet is the ranking and its binary search. Start there.
- src/state.stet is what's saved, src/rules.stet is what every change has to obey, and src/access.stet is who may see and do what.
- src/bench.stet is who's here, who's called and whose turn it is. Its `update_calls` runs at the end of every change, and is the only place where calls are made.
- src/calling_rules.stet, src/partner_rules.stet, src/narrowing.stet and src/promises.stet have more of the rules, and src/privacy.stet proves that replies keep secrets.
- share/direction.stet keeps a title or a name from turning a sentence around.
- The other files in src/ export what the screens in site/src/ call. Each one's tests are beside it.

The page uses Stet's look, data_table, combobox, dialog, menus, toasts, relative_time, avatar and icons. The ranking is a plain list and not a data_table, since it has one true order and the newcomer's range is drawn between its rows. Nor is it sortable, since nobody may reorder it by hand. The desk's open calls are a plain list too, since there are three at most. That someone wasn't let in is said in their row and not in a toast, which would cover a phone's buttons and outlast their being let in. A call is a bar of its own and not a toast, since it has to stay until it's answered, and its countdown isn't relative_time, since that goes by the device's clock. There are no uploads, since judges are meant to look at the paper, and this toolchain can't strip the location from a photo.

## Putting it online
Stet's pages are experimental, and `stet doc KNOWN.pages` lists their known bugs.

For a hosting service, run `stet release --verify --target x86_64-linux-gnu` and then `stet deploy docker`, which adds a Dockerfile and out/backup. Ship everything in out/, and give it these settings. `stet doc DEPLOY BACKUPS` has the rest.
- HOST=0.0.0.0 serves other machines, and PORT is 8080 by default. HOSTS lists the names that people call it by, separated by commas, such as notes.example.com or a router's nas.lan or nas.fritz.box. The server refuses any other, apart from an address or a local name such as localhost.
- STET_BEHIND_PROXY=https says that a proxy in front of it handles TLS. With no proxy, as on a local network, set it to `none`. Passwords and cookies then travel unencrypted.
- DATA is the folder that it saves in, which has to be on a disk that lasts. After the first start, set DATA_THERE=1, so that it won't start empty if that disk is missing. Back it up with `out/backup --from FOLDER --to NEW_FOLDER`, and never with cp.
- The server logs to standard error, so have the host rotate that. Each account's calls are limited, but anyone with an email address can get an account. To stop that, set `anyone_may_join` to false in share/joining.stet, and invite the class.
- ADMIN_EMAIL and ADMIN_PASSWORD add an instructor. Use an address that's yours, since its mail can reset the password. If no instructor can sign in, a new address adds another.
- SMTP is the mail relay's HOST:PORT, and SMTP_LOGIN is user:password@HOST if it needs a login. MAIL_FROM is the sender's address, and SITE_URL is where a mail's links lead. Nobody can join until those are set. To try a built server with no relay, SMTP=log prints the mail.
