# Reviews

## 2027-01-09, after partners were added (8e9fb4b)
I found three bugs. None loses data or changes the ranking, the votes or the spreadsheet.

**What I tried,** on the built server and in Chromium, apart from the network faults and the expired invitation, which ran as scenes:
- Lessons with calling on, of 30 students and 30 entries, and of 24 and 200, with four screens open and the server killed three times. Both rankings were right, no accepted vote was lost, and the slowest vote took 21 ms.
- Strangers, people who are waiting, extreme numbers, blank and odd titles and names, double clicks, and requests that were held open across a change of role.
- The partner dialog with odd names, a rename or a take-out while it's open, Back, and a late, lost or offline save that meets another choice.
- Inviting an address that's taken or disabled, joining with one that's invited, an expired invitation, and a new ADMIN_EMAIL.
- The signed-in screens at 320 px with the longest titles and notes and 40-letter names, and printing a label in dark mode.

I didn't try invitations from before senders were recorded, or reading votes off the disk.

### Bugs, worst first
**1. A judge who becomes an instructor can tell from the desk who outvoted them, and so how those two voted.** Rule 11 allows that only if just three were free to judge, or if someone tells them. In both cases below more were free.
- *With calling on, by only looking.* Ann's Vase, Bo's Spiral and Ann's Grid are admitted, and Cy, Di, Ed, Flo, Gus and Hal are here. Three are called, in my run Cy, Di and Ed. Cy votes for Spiral, the others vote for Vase, and Cy is made an instructor. Cy's desk then lists Flo, Gus and Hal as called to comparison 2, and the Class screen shows that Di and Ed are here too. By rule 17 those two have had their turn, so they judged comparison 1 and both chose Vase.
- *With calling off, by trying each student.* On Vase against Spiral, Di votes for Spiral, Cy votes for Vase, and Di is made an instructor. Of Cy, Ed, Flo and Gus, Di leaves one enabled at a time. The desk says "The waiting comparison needs 1 more student" only when that one is Cy. So Cy voted, and if Vase wins, Cy chose it.
- *The right answer* is that nothing on the desk identifies their fellow judges. The app already hides the vote counts, the waiting comparison's calls and the partner's refusal from them for this reason. The owner's decision to show who's here doesn't cover the calls or the warning.

**2. A title can turn a verdict's sentence around, so that the loser reads as the winner.**
- *Input.* Ann registers U+202B followed by `אגרטל`, and Bo registers `ספירלה`. Both are admitted, and Ann's wins. For a case in English, Ann's title is U+2067, `Vase`, U+200F, and Bo's is `Spiral`.
- *The right answer* is a refusal, since NOTES.md says that a title is refused if it overrides the direction of the text. Or else the sentence stays in order, as it does without those invisible characters.
- *What happened.* Both titles were accepted. Under Latest verdicts, the first pair was drawn with Bo's title to the left of "beat" and Ann's to the right. The second was drawn as "beat Spiral Vase".

**3. A maker's name can make their partner's name unreadable.**
- *Input.* Ann signs up as `Ann` followed by U+202E. The Class screen shows a plain "Ann", and she's let in. Her Vase is admitted, and the instructor credits Flo.
- *The right answer* is "by Ann and Flo", as NOTES.md and the ticket say, or a refusal of that name.
- *What happened.* The printed label read "by AnnolF dna", and the ranking and the leader's card were reversed in the same way.

### For the owner to decide
- **A partner who is reported after the ranking often can't be credited.** This is the open question in NOTES.md, and it's the case that the ticket was written for. After the lesson of 30 students and 30 entries, I tried every student on every entry that they hadn't made, and 499 of the 870 choices (57%) were refused with "They have already judged this entry". The app itself calls an uncredited partner to judge, and unless they pass, they can never get that entry's row in the gradebook.
- **Removing a partner by mistake can be final.** With calling on and a judge short, Flo was called to her own entry as soon as she was removed. Once she had voted, she couldn't be credited again.
- **A vote that's on its way when its voter is promoted still counts.** I held Hal's request open, made him an instructor, and finished the request three seconds later. The count went from 0 to 1. Rule 3 says that only students vote, and a registration that's held in that way is refused.
- **A student with two accounts can vote for their own work,** as NOTES.md says. Ann joined again as "Zoe", was let in, and cast the deciding vote for Vase.
- **Titles that only look alike are admitted with no warning,** as NOTES.md says. "Vаse", with a Cyrillic а, joined "Vase" in the contest.
- **In a small class, an outvoted judge knows how two classmates voted,** as rule 11 says. Their own record shows that they dissented, and if only three were free they know who the others were.

## 2027-01-09, a second look at the same code (d23c3bd)
I looked where the review above didn't, and found one bug. It loses no data, and changes no ranking, vote or spreadsheet. The code hasn't changed, so that review's three bugs are still open.

**What I tried,** on the built server and in Chromium, apart from the disabled invitation, which ran as a scene:
- A class of 150 with 600 entries, 88 of which were taken out during the judging. After 4,491 verdicts the ranking and the spreadsheet were right, and the slowest three votes at once took 33 ms.
- Upgrading data that 5460e45 saved, with invitations that have no sender, an instructor who has work, and titles that are now refused.
- A shared computer, a session that ends under an open dialog or a half-typed form, changing and resetting a password, and a change of role with a screen open.
- One registration edited in two tabs, sent back or admitted meanwhile. Back during a take-out, double taps, and two instructors who demote each other at once.
- A stranger who saved about 40 times a second with four screens open, a vote sent from another site, and a request repeated by its sender and by a classmate.
- A mail relay that refuses, defers or hangs on one address among good ones, or is down across a restart.
- A store that's cut short, emptied or has a bit flipped, and two servers on one folder. Each was refused or logged.
- Titles that look like formulas, dates or numbers in the spreadsheet, names of 100 letters at 320 px, and the sign-in screens on a phone.

I couldn't try backups or the Dockerfile, since `stet deploy docker` needs a tool that this copy of Stet lacks. For a like reason, `stet release --verify` built a release but didn't verify it.

### Bugs
**1. On a phone, the instructor can't read the address of someone who's waiting to be let in.**
- *Input.* Maria Garcia signs up as maria.garcia@students.example.edu. Someone else signs up with her name, as maria.garcia@students.example.com. The instructor opens the Class screen on a phone 390 px wide.
- *The right answer* is both addresses in full. NOTES.md says that an instructor sees each person's address, that two people can share a name, and that only their care in letting people in keeps out a second account. The address is all that the app has checked about a newcomer.
- *What happened.* The two rows were identical: "Maria Garcia" over "maria.garcia@stu…". The address was cut off at every width that I tried from 320 to 480 px, and whole at 600 px. It has no tooltip, and "Let everyone in" asks only "Let 2 people in?". The class list showed both in full once they were in, when each could already vote.

### For the owner to decide
- **Crediting partners can tell an outvoted student how two classmates voted.** README.md names this gap, and rule 11 doesn't allow for it. In the ticket's class of seven, Cy was outvoted on Vase against Spiral, with five free to judge. I then credited Flo on Vase and Gus on Spiral. Cy's ranking names both, and a partner can't have judged, so Di and Ed did, and both chose Vase.
- **Someone can be let in under a name that the instructor didn't approve.** While "Let 7 people in?" was open, Zed renamed himself "Ann". The question didn't change, and the class then had two students called Ann. Rule 14 is meant to stop that, but it only starts once they're in.
- **A disabled student's registration can't be removed, and can still be admitted.** Only its maker can withdraw it, and they can't sign in. The desk doesn't say that they're disabled, and I admitted one with no warning. Sending it back leaves it on the desk too.
- **Disabling an invited student and enabling them again ends their link, with no sign of it.** The link was refused an hour later, and "Forgot your password?" mailed nothing. Nor is the instructor told when the relay refuses an invitation for good. Only the server's log says so.
- **On a phone held sideways, the vote's confirmation hides the entry that was chosen.** At 667 by 300 px, "Vote for Vase" opened a dialog that was scrolled to its foot, so the only title above "Cast my vote" was "is stronger than Spiral". It can be scrolled back.
- **Old data keeps what later rules forbid,** mostly as NOTES.md and README.md say. After the upgrade, I disabled an instructor, and the address that they had invited still joined as an instructor. Another, who had work from before rule 13, admitted his own registration and took out the leader. An old registration whose title has U+202E was admitted too, which neither file mentions.
- **Votes can be read off the disk,** as NOTES.md says. Each is beside its voter's id in data/state.1, unencrypted. The server's log also has the account id of everyone who votes, though not their choice, so whoever hosts the log can see who judged.
