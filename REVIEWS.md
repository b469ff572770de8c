# Reviews

## 2027-01-09, after partners were added (8e9fb4b)
I found three bugs. None loses data or changes the ranking, the votes or the spreadsheet.

**What I tried,** on the built server and in Chromium, apart from the network faults and the expired invitation, which ran as scenes:
- Lessons with calling on, of 30 students and 30 entries, and of 24 and 200, with four screens open and the server killed three times. Both rankings were right, no accepted vote was lost, and the slowest vote took 21 ms.
- Strangers, people who are waiting, extreme numbers, blank and odd titles and names, double clicks, and requests that were held open across a change of role.
- The partner dialog with odd names, a rename or a take-out while it's open, Back, and a late, lost or offline save that meets another choice.
- Inviting an address that's taken or disabled, joining with one that's invited, an expired invitation, and a new ADMIN_EMAIL.
- The signed-in screens at 320 px with the longest titles and notes and 40-letter names, and printing a label in dark mode.

I didn't try invitations from before senders were recorded, or reading votes off the disk.

### Bugs, worst first
**1. A judge who becomes an instructor can tell from the desk who outvoted them, and so how those two voted.** Rule 11 allows that only if just three were free to judge, or if someone tells them. In both cases below more were free.
- *With calling on, by only looking.* Ann's Vase, Bo's Spiral and Ann's Grid are admitted, and Cy, Di, Ed, Flo, Gus and Hal are here. Three are called, in my run Cy, Di and Ed. Cy votes for Spiral, the others vote for Vase, and Cy is made an instructor. Cy's desk then lists Flo, Gus and Hal as called to comparison 2, and the Class screen shows that Di and Ed are here too. By rule 17 those two have had their turn, so they judged comparison 1 and both chose Vase.
- *With calling off, by trying each student.* On Vase against Spiral, Di votes for Spiral, Cy votes for Vase, and Di is made an instructor. Of Cy, Ed, Flo and Gus, Di leaves one enabled at a time. The desk says "The waiting comparison needs 1 more student" only when that one is Cy. So Cy voted, and if Vase wins, Cy chose it.
- *The right answer* is that nothing on the desk identifies their fellow judges. The app already hides the vote counts, the waiting comparison's calls and the partner's refusal from them for this reason. The owner's decision to show who's here doesn't cover the calls or the warning.

**2. A title can turn a verdict's sentence around, so that the loser reads as the winner.**
- *Input.* Ann registers U+202B followed by `אגרטל`, and Bo registers `ספירלה`. Both are admitted, and Ann's wins. For a case in English, Ann's title is U+2067, `Vase`, U+200F, and Bo's is `Spiral`.
- *The right answer* is a refusal, since NOTES.md says that a title is refused if it overrides the direction of the text. Or else the sentence stays in order, as it does without those invisible characters.
- *What happened.* Both titles were accepted. Under Latest verdicts, the first pair was drawn with Bo's title to the left of "beat" and Ann's to the right. The second was drawn as "beat Spiral Vase".

**3. A maker's name can make their partner's name unreadable.**
- *Input.* Ann signs up as `Ann` followed by U+202E. The Class screen shows a plain "Ann", and she's let in. Her Vase is admitted, and the instructor credits Flo.
- *The right answer* is "by Ann and Flo", as NOTES.md and the ticket say, or a refusal of that name.
- *What happened.* The printed label read "by AnnolF dna", and the ranking and the leader's card were reversed in the same way.

### For the owner to decide
- **A partner who is reported after the ranking often can't be credited.** This is the open question in NOTES.md, and it's the case that the ticket was written for. After the lesson of 30 students and 30 entries, I tried every student on every entry that they hadn't made, and 499 of the 870 choices (57%) were refused with "They have already judged this entry". The app itself calls an uncredited partner to judge, and unless they pass, they can never get that entry's row in the gradebook.
- **Removing a partner by mistake can be final.** With calling on and a judge short, Flo was called to her own entry as soon as she was removed. Once she had voted, she couldn't be credited again.
- **A vote that's on its way when its voter is promoted still counts.** I held Hal's request open, made him an instructor, and finished the request three seconds later. The count went from 0 to 1. Rule 3 says that only students vote, and a registration that's held in that way is refused.
- **A student with two accounts can vote for their own work,** as NOTES.md says. Ann joined again as "Zoe", was let in, and cast the deciding vote for Vase.
- **Titles that only look alike are admitted with no warning,** as NOTES.md says. "Vаse", with a Cyrillic а, joined "Vase" in the contest.
- **In a small class, an outvoted judge knows how two classmates voted,** as rule 11 says. Their own record shows that they dissented, and if only three were free they know who the others were.
