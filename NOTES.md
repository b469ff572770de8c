# Notes

## Open questions about the spec
- Should an instructor who once voted be kept from choosing any partner? Rule 22 only stops them on entries that they judged. On another entry they can try each student, and the refusals say who judged it. With calling on, that narrows down who judged beside them, as the desk's calls did. The ticket names only the desk, and accepts that a credit shows who wasn't a judge, so this stays.
- Should making an instructor a student check their name, as letting someone in does (rule 26)? An instructor changes their own name, so they could take a classmate's just before they're demoted. They're already in the class, so for now the name isn't checked.

## Rules that must always hold
1. Nobody votes on a comparison that involves their own work, without exception. An entry is the work of its maker, who is the student that registered it, and of its partner if it has one.
2. A vote on a comparison that's already decided is refused. So is one on any other but the comparison now waiting.
3. Only students vote, each at most once on a comparison and in their own name. A vote is saved only from someone who is a student at that moment. It's never changed or taken back.
4. A comparison is decided by exactly three votes, and its verdict is what most of them said. A verdict is never changed.
5. One entry is placed at a time, and it's always compared with one that's already ranked.
6. Each verdict halves the range of places that are still possible. Nothing else narrows it, apart from taking out an entry that's inside it. The newcomer slots in when one is left.
7. Placing a newcomer never changes the order of the others. Nor does anything else.
8. An entry's place agrees with every verdict that it received, as a newcomer or as a rival.
9. Only an instructor admits an entry, takes one out, or pauses the judging. An admitted entry's title, viewing note and maker's account never change.
10. Until it's admitted, a registration is seen only by its maker and the instructors, and only its maker can edit it.
11. No screen tells anyone else which way a person voted, and nobody sees how a comparison is leaning until it's decided. No reply tells a student who else voted on a comparison, though crediting a partner shows everyone that they weren't a judge of that entry. A judge who was outvoted can work out that the other two chose the winner. They can also work out who those were if only three were free to judge, or only three of those haven't since been credited on either entry, or if someone who knows tells them.
12. An invitation works only while its sender has remained an active instructor. Disabling or demoting an instructor withdraws every invitation of theirs that hasn't been accepted, whatever its role, and restoring them brings none back. README.md has the one exception, for old invitations.
13. Nobody becomes an instructor while they have a registration, even one that's sent back, or are the maker or partner of an entry that's ranked, being placed or queued. An instructor registers nothing.
14. Only an instructor changes a student's name.
15. Only an instructor turns calling on or off. While it's on, a vote is taken only from a student who's called, and votes and open calls together never exceed three. While it's off, no call is open.
16. While calling is on and the judging isn't paused, no comparison is short of a judge while a student is free. A student is free if they're here, are the maker or partner of neither entry, and haven't voted on this comparison, passed it, or got an open call to it. Nobody else is called.
17. Calls go in rounds. Each is drawn at random from the free students who haven't had a turn in this round. When a judge is needed and some are free, but all of those have had theirs, a new round starts for everyone. A call uses the turn however it ends, and nothing else gives one back.
18. A call ends only when its student votes, passes, is marked away or becomes the partner on either entry, when it lapses, or when the comparison is called off or calling is turned off. It lapses two minutes after it's made, or up to five seconds later, which marks the student away. During a pause nobody new is called and no call lapses, and on resuming each open call gets two fresh minutes.
19. Only an active student is ever here, so being disabled or ceasing to be a student marks someone away. Apart from a lapse, only they or an instructor mark them here or away.
20. No reply tells a student who else is here, was called or has passed. The contest screen never names a judge, even to an instructor.
21. Only an instructor sets, replaces or removes a partner, and only while the entry is ranked, being placed or queued. An entry starts with none and has one at most, who is never its maker, and who was an active student when they were chosen. Changing a partner leaves the ranking, the queue, every vote and every verdict as they were.
22. Nobody becomes the partner on an entry that they've judged, which means voting on a comparison of it that's waiting or decided. That refusal names a judge, so for rule 11 an instructor who judged the entry as a student can't choose its partner at all. They can remove one.
23. Nothing on the desk of an instructor who once voted as a student depends on who else voted or is called. They're sent no open calls and no count of the judges or students still needed, on any comparison, with calling on or off.
24. No new title or name has a direction control, which is any of U+202A to U+202E or U+2066 to U+2069. Those that were saved with one stay as they were saved.
25. No title or name reorders the words around it, on a screen or a label. So a verdict reads winner first, and a credit reads maker first.
26. Nobody is let in under a name that the instructor wasn't shown. That's the name on the screen when "Let in" or "Let everyone in" was pressed.

### Who may see and do what
| Who | Sees | Does |
|-|-|-|
| A visitor | The sign-in form | Creates an account, signs in, resets a password |
| Someone waiting to be let in | Their own account | Changes their name and password |
| A student | Their own account, the ranking, the comparison now waiting, the queue, every verdict, and their own registrations, votes and call, and whether they're here | Registers illusions, edits or withdraws them until they're admitted, and votes. While calling is on, marks themselves here or away, and passes when called |
| An instructor | What students see, every registration, and the class list with each person's address and whether they're here. Unless they once voted themselves, each person's number of votes, the open calls, and how many more judges are needed | Lets people in, invites and disables them, gives roles, renames students, admits entries or sends them back, takes them out, sets their partners, pauses the judging, turns calling on and off, marks students here or away, and downloads the ranking |

## Other rules that a user would notice
- An entry gets its exhibit letter (A to Z, and then AA) when it's admitted. Entries are placed in that order, and a letter is never used again.
- The first entry has nothing to be compared with, so it's ranked at once.
- With an odd number of places left, a verdict leaves the larger or the smaller half.
- A student can have any number of entries in the contest, and up to three registrations that aren't admitted yet.
- Two entries in the contest can't share a title, whatever its case, its spacing or any invisible characters. Letters that merely look alike, such as a Latin and a Cyrillic a, are left to the instructor's eye.
- A title is refused if none of it can be seen.
- A title or a name that's refused for a direction control says why beside its field. An old registration that has one can still be admitted or sent back, but its maker has to retype the title to save an edit.
- An old title or name is shown without its direction controls wherever it shares a line with other words. The spreadsheet has it as it was saved.
- A registration that's sent back carries the instructor's reason, and returns to the desk when its maker saves it again. A save from a screen that hasn't shown that reason is refused. The screen then shows it, and keeps what was typed.
- A viewing note is shown and printed as one paragraph, with each run of line breaks and spaces as one space. The saved text keeps them.
- An instructor can take any entry out, for good, as when its paper is lost or copied. That keeps its verdicts on record. If that changes which two entries are to be compared, the waiting comparison is called off, and its votes decide nothing.
- While the judging is paused, votes are refused, and those already cast are kept.
- Calling starts off and everyone starts away, in old data too. While it's off, any student may vote, even one who is away or has passed. Switching it keeps the votes, who's here, the round and the passes, and so does a restart.
- An instructor can mark students here or away while calling is off. A student can't.
- A student who passes stays here, and is never called to that comparison again. A pass is refused from anyone who isn't called to the comparison that it names. One who is called can pass during a pause.
- A student whose call ended without a vote or a pass can be called to the same comparison again.
- If too many of those who are here have passed, the comparison waits until others come or calling is turned off.
- Passing, and marking everyone away, both ask first.
- A restart keeps each call's deadline, so one that fell due meanwhile lapses at once. A vote or a pass that arrives after the deadline is refused.
- A called student is told on every screen and in the tab's title, with the time left by the server's clock. After a lapse, every screen says so and offers to mark them here, until they're next marked here or away.
- While calling is on, students who aren't called see the pair and the number of votes, with no vote buttons. A vote from one is refused, and they're told why.
- The contest screen's title says when the reader's vote is needed. In a tab that's behind another, that or a call takes up to 15 seconds, or longer if the browser slows the tab down.
- A vote that was cast stays counted if its voter is later disabled or made an instructor.
- An instructor changes a student's name on the Class screen, and the student's entries show the new one. The student's Account screen says whom to ask. Instructors, and people who are waiting to be let in, change their own.
- Two people can share a name, so the instructor's spreadsheet has each maker's and partner's address too, and so does the choice of partners.
- An invitation that's sent again belongs to whoever sent it last.
- If disabling or demoting an instructor would end any invitations, the Class screen first says how many, and asks. Any that they send while that question is open end too.
- A promotion that's refused names the entries to take out, those to remove them from as partner, and the registrations to withdraw. An instructor who already had work in older data keeps their role, even through being disabled and enabled, but once demoted is held to rule 13.
- An account can make 250 calls at once, and then 50 a second, which is far more than a person can. Any more are refused.
- An instructor who once voted as a student doesn't see anyone's number of votes, since that could tell them who outvoted them. Their desk says why the calls are hidden, with calling on or off, and they can still work the switch. A vote on a comparison that was called off counts for this too.
- A verdict shows who won, and never its score, since 3–0 would give away all three votes.
- A comparison needs three students besides its makers and their partners, and otherwise waits until more are let in. The instructor's desk says when that's so, except to one who once voted.
- An entry with a partner reads "Ann and Flo" wherever its maker is named, maker first, by their present names. For both of them it's marked "(you)", is in My entries, and counts on the Class screen. In the spreadsheet, the partner's row follows the maker's.
- A student can be the partner on any number of entries. They stay credited if they're disabled, or if the entry is taken out.
- A partner who is replaced or removed may judge that entry from then on. A vote on a comparison that was called off decided nothing, so it doesn't stop its voter from becoming a partner.
- The choice of partners lists every other active student, even one who has judged the entry and would be refused.
- A change of partner is refused if its screen hasn't yet shown another instructor's.
- The Class screen shows every instructor who's here, even one who once voted, since they need that to run the room.
- On a phone 320 px wide, nothing spills out of the two cards, however long the names.
- Someone whose name has changed since the press stays waiting, and their row says why. The others are still let in. Someone who's waiting gets no role in any other way.
- From 320 px up, the Class screen shows the whole name and address of each person who's waiting, with no hovering or sideways scrolling.
- There's no class roll. Only the instructor's care in letting people in stops a student from voting for their own work from a second account.
- Votes stay saved under their voters, so that each student can see their own. Whoever runs the server can read them.
