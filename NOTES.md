# Notes

## Rules that must always hold
1. Nobody votes on a comparison that involves their own work, without exception. An entry is the work of its maker, who is the student that registered it, and of its partner if it has one.
2. A vote on a comparison that's already decided is refused. So is one on any other but the comparison now waiting.
3. Only students vote, each at most once on a comparison and in their own name. A vote is saved only from someone who is a student at that moment. It's never changed or taken back, even if its voter is later disabled or made an instructor.
4. A comparison is decided by exactly three votes, and its verdict is what most of them said. A verdict is never changed.
5. One entry is placed at a time, in the order of admission, and it's always compared with one that's already ranked. With nothing to compare it with, it's ranked at once.
6. Each verdict halves the range of places that are still possible, rounding up or down. Nothing else narrows it, apart from taking out an entry that's inside it. The newcomer slots in when one place is left.
7. Placing a newcomer never changes the order of the others. Nor does anything else.
8. An entry's place agrees with every verdict that it received, as a newcomer or as a rival.
9. Only an instructor admits an entry, takes one out, or pauses the judging. An admitted entry's title, viewing note and maker's account never change, and one that's taken out never comes back. During a pause votes are refused, and those already cast are kept.
10. Until it's admitted, a registration is seen only by its maker and the instructors, and only its maker can edit it.
11. No screen tells anyone else which way a person voted, so a verdict never shows its score, and nobody sees how a comparison is leaning until it's decided. No reply tells a student who else voted on a comparison, though crediting a partner shows everyone that they weren't a judge of that entry. A judge who was outvoted can work out that the other two chose the winner. They can also work out who those were if only three were free to judge, or only three of those haven't since been credited on either entry, or if someone who knows tells them.
12. An invitation works only while its sender, who is whoever sent it last, has remained an active instructor. Disabling or demoting an instructor withdraws every invitation of theirs that hasn't been accepted, whatever its role, and restoring them brings none back. README.md has the one exception, for old invitations.
13. Nobody becomes an instructor while they have a registration, even one that's sent back, or are the maker or partner of an entry that's ranked, being placed or queued. The refusal names each of those. An instructor registers nothing.
14. Only an instructor changes a student's name. They do so on the Class screen, the student's entries then show the new one, and the student's Account screen says whom to ask. Instructors, and people who are waiting to be let in, change their own.
15. Only an instructor turns calling on or off. While it's on, a vote is taken only from a student who's called, and votes and open calls together never exceed three. While it's off, no call is open, and even a student who is away or has passed may vote.
16. While calling is on and the judging isn't paused, no comparison is short of a judge while a student is free. A student is free if they're here, are the maker or partner of neither entry, and haven't voted on this comparison, passed it, or got an open call to it. Nobody else is called.
17. Calls go in rounds. Each is drawn at random from the free students who haven't had a turn in this round. When a judge is needed and some are free, but all of those have had theirs, a new round starts for everyone. A call uses the turn however it ends, and nothing else gives one back.
18. A call ends only when its student votes, passes, is marked away or becomes the partner on either entry, when it lapses, or when the comparison is called off or calling is turned off. It lapses two minutes after it's made, or up to five seconds later, which marks the student away. A vote or a pass that arrives after the two minutes is refused. During a pause nobody new is called and no call lapses, and on resuming each open call gets two fresh minutes.
19. Only an active student is ever here, so being disabled or ceasing to be a student marks someone away. Apart from a lapse, only an instructor marks them here or away, or they themselves while calling is on.
20. No reply tells a student who else is here, was called or has passed. The contest screen never names a judge, even to an instructor.
21. Only an instructor sets, replaces or removes a partner, and only while the entry is ranked, being placed or queued. An entry starts with none and has one at most, who is never its maker, and who was an active student when they were chosen. Changing a partner leaves the ranking, the queue, every vote and every verdict as they were.
22. Nobody becomes the partner on an entry that they've judged, which means voting on a comparison of it that's waiting or decided, and not on one that was called off. That refusal names a judge, so for rule 11 an instructor who judged the entry as a student can't choose its partner at all. They can remove one.
23. Nothing on the desk of an instructor who once voted as a student, even on a comparison that was called off, depends on who else voted or is called. They're sent no open calls, nobody's number of votes, and no count of the judges or students still needed, on any comparison, with calling on or off. Their desk says why, and they can still work the switch.
24. No new title or name has a direction control, which is any of U+202A to U+202E or U+2066 to U+2069, and the refusal says why beside its field. Older ones stay as they were saved, in the spreadsheet too. An old registration that has one can be admitted or sent back, but its maker has to retype the title to save an edit.
25. No title or name reorders the words around it, on a screen or a label, so an old one is shown without its direction controls wherever it shares a line. A verdict reads winner first, and a credit reads maker first.
26. Nobody is let in under a name that the instructor wasn't shown. That's the name on the screen when "Let in" or "Let everyone in" was pressed. Someone whose name has changed since stays waiting, and their row says why, while the others are let in. Someone who's waiting gets no role in any other way.

### Who may see and do what
| Who | Sees | Does |
|-|-|-|
| A visitor | The sign-in form | Creates an account, signs in, resets a password |
| Someone waiting to be let in | Their own account | Changes their name and password |
| A student | Their own account, the ranking, the comparison now waiting, the queue, every verdict, and their own registrations, votes and call, and whether they're here | Registers illusions, edits or withdraws them until they're admitted, and votes. While calling is on, marks themselves here or away, and passes when called |
| An instructor | What students see, every registration, and the class list with each person's address and whether they're here. Subject to rule 23, each person's number of votes, the open calls, and how many more judges are needed | Lets people in, invites and disables them, gives roles, renames students, admits entries or sends them back, takes them out, sets their partners, pauses the judging, turns calling on and off, marks students here or away, and downloads the ranking |

## Other rules that a user would notice
### Entries
- An entry gets its exhibit letter (A to Z, and then AA) when it's admitted, and a letter is never used again.
- A student can have any number of entries in the contest, and up to three registrations that aren't admitted yet.
- Two entries in the contest can't share a title, whatever its case, its spacing or any invisible characters. A title is also refused if none of it can be seen.
- A registration that's sent back carries the instructor's reason, and returns to the desk when its maker saves it again. A save from a screen that hasn't shown that reason is refused. The screen then shows it, and keeps what was typed.
- A viewing note is shown and printed as one paragraph, with each run of line breaks and spaces as one space.
- Taking an entry out keeps its verdicts on record. If that changes which two entries are to be compared, the waiting comparison is called off, and its votes decide nothing.

### Judging
- The desk says when the class has too few students to decide the waiting comparison.
- The contest screen's title says when the reader's vote is needed. In a tab that's behind another, that or a call takes up to 15 seconds, or longer if the browser slows the tab down.
- Everyone starts away. Switching calling keeps the votes, who's here, the round and the passes. So does a restart, which also keeps each call's deadline, so one that fell due meanwhile lapses at once.
- A called student is told on every screen and in the tab's title, with the time left by the server's clock. After a lapse, every screen says so and offers to mark them here, until they're next marked here or away.
- While calling is on, students who aren't called see the pair and the number of votes, with no vote buttons. If one votes anyway, the refusal says why.
- Only a student who is called to a comparison can pass on it, which they can do during a pause too. They stay here. If too many have passed, the comparison waits until others come or calling is turned off.
- Passing, and marking everyone away, both ask first.

### Partners
- An entry with a partner reads "Ann and Flo" wherever its maker is named, by their present names. For both of them it's marked "(you)", is in My entries, and counts on the Class screen. In the spreadsheet, the partner's row follows the maker's.
- A student can be the partner on any number of entries. They stay credited if they're disabled, or if the entry is taken out. Once replaced or removed, they may judge that entry.
- The choice of partners lists every other active student, even one who has judged the entry and would be refused.
- A change of partner is refused if its screen hasn't yet shown another instructor's.

### People
- Two people can share a name, so the spreadsheet and the choice of partners have each person's address too.
- If disabling or demoting an instructor would end any invitations, the Class screen first says how many, and asks. Any that they send while that question is open end too.
- An account can make 250 calls at once, and then 50 a second, which is far more than a person can. Any more are refused.

### Phones
- From 320 px up, nothing spills out of a comparison's two cards, however long the names. The Class screen shows the whole name and address of each person who's waiting, with no hovering or sideways scrolling.
