# Reviews

## January 9, 2027, of d656a67
I found no way to get a place or a turn against the rules, or to read another trainee's remark.

- **On the built server:** visitors, newcomers and trainees calling what isn't theirs, one post sent four times at once, 40 races of a change of kind against a confirmation, a kill and a restart, the edges of the rules about days, odd text in names of kinds and wells with a real mail relay, and 300 trainees with 97 open jobs.
- **In scenes:** changes of kind that meet leavers, late jobs and open forms, mail outages, cancelled and reloaded forms, a record form that's open over midnight, 600 random steps on a senior's screens, and a job's page at phone width.

The cases start as those in TICKET.md do: it's March 1, 2027, Sam and Pat are seniors, Ann, Bo, Cy and Di are trainees, Di has finished Hot oiling, and there's a Pigging job on March 8.

### Bugs, worst first
1. **No screen leads to the logbook of someone who has left training, so nobody can see who took them out.**
   - Input: Bo and Cy volunteer, and Bo is proposed to watch. Sam disables Bo, and confirms Cy.
   - Right: NOTES.md says that a senior may take someone out of training, "and everyone can see who did". It also says that a senior can enter a leaver's turn by hand. Both need Bo's logbook.
   - Seen: Jobs, Lines, Trainees, Past jobs, People and the job's page have no link to it, even for Sam. The job's history has Bo putting his name down and Sam confirming Cy, and nothing of why Bo was passed over. The logbook only opens by its address, whose id no screen shows. It's the same when Ann is made a senior, and she loses "My logbook" too.
2. **Mail tells people to put their name down when they can't.**
   - Input: (a) Bo is confirmed, and an admin makes him a senior. (b) While the relay is down, Sam posts a Pigging job for March 10 and changes it to Hot oiling. (c) While it's down, Sam releases Bo and calls the job off. (d) Sam posts a job for today, and the relay is down until tomorrow.
   - Right: in (a) Bo has left the lines, and seniors take no turns. For the rest, NOTES.md says that a held-up mail is dropped if its news is no longer true, and that a posting is mailed to trainees who haven't finished that kind.
   - Seen: in (a) and (c) Bo is mailed "You keep your place in line, and can put your name down again", and in (c) no mail tells him that the job is off. In (b) Di is mailed "New job: Hot oiling", with "If you can come, put your name down". In (d) all four get that invitation to yesterday's job.
3. **A refused change of kind tells the senior to do something that they can't.**
   - Input: Bo is confirmed to watch and Ann to help on a Pigging job of March 1. On March 2, Pat changes it to Hot oiling.
   - Right: the refusal is as NOTES.md says, but its advice should be possible. Nobody can be released once the job's day has passed.
   - Seen: "Release them first, or call the job off", on a page that has no Release button.

### For the owner to decide
I saw each of these. They're gaps that README.md or NOTES.md names, or cases that no rule covers.

- **Should renaming a kind be in the history?** Sam renames Pigging to Swabbing. The job and its confirmed crew are now Swabbing, and so is Ann's past turn. There's no history line and no mail, and an answer from a screen that still says Pigging is accepted. To a trainee that's a change of kind with none of its safeguards.
- **Should withdrawing an invitation warn of what goes with it?** Sam invites Ed at a mistyped address, and enters his start date and a turn, as README.md advises. Withdrawing takes one click and asks nothing. Invited again, Ed has no turns and has waited 0 days. The old turn is on no screen that has a link, and still keeps its kind from being removed.
- **Should a crew be kept when a mistyped kind is corrected?** Di is confirmed on a "Piging" job, and Cy, who is further up the line, then stands by. Changing it to Pigging is refused until Di is released. This is the open question in NOTES.md, and it reaches someone who is ready for the same place at the new kind.
- **Should today's unrecorded job hold up a confirmation, as yesterday's does?** Bo misses this morning's job, and is first in line for March 8. Sam confirms that one in the evening, and then records that Bo didn't complete. Cy has the place.
- **Should a name stay down through a move that its owner never heard of?** Bo volunteers and is disabled, the job moves to March 20, and he's enabled again. He's proposed for that day, and has had no mail about it.
- **Should lookalike names be refused?** A newcomer who adds a zero-width space to "Sam" is let in, and their history lines read as the senior's. Likewise "Hot oiling" with two spaces is accepted as another kind.
- **Should a free place be mailed to the other seniors if its poster is disabled during an outage?** Bo gives up his place, and Sam is disabled before the relay is back. Nobody is mailed.
- **Should a strike be undoable on the job's page?** Sam strikes Cy's turn by mistake, and enters it again. The job still says that Cy didn't complete.
- **Should a job be recorded for a day before its trainee's start?** Cy's start is moved to March 4, and then his March 1 job is recorded. His wait runs from March 1.

## January 9, 2027, of 98c8daa
A second look at the same code, where the review above didn't look. Its bugs and questions still stand, and aren't repeated here.

- **On the built server:** wrong and missing settings, a relay that refuses or defers one address, a second server on the same data, data that's cut short, missing or reached through a link, and 1,500 past jobs at 30 kinds. I found no bug there. I couldn't try `stet deploy docker` or out/backup, since this toolchain lacks the tool that writes them.
- **In scenes:** joining, inviting again, withdrawing and turning away, a demotion or a sign-in by someone else while a remark is showing, Back with a dialog open, slow, offline and repeated answers, two jobs on one day, the tables' search, a browser in another time zone, 1,200 random steps, and the other screens at phone width.

In these cases it's March 1, 2027, and Sam is a senior. Ann and Bo are trainees with no turns, and Ann is ahead of Bo.

### Bugs, worst first
1. **A trainee can be on record as helping before they watched, if both jobs are on one day.**
   - Input: Sam posts Pigging for today at 7:30 AM and at 3:00 PM. Ann is confirmed to watch the first, with Bo standing by, and Bo is confirmed to watch the second. At 6:00 PM, Sam records the second as completed, and opens Jobs.
   - Right: Bo isn't proposed to help at 7:30 AM. SPEC.md says "Nobody helps before watching", and that job began before the one that he watched.
   - Seen: Bo is proposed to help on the morning's job, and Sam is offered "Confirm crew". That's accepted, Bo is mailed "You're to help" for 7:30 AM, and recording it passes him at helping. Nothing warns of the order.
   - A change of kind gets there too. Bo, who has watched Hot oiling, helps on a Hot oiling job at 7:30 AM, and watches his first Pigging at 3:00 PM, which is recorded. The next day, Sam changes the morning's job to Pigging and records it. Both are accepted, though NOTES.md has that change refused when the watch is a day later.
2. **On a phone, a newcomer's address is cut off, so a senior can't tell a stranger from the real trainee.**
   - Input: jose.hernandez.ruiz@example.com and a stranger at jose.hernandez.ruiz@example.net both join as "Jose Hernandez". Sam opens People on a screen that's 390 pixels wide.
   - Right: each address can be read in full. Anyone can join under any name, so it's all that Sam has to go by, and whoever is let in sees every job, well and logbook.
   - Seen: two identical rows, "Jose Hernandez, jose.hernandez.ruiz@example…", and "Let in as a trainee" asks nothing more. If Sam picks the wrong one, letting in the real Jose under that name is refused, even once the stranger is disabled.

### For the owner to decide
I saw each of these.

- **Should a trainee who missed a job be told that they may still be first?** Ann misses her March 1 job, and nobody has recorded it. On March 2, a job for March 8 tells her "You have a place on another job of this kind, so others come first". Sam is told that everyone further up has answered or has another job, and confirms Bo. Had she put her name down anyway, that would have been refused until her job was closed, and she'd have been first.
- **Should a leaver keep a place on a job that's later today, with nobody told?** At 9:00 AM an admin disables Ann, who is confirmed for 3:00 PM. The dialog says that she gives up "any places on coming jobs". She stays "Confirmed" under "Coming up", with no sign that she has left. Sam isn't mailed, and Bo, who is standing by, isn't proposed. NOTES.md has her keep the place, but the dialog says otherwise.
- **Should a job be recorded before it starts?** At 9:00 AM, Sam records the 3:00 PM job, and Bo is passed. A recorded job can't be opened again.
- **Should someone be able to change their email address?** Nobody can, not even an admin. Inviting Ann at a new address is refused with "That name is taken", even once her old account is disabled. So a trainee who loses a mailbox gets no more mail about jobs, unless they start again with another name and an empty logbook.
- **Should mail outlast an outage of over three days?** Sam posts a job for March 20 while the relay is down. If it's back in 48 hours, Ann and Bo are mailed. If it takes 80 hours, they never are, though the job is still open. NOTES.md only has mail dropped when its news is no longer true.
- **Should the record form on Jobs stay open over midnight?** It closes as its job moves to "Waiting to be recorded". The remark is quoted in a notice, and the outcomes have to be chosen again. On the job's own page it stays open.
