# Reviews

## January 9, 2027, of d656a67
I found no way to get a place or a turn against the rules, or to read another trainee's remark.

- **On the built server:** visitors, newcomers and trainees calling what isn't theirs, one post sent four times at once, 40 races of a change of kind against a confirmation, a kill and a restart, the edges of the rules about days, odd text in names of kinds and wells with a real mail relay, and 300 trainees with 97 open jobs.
- **In scenes:** changes of kind that meet leavers, late jobs and open forms, mail outages, cancelled and reloaded forms, a record form that's open over midnight, 600 random steps on a senior's screens, and a job's page at phone width.

The cases start as those in TICKET.md do: it's March 1, 2027, Sam and Pat are seniors, Ann, Bo, Cy and Di are trainees, Di has finished Hot oiling, and there's a Pigging job on March 8.

### Bugs, worst first
1. **No screen leads to the logbook of someone who has left training, so nobody can see who took them out.**
   - Input: Bo and Cy volunteer, and Bo is proposed to watch. Sam disables Bo, and confirms Cy.
   - Right: NOTES.md says that a senior may take someone out of training, "and everyone can see who did". It also says that a senior can enter a leaver's turn by hand. Both need Bo's logbook.
   - Seen: Jobs, Lines, Trainees, Past jobs, People and the job's page have no link to it, even for Sam. The job's history has Bo putting his name down and Sam confirming Cy, and nothing of why Bo was passed over. The logbook only opens by its address, whose id no screen shows. It's the same when Ann is made a senior, and she loses "My logbook" too.
2. **Mail tells people to put their name down when they can't.**
   - Input: (a) Bo is confirmed, and an admin makes him a senior. (b) While the relay is down, Sam posts a Pigging job for March 10 and changes it to Hot oiling. (c) While it's down, Sam releases Bo and calls the job off. (d) Sam posts a job for today, and the relay is down until tomorrow.
   - Right: in (a) Bo has left the lines, and seniors take no turns. For the rest, NOTES.md says that a held-up mail is dropped if its news is no longer true, and that a posting is mailed to trainees who haven't finished that kind.
   - Seen: in (a) and (c) Bo is mailed "You keep your place in line, and can put your name down again", and in (c) no mail tells him that the job is off. In (b) Di is mailed "New job: Hot oiling", with "If you can come, put your name down". In (d) all four get that invitation to yesterday's job.
3. **A refused change of kind tells the senior to do something that they can't.**
   - Input: Bo is confirmed to watch and Ann to help on a Pigging job of March 1. On March 2, Pat changes it to Hot oiling.
   - Right: the refusal is as NOTES.md says, but its advice should be possible. Nobody can be released once the job's day has passed.
   - Seen: "Release them first, or call the job off", on a page that has no Release button.

### For the owner to decide
I saw each of these. They're gaps that README.md or NOTES.md names, or cases that no rule covers.

- **Should renaming a kind be in the history?** Sam renames Pigging to Swabbing. The job and its confirmed crew are now Swabbing, and so is Ann's past turn. There's no history line and no mail, and an answer from a screen that still says Pigging is accepted. To a trainee that's a change of kind with none of its safeguards.
- **Should withdrawing an invitation warn of what goes with it?** Sam invites Ed at a mistyped address, and enters his start date and a turn, as README.md advises. Withdrawing takes one click and asks nothing. Invited again, Ed has no turns and has waited 0 days. The old turn is on no screen that has a link, and still keeps its kind from being removed.
- **Should a crew be kept when a mistyped kind is corrected?** Di is confirmed on a "Piging" job, and Cy, who is further up the line, then stands by. Changing it to Pigging is refused until Di is released. This is the open question in NOTES.md, and it reaches someone who is ready for the same place at the new kind.
- **Should today's unrecorded job hold up a confirmation, as yesterday's does?** Bo misses this morning's job, and is first in line for March 8. Sam confirms that one in the evening, and then records that Bo didn't complete. Cy has the place.
- **Should a name stay down through a move that its owner never heard of?** Bo volunteers and is disabled, the job moves to March 20, and he's enabled again. He's proposed for that day, and has had no mail about it.
- **Should lookalike names be refused?** A newcomer who adds a zero-width space to "Sam" is let in, and their history lines read as the senior's. Likewise "Hot oiling" with two spaces is accepted as another kind.
- **Should a free place be mailed to the other seniors if its poster is disabled during an outage?** Bo gives up his place, and Sam is disabled before the relay is back. Nobody is mailed.
- **Should a strike be undoable on the job's page?** Sam strikes Cy's turn by mistake, and enters it again. The job still says that Cy didn't complete.
- **Should a job be recorded for a day before its trainee's start?** Cy's start is moved to March 4, and then his March 1 job is recorded. His wait runs from March 1.
