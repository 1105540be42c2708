# Notes

## Open questions
There are none.

## Rules that must always hold
Who may see and do what:

- **A visitor** sees only the sign-in form.
- **A newcomer** has made an account, and sees nothing but that account until a senior lets them in.
- **A trainee** sees the jobs, the lines and everyone's turns. They answer for themselves, and change nothing else.
- **A senior** also keeps the kinds of job, posts jobs, confirms crews, records turns, gives and changes verdicts, corrects logbooks, and lets trainees in or disables them. Seniors take no turns.
- **An admin** is a senior who also gives out roles.

Whatever anyone does:

1. Nobody helps or leads until a senior has passed them at the step before, on that kind of job.
2. Each place goes to the eligible volunteer who has waited longest.
3. Missing a chance costs no seniority. Not answering, saying no, being passed over, dropping out, not completing a part and a job being called off all leave a wait as it was.
4. Only a senior can record a completed turn, and nobody records their own.
5. Only a senior can post or change a job, or confirm its crew.
6. Nobody puts another person's name down.
7. Nobody holds two places on one kind of job at once.
8. A job that's been recorded or called off never changes, and the history is never rewritten.
9. A senior's remark on a turn, or reason for asking for another, is seen only by that trainee and the seniors.
10. A confirmed place is kept until it's given up or released, even if someone who has waited longer puts their name down afterward. Nobody takes another person's name down, except by releasing them from a crew.
11. A part that's recorded as completed gains its turn, under either verdict. Any other change to someone's turns, verdicts, start date or being in training is in their history, with who made it. Nobody corrects their own logbook or start date.
12. No rename makes one person's history lines read as another's, except as rule 13 requires for two who already share an original name.
13. A visitor or newcomer learns nothing of anyone else's name.
14. No correction puts a turn before its trainee's start, unless it was before it already.
15. Changing a verdict never moves the day from which anyone's wait is counted.
16. Changing a job's kind changes nobody's turns, verdicts or wait, at any kind.
17. Only a senior can change a job's kind, and every such change is in the job's history.
18. Nobody is given a place, or keeps one through a change of kind, day or time, on a job that starts before the job that made them ready.
19. Whoever may see logbooks can reach a leaver's by links, unless it's a withdrawn invitation's and has no turns.
20. No mail advises what its reader can't do as it's sent.

## Other rules
- A trainee is eligible only for the first step that they haven't passed at a kind of job, and one who has been passed at leading it is finished. A place that no volunteer is ready for stays empty.
- A trainee isn't eligible for a job that starts before another of that kind on which they have a turn, under either verdict. The same start is fine. Their name stays down, or can be put down, and the job's page says why they're passed over. They don't count as ahead of anyone there.
- A change of a job's kind, day or time is refused if the job would then start before one on which someone of its crew has a turn, and the refusal names them. A crew that an earlier release confirmed in that position stays. Its job can be recorded, and its well and notes can change.
- A part is recorded as "Completed", which passes the trainee at that step, as "Completed, needs another turn", or as "Not completed". One that needs another is a real turn, but leaves them in line for the same step. That's allowed at any step, any number of times. A turn from an earlier release counts as passed.
- A senior may change the verdict on a trainee's last turn at a kind of job, either way. The trainee changes lines at once, and their name stays down wherever it was. The turn keeps its day, its job and the senior who recorded it, and also shows who gave its present verdict. Their history says who changed what, and so does that of the turn's job, whose page follows the logbook.
- Asking for another turn takes a reason that isn't blank, of up to 1,000 characters. In a job's record, that's the remark. The logbook shows each reason with who gave it and the turn that it's about, in the order of the turns' days, and keeps it after a later change or a strike. The verdict itself is public.
- The logbook lists every turn, and the lines mark a repeat of a step, as in "2nd turn". Totals and the table of trainees count steps passed. Past jobs names whoever completed a part, under either verdict.
- A wait is counted for each kind of job: from the day of the trainee's last completed turn at it, whatever its verdict, or else from the day that they started training.
- Of two trainees who have waited since the same day, the one who started training first is ahead, and then the one who was let in first. Answering early gains nothing.
- A trainee who holds a place is passed over for other jobs of that kind, until its job is recorded or called off, or they give it up or are released. Nothing is exchanged automatically.
- If a volunteer would be proposed but for a place that they hold on a later day, the sooner job tells them that giving that up would put them first, with its day and a link. Seniors see their name and that day beside Confirm, which still works.
- A senior may confirm as soon as one name is down, since some jobs come at an hour's notice. The page says who is further up the line and hasn't answered.
- A senior can't overrule the proposal. They may release someone from a confirmed crew, correct a logbook or a start date, or take someone out of training, and everyone can see who did.
- A trainee can put their name down for one job at most 20 times in 24 hours. They can always take it off.
- A volunteer for a place that's already confirmed stands by, and the first in line is proposed if it comes free.
- Names go down and crews are confirmed up to the end of the job's day. A job is recorded on its day or later, and a turn counts from the job's day, however late it's recorded.
- A job whose day has passed holds its crew until it's closed or moved. Until then, confirming another crew of that kind is refused if one of them has volunteered for it and could be ahead of someone who is proposed, under any of the three outcomes.
- A job can't be posted for, or moved to, a day that has passed or that's over a year away. Moving it keeps its names and its crew, apart from anyone who has left training, and those who couldn't come are asked again.
- Any senior may change an open job's kind to one that still exists, alone or with its other details, and the save is accepted or refused as a whole. From then on it's a job of the new kind. Names stay down, and whoever can't come still can't, unless the day moves too. A volunteer who has finished the new kind isn't proposed, and can still take their name off. The history gives both kinds, under the names that they had then.
- A confirmed crew stays through a change of kind if each of them could be confirmed in the same place at the new kind: they'd be proposed for it from the names that are down now, no late job holds that up, and they have no turn at that kind after the job's day. Otherwise the save is refused. It doesn't release those who don't fit: a senior has to, and they then have to put their names down again. So a leaver on the crew stops it, unless the same save moves the job and so releases them.
- Nobody can be released once a job's day has passed. A refusal that would advise a release then advises moving the job first.
- An answer or a decision about a job is refused from a screen that still shows another kind, day, time or well.
- When a job's kind changes, each trainee who hasn't finished the new kind, or whose name is down, gets one mail that says so, whatever else the save changed.
- Trainees who haven't finished that kind are mailed when a job is posted, or its day, time or well changes. A trainee is mailed when they're confirmed or released, and volunteers when a job is called off. Nobody is mailed about a job unless they could open it at that moment. A mail that was held up gives the job's present kind, day, time and well, and is dropped if its news is no longer true.
- Mail goes by how things stand as it's sent. "New job" is dropped unless its reader can put their name down: they're in training and haven't finished that kind, the job is open and its day hasn't passed, and their name isn't down already and hasn't been put down 20 times in 24 hours.
- Any other mail keeps its news, but advises an answer only if its reader can give it. One about a free place says that it needs filling only to a senior or admin, and only until the job's day has passed.
- A release mail says so if the job has been called off, or if its reader is out of training. Nobody who is out of training is told that they keep their place in line.
- A trainee is mailed when a job's record asks for another turn, and when a verdict of theirs is changed. The mail gives the kind, their next step as it's sent or that they've finished, and a link to their logbook, but no reason. If it was held up, it's dropped once that verdict no longer stands. Entries by hand and strikes send nothing.
- When a trainee gives up a place, or it's freed because they were disabled or given another role, the job's poster alone is mailed, if at that moment they're a senior or admin who isn't disabled. Otherwise every senior and admin who isn't disabled is mailed, once each. That includes a leaver's place that only comes free when its job is moved. The mail names whoever is off the crew. Its readers are chosen as the place comes free, so if the poster is disabled while it's held up, nobody gets it.
- If a place changes hands while a senior is filling in the job's record, that place's outcome and remark are cleared.
- A trainee who is disabled or given another role leaves the lines, and gives up their places on later days. They keep one on today's job or an earlier one, unless it's then moved to any other day, even today. If they did their part before they left, a senior can enter that turn by hand. If they come back, their waits are as they were.
- Trainees lists everyone who has left training apart from the rest, by name, with a link to their logbook. It leaves out only a withdrawn invitation that has no turns. An open job's page does the same for each of its volunteers who has left, even one who is still on its crew.
- A kind of job can be removed only while it has no jobs and no turns. It isn't kept for the sake of its reasons, which stay in the logbook under the name that it had.
- A senior may enter a turn by hand at a trainee's present step, with either verdict, or strike their last one, which puts them back at its step with the wait that they'd have without it. An entry, a strike or a change of verdict is refused while the trainee holds a place on that kind of job, and from a screen that no longer shows their turns at that kind as they are. A turn or a start date that's entered by hand has to be in the last twenty years.
- Striking a turn leaves its job's saved row as it was. But the job's page and the table of past jobs go by the logbook, so they show that part as not completed, and the job's history gains a line about the strike. Entering the turn again by hand doesn't undo that.
- A turn can't be entered by hand for a day before its trainee's start or their last turn at that kind, and a start can't be moved later to a day after any of their turns. The same day is fine, and so is moving a start earlier. A turn that's already saved counts whatever its day, and a job is recorded whatever its crew's starts.
- A trainee may be on crews of two kinds on one day. Both jobs show a warning.
- A person's original name is the one under which they were first let in or added, or last invited. For an account from an earlier release, it's the one that they had at the upgrade. Once their name is another, each history line that names them gives both, as in "Pat R. (formerly Sam)".
- A rename, an invitation or any way of letting someone in is refused if the name is the present or original name of another who was let in or invited, even one who has since been disabled or made a newcomer. So is a name that the history would show just as it shows another, as by typing "(formerly Sam)" into it. Names that differ only in case or extra spaces are the same name. A withdrawn invitation frees its name.
- A visitor's or newcomer's own choice of name is never refused as taken, and an admin is always added at a start. A name that's already shared may stay, through a change of role, being disabled and enabled, or an invitation that's sent again. But nobody goes back to it after a rename, or is let in under it.
- Two people who already share an original name aren't told apart unless one of them is renamed. If one is then made a newcomer, they can pick a name that makes the two read alike again, since refusing it would tell a newcomer of the other's name.
- People shows every address in full, without scrolling sideways, on any screen from 320 pixels wide.
- Days are those of the server's time zone.
