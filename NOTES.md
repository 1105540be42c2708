# Notes

## Open questions
There are none.

## Rules that must always hold
Who may see and do what:

- **A visitor** sees only the sign-in form.
- **A newcomer** has made an account, and sees nothing but that account until a senior lets them in.
- **A trainee** sees the jobs, the lines and everyone's turns. They answer for themselves, and change nothing else.
- **A senior** also keeps the kinds of job, posts jobs, confirms crews, records turns, gives and changes verdicts, corrects logbooks, and lets trainees in or disables them. Seniors take no turns.
- **An admin** is a senior who also gives out roles.

Whatever anyone does:

1. Nobody helps or leads until a senior has passed them at the step before, on that kind of job.
2. Nobody is given a place, or keeps one through a change of kind, day or time, on a job that starts before another of that kind on which they have a turn, under either verdict. The code calls that a *later turn*. The same start is fine.
3. Each place goes to the eligible volunteer who has waited longest.
4. Missing a chance costs no seniority. Not answering, saying no, being passed over, dropping out, not completing a part and a job being called off all leave a wait as it was.
5. Only a senior can record a turn, or correct a logbook or a start date, and never their own.
6. Only a senior can post a job, change it or confirm its crew. Every change of its kind is in its history, under the names that both kinds had then.
7. Nobody puts another person's name down, and nobody takes another's name off a job, except by releasing them from its crew.
8. Nobody holds two places on one kind of job at once.
9. A confirmed place is kept until it's given up or released, even if someone who has waited longer puts their name down afterward.
10. A job that's been recorded or called off never changes, and the history is never rewritten.
11. A part that's recorded as completed gains its turn, under either verdict. Any other change to someone's turns, verdicts, start date or being in training is in their history, with who made it.
12. No correction puts a turn before its trainee's start, unless it was before it already. The same day is fine.
13. Changing a verdict never moves the day from which anyone's wait is counted. Changing a job's kind changes nobody's turns, verdicts or wait, at any kind.
14. A senior's remark on a turn, or reason for asking for another, is seen only by that trainee and the seniors. The verdict itself is public.
15. A visitor or newcomer learns nothing of anyone else's name.
16. No rename makes one person's history lines read as another's. The one exception follows from rule 15: of two who already share an original name, one who is made a newcomer can pick a name that makes them read alike again.
17. Whoever may see logbooks can reach a leaver's by links, unless it's a withdrawn invitation's and has no turns. Trainees lists the leavers apart from the rest, by name, and an open job's page lists those among its volunteers, even one who is still on its crew.
18. No mail advises what its reader can't do as it's sent, and nobody is mailed about a job unless they could open it at that moment.

## Other rules
### Lines
- A trainee is eligible only for the first step that they haven't passed at a kind of job, and one who has been passed at leading it is finished. A place that no volunteer is ready for stays empty.
- A wait is counted for each kind of job: from the day of the trainee's last completed turn at it, whatever its verdict, or else from the day that they started training.
- A trainee who holds a place is passed over for other jobs of that kind, until its job is recorded or called off, or they give it up or are released.
- Someone who is passed over for a place or a later turn can still have their name down, and doesn't count as ahead of anyone on that job. Its page says why, and gives the later turn if both apply.
- If a volunteer would be proposed but for a place that they hold on a later day, the sooner job tells them that giving that up would put them first, with its day and a link. Seniors see their name and that day beside Confirm.
- The lines mark a repeat of a step, as in "2nd turn". Totals and the table of trainees count steps passed. Past jobs names whoever completed a part, under either verdict.

### Answers and crews
- Names go down, crews are confirmed and people are released up to the end of the job's day. After that, a refusal that would advise a release advises moving the job first.
- A trainee can put their name down for one job at most 20 times in 24 hours. That doesn't limit taking it off.
- A senior may confirm as soon as one name is down, since some jobs come at an hour's notice. The page says who is further up the line and hasn't answered. A senior can't overrule the proposal.
- A volunteer for a place that's already confirmed stands by, and the first in line is proposed if it comes free.
- A job whose day has passed holds its crew until it's closed or moved. Until then, confirming another crew of that kind is refused if one of them has volunteered for it and could be ahead of someone who is proposed, under any of the three outcomes.
- A trainee may be on crews of two kinds on one day. Both jobs show a warning.
- An answer or a decision about a job is refused from a screen that still shows another kind, day, time, well or notes.

### Changing a job
- A job can't be posted for, or moved to, a day that has passed or that's over a year away. Moving it keeps its names and its crew, apart from anyone on the crew who has left training, and those who couldn't come are asked again.
- Any senior may change an open job's kind to one that still exists, alone or with its other details, and the save is accepted or refused as a whole. Names stay down, and whoever can't come still can't, unless the day moves too. A volunteer who has finished the new kind isn't proposed, and can still take their name off.
- A confirmed crew stays through a change of kind if each of them could be confirmed in the same place at the new kind: they'd be proposed for it from the names that are down now, no late job holds that up, and they have no turn at that kind after the job's day. So a leaver on the crew stops the change, unless the same save moves the job and so releases them.
- A save that's refused because of its crew names whoever is in the way. A senior has to release them, and they then have to put their names down again.
- A kind of job can be removed only while it has no jobs and no turns.

### Records and logbooks
- A part is recorded as "Completed", which passes the trainee at that step, as "Completed, needs another turn", or as "Not completed". One that needs another is a real turn, but leaves them in line for the same step. That's allowed at any step, any number of times.
- A job is recorded on its day or later, and a turn counts from the job's day, however late it's recorded.
- If a place changes hands while a senior is filling in the job's record, that place's outcome and remark are cleared.
- Asking for another turn takes a reason that isn't blank, of up to 1,000 characters. In a job's record, that's the remark.
- A logbook lists every turn. It shows each remark and reason under its kind, with who gave it and the turn that it's about, in the order of the turns' days, and keeps it after a change of verdict or a strike. Once a kind is removed, each of its reasons stays under the name that the kind had when it was given.
- A senior may enter a turn by hand at a trainee's present step, with either verdict, but not for a day before their last turn at that kind. A turn or a start date that's entered by hand has to be in the last twenty years.
- A senior may strike a trainee's last turn at a kind, which puts them back at its step with the wait that they'd have without it.
- A senior may change the verdict on that last turn, either way. The trainee changes lines at once, and their name stays down wherever it was. The turn also shows who gave its present verdict.
- An entry, a strike or a change of verdict is refused while the trainee holds a place on that kind of job, and from a screen that no longer shows their turns at that kind as they are.

### Mail
- Trainees who haven't finished a kind are mailed when a job of it is posted, or its day, time or well changes. When a job's kind changes, each trainee who hasn't finished the new kind, or whose name is down, gets one mail that says so, whatever else the save changed.
- A trainee is mailed when they're confirmed or released, and volunteers when a job is called off. A release mail says so if the job has been called off, or if its reader is out of training. Nobody who is out of training is told that they keep their place in line.
- When a trainee gives up a place, or it's freed because they left training, the job's poster alone is mailed, if at that moment they're a senior or admin who isn't disabled. Otherwise every senior and admin who isn't disabled is mailed, once each. The mail names whoever is off the crew.
- A trainee is mailed when a job's record asks for another turn, and when a verdict of theirs is changed, but not for an entry by hand or a strike. The mail gives the kind, their next step or that they've finished, and a link to their logbook, but no reason.
- A mail that was held up gives the job or the next step as it is when it's sent, and is dropped if its news is no longer true. "New job" is dropped unless its reader can put their name down, and hasn't already. Any other mail keeps its news, and leaves out just the advice that rule 18 forbids.

### People
- A trainee who is disabled or given another role leaves the lines, and gives up their places on later days. They keep one on today's job or an earlier one, unless it's then moved to any other day, even today. A senior can still enter their turns by hand. If they come back, their waits are as they were.
- A person's original name is the one under which they were first let in or added, or last invited. For an account from before original names were kept, it's the one that they had at the upgrade. Once their name is another, each history line that names them gives both, as in "Pat R. (formerly Sam)".
- A rename, an invitation or any way of letting someone in is refused if the name is the present or original name of another who was let in or invited, even one who has since been disabled or made a newcomer. So is a name that the history would show just as it shows another, as by typing "(formerly Sam)" into it. A withdrawn invitation frees its name.
- A visitor's or newcomer's own choice of name is never refused as taken, and an admin is always added at a start. A name that's already shared may stay, through a change of role, being disabled and enabled, or an invitation that's sent again. But nobody goes back to it after a rename, or is let in under it.
- People shows every address in full, without scrolling sideways, on any screen from 320 pixels wide.
