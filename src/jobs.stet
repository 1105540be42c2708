// Posting a job, changing it and calling it off, which only seniors do.
import calls { Edit, Seen }
import time { Date, TimeOfDay }
import server/backend { ServerZone, Staff, Tx }
import ./access
import ./calendar
import ./history
import ./job_changes { JobChange }
import ./mail/tell
import ./model/job { Job, Plan, Site }
import ./model/kind { Notes }
import ./state { State }

pub data JobDetails { kind_id: Text, day: Date, time: TimeOfDay, site: Site, notes: Notes = "" }

// A job as someone saw it when they decided something about it.
pub data Posting { id: Text, details: JobDetails }

pub fn Posting.new(id: Str, job: Job) -> Posting { Posting { id, details: JobDetails(job) } }

fn JobDetails.new(job: Job) -> JobDetails {
  plan = job.plan
  JobDetails {
    kind_id: job.kind_id,
    day: plan.day,
    time: plan.time,
    site: plan.site,
    notes: plan.notes,
  }
}

fn JobDetails.plan(self) -> Plan { Plan { day: @day, time: @time, site: @site, notes: @notes } }

export mutation post(
  staff: Staff,
  edit db: State,
  edit tx: Tx,
  zone: ServerZone,
  details: JobDetails,
) -> Text {
  check_kind(db, details.kind_id)
  check_day(details.day, calendar.today(zone, tx.now))

  id = tx.new_id()
  job = Job { kind_id: details.kind_id, senior_id: staff.id, plan: details.plan() }
  db.jobs.insert(id, job)
  history.add(edit db, edit tx, id, :posted)
  tell.learners(db, edit tx, id, job, :posted)
  id
}

export mutation change(
  _: Staff,
  edit db: State,
  edit tx: Tx,
  zone: ServerZone,
  id: Text,
  details: Edit<JobDetails>,
) -> JobDetails {
  // A save that's accepted takes effect as a whole, and only a move touches the answers or crew.
  claim if succeeds {
    (old db).jobs.row(id) is some(was)
      and db.jobs.row(id) is some(now)
      and now.kind_id == result.kind_id
      and now.plan == result.plan()
      and (now.plan.day != was.plan.day
        or now == Job { ..was, kind_id: now.kind_id, plan: now.plan })
  }

  saved = access.open_job(db, id)
  wanted = details.over(JobDetails(saved))
  if wanted == JobDetails(saved) { return wanted }

  today = calendar.today(zone, tx.now)
  job_change = JobChange(id, saved, wanted.kind_id, wanted.plan())
  if job_change.is_new_day() { check_day(wanted.day, today) }
  if job_change.is_new_kind() { check_kind(db, wanted.kind_id) }
  job_change.check_crew(db, today)

  job_change.log(edit db, edit tx)
  job_change.save(edit db, edit tx)
  proof job_changes.keeps_rules(old db, db, job_change)
  job_change.mail(db, edit tx)
  wanted
}

export mutation call_off(_: Staff, edit db: State, edit tx: Tx, seen: Seen<Posting>) {
  id = seen.value.id
  saved = access.open_job(db, id)
  seen.check_unchanged(Posting(id, saved))
  db.jobs.put(id, Job { ..saved, status: :called_off })
  history.add(edit db, edit tx, id, :called_off)
  for trainee_id in saved.volunteers { tell.trainee(db, edit tx, trainee_id, id, :called_off) }
}

fn check_kind(db: State, kind_id: Str) {
  if not db.kinds.has(kind_id) {
    fail calls.invalid("Choose a kind of job.", field: "kind_id")
  }
}

// A day far ahead is most likely a slip, and would keep its crew from other jobs until then.
fn check_day(day: Date, today: Date) {
  if day < today {
    fail calls.invalid("That day has already passed.", field: "day")
  }

  if time.days_between(today, day) > 366 {
    fail calls.invalid("That's over a year away. Check the year.", field: "day")
  }
}
