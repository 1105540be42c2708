// Posting a job, changing it and calling it off, which only seniors do.
import calls { Edit, Seen }
import time { Date, TimeOfDay }
import server/backend { ServerZone, Staff, Tx }
import ./access
import ./calendar
import ./crews
import ./history
import ./model/job { Job, Plan, Site }
import ./model/kind { Notes }
import ./notices
import ./roster
import ./state { State }
import ./validity

pub data JobDetails { kind_id: Text, day: Date, time: TimeOfDay, site: Site, notes: Notes = "" }

// A job as someone saw it when they decided something about it.
pub data Posting { id: Text, details: JobDetails }

pub fn Posting.new(id: Str, job: Job) -> Posting { Posting { id, details: JobDetails(job) } }

fn JobDetails.new(job: Job) -> JobDetails {
  plan = job.plan
  JobDetails {
    kind_id: job.kind_id,
    day: plan.day,
    time: plan.time,
    site: plan.site,
    notes: plan.notes,
  }
}

fn JobDetails.plan(self) -> Plan { Plan { day: @day, time: @time, site: @site, notes: @notes } }

export mutation post(
  staff: Staff,
  edit db: State,
  edit tx: Tx,
  zone: ServerZone,
  details: JobDetails,
) -> Text {
  check_kind(db, details.kind_id)
  check_day(details.day, calendar.today(zone, tx.now))

  id = tx.new_id()
  job = Job { kind_id: details.kind_id, senior_id: staff.id, plan: details.plan() }
  db.jobs.insert(id, job)
  history.add(edit db, edit tx, id, :posted)
  notices.tell_learners(db, edit tx, id, job, :posted)
  id
}

export mutation change(
  _: Staff,
  edit db: State,
  edit tx: Tx,
  zone: ServerZone,
  id: Text,
  details: Edit<JobDetails>,
) -> JobDetails {
  saved = access.open_job(db, id)
  wanted = details.over(JobDetails(saved))
  (plan, today) = (wanted.plan(), calendar.today(zone, tx.now))
  if plan != saved.plan { change_plan(edit db, edit tx, id, plan, today) }

  // This comes second, so that a leaver whom a move releases doesn't stand in its way.
  if wanted.kind_id != saved.kind_id {
    change_kind(edit db, edit tx, id, wanted.kind_id, today)
    notices.tell_learners(db, edit tx, id, access.open_job(db, id), :kind_changed)
  } else if plan != (Plan { ..saved.plan, notes: plan.notes }) {
    notices.tell_learners(db, edit tx, id, access.open_job(db, id), :changed)
  }

  wanted
}

fn change_plan(edit db: State, edit tx: Tx, id: Str, plan: Plan, today: Date) {
  saved = access.open_job(db, id)
  var changed = Job { ..saved, plan }
  if plan.day == saved.plan.day {
    history.add(edit db, edit tx, id, :edited)
  } else {
    check_day(plan.day, today)
    changed.declined = []  // Those who couldn't come on the old day are asked again.
    history.add(edit db, edit tx, id, :moved(saved.plan.day, plan.day))
  }

  db.jobs.put(id, changed)
  if plan.day != saved.plan.day { roster.release_leavers(edit db, edit tx, id, changed) }

  // Only this job has changed, and its crew can only have shrunk, so the rows are still valid.
  prove db.jobs.differs_only_at((old db).jobs, id)
  proof {
    if (old db).jobs.row(id) is some(was) and db.jobs.row(id) is some(now) {
      validity.filling_keeps_places_single(old db, db, id, was, now)
      prove if validity.crew_has_volunteered(was) { validity.crew_has_volunteered(now) }
    }
  }
}

fn change_kind(edit db: State, edit tx: Tx, id: Str, kind_id: Str, today: Date) {
  check_kind(db, kind_id)
  saved = access.open_job(db, id)
  changed = Job { ..copy saved, kind_id }
  crews.check_fits_new_kind(db, changed, today)

  history.add(edit db, edit tx, id, :kind_changed(db.kind_of(saved).name, db.kind_of(changed).name))
  db.jobs.put(id, changed)
}

export mutation call_off(_: Staff, edit db: State, edit tx: Tx, seen: Seen<Posting>) {
  id = seen.value.id
  saved = access.open_job(db, id)
  seen.check_unchanged(Posting(id, saved))
  db.jobs.put(id, Job { ..saved, status: :called_off })
  history.add(edit db, edit tx, id, :called_off)
  for trainee_id in saved.volunteers { notices.tell(db, edit tx, trainee_id, id, :called_off) }
}

fn check_kind(db: State, kind_id: Str) {
  if not db.kinds.has(kind_id) {
    fail calls.invalid("Choose a kind of job.", field: "kind_id")
  }
}

// A day far ahead is most likely a slip, and would keep its crew from other jobs until then.
fn check_day(day: Date, today: Date) {
  if day < today {
    fail calls.invalid("That day has already passed.", field: "day")
  }

  if time.days_between(today, day) > 366 {
    fail calls.invalid("That's over a year away. Check the year.", field: "day")
  }
}
