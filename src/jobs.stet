// Posting a job, changing it and calling it off, which only seniors do.
import calls { Edit, Seen }
import time { Date, TimeOfDay }
import server/backend { ServerZone, Staff, Tx }
import /share/places { Place }
import ./access
import ./calendar
import ./crews
import ./history
import ./model/job { Job, Plan, Site }
import ./model/kind { Notes }
import ./notices
import ./roster
import ./standings
import ./state { State }
import ./validity
import ./ways_out { way_out }

pub data JobDetails { kind_id: Text, day: Date, time: TimeOfDay, site: Site, notes: Notes = "" }

// A job as someone saw it when they decided something about it.
pub data Posting { id: Text, details: JobDetails }

pub fn Posting.new(id: Str, job: Job) -> Posting { Posting { id, details: JobDetails(job) } }

fn JobDetails.new(job: Job) -> JobDetails {
  plan = job.plan
  JobDetails {
    kind_id: job.kind_id,
    day: plan.day,
    time: plan.time,
    site: plan.site,
    notes: plan.notes,
  }
}

fn JobDetails.plan(self) -> Plan { Plan { day: @day, time: @time, site: @site, notes: @notes } }

export mutation post(
  staff: Staff,
  edit db: State,
  edit tx: Tx,
  zone: ServerZone,
  details: JobDetails,
) -> Text {
  check_kind(db, details.kind_id)
  check_day(details.day, calendar.today(zone, tx.now))

  id = tx.new_id()
  job = Job { kind_id: details.kind_id, senior_id: staff.id, plan: details.plan() }
  db.jobs.insert(id, job)
  history.add(edit db, edit tx, id, :posted)
  notices.tell_learners(db, edit tx, id, job, :posted)
  id
}

export mutation change(
  _: Staff,
  edit db: State,
  edit tx: Tx,
  zone: ServerZone,
  id: Text,
  details: Edit<JobDetails>,
) -> JobDetails {
  // A save that's accepted takes effect as a whole, and only a move touches the answers or crew.
  claim if succeeds {
    (old db).jobs.row(id) is some(was)
      and db.jobs.row(id) is some(now)
      and now.kind_id == result.kind_id
      and now.plan == result.plan()
      and (now.plan.day != was.plan.day
        or now == Job { ..was, kind_id: now.kind_id, plan: now.plan })
  }

  saved = access.open_job(db, id)
  wanted = details.over(JobDetails(saved))
  if wanted == JobDetails(saved) { return wanted }

  (plan, today) = (wanted.plan(), calendar.today(zone, tx.now))
  (is_moved, is_new_kind) = (plan.day != saved.plan.day, wanted.kind_id != saved.kind_id)
  var changed = Job { ..saved, kind_id: wanted.kind_id, plan }
  if is_moved {
    check_day(plan.day, today)
    changed.declined = []  // Those who couldn't come on the old day are asked again.
  }

  advice = way_out(:changing_job, saved, today)
  if is_new_kind { check_kind(db, changed.kind_id) }
  if is_new_kind or is_moved or plan.time != saved.plan.time {
    crews.check_follows_their_jobs(db, changed, is_moved, advice)
  }

  if is_new_kind {
    crews.check_fits_new_kind(db, changed, is_moved, today, advice)
    (from, to) = (db.kind_of(saved).name, db.kind_of(changed).name)
    history.add(edit db, edit tx, id, :kind_changed(from, to))
  }

  if is_moved {
    history.add(edit db, edit tx, id, :moved(saved.plan.day, plan.day))
  } else if plan != saved.plan {
    history.add(edit db, edit tx, id, :edited)
  }

  db.jobs.put(id, changed)
  if is_moved { roster.release_leavers(edit db, edit tx, id, changed) }

  // Only this job has changed. Its crew has lost at most its leavers, and the rest fit any new
  // kind, so the rules hold and the rows are still valid.
  prove db.jobs.differs_only_at((old db).jobs, id)
  proof {
    if (old db).jobs.row(id) is some(was) and db.jobs.row(id) is some(now) {
      prove every place: Place {
        if now.crew.holder(place) is some(holder) {
          was.crew.holder(place) == holder and not (is_moved and roster.has_left(old db, holder))
        }
      }

      prove every other in was.volunteers {
        now.volunteers.has(other)
          or (was.crew.place_of(other) is not none and now.crew.place_of(other) is none)
      }

      prove every place: Place {
        if is_new_kind and now.crew.holder(place) is some(holder) {
          standings.progress_of(db, holder, now.kind_id).next_place() == place
        }
      }

      validity.filling_keeps_places_single(old db, db, id, was, now)
      prove if validity.crew_has_volunteered(was) { validity.crew_has_volunteered(now) }
    }
  }

  is_only_notes = plan == Plan { ..saved.plan, notes: plan.notes }
  if is_new_kind {
    notices.tell_learners(db, edit tx, id, changed, :kind_changed)
  } else if not is_only_notes {
    notices.tell_learners(db, edit tx, id, changed, :changed)
  }

  wanted
}

export mutation call_off(_: Staff, edit db: State, edit tx: Tx, seen: Seen<Posting>) {
  id = seen.value.id
  saved = access.open_job(db, id)
  seen.check_unchanged(Posting(id, saved))
  db.jobs.put(id, Job { ..saved, status: :called_off })
  history.add(edit db, edit tx, id, :called_off)
  for trainee_id in saved.volunteers { notices.tell(db, edit tx, trainee_id, id, :called_off) }
}

fn check_kind(db: State, kind_id: Str) {
  if not db.kinds.has(kind_id) {
    fail calls.invalid("Choose a kind of job.", field: "kind_id")
  }
}

// A day far ahead is most likely a slip, and would keep its crew from other jobs until then.
fn check_day(day: Date, today: Date) {
  if day < today {
    fail calls.invalid("That day has already passed.", field: "day")
  }

  if time.days_between(today, day) > 366 {
    fail calls.invalid("That's over a year away. Check the year.", field: "day")
  }
}
