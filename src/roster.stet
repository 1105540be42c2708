// Keeps the table of trainees in step with the accounts, and takes leavers off crews: off those on
// later days as they leave, and off any other when its job is moved.
import time { Date }
import server/backend { ServerZone, Tx }
import /share/places { Place }
import ./account { name_of }
import ./calendar
import ./crews
import ./history
import ./mail/tell
import ./model/job { Job }
import ./model/trainee { Trainee }
import ./roles { Role }
import ./rules
import ./state { State }
import ./validity

// Call this after any change to an account's role, or to whether it can sign in.
pub fn follow_account(edit db: State, edit tx: Tx, id: Str, zone: ServerZone) {
  today = calendar.today(zone, tx.now)
  is_active = tx.members.get(id) is some(member)
    and member.role == Role.trainee.rank()
    and not member.disabled

  if db.trainees.get(id) is some(trainee) {
    if trainee.is_active == is_active { return }
    history.add(edit db, edit tx, id, if is_active { :rejoined_lines } else { :left_lines })
    db.trainees.put(id, Trainee { ..trainee, is_active })
    if not is_active { free_places(edit db, edit tx, id, today) }
  } else if is_active {
    db.trainees.insert(id, Trainee { started: today, number: db.trainees.size() })
  }
}

// A place on today's job or an earlier one is kept, since they may have done their part.
fn free_places(edit db: State, edit tx: Tx, trainee_id: Str, today: Date) {
  for job_id in db.jobs.all_by(it => it.open).keys() {
    invariant only_comes_off(old db, db, trainee_id)
    invariant releases_are_logged(old db, db, trainee_id)

    if db.jobs.get(job_id) is some(job) and job.plan.day > today {
      crews.take_off_crew(edit db, edit tx, job_id, trainee_id)
      tell_of_leaver(db, edit tx, job_id, job, trainee_id)
    }
  }
}

// For a job that's been moved, since someone who left on its old day or later kept their place.
pub fn release_leavers(edit db: State, edit tx: Tx, job_id: Str, job: Job) {
  proved require db.jobs.row(job_id) == job
  claim if succeeds { db.jobs.differs_only_at((old db).jobs, job_id) }
  claim if succeeds {
    db.jobs.row(job_id) is some(now) and drops_just_leavers(db, job, now)
  }

  claim every place: Place {
    if succeeds and job.crew.holder(place) is some(id) and has_left(db, id) {
      any line_id: Text {
        rules.adds_line(old db, db, (job_id, line_id), :released(place, id))
      }
    }
  }

  release_if_gone(edit db, edit tx, job_id, job.crew.watch)
  release_if_gone(edit db, edit tx, job_id, job.crew.help)
  release_if_gone(edit db, edit tx, job_id, job.crew.lead)
  tell_of_leavers(db, edit tx, job_id, job)
}

fn tell_of_leavers(db: State, edit tx: Tx, job_id: Str, job: Job) {
  for (_, id) in job.crew.members() {
    if has_left(db, id) { tell_of_leaver(db, edit tx, job_id, job, id) }
  }
}

fn release_if_gone(edit db: State, edit tx: Tx, job_id: Str, holder: Text?) {
  if holder is some(id) and has_left(db, id) { crews.take_off_crew(edit db, edit tx, job_id, id) }
}

pub fn has_left(db: State, id: Str) -> Bool { db.trainees.get(id)?.is_active == false }

// Whoever took them out of training may not know of the job, so its poster is told.
fn tell_of_leaver(db: State, edit tx: Tx, job_id: Str, job: Job, trainee_id: Str) {
  place = job.crew.place_of(trainee_id) else return
  tell.seniors(db, edit tx, job_id, job, :place_left(place, name_of(db, trainee_id)))
}

// The crew's leavers are off the job, and nobody else is.
spec fn drops_just_leavers(db: State, was: Job, now: Job) -> Bool {
  now == Job { ..was, volunteers: now.volunteers, declined: now.declined, crew: now.crew }
    and (every place: Place {
      holder = was.crew.holder(place)
      now.crew.holder(place) == if holder is some(id) and has_left(db, id) { none } else { holder }
    })
    and every id: Text {
      is_dropped = was.crew.place_of(id) is not none and has_left(db, id)
      now.volunteers.has(id) == (was.volunteers.has(id) and not is_dropped)
    }
}

// Nothing has happened to any job, except that this trainee may have come off its crew.
spec fn only_comes_off(before: State, after: State, trainee_id: Text) -> Bool {
  every id: Text {
    if after.jobs.row(id) is some(now) {
      before.jobs.row(id) is some(was)
        and now.status == was.status
        and now.kind_id == was.kind_id
        and now.plan == was.plan
        and (now.crew == was.crew or now.crew == was.crew.without(trainee_id))
        and (validity.crew_has_volunteered(now) or not validity.crew_has_volunteered(was))
        and every other in was.volunteers {
          now.volunteers.has(other)
            or (was.crew.place_of(other) is not none and now.crew.place_of(other) is none)
        }
    }
  }
}

// The history has only grown, and has a new line for each crew that has changed.
spec fn releases_are_logged(before: State, after: State, trainee_id: Text) -> Bool {
  (every key: (Text, Text) {
    if before.history.row(key) is some(line) { after.history.row(key) == line }
  })
    and every id: Text {
      if before.jobs.row(id) is some(was) and after.jobs.row(id)?.crew != was.crew {
        was.crew.place_of(trainee_id) is some(place) and any line_id: Text {
          rules.adds_line(before, after, (id, line_id), :released(place, trainee_id))
        }
      }
    }
}
