// A senior confirms the crew that the app proposes, or releases someone who can't come.
import calls { Seen }
import time { Date }
import server/backend { ServerZone, Staff, Tx }
import /share/places { Place }
import ./access
import ./account { name_of }
import ./calendar
import ./fairness
import ./history
import ./jobs { Posting }
import ./late_jobs
import ./model/job { Crew, Job }
import ./notices
import ./roster { has_left }
import ./standings
import ./state { State }
import ./validity

// A job and the people in its places, as a senior saw them. It's only compared with what's saved,
// so sending other names can't get them a place.
pub data Lineup { posting: Posting, confirmed: List<(Place, Text)>, proposed: List<(Place, Text)> }

pub fn Lineup.new(db: State, id: Str, job: Job) -> Lineup {
  all_members = standings.proposed_crew(db, job).members()
  Lineup {
    posting: Posting(id, job),
    confirmed: job.crew.members(),
    proposed: all_members.filter(((place, _)) => job.crew.holder(place) is none),
  }
}

export mutation confirm(
  _: Staff,
  edit db: State,
  edit tx: Tx,
  zone: ServerZone,
  seen: Seen<Lineup>,
) {
  // The rules would let it leave a place empty, so this says that it fills each one that it can.
  claim if succeeds {
    (old db).jobs.row(seen.value.posting.id) is some(was)
      and db.jobs.row(seen.value.posting.id) is some(now)
      and every place: Place {
        if was.crew.holder(place) is none {
          fairness.is_fair_choice(old db, was, place, now.crew.holder(place))
        }
      }
  }

  (id, today) = (seen.value.posting.id, calendar.today(zone, tx.now))
  saved = access.upcoming_job(db, id, today)
  lineup = Lineup(db, id, saved)
  seen.check_unchanged(lineup, message: "The crew has changed since you saw it. Look again.")
  if lineup.proposed.is_empty() {
    fail calls.invalid("No volunteer is ready for an empty place.")
  }

  check_not_held_up(db, saved, lineup.proposed, today)

  filled = Job { ..copy saved, crew: standings.proposed_crew(db, saved) }
  prove every trainee_id: Text {
    fairness.follows_their_jobs(db, filled, trainee_id)
      == fairness.follows_their_jobs(db, saved, trainee_id)
  }

  db.jobs.put(id, copy filled)
  proof validity.filling_keeps_places_single(old db, db, id, saved, filled)
  for (place, trainee_id) in lineup.proposed {
    history.add(edit db, edit tx, id, :confirmed(place, trainee_id))
    notices.tell(db, edit tx, trainee_id, id, :confirmed(place))
  }
}

fn check_not_held_up(db: State, job: Job, proposed: [(Place, Text)], today: Date) {
  if late_jobs.held_up(db, job, proposed, today) is some(held) {
    fail calls.invalid(
      "{name_of(db, held.trainee_id)} may be next, depending on how the job of {calendar.written(held.day)} went. Record it, move it or call it off first."
    )
  }
}

// `job` has a new kind, day or time, which isn't saved yet.
pub fn check_follows_their_jobs(db: State, job: Job, is_moved: Bool, advice: Str) {
  claim succeeds == every place: Place {
    if job.crew.holder(place) is some(id) and not (is_moved and has_left(db, id)) {
      fairness.follows_their_jobs(db, job, id)
    }
  }

  early = staying(db, job, is_moved).filter(((_, id)) => standings.has_later_turn(db, job, id))
  if early.is_empty() { return }

  who = early.map(((_, id)) => name_of(db, id)).join(" and ")
  has = if early.size == 1 { "has a turn" } else { "have turns" }
  fail calls.invalid(
    "This job would start before another at {db.kind_of(job).name} on which {who} {has}. {advice}"
  )
}

// A move is about to release the crew's leavers, so they don't stand in the way.
fn staying(db: State, job: Job, is_moved: Bool) -> List<(Place, Text)> {
  job.crew.members().filter(((_, id)) => not (is_moved and has_left(db, id)))
}

// `job` has its new kind, which isn't saved yet. Its crew were chosen from the old kind's lines, so
// they can only stay if they could be confirmed in the same places from the new one's.
pub fn check_fits_new_kind(db: State, job: Job, is_moved: Bool, today: Date, advice: Str) {
  claim every place: Place {
    if succeeds and job.crew.holder(place) is some(id) and not (is_moved and has_left(db, id)) {
      fairness.is_first_in_line(db, job, place, id)
    }
  }

  claim every place: Place {
    if succeeds and job.crew.holder(place) is some(id) and not (is_moved and has_left(db, id)) {
      standings.progress_of(db, id, job.kind_id).next_place() == place
    }
  }

  claim every id: Text {
    if succeeds and job.crew.place_of(id) is not none and not (is_moved and has_left(db, id)) {
      standings.is_on_no_open_job(db, id, job.kind_id)
    }
  }

  members = staying(db, job, is_moved)
  kind = db.kind_of(job).name
  afresh = standings.proposed_crew(db, Job { ..job, crew: Crew {} })
  misfits = members.filter(((place, id)) => afresh.holder(place) != id)
  if not misfits.is_empty() {
    parts = misfits.map(((place, id)) => "{name_of(db, id)} to {place.name}").join(" or ")
    fail calls.invalid("At {kind}, the app wouldn't propose {parts}. {advice}")
  }

  // Once the job's day has passed, a turn that was entered by hand may have come after it.
  for (_, id) in members {
    if standings.progress_of(db, id, job.kind_id).waiting_since(job.plan.day) > job.plan.day {
      fail calls.invalid("{name_of(db, id)}'s logbook has a turn at {kind} after this job's day.")
    }
  }

  check_not_held_up(db, job, members, today)
}

// For someone who has told the senior that they can't come. They may put their name down again.
export mutation release(
  _: Staff,
  edit db: State,
  edit tx: Tx,
  zone: ServerZone,
  seen: Seen<Posting>,
  trainee_id: Text,
) {
  job_id = seen.value.id
  saved = access.upcoming_job(db, job_id, calendar.today(zone, tx.now))
  seen.check_unchanged(Posting(job_id, saved))
  if saved.crew.place_of(trainee_id) is none { fail calls.invalid("They aren't on this crew.") }
  take_off_crew(edit db, edit tx, job_id, trainee_id)
}

pub fn take_off_crew(edit db: State, edit tx: Tx, job_id: Str, trainee_id: Str) {
  saved = access.open_job(db, job_id)
  place = saved.crew.place_of(trainee_id) else return
  db.jobs.put(job_id, saved.with_declined(trainee_id))
  history.add(edit db, edit tx, job_id, :released(place, trainee_id))
  notices.tell(db, edit tx, trainee_id, job_id, :released)
}
