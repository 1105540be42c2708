// A senior confirms the crew that the app proposes, or releases someone who can't come.
import calls { Seen }
import server/backend { ServerZone, Staff, Tx }
import /share/places { Place }
import ./access
import ./calendar
import ./fairness
import ./history
import ./jobs { Posting }
import ./late_jobs
import ./mail/tell
import ./model/job { Job }
import ./standings
import ./state { State }
import ./validity

// A job and the people in its places, as a senior saw them. It's only compared with what's saved,
// so sending other names can't get them a place.
pub data Lineup { posting: Posting, confirmed: List<(Place, Text)>, proposed: List<(Place, Text)> }

pub fn Lineup.new(db: State, id: Str, job: Job) -> Lineup {
  all_members = standings.proposed_crew(db, job).members()
  Lineup {
    posting: Posting(id, job),
    confirmed: job.crew.members(),
    proposed: all_members.filter(((place, _)) => job.crew.holder(place) is none),
  }
}

export mutation confirm(
  _: Staff,
  edit db: State,
  edit tx: Tx,
  zone: ServerZone,
  seen: Seen<Lineup>,
) {
  // The rules would let it leave a place empty, so this says that it fills each one that it can.
  claim if succeeds {
    (old db).jobs.row(seen.value.posting.id) is some(was)
      and db.jobs.row(seen.value.posting.id) is some(now)
      and every place: Place {
        if was.crew.holder(place) is none {
          fairness.is_fair_choice(old db, was, place, now.crew.holder(place))
        }
      }
  }

  (id, today) = (seen.value.posting.id, calendar.today(zone, tx.now))
  saved = access.upcoming_job(db, id, today)
  lineup = Lineup(db, id, saved)
  seen.check_unchanged(lineup, message: "The crew has changed since you saw it. Look again.")
  if lineup.proposed.is_empty() {
    fail calls.invalid("No volunteer is ready for an empty place.")
  }

  late_jobs.check_not_held_up(db, saved, lineup.proposed, today)

  filled = Job { ..copy saved, crew: standings.proposed_crew(db, saved) }
  prove every trainee_id: Text {
    fairness.has_no_later_turn(db, filled, trainee_id)
      == fairness.has_no_later_turn(db, saved, trainee_id)
  }

  db.jobs.put(id, copy filled)
  proof validity.filling_keeps_places_single(old db, db, id, saved, filled)
  for (place, trainee_id) in lineup.proposed {
    history.add(edit db, edit tx, id, :confirmed(place, trainee_id))
    tell.trainee(db, edit tx, trainee_id, id, :confirmed(place))
  }
}

// For someone who has told the senior that they can't come. They may put their name down again.
export mutation release(
  _: Staff,
  edit db: State,
  edit tx: Tx,
  zone: ServerZone,
  seen: Seen<Posting>,
  trainee_id: Text,
) {
  job_id = seen.value.id
  saved = access.upcoming_job(db, job_id, calendar.today(zone, tx.now))
  seen.check_unchanged(Posting(job_id, saved))
  if saved.crew.place_of(trainee_id) is none { fail calls.invalid("They aren't on this crew.") }
  take_off_crew(edit db, edit tx, job_id, trainee_id)
}

pub fn take_off_crew(edit db: State, edit tx: Tx, job_id: Str, trainee_id: Str) {
  saved = access.open_job(db, job_id)
  place = saved.crew.place_of(trainee_id) else return
  db.jobs.put(job_id, saved.with_declined(trainee_id))
  history.add(edit db, edit tx, job_id, :released(place, trainee_id))
  tell.trainee(db, edit tx, trainee_id, job_id, :released)
}
