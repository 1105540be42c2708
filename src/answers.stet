// A trainee says whether they can come to a job.
import calls { Seen }
import server/backend { ServerZone, Tx, User }
import ./access
import ./calendar
import ./history
import ./jobs { Posting }
import ./mail/tell
import ./model/job { Job }
import ./standings
import ./state { State }

// `seen` keeps them from promising to come on a day that they haven't been shown.
export mutation volunteer(
  user: User,
  edit db: State,
  edit tx: Tx,
  zone: ServerZone,
  seen: Seen<Posting>,
) {
  claim if succeeds {
    db.jobs.row(seen.value.id) is some(job) and job.volunteers.has(tx.user_id)
  }

  access.check_is_trainee(user)
  id = seen.value.id
  saved = access.upcoming_job(db, id, calendar.today(zone, tx.now))
  seen.check_unchanged(Posting(id, saved))
  match obstacle(db, tx.user_id, id, saved, tx.now) {
    some(:already_down) => {}
    some(:finished) =>
      fail calls.invalid("You've led this kind of job, so its places are for others now.")
    some(:too_often) => fail calls.invalid(
      "You've put your name down for this job {max_times_a_day} times in a day. Try again tomorrow."
    )
    none => {
      db.jobs.put(id, saved.with_volunteer(tx.user_id))
      history.add(edit db, edit tx, id, :volunteered)
    }
  }
}

pub type Obstacle = already_down | finished | too_often

// What keeps a trainee from putting their name down for an upcoming job. Mail asks this too, before
// it advises them to.
pub fn obstacle(db: State, trainee_id: Str, job_id: Str, job: Job, now: Moment) -> Obstacle? {
  if job.volunteers.has(trainee_id) { return :already_down }
  if standings.progress_of(db, trainee_id, job.kind_id).next_place() is none { return :finished }

  times = db.history.all().under(job_id).values().count(event => {
    event.what is :volunteered and event.by_id == trainee_id and event.at > now - 24h
  })

  if times >= max_times_a_day { :too_often } else { none }
}

// Every answer stays in the job's history, so a script could otherwise fill that. Saying no needs
// no limit, since it adds nothing when it's repeated.
const max_times_a_day = 20

// This also gives up any place that they hold on the job.
export mutation decline(
  user: User,
  edit db: State,
  edit tx: Tx,
  zone: ServerZone,
  seen: Seen<Posting>,
) {
  access.check_is_trainee(user)
  id = seen.value.id
  saved = access.upcoming_job(db, id, calendar.today(zone, tx.now))
  seen.check_unchanged(Posting(id, saved))
  if saved.declined.has(tx.user_id) { return }

  db.jobs.put(id, saved.with_declined(tx.user_id))
  if saved.crew.place_of(tx.user_id) is some(place) {
    history.add(edit db, edit tx, id, :gave_up(place))
    tell.seniors(db, edit tx, id, saved, :place_given_up(place))
  } else {
    history.add(edit db, edit tx, id, :declined)
  }
}
