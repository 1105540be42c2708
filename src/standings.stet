// Where trainees stand, according to what's saved, and whom the app proposes for a job.
import /share/places { Place }
import ./fairness
import ./model/job { Crew, Job }
import ./model/line { Standing }
import ./model/progress { Progress, Turn }
import ./state { State }

pub fn progress_of(db: State, trainee_id: Str, kind_id: Str) -> Progress {
  // The rules call this and `holds_place` too, so only these claims would notice a slip in them.
  claim result == (db.progress.row((trainee_id, kind_id)) else Progress {})

  db.progress.get((trainee_id, kind_id)) else Progress {}
}

// Whether they're on the crew of an open job of this kind.
pub fn holds_place(db: State, trainee_id: Str, kind_id: Str) -> Bool {
  claim result != is_on_no_open_job(db, trainee_id, kind_id)

  db.jobs.count_by(it => it.held, (trainee_id, kind_id)) > 0
}

pub spec fn is_on_no_open_job(db: State, trainee_id: Text, kind_id: Text) -> Bool {
  every id: Text {
    if db.jobs.row(id) is some(job) and job.status is :open and job.kind_id == kind_id {
      job.crew.place_of(trainee_id) is none
    }
  }
}

// Where they stand at a kind of job. Returns none for someone who has never been a trainee.
pub fn at_kind(db: State, trainee_id: Str, kind_id: Str) -> Standing? {
  trainee = try db.trainees.get(trainee_id)
  progress = progress_of(db, trainee_id, kind_id)
  Standing(trainee_id, trainee, progress, holds_place(db, trainee_id, kind_id))
}

// Where they stand at one job, for which a later turn bars them too.
pub fn at_job(db: State, trainee_id: Str, job: Job) -> Standing? {
  progress = progress_of(db, trainee_id, job.kind_id)
  supposing(db, trainee_id, job, progress, holds_place(db, trainee_id, job.kind_id))
}

// Where they'd stand at a job once the place that they hold on another came free, perhaps with a
// turn from it. Returns none if their logbook couldn't take that turn.
pub fn once_free(db: State, trainee_id: Str, job: Job, gaining: Turn? = none) -> Standing? {
  so_far = progress_of(db, trainee_id, job.kind_id)
  progress = if gaining is some(turn) { try so_far.with_turn(turn) } else { so_far }
  supposing(db, trainee_id, job, progress, has_place: false)
}

fn supposing(db: State, id: Str, job: Job, progress: Progress, has_place: Bool) -> Standing? {
  is_too_early = progress.turns.any(turn => is_later_turn(db, job, turn))
  Standing(id, try db.trainees.get(id), progress, has_place, has_later_turn: is_too_early)
}

// Nobody has a place on a job that starts before another of its kind on which they have a turn.
// Every name with `later_turn` in it is about that one rule.
pub fn has_later_turn(db: State, job: Job, trainee_id: Str) -> Bool {
  claim result != fairness.has_no_later_turn(db, job, trainee_id)

  progress_of(db, trainee_id, job.kind_id).turns.any(turn => is_later_turn(db, job, turn))
}

// A turn has its job's day. One that was entered by hand has no job, and so no time.
fn is_later_turn(db: State, job: Job, turn: Turn) -> Bool {
  other_id = turn.job_id else return false
  job.plan.day < turn.day
    or (job.plan.day == turn.day
      and db.jobs.get(other_id) is some(other)
      and job.plan.time < other.plan.time)
}

pub fn of_volunteers(db: State, job: Job) -> List<Standing> {
  job.volunteers.filter_map(id => at_job(db, id, job))
}

// The job's crew, with each empty place given to the volunteer who is first in line for it.
pub fn proposed_crew(db: State, job: Job) -> Crew {
  claim every place: Place {
    if job.status is :open and job.crew.holder(place) is none {
      fairness.is_fair_choice(db, job, place, result.holder(place))
    } else {
      result.holder(place) == job.crew.holder(place)
    }
  }

  claim every id: Text {
    if result.place_of(id) is not none and job.crew.place_of(id) is none {
      is_on_no_open_job(db, id, job.kind_id)
    }
  }

  claim every place: Place {
    if job.crew.holder(place) is none and result.holder(place) is some(id) {
      progress_of(db, id, job.kind_id).next_place() == place
        and fairness.has_no_later_turn(db, job, id)
    }
  }

  if job.status is not :open { return job.crew }

  Crew {
    watch: job.crew.watch else next_for(db, job, :watch),
    help: job.crew.help else next_for(db, job, :help),
    lead: job.crew.lead else next_for(db, job, :lead),
  }
}

fn next_for(db: State, job: Job, place: Place) -> Text? {
  claim fairness.is_fair_choice(db, job, place, result)
  claim if result is some(id) { progress_of(db, id, job.kind_id).next_place() == place }

  prove every id: Text { fairness.agrees(db, job, place, id) } by {
    fairness.standing_agrees(db, job, place, id)
  }

  prove every id in job.volunteers {
    if at_job(db, id, job) is some(theirs) { of_volunteers(db, job).has(theirs) }
  }

  line.first_in_line(of_volunteers(db, job), place)?.trainee_id
}
