// What the code and the proofs rely on in all the saved rows. `State.invariants` tests it on the
// rows that a release starts with, and `State.rules` has it proved that every change keeps it true.
import /share/places { Place }
import ./model/job { Job, Status }
import ./standings
import ./state { State }

pub spec fn is_valid(db: State) -> Bool {
  crews_have_volunteered(db) and numbers_differ(db) and places_are_single(db)
}

pub proof fn new_state_is_valid() { claim is_valid(State {}) }

// This reads every row, so it's only for a start.
pub fn all_rows_are_valid(db: State) -> Bool {
  claim if result { is_valid(db) }

  db.jobs.all().values().all(job => crew_has_volunteered(job))
    and db.jobs.all().keys().all(id => crew_has_no_other_job(db, id))
    and db.trainees.all().keys().all(id => has_own_number(db, id))
}

spec fn crews_have_volunteered(db: State) -> Bool {
  every id: Text {
    if db.jobs.row(id) is some(job) { crew_has_volunteered(job) }
  }
}

pub fn crew_has_volunteered(job: Job) -> Bool {
  has_volunteered(job, job.crew.watch)
    and has_volunteered(job, job.crew.help)
    and has_volunteered(job, job.crew.lead)
}

fn has_volunteered(job: Job, holder: Text?) -> Bool { job.volunteers.has(holder else return true) }

spec fn numbers_differ(db: State) -> Bool {
  every id: Text { number_is_own(db, id) }
}

// The next trainee's number is the size of the table, so that has to be above all the others.
spec fn number_is_own(db: State, id: Text) -> Bool {
  trainee = db.trainees.row(id) else return true
  trainee.number < db.trainees.size() and every other_id: Text {
    other_id == id or db.trainees.row(other_id)?.number != trainee.number
  }
}

pub fn has_own_number(db: State, id: Text) -> Bool {
  claim if result { number_is_own(db, id) }

  trainee = db.trainees.get(id) else return true
  trainee.number < db.trainees.size()
    and db.trainees.all()
      .keys()
      .all(other_id => other_id == id or db.trainees.get(other_id)?.number != trainee.number)
}

// Nobody is on the crews of two open jobs of one kind. The index `held` checks this at each change.
pub spec fn places_are_single(db: State) -> Bool {
  every id: Text {
    every other_id: Text { id == other_id or crews_are_apart(db, id, other_id) }
  }
}

spec fn crews_are_apart(db: State, id: Text, other_id: Text) -> Bool {
  (some(job), some(other)) = (db.jobs.row(id), db.jobs.row(other_id)) else return true
  not are_rivals(job, other) or every trainee_id: Text {
    job.crew.place_of(trainee_id) is none or other.crew.place_of(trainee_id) is none
  }
}

// A job's places can be given, or carried to another kind, for anyone who is on no open job of that
// kind.
pub proof fn filling_keeps_places_single(
  before: State,
  after: State,
  id: Text,
  was: Job,
  now: Job,
) {
  require before.jobs.row(id) == was
    and after.jobs.row(id) == now
    and after.jobs.differs_only_at(before.jobs, id)
  require was.status == now.status
  require every trainee_id: Text {
    is_new = was.crew.place_of(trainee_id) is none or was.kind_id != now.kind_id
    if now.crew.place_of(trainee_id) is not none and is_new {
      standings.is_on_no_open_job(before, trainee_id, now.kind_id)
    }
  }

  claim if places_are_single(before) { places_are_single(after) }
}

// Closing a job leaves its crew free for another of that kind.
pub proof fn closing_frees_crew(before: State, after: State, id: Text, was: Job) {
  require before.jobs.row(id) == was and was.status is :open
  require after.jobs.row(id)?.status == Status.recorded
    and after.jobs.differs_only_at(before.jobs, id)
  claim every place: Place {
    if places_are_single(before) and was.crew.holder(place) is some(trainee_id) {
      not standings.holds_place(after, trainee_id, was.kind_id)
    }
  }

  prove every trainee_id: Text {
    if places_are_single(before) and was.crew.place_of(trainee_id) is not none {
      standings.is_on_no_open_job(after, trainee_id, was.kind_id)
    }
  }
}

fn are_rivals(job: Job, other: Job) -> Bool {
  job.status is :open and other.status is :open and job.kind_id == other.kind_id
}

fn crew_has_no_other_job(db: State, id: Text) -> Bool {
  claim if result {
    every other_id: Text { id == other_id or crews_are_apart(db, id, other_id) }
  }

  job = db.jobs.get(id) else return true
  job.status is not :open or db.jobs.all().keys().all(other_id => {
    other = db.jobs.get(other_id) else return true
    id == other_id
      or not are_rivals(job, other)
      or not (is_on(other, job.crew.watch)
        or is_on(other, job.crew.help)
        or is_on(other, job.crew.lead))
  })
}

fn is_on(job: Job, holder: Text?) -> Bool {
  job.crew.place_of(holder else return false) is not none
}
