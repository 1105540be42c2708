// What the code and the proofs rely on in all the saved rows. `State.invariants` tests it on the
// rows that a release starts with, and `State.rules` has it proved that every change keeps it true.
import ./model/job { Job }
import ./state { State }

pub spec fn is_valid(db: State) -> Bool { crews_have_volunteered(db) and numbers_differ(db) }

pub proof fn new_state_is_valid() { claim is_valid(State {}) }

// This reads every row, so it's only for a start.
pub fn all_rows_are_valid(db: State) -> Bool {
  claim if result { is_valid(db) }

  db.jobs.all().values().all(job => crew_has_volunteered(job))
    and db.trainees.all().keys().all(id => has_own_number(db, id))
}

spec fn crews_have_volunteered(db: State) -> Bool {
  every id: Text {
    if db.jobs.row(id) is some(job) { crew_has_volunteered(job) }
  }
}

pub fn crew_has_volunteered(job: Job) -> Bool {
  has_volunteered(job, job.crew.watch)
    and has_volunteered(job, job.crew.help)
    and has_volunteered(job, job.crew.lead)
}

fn has_volunteered(job: Job, holder: Text?) -> Bool { job.volunteers.has(holder else return true) }

spec fn numbers_differ(db: State) -> Bool {
  every id: Text { number_is_own(db, id) }
}

// The next trainee's number is the size of the table, so that has to be above all the others.
spec fn number_is_own(db: State, id: Text) -> Bool {
  trainee = db.trainees.row(id) else return true
  trainee.number < db.trainees.size() and every other_id: Text {
    other_id == id or db.trainees.row(other_id)?.number != trainee.number
  }
}

pub fn has_own_number(db: State, id: Text) -> Bool {
  claim if result { number_is_own(db, id) }

  trainee = db.trainees.get(id) else return true
  trainee.number < db.trainees.size()
    and db.trainees.all()
      .keys()
      .all(other_id => other_id == id or db.trainees.get(other_id)?.number != trainee.number)
}
