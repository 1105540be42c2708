// Who should have a place, as NOTES.md words it. This judges the code that proposes a crew, so it
// reads the tables itself, and mustn't use a Standing or its rank: a slip there would be in both.
import time { Date }
import /share/places { Place }
import ./model/job { Job }
import ./model/progress { Turn }
import ./model/trainee { Trainee }
import ./standings { holds_place }
import ./state { State }
import ./validity { is_valid }

pub fn is_first_in_line(db: State, job: Job, place: Place, trainee_id: Str) -> Bool {
  chosen = candidate(db, job, place, trainee_id) else return false
  job.volunteers.all(id => {
    other = candidate(db, job, place, id) else return true
    not other.is_ahead_of(chosen)
  })
}

// A place goes to the first in line, and isn't left empty while a volunteer is eligible for it.
pub spec fn is_fair_choice(db: State, job: Job, place: Place, choice: Text?) -> Bool {
  if choice is some(id) {
    job.volunteers.has(id) and is_first_in_line(db, job, place, id)
  } else {
    every id in job.volunteers { candidate(db, job, place, id) is none }
  }
}

// There are no ties, so nothing is left to the order in which people answered.
pub proof fn only_one_is_first(db: State, job: Job, place: Place, id: Text, other_id: Text) {
  claim if is_valid(db)
      and is_first_in_line(db, job, place, id)
      and is_first_in_line(db, job, place, other_id) {
    id == other_id
  }
}

// The two readings of who is eligible, and since when, come to the same.
pub proof fn standing_agrees(db: State, job: Job, place: Place, id: Text) {
  claim agrees(db, job, place, id)
}

pub spec fn agrees(db: State, job: Job, place: Place, id: Text) -> Bool {
  standing = standings.at_job(db, id, job) else return candidate(db, job, place, id) is none
  found = candidate(db, job, place, id)
    else return not (job.volunteers.has(id) and standing.is_eligible(place))
  standing.is_eligible(place)
    and standing.trainee_id == id
    and (standing.since, standing.started, standing.number)
      == (found.waiting_since, found.trainee.started, found.trainee.number)
}

data Candidate { trainee: Trainee, waiting_since: Date }

// Whether each job of this kind on which they have a turn had started by the time that this one
// does.
pub fn has_no_later_turn(db: State, job: Job, id: Str) -> Bool {
  turns = db.progress.get((id, job.kind_id))?.turns else []
  turns.all(turn => {
    job_id = turn.job_id else return true
    if turn.day != job.plan.day { return turn.day < job.plan.day }
    (db.jobs.get(job_id) else return true).plan.time <= job.plan.time
  })
}

// Returns none unless they've volunteered, are in training, are free, have no turn on a later job,
// and `place` is their next step.
fn candidate(db: State, job: Job, place: Place, id: Str) -> Candidate? {
  trainee = try db.trainees.get(id)
  if not job.volunteers.has(id) or not trainee.is_active { return none }
  if holds_place(db, id, job.kind_id) or not has_no_later_turn(db, job, id) { return none }

  turns = db.progress.get((id, job.kind_id))?.turns else []
  passed = (is_passed(turns, :watch), is_passed(turns, :help), is_passed(turns, :lead))
  is_next = match place {
    :watch => passed == (false, false, false)
    :help => passed == (true, false, false)
    :lead => passed == (true, true, false)
  }

  if not is_next { return none }
  Candidate { trainee, waiting_since: turns.last()?.day else trainee.started }
}

fn is_passed(turns: [Turn], step: Place) -> Bool {
  turns.any(turn => turn.place == step and turn.verdict is :passed)
}

fn Candidate.is_ahead_of(self, other: Candidate) -> Bool {
  if @waiting_since != other.waiting_since { return @waiting_since < other.waiting_since }
  if @trainee.started != other.trainee.started { return @trainee.started < other.trainee.started }
  @trainee.number < other.trainee.number
}
