// What the page shows of a job's three places: who has each, who is in line for it, and where that
// leaves the person who is looking.
import time { Date }
import /share/places { Place }
import /share/verdicts { Outcome }
import ./access { Viewer }
import ./account { name_of }
import ./lines { Waiting }
import ./model/job { Job }
import ./model/line { Bar, Standing }
import ./standings
import ./state { State }

pub type Answer = can_come | cannot_come | not_given
pub type SeatStatus = proposed | confirmed | recorded(Outcome)

// `has_clash` says that they're also on the crew of another job that day.
pub data Seat { trainee_id: Text, name: Text, status: SeatStatus, has_clash: Bool = false }

// Nothing bars someone who is already on this job's crew.
pub data InLine { waiting: Waiting, answer: Answer, bar: Bar? }

// Once the job's day has passed, nobody is proposed and the line is empty.
pub data Slot { key place: Place, seat: Seat?, line: List<InLine> }

// `behind` counts the eligible volunteers who have waited longer, which may be none.
pub type Outlook =
  | finished
  | passed_over(Bar)
  | confirmed(Place)
  | taken(Place)
  | behind(Place, Int)

pub data MyPart { answer: Answer, outlook: Outlook }

// A volunteer who would be proposed for `place`, but for the one that they hold on a later job.
pub data HeldBack {
  key trainee_id: Text,
  name: Text,
  place: Place,
  later_id: Text,
  later_day: Date,
}

pub fn upcoming(db: State, viewer: Viewer, job_id: Str, job: Job, today: Date) -> List<Slot> {
  that_day = access.open_jobs(db, viewer).filter_map(((id, other)) => {
    if id != job_id and other.plan.day == job.plan.day { other } else { none }
  })

  everyone = access.trainee_ids(db, viewer).filter_map(id => standings.at_job(db, id, job))
  proposed = standings.proposed_crew(db, job)
  Place.all.map(place => {
    status: SeatStatus = if job.crew.holder(place) is none { :proposed } else { :confirmed }
    Slot {
      place,
      seat: proposed.holder(place).map(id => Seat {
        ..seat(db, id, status),
        has_clash: that_day.any(other => other.crew.place_of(id) is not none),
      }),
      line: line.line_for(everyone, place).map(standing => in_line(db, job, standing, today)),
    }
  })
}

pub fn past(db: State, job_id: Str, job: Job) -> List<Slot> {
  Place.all.map(place => Slot {
    place,
    seat: job.crew.holder(place).map(id => {
      is_recorded = job.status is :recorded
      seat(db, id, if is_recorded { :recorded(outcome(db, job_id, job, id)) } else { :confirmed })
    }),
    line: [],
  })
}

// How a part in a recorded job went. This goes by the trainee's logbook, so it follows a senior's
// correction there.
pub fn outcome(db: State, job_id: Str, job: Job, trainee_id: Str) -> Outcome {
  turns = standings.progress_of(db, trainee_id, job.kind_id).turns
  turn = turns.first_where(it => it.job_id == job_id) else return :not_completed
  if turn.verdict is :passed { :completed } else { :needs_another }
}

fn seat(db: State, trainee_id: Str, status: SeatStatus) -> Seat {
  Seat { trainee_id, name: name_of(db, trainee_id), status }
}

fn in_line(db: State, job: Job, standing: Standing, today: Date) -> InLine {
  id = standing.trainee_id
  InLine {
    waiting: lines.waiting(db, job.kind_id, standing, today),
    answer: answer_of(job, id),
    bar: if job.crew.place_of(id) is none { standing.bar() } else { none },
  }
}

fn answer_of(job: Job, trainee_id: Str) -> Answer {
  if job.volunteers.has(trainee_id) { return :can_come }
  if job.declined.has(trainee_id) { :cannot_come } else { :not_given }
}

pub fn held_back(db: State, viewer: Viewer, job: Job) -> List<HeldBack> {
  volunteers = standings.of_volunteers(db, job)
  volunteers.filter_map(held => {
    (id, place) = (held.trainee_id, try held.next_place)
    if not viewer.may_see_held_back(id) { return none }
    (later_id, later) = try access.held_job(db, id, job.kind_id)
    if later.plan.day <= job.plan.day or job.crew.holder(place) is not none { return none }

    freed = try standings.once_free(db, id, job)
    if not freed.is_eligible(place) or count_ahead(volunteers, freed, place) > 0 { return none }
    HeldBack { trainee_id: id, name: name_of(db, id), place, later_id, later_day: later.plan.day }
  })
}

// Returns none for a senior.
pub fn my_part(db: State, viewer: Viewer, job: Job) -> MyPart? {
  if not viewer.takes_turns() { return none }
  mine = try standings.at_job(db, viewer.id, job)
  MyPart { answer: answer_of(job, viewer.id), outlook: outlook(db, job, mine) }
}

fn outlook(db: State, job: Job, mine: Standing) -> Outlook {
  place = mine.next_place else return :finished
  if job.crew.holder(place) == mine.trainee_id { return :confirmed(place) }
  if mine.bar() is some(bar) { return :passed_over(bar) }
  if job.crew.holder(place) is not none { return :taken(place) }

  :behind(place, count_ahead(standings.of_volunteers(db, job), mine, place))
}

fn count_ahead(volunteers: [Standing], of: Standing, place: Place) -> Int {
  volunteers.count(other => other.is_eligible(place) and other.rank() < of.rank())
}
