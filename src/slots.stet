// What the page shows of a job's three places: who has each, who is in line for it, and where that
// leaves the person who is looking.
import time { Date }
import /share/places { Place }
import ./access { Viewer }
import ./account { name_of }
import ./lines { Waiting }
import ./model/job { Job }
import ./model/line { Standing }
import ./standings
import ./state { State }

pub type Answer = can_come | cannot_come | not_given
pub type SeatStatus = proposed | confirmed | completed | needs_another | not_completed

// `has_clash` says that they're also on the crew of another job that day.
pub data Seat { trainee_id: Text, name: Text, status: SeatStatus, has_clash: Bool = false }

pub data InLine { waiting: Waiting, answer: Answer, has_other_job: Bool, has_later_turn: Bool }

// Once the job's day has passed, nobody is proposed and the line is empty.
pub data Slot { key place: Place, seat: Seat?, line: List<InLine> }

// `behind` counts the eligible volunteers who have waited longer, which may be none.
pub type Outlook =
  | finished
  | has_later_turn
  | has_other_job
  | confirmed(Place)
  | taken(Place)
  | behind(Place, Int)

pub data MyPart { answer: Answer, outlook: Outlook }

// A volunteer who would be proposed for `place`, but for the one that they hold on a later job.
pub data HeldBack {
  key trainee_id: Text,
  name: Text,
  place: Place,
  later_id: Text,
  later_day: Date,
}

pub fn upcoming(db: State, viewer: Viewer, job_id: Str, job: Job, today: Date) -> List<Slot> {
  that_day = access.open_jobs(db, viewer).filter_map(((id, other)) => {
    if id != job_id and other.plan.day == job.plan.day { other } else { none }
  })

  everyone = access.all_standings(db, viewer, job.kind_id)
  proposed = standings.proposed_crew(db, job)
  Place.all.map(place => {
    status: SeatStatus = if job.crew.holder(place) is none { :proposed } else { :confirmed }
    Slot {
      place,
      seat: proposed.holder(place).map(id => Seat {
        ..seat(db, id, status),
        has_clash: that_day.any(other => other.crew.place_of(id) is not none),
      }),
      line: line.line_for(everyone, place).map(standing => in_line(db, job, standing, today)),
    }
  })
}

pub fn past(db: State, job_id: Str, job: Job) -> List<Slot> {
  Place.all.map(place => Slot {
    place,
    seat: job.crew.holder(place).map(id => seat(db, id, outcome(db, job_id, job, id))),
    line: [],
  })
}

// This goes by the trainee's logbook, so it follows a senior's correction there.
pub fn outcome(db: State, job_id: Str, job: Job, trainee_id: Str) -> SeatStatus {
  if job.status is not :recorded { return :confirmed }
  turns = standings.progress_of(db, trainee_id, job.kind_id).turns
  turn = turns.first_where(it => it.job_id == job_id) else return :not_completed
  if turn.verdict is :passed { :completed } else { :needs_another }
}

fn seat(db: State, trainee_id: Str, status: SeatStatus) -> Seat {
  Seat { trainee_id, name: name_of(db, trainee_id), status }
}

fn in_line(db: State, job: Job, standing: Standing, today: Date) -> InLine {
  id = standing.trainee_id
  InLine {
    waiting: lines.waiting(db, job.kind_id, standing, today),
    answer: answer_of(job, id),
    has_other_job: not standing.is_free and job.crew.place_of(id) is none,
    has_later_turn: job.crew.place_of(id) is none and standings.has_later_turn(db, job, id),
  }
}

fn answer_of(job: Job, trainee_id: Str) -> Answer {
  if job.volunteers.has(trainee_id) { return :can_come }
  if job.declined.has(trainee_id) { :cannot_come } else { :not_given }
}

// A senior is told of everyone who is held back, and a trainee only of themselves.
pub fn held_back(db: State, viewer: Viewer, job: Job) -> List<HeldBack> {
  contenders = standings.contenders(db, job)
  contenders.filter_map(held => {
    (id, place) = (held.trainee_id, try held.next_place)
    if not viewer.is_senior and viewer.id != id { return none }
    (later_id, later) = try access.held_job(db, id, job.kind_id)
    if later.plan.day <= job.plan.day or job.crew.holder(place) is not none { return none }

    freed = Standing(
      id,
      access.trainee(db, id),
      standings.progress_of(db, id, job.kind_id),
      holds_place: false,
    )
    if not freed.is_eligible(place) or count_ahead(contenders, freed, place) > 0 { return none }
    HeldBack { trainee_id: id, name: name_of(db, id), place, later_id, later_day: later.plan.day }
  })
}

// Returns none for a senior.
pub fn my_part(db: State, viewer: Viewer, job: Job) -> MyPart? {
  if viewer.is_senior { return none }
  mine = try standings.standing(db, viewer.id, job.kind_id)
  MyPart { answer: answer_of(job, viewer.id), outlook: outlook(db, job, mine) }
}

fn outlook(db: State, job: Job, mine: Standing) -> Outlook {
  place = mine.next_place else return :finished
  if job.crew.holder(place) == mine.trainee_id { return :confirmed(place) }
  if standings.has_later_turn(db, job, mine.trainee_id) { return :has_later_turn }
  if not mine.is_free { return :has_other_job }
  if job.crew.holder(place) is not none { return :taken(place) }

  :behind(place, count_ahead(standings.contenders(db, job), mine, place))
}

fn count_ahead(contenders: [Standing], of: Standing, place: Place) -> Int {
  contenders.count(other => other.is_eligible(place) and other.rank() < of.rank())
}
