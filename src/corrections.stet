// A senior brings a logbook into line with what really happened. Each correction is put in the
// trainee's history, where everyone can see it.
import calls { Edit, Seen }
import time { Date }
import server/backend { ServerZone, Staff, Tx }
import /share/places { Place }
import /share/verdicts { Verdict }
import ./access
import ./calendar { written }
import ./history
import ./logbooks { LoggedTurn }
import ./mail/tell
import ./model/event { Happening, TurnRef }
import ./model/progress { Progress, Turn }
import ./model/trainee { Trainee }
import ./notices { Judgment }
import ./remarks
import ./standings
import ./state { State }
import ./ways_out { way_out }

// One step in one trainee's logbook.
pub data StepId { trainee_id: Text, kind_id: Text, place: Place }

pub type Reason = Text
  where not it.is_blank() and it.char_count() <= 1_000,
    "Say why they need another turn, in up to 1,000 characters."

// A verdict as a senior gives it.
pub type Ruling = passed | needs_another(Reason)

table Ruling.verdict(self) -> Verdict {
  :passed           => :passed
  :needs_another(_) => :needs_another
}

spec fn turns_of(db: State, step: StepId) -> [Turn] {
  standings.progress_of(db, step.trainee_id, step.kind_id).turns
}

// Whether the senior's screen showed this trainee's turns at this kind as they are.
spec fn is_up_to_date(db: State, step: StepId, seen: Seen<List<LoggedTurn>>) -> Bool {
  seen.value == logbooks.turns(db, step.trainee_id, step.kind_id)
}

// For a turn that was taken before this app was in use, or on a job that was never posted.
export mutation enter_turn(
  _: Staff,
  edit db: State,
  edit tx: Tx,
  zone: ServerZone,
  step: StepId,
  seen: Seen<List<LoggedTurn>>,
  day: Date,
  ruling: Ruling,
) {
  claim if succeeds { is_up_to_date(old db, step, seen) }
  claim if succeeds {
    turns_of(db, step)
      == turns_of(old db, step) + [Turn(step.place, day, ruling.verdict(), tx.user_id)]
  }

  progress = progress_to_correct(db, tx, zone, step, seen)
  check_is_past(day, calendar.today(zone, tx.now), field: "day")
  if progress.has_passed(step.place) { fail calls.invalid("That turn is already on record.") }
  if progress.next_place() != step.place {
    fail calls.invalid("Nobody helps or leads until they've been passed at the step before.")
  }

  started = access.trainee(db, step.trainee_id).started
  if day < started {
    fail calls.invalid(
      "That's before they started training, on {written(started)}. If that date is wrong, correct it first.",
      field: "day",
    )
  }

  turn = Turn(step.place, day, ruling.verdict(), tx.user_id)
  advanced = progress.with_turn(turn) else fail calls.invalid(
    "That's before their last turn, on {written(progress.waiting_since(day))}.",
    field: "day",
  )

  db.progress.put((step.trainee_id, step.kind_id), advanced)
  entered = event.entering(refer_to(db, step, day), ruling.verdict())
  log_ruling(edit db, edit tx, step.trainee_id, entered, ruling)
}

// Takes back a turn that was recorded by mistake, which gives the trainee their old wait again.
export mutation strike_turn(
  _: Staff,
  edit db: State,
  edit tx: Tx,
  zone: ServerZone,
  step: StepId,
  seen: Seen<List<LoggedTurn>>,
) {
  claim if succeeds { is_up_to_date(old db, step, seen) }
  claim if succeeds {
    turns_of(old db, step).last() is some(last)
      and last.place == step.place
      and turns_of(db, step) + [last] == turns_of(old db, step)
  }

  progress = progress_to_correct(db, tx, zone, step, seen)
  turn = last_turn(progress, step.place, if_not_last: "Strike their later turn first.")
  earlier = progress.without_last_turn() else never
  if earlier.turns.is_empty() {
    db.progress.remove((step.trainee_id, step.kind_id))
  } else {
    db.progress.put((step.trainee_id, step.kind_id), earlier)
  }

  kind = access.kind(db, step.kind_id).name
  struck: Happening = :turn_struck(kind, step.place, turn.day)
  history.add(edit db, edit tx, step.trainee_id, struck)

  // Its job now shows the part as not completed, so that job's history has to say why.
  if turn.job_id is some(job_id) { history.add(edit db, edit tx, job_id, struck) }
}

// Passes a trainee after all, or asks for another turn, as of someone who has grown rusty.
export mutation change_verdict(
  _: Staff,
  edit db: State,
  edit tx: Tx,
  zone: ServerZone,
  step: StepId,
  seen: Seen<List<LoggedTurn>>,
  ruling: Ruling,
) {
  claim if succeeds { is_up_to_date(old db, step, seen) }
  claim if succeeds {
    progress = standings.progress_of(db, step.trainee_id, step.kind_id)
    if ruling is :passed {
      progress.has_passed(step.place)
    } else {
      progress.next_place() == step.place
    }
  }

  progress = progress_to_correct(db, tx, zone, step, seen)
  turn = last_turn(progress, step.place, if_not_last: "Only their last turn's verdict can change.")
  if turn.verdict == ruling.verdict() { fail calls.invalid("That's already the verdict.") }

  judged = progress.with_verdict(ruling.verdict(), tx.user_id) else never
  db.progress.put((step.trainee_id, step.kind_id), judged)
  changed: Happening = :verdict_changed(refer_to(db, step, turn.day), ruling.verdict())
  log_ruling(edit db, edit tx, step.trainee_id, changed, ruling)
  if turn.job_id is some(job_id) { history.add(edit db, edit tx, job_id, changed) }
  judgment = Judgment { kind_id: step.kind_id, place: step.place, verdict: ruling.verdict() }
  tell.judged_trainee(db, edit tx, step.trainee_id, judgment)
}

export mutation set_start(
  _: Staff,
  edit db: State,
  edit tx: Tx,
  zone: ServerZone,
  id: Text,
  started: Edit<Date>,
) -> Date {
  access.check_not_own_record(tx, id)
  trainee = access.trainee(db, id)
  day = started.over(trainee.started)
  if day == trainee.started { return day }

  check_is_past(day, calendar.today(zone, tx.now))
  if day > trainee.started and earliest_turn_day(db, id) is some(earliest) and earliest < day {
    fail calls.invalid("That's after their earliest turn, on {written(earliest)}.")
  }

  db.trainees.put(id, Trainee { ..trainee, started: day })
  history.add(edit db, edit tx, id, :start_moved(trainee.started, day))
  day
}

fn earliest_turn_day(db: State, trainee_id: Str) -> Date? {
  db.progress.all()
    .under(trainee_id)
    .values()
    .filter_map(progress => progress.turns.map(turn => turn.day).min())
    .min()
}

fn progress_to_correct(
  db: State,
  tx: Tx,
  zone: ServerZone,
  step: StepId,
  seen: Seen<List<LoggedTurn>>,
) -> Progress {
  access.check_not_own_record(tx, step.trainee_id)
  _ = access.trainee(db, step.trainee_id)
  _ = access.kind(db, step.kind_id)
  if access.held_job(db, step.trainee_id, step.kind_id) is some((_, held)) {
    advice = way_out(:correcting_logbook, held, calendar.today(zone, tx.now))
    fail calls.invalid("They have a place on a job of this kind. {advice}")
  }

  seen.check_unchanged(
    logbooks.turns(db, step.trainee_id, step.kind_id),
    message: "Their turns have changed since you saw them. Look again.",
  )

  standings.progress_of(db, step.trainee_id, step.kind_id)
}

// Everyone can read the line, and only the trainee and the seniors its reason.
fn log_ruling(edit db: State, edit tx: Tx, trainee_id: Str, line: Happening, ruling: Ruling) {
  line_id = history.add(edit db, edit tx, trainee_id, line)
  if ruling is :needs_another(reason) { remarks.add(edit db, tx, trainee_id, line_id, reason) }
}

fn last_turn(progress: Progress, place: Place, if_not_last: Str) -> Turn {
  if progress.turns.last() is some(turn) and turn.place == place { return turn }
  if progress.has_passed(place) { fail calls.invalid(if_not_last) }
  fail calls.invalid("That turn isn't on record.")
}

fn refer_to(db: State, step: StepId, day: Date) -> TurnRef {
  kind = access.kind(db, step.kind_id).name
  TurnRef { trainee_id: step.trainee_id, kind_id: step.kind_id, kind, place: step.place, day }
}

// A slip in the year would otherwise put someone at the front of the line for good.
fn check_is_past(day: Date, today: Date, field: Str? = none) {
  if day > today {
    fail calls.invalid("That day hasn't come yet.", field: field)
  }

  if day.months_until(today) >= 20 * 12 {
    fail calls.invalid("That's twenty years ago or more. Check the year.", field: field)
  }
}
