// What each trainee has done, and what they're waiting for.
import time { Date }
import server/backend { Now, ServerZone, User }
import /share/places { Place }
import /share/verdicts { Verdict }
import ./access { Viewer }
import ./account { name_of }
import ./calendar
import ./history { Entry }
import ./model/line
import ./standings
import ./state { State }

pub data LoggedTurn {
  place: Place,
  day: Date,
  senior: Text,
  job_id: Text?,
  verdict: Verdict,
  judge: Text?,  // who gave the verdict, if it wasn't `senior`
}

// `position` counts from 1, and is none for someone who is no longer in training.
pub data Wait { days: Int, position: Int?, turn_number: Int, has_place: Bool }

pub type StepState = passed | next(Wait) | later
pub data Step { key place: Place, state: StepState }

// A remark or a reason. `place` and `day` are those of the turn or the part that it's about.
pub data LoggedRemark { key id: Text, place: Place, day: Date, senior: Text, text: Text }

// A reason that wasn't given in a job's record. It outlasts its turn, and so even its kind of job.
pub data LoggedReason { kind_id: Text, kind: Text, remark: LoggedRemark }

pub data KindRecord {
  key kind_id: Text,
  kind: Text,
  steps: List<Step>,
  turns: List<LoggedTurn>,
  remarks: List<LoggedRemark>,
}

pub data Logbook {
  trainee_id: Text,
  may_correct: Bool,
  name: Text,
  started: Date,
  is_active: Bool,
  kinds: List<KindRecord>,
  reasons: List<LoggedReason>,
  history: List<Entry>,
}

export query mine(user: User, db: State, now: Now, zone: ServerZone) -> Logbook {
  one(user, db, now, zone, user.id)
}

export query one(user: User, db: State, now: Now, zone: ServerZone, id: Text) -> Logbook {
  (viewer, today) = (access.viewer(user), calendar.today(zone, now))
  trainee = access.trainee(db, id)
  Logbook {
    trainee_id: id,
    may_correct: viewer.may_correct(id),
    name: name_of(db, id),
    started: trainee.started,
    is_active: trainee.is_active,
    kinds: access.kinds(db, viewer).map(((kind_id, kind)) => KindRecord {
      kind_id,
      kind: kind.name,
      steps: steps(db, id, kind_id, wait_for(db, viewer, id, kind_id, today)),
      turns: turns(db, id, kind_id),
      remarks: remarks(db, viewer, id, kind_id),
    }),
    reasons: reasons(db, viewer, id),
    history: history.entries(db, viewer, id),
  }
}

// The oldest comes first.
pub fn turns(db: State, trainee_id: Str, kind_id: Str) -> List<LoggedTurn> {
  standings.progress_of(db, trainee_id, kind_id).turns.map(turn => LoggedTurn {
    place: turn.place,
    day: turn.day,
    senior: name_of(db, turn.senior_id),
    job_id: turn.job_id,
    verdict: turn.verdict,
    judge: if turn.judge_id != turn.senior_id { name_of(db, turn.judge_id) } else { none },
  })
}

fn steps(db: State, trainee_id: Str, kind_id: Str, wait: Wait?) -> List<Step> {
  progress = standings.progress_of(db, trainee_id, kind_id)
  Place.all.map(place => {
    state: StepState = if progress.has_passed(place) {
      :passed
    } else if progress.next_place() == place and wait is some(next) {
      :next(next)
    } else {
      :later
    }

    Step { place, state }
  })
}

fn wait_for(db: State, viewer: Viewer, trainee_id: Str, kind_id: Str, today: Date) -> Wait? {
  standing = try standings.at_kind(db, trainee_id, kind_id)
  in_line = line.line_for(access.all_standings(db, viewer, kind_id), try standing.next_place)
  Wait {
    days: time.days_between(standing.since, today),
    position: in_line.find_where(it => it.trainee_id == trainee_id).map(index => index + 1),
    turn_number: standings.progress_of(db, trainee_id, kind_id).next_turn_number(),
    has_place: standing.holds_place,
  }
}

fn remarks(db: State, viewer: Viewer, trainee_id: Str, kind_id: Str) -> List<LoggedRemark> {
  // The remarks are fetched by `map`, which the proof in privacy.stet can follow.
  db.jobs
    .all_with_key(it => it.kind, kind_id)
    .to_list()
    .map(((job_id, job)) => {
      remark = try access.remark(db, viewer, trainee_id, job_id)
      some(LoggedRemark {
        id: job_id,
        place: try job.crew.place_of(trainee_id),
        day: job.plan.day,
        senior: name_of(db, remark.senior_id),
        text: remark.text,
      })
    })
    .filter_map(remark => remark)
}

// The oldest comes first.
fn reasons(db: State, viewer: Viewer, trainee_id: Str) -> List<LoggedReason> {
  access.events(db, viewer, trainee_id)
    .reversed()
    .map(((id, event)) => {
      turn = match event.what {
        :entered_needing_another(about) | :verdict_changed(about, _) => about
        else => return none
      }

      reason = try access.remark(db, viewer, trainee_id, id)
      senior = name_of(db, reason.senior_id)
      remark = LoggedRemark { id, place: turn.place, day: turn.day, senior, text: reason.text }
      some(LoggedReason { kind_id: turn.kind_id, kind: turn.kind, remark })
    })
    .filter_map(reason => reason)
}
