// What each trainee has done, and what they're waiting for.
import time { Date }
import server/backend { Now, ServerZone, User }
import /share/places { Place }
import /share/verdicts { Verdict }
import ./access { Viewer }
import ./account { name_of }
import ./calendar
import ./history { Entry }
import ./model/line
import ./remarks { LoggedRemark }
import ./standings
import ./state { State }

pub data LoggedTurn {
  place: Place,
  day: Date,
  senior: Text,
  job_id: Text?,
  verdict: Verdict,
  judge: Text?,  // who gave the verdict, if it wasn't `senior`
}

// `position` counts from 1, and is none for someone who is no longer in training.
pub data Wait { days: Int, position: Int?, turn_number: Int, has_place: Bool }

pub type StepState = passed | next(Wait) | later
pub data Step { key place: Place, state: StepState }

pub data KindRecord {
  key kind_id: Text,
  kind: Text,
  steps: List<Step>,
  turns: List<LoggedTurn>,
  remarks: List<LoggedRemark>,  // in the order of their turns' days
}

pub data Logbook {
  trainee_id: Text,
  may_correct: Bool,
  name: Text,
  started: Date,
  is_active: Bool,
  kinds: List<KindRecord>,
  remarks_at_removed_kinds: List<LoggedRemark>,
  history: List<Entry>,
}

export query mine(user: User, db: State, now: Now, zone: ServerZone) -> Logbook {
  one(user, db, now, zone, user.id)
}

export query one(user: User, db: State, now: Now, zone: ServerZone, id: Text) -> Logbook {
  (viewer, today) = (access.viewer(user), calendar.today(zone, now))
  trainee = access.trainee(db, id)
  all_remarks = remarks.about(db, viewer, id)
  Logbook {
    trainee_id: id,
    may_correct: viewer.may_correct(id),
    name: name_of(db, id),
    started: trainee.started,
    is_active: trainee.is_active,
    kinds: access.kinds(db, viewer).map(((kind_id, kind)) => KindRecord {
      kind_id,
      kind: kind.name,
      steps: steps(db, id, kind_id, wait_for(db, viewer, id, kind_id, today)),
      turns: turns(db, id, kind_id),
      remarks: all_remarks.filter(it => it.kind_id == kind_id).sorted_by(it => it.day),
    }),
    remarks_at_removed_kinds: all_remarks.filter(it => not db.kinds.has(it.kind_id)),
    history: history.entries(db, viewer, id),
  }
}

// The oldest comes first.
pub fn turns(db: State, trainee_id: Str, kind_id: Str) -> List<LoggedTurn> {
  standings.progress_of(db, trainee_id, kind_id).turns.map(turn => LoggedTurn {
    place: turn.place,
    day: turn.day,
    senior: name_of(db, turn.senior_id),
    job_id: turn.job_id,
    verdict: turn.verdict,
    judge: if turn.judge_id != turn.senior_id { name_of(db, turn.judge_id) } else { none },
  })
}

fn steps(db: State, trainee_id: Str, kind_id: Str, wait: Wait?) -> List<Step> {
  progress = standings.progress_of(db, trainee_id, kind_id)
  Place.all.map(place => {
    state: StepState = if progress.has_passed(place) {
      :passed
    } else if progress.next_place() == place and wait is some(next) {
      :next(next)
    } else {
      :later
    }

    Step { place, state }
  })
}

fn wait_for(db: State, viewer: Viewer, trainee_id: Str, kind_id: Str, today: Date) -> Wait? {
  standing = try standings.at_kind(db, trainee_id, kind_id)
  in_line = line.line_for(access.all_standings(db, viewer, kind_id), try standing.next_place)
  Wait {
    days: time.days_between(standing.since, today),
    position: in_line.find_where(it => it.trainee_id == trainee_id).map(index => index + 1),
    turn_number: standings.progress_of(db, trainee_id, kind_id).next_turn_number(),
    has_place: standing.holds_place,
  }
}
