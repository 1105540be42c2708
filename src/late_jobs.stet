// A job whose day has passed holds its crew until a senior closes it, and they can no longer give
// their places up. That delay mustn't cost any of them a place on the next job.
import calls
import time { Date }
import /share/places { Place }
import /share/verdicts { Verdict }
import ./account { name_of }
import ./calendar { written }
import ./model/job { Job }
import ./model/line { Standing }
import ./model/progress { Turn }
import ./standings
import ./state { State }

// Refuses if a volunteer could be ahead of somebody in `proposed`, once their late job is closed.
pub fn check_not_held_up(db: State, job: Job, proposed: [(Place, Text)], today: Date) {
  for (late_id, late) in db.jobs.all_with_key(it => it.kind, job.kind_id).to_list() {
    if late.stage(today) is not :overdue { continue }
    for (place, trainee_id) in late.crew.members() {
      could_be_first = job.volunteers.has(trainee_id)
        and standings_once_closed(db, job, late_id, late, place, trainee_id)
          .any(standing => is_ahead_of_any(db, job, standing, proposed))
      if could_be_first {
        fail calls.invalid(
          "{name_of(db, trainee_id)} may be next, depending on how the job of {written(late.plan.day)} went. Record it, move it or call it off first."
        )
      }
    }
  }
}

// Where they'd stand if they missed their part, and if they completed it under each verdict. An
// outcome is left out if they'd then have a turn on a job that starts after `job`.
fn standings_once_closed(
  db: State,
  job: Job,
  late_id: Str,
  late: Job,
  place: Place,
  trainee_id: Str,
) -> List<Standing> {
  trainee = db.trainees.get(trainee_id) else panic("a crew's members have been trainees")
  missed = standings.progress_of(db, trainee_id, late.kind_id)
  completed = Verdict.all.map(
    verdict => missed.with_turn(
      Turn(place, late.plan.day, verdict, late.senior_id, job_id: late_id)
    )
  )
  (completed + [some(missed)]).filter_map(outcome => {
    progress = try outcome
    if progress.turns.any(turn => standings.starts_before(db, job, turn)) { return none }
    Standing(trainee_id, trainee, progress, holds_place: false)
  })
}

fn is_ahead_of_any(db: State, job: Job, standing: Standing, proposed: [(Place, Text)]) -> Bool {
  proposed.any(((place, id)) => {
    standing.is_eligible(place)
      and standings.standing(db, id, job.kind_id) is some(other)
      and standing.rank() < other.rank()
  })
}
