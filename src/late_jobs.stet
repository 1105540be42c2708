// A job whose day has passed holds its crew until a senior closes it, and they can no longer give
// their places up. That delay mustn't cost any of them a place on the next job.
import calls
import time { Date }
import /share/places { Place }
import /share/verdicts { Verdict }
import ./account { name_of }
import ./calendar { written }
import ./model/job { Job }
import ./model/line { Standing }
import ./model/progress { Turn }
import ./standings
import ./state { State }

// Refuses if a volunteer could be ahead of somebody in `proposed`, once their late job is closed.
pub fn check_not_held_up(db: State, job: Job, proposed: [(Place, Text)], today: Date) {
  for (late_id, late) in db.jobs.all_with_key(it => it.kind, job.kind_id).to_list() {
    if late.stage(today) is not :overdue { continue }
    for (place, trainee_id) in late.crew.members() {
      could_be_first = job.volunteers.has(trainee_id)
        and standings_once_closed(db, job, late_id, late, place, trainee_id)
          .any(standing => is_ahead_of_any(db, job, standing, proposed))
      if could_be_first {
        fail calls.invalid(
          "{name_of(db, trainee_id)} may be next, depending on how the job of {written(late.plan.day)} went. Record it, move it or call it off first."
        )
      }
    }
  }
}

// Where they'd stand at `job` if they missed their part in the late one, and if they completed it
// under each verdict.
fn standings_once_closed(
  db: State,
  job: Job,
  late_id: Str,
  late: Job,
  place: Place,
  trainee_id: Str,
) -> List<Standing> {
  turns = Verdict.all.map(verdict => {
    some(Turn(place, late.plan.day, verdict, late.senior_id, job_id: late_id))
  })

  (turns + [none]).filter_map(turn => standings.once_free(db, trainee_id, job, gaining: turn))
}

fn is_ahead_of_any(db: State, job: Job, standing: Standing, proposed: [(Place, Text)]) -> Bool {
  proposed.any(((place, id)) => {
    standing.is_eligible(place)
      and standings.at_kind(db, id, job.kind_id) is some(other)
      and standing.rank() < other.rank()
  })
}
