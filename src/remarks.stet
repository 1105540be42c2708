// What a senior says about a turn, which only its trainee and the seniors may read. A reason for
// asking for another turn is just a remark that can't be left blank.
import time { Date }
import server/backend { Tx }
import server/private_rows { Private }
import /share/places { Place }
import ./access { Viewer }
import ./account { name_of }
import ./model/event { Happening, TurnRef }
import ./model/job { Job }
import ./model/kind { Notes }
import ./state { Remark, State }

// `about_id` is the job whose record it's in, or else the line of the trainee's history that it
// explains.
pub fn add(edit db: State, tx: Tx, trainee_id: Str, about_id: Str, text: Notes) {
  remark = Remark { text, senior_id: tx.user_id }
  db.remarks.insert((trainee_id, about_id), Private(trainee_id, remark))
}

// `place` and `day` are those of the turn or the part that it's about. A remark outlasts a struck
// turn, and so even its kind of job, which is why `kind` has a name to show it under.
pub data LoggedRemark {
  key id: Text,
  kind_id: Text,
  kind: Text,
  place: Place,
  day: Date,
  senior: Text,
  text: Text,
}

// Those about one trainee that the viewer may read: first from jobs' records, and then from the
// trainee's history, oldest first. They're fetched by `map`, which the proof in privacy.stet can
// follow.
pub fn about(db: State, viewer: Viewer, trainee_id: Str) -> List<LoggedRemark> {
  from_jobs = db.jobs.all().to_list().map(((id, job)) => from_job(db, viewer, trainee_id, id, job))
  from_lines = access.events(db, viewer, trainee_id)
    .reversed()
    .map(((id, event)) => from_line(db, viewer, trainee_id, id, event.what))
  (from_jobs + from_lines).filter_map(remark => remark)
}

fn from_job(db: State, viewer: Viewer, trainee_id: Str, id: Str, job: Job) -> LoggedRemark? {
  place = try job.crew.place_of(trainee_id)
  remark = try access.remark(db, viewer, trainee_id, id)
  (kind, senior) = (db.kind_of(job).name, name_of(db, remark.senior_id))
  LoggedRemark {
    id,
    kind_id: job.kind_id,
    kind,
    place,
    day: job.plan.day,
    senior,
    text: remark.text,
  }
}

fn from_line(
  db: State,
  viewer: Viewer,
  trainee_id: Str,
  id: Str,
  what: Happening,
) -> LoggedRemark? {
  TurnRef { kind_id, kind, place, day, .. } = match what {
    :entered_needing_another(turn) | :verdict_changed(turn, _) => turn
    else => return none
  }

  remark = try access.remark(db, viewer, trainee_id, id)
  senior = name_of(db, remark.senior_id)
  LoggedRemark { id, kind_id, kind, place, day, senior, text: remark.text }
}
