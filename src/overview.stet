// The rows of the two big tables: every trainee's progress, and every job that's been closed.
import fields
import time { Date }
import unicode
import server/backend { User }
import /share/places { Place }
import ./access
import ./account { name_of }
import ./model/job { Job }
import ./slots
import ./standings
import ./state { State }

// `steps` has how many steps they've passed at each kind, in the order of `Overview.kinds`.
pub data TraineeRow { id: Text, name: Text, started: Date, passed: Int, steps: List<Int> }
pub TraineeRow is fields.Fields

// Someone who has left training.
pub data Leaver { key id: Text, name: Text }

pub data Overview { kinds: List<Text>, trainees: List<TraineeRow>, leavers: List<Leaver> }

export query trainees(user: User, db: State) -> Overview {
  viewer = access.viewer(user)
  kinds = access.kinds(db, viewer)
  Overview {
    kinds: kinds.map(((_, kind)) => kind.name),
    trainees: access.trainee_ids(db, viewer).map(id => {
      steps = kinds.map(((kind_id, _)) => steps_passed(db, id, kind_id))
      started = access.trainee(db, id).started
      TraineeRow { id, name: name_of(db, id), started, passed: steps.sum(), steps }
    }),
    leavers: leavers(db, access.leaver_ids(db, viewer).filter(id => is_worth_listing(db, id))),
  }
}

// In the order of their names.
pub fn leavers(db: State, ids: [Text]) -> List<Leaver> {
  ids.map(id => Leaver { id, name: name_of(db, id) }).sorted_by(it => unicode.name_key(it.name))
}

// A withdrawn invitation isn't, unless it has turns. Only that leaves a trainee without an original
// name.
fn is_worth_listing(db: State, id: Text) -> Bool {
  db.original_names.has(id)
    or db.progress.all().under(id).values().any(it => not it.turns.is_empty())
}

fn steps_passed(db: State, trainee_id: Str, kind_id: Str) -> Int {
  progress = standings.progress_of(db, trainee_id, kind_id)
  Place.all.count(place => progress.has_passed(place))
}

// A place's field has the name of whoever completed it, under either verdict, and is otherwise
// empty.
pub data PastJob {
  id: Text,
  kind: Text,
  day: Date,
  site: Text,
  is_called_off: Bool,
  watched: Text,
  helped: Text,
  led: Text,
}

pub PastJob is fields.Fields

export query past_jobs(user: User, db: State) -> List<PastJob> {
  access.closed_jobs(db, access.viewer(user)).map(((id, job)) => past_job(db, id, job))
}

fn past_job(db: State, id: Str, job: Job) -> PastJob {
  PastJob {
    id,
    kind: db.kind_of(job).name,
    day: job.plan.day,
    site: job.plan.site,
    is_called_off: job.status is :called_off,
    watched: completed_by(db, id, job, :watch),
    helped: completed_by(db, id, job, :help),
    led: completed_by(db, id, job, :lead),
  }
}

fn completed_by(db: State, id: Str, job: Job, place: Place) -> Text {
  trainee_id = job.crew.holder(place) else return ""
  if job.status is :recorded and slots.outcome(db, id, job, trainee_id) is not :not_completed {
    name_of(db, trainee_id)
  } else {
    ""
  }
}
