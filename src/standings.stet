// Where trainees stand, according to what's saved, and whom the app proposes for a job.
import /share/places { Place }
import ./model/job { Crew, Job }
import ./model/line { Standing }
import ./model/progress { Progress }
import ./state { State }

pub fn progress_of(db: State, trainee_id: Str, kind_id: Str) -> Progress {
  db.progress.get((trainee_id, kind_id)) else Progress {}
}

// Whether they're on the crew of an open job of this kind.
pub fn holds_place(db: State, trainee_id: Str, kind_id: Str) -> Bool {
  db.jobs.count_by(it => it.held, (trainee_id, kind_id)) > 0
}

// Returns none for someone who has never been a trainee.
pub fn standing(db: State, trainee_id: Str, kind_id: Str) -> Standing? {
  trainee = try db.trainees.get(trainee_id)
  progress = progress_of(db, trainee_id, kind_id)
  Standing(trainee_id, trainee, progress, holds_place(db, trainee_id, kind_id))
}

pub fn volunteers(db: State, job: Job) -> List<Standing> {
  job.volunteers.filter_map(id => standing(db, id, job.kind_id))
}

// The job's crew, with each empty place given to the volunteer who is first in line for it.
pub fn proposed_crew(db: State, job: Job) -> Crew {
  available = volunteers(db, job)
  Crew {
    watch: job.crew.watch else first_id(available, :watch),
    help: job.crew.help else first_id(available, :help),
    lead: job.crew.lead else first_id(available, :lead),
  }
}

fn first_id(available: [Standing], place: Place) -> Text? {
  line.first_in_line(available, place)?.trainee_id
}
