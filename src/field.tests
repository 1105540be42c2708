// The people and jobs that scenes start from. A scene begins on Monday, March 1, 2027.
import calls { Seen }
import time { TimeOfDay }
import server/scenarios { TestClient }
import ./board { JobCard }
import ./jobs { JobDetails, Posting }
import ./kinds { KindDetails }
import ./model/progress { day }
import ./people { invited }

// Sam is a senior, and pigging is the one kind of job.
pub data Field { sam: TestClient, pigging: Text }

pub fn set_up() -> Field {
  (sam, _) = invited("Sam", :senior)
  Field { sam, pigging: sam.send(Server.kinds.add(KindDetails { name: "Pigging" })) }
}

pub fn details_on(text: Str) -> JobDetails {
  JobDetails { day: day(text), time: TimeOfDay.of(7, 30, 0) else never, site: "Miller 7" }
}

pub fn Field.post(self, on_day: Str) -> Text {
  @sam.send(Server.jobs.post(@pigging, details_on(on_day)))
}

pub fn Field.card(self, job_id: Str) -> JobCard { @sam.send(Server.board.one(job_id)).card }
pub fn Field.posting(self, job_id: Str) -> Seen<Posting> { Seen.of(@card(job_id).posting) }
