// What a refusal advises when someone's place on a job is in a senior's way.
import time { Date }
import ./model/job { Job }

// What the senior was trying to do.
pub type Attempt = changing_job | correcting_logbook

// A refused save doesn't move a job, so pass the job as it's saved.
pub fn way_out(attempt: Attempt, held: Job, today: Date) -> Text {
  advice(attempt, held.stage(today) is :overdue)
}

// Nobody can be released from an overdue job until it's moved.
table advice(attempt: Attempt, is_overdue: Bool) -> Str {
  :changing_job       | false => "Release them first, or call the job off."
  :changing_job       | true  => "Move the job to today or later and then release them, or call it off."
  :correcting_logbook | false => "Record that job, or release them, first."
  :correcting_logbook | true  => "Record that job, or move it and then release them, first."
}
