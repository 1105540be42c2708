// How things stand for a notice's reader as it's sent. Each function returns none if later changes
// have overtaken the news, and the notice is then dropped.
import time { Date }
import server/members { Member }
import /share/places { Place }
import ../access
import ../answers
import ../model/job { Job, Plan }
import ../notices { JobNews, Judgment }
import ../standings
import ../state { State }

// The job as it is now, and what the reader can do about it.
pub data JobSituation {
  kind: Text,
  plan: Plan,
  is_called_off: Bool,
  is_in_training: Bool,
  may_volunteer: Bool,
  may_take_name_off: Bool,
  may_fill_places: Bool,
}

pub fn of_job(
  db: State,
  reader: Member,
  job_id: Str,
  news: JobNews,
  today: Date,
  now: Moment,
) -> JobSituation? {
  job = db.jobs.get(job_id) else panic("a job is never removed")
  is_in_training = db.trainees.get(reader.id)?.is_active == true
  is_upcoming = job.stage(today) is :upcoming
  may_answer = is_in_training and is_upcoming
  may_volunteer = may_answer and answers.obstacle(db, reader.id, job_id, job, now) is none
  if not is_still_true(news, job, reader.id, may_volunteer) { return none }

  JobSituation {
    kind: db.kind_of(job).name,
    plan: job.plan,
    is_called_off: job.status is :called_off,
    is_in_training,
    may_volunteer,
    may_take_name_off: may_answer and job.volunteers.has(reader.id),
    may_fill_places: is_upcoming and access.may_fill_places(reader),
  }
}

fn is_still_true(news: JobNews, job: Job, reader_id: Str, may_volunteer: Bool) -> Bool {
  is_open = job.status is :open
  match news {
    :posted => may_volunteer
    :changed | :kind_changed => is_open
    :called_off => true
    :confirmed(place) => is_open and job.crew.holder(place) == reader_id
    :released => job.crew.place_of(reader_id) is none
    :place_given_up(place) | :place_left(place, _) => is_open and job.crew.holder(place) is none
  }
}

// `next_place` is none once the reader has finished this kind.
pub data VerdictSituation { kind: Text, next_place: Place? }

pub fn of_verdict(db: State, reader_id: Str, judgment: Judgment) -> VerdictSituation? {
  progress = standings.progress_of(db, reader_id, judgment.kind_id)
  turn = try progress.turns.last_where(it => it.place == judgment.place)
  if turn.verdict != judgment.verdict { return none }

  kind = db.kinds.get(judgment.kind_id) else panic("a kind that has turns is never removed")
  VerdictSituation { kind: kind.name, next_place: progress.next_place() }
}
