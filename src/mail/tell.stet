// Who is told of each piece of news. Pumpers are out on their routes, and would otherwise miss a
// chance for want of opening the page.
import server/backend { Tx }
import ../access
import ../model/job { Job }
import ../notices { JobNews, Judgment }
import ../standings
import ../state { State }

pub fn trainee(db: State, edit tx: Tx, trainee_id: Str, job_id: Str, news: JobNews) {
  notices.add(db, edit tx, trainee_id, :job(job_id, news))
}

pub fn judged_trainee(db: State, edit tx: Tx, trainee_id: Str, judgment: Judgment) {
  notices.add(db, edit tx, trainee_id, :verdict(judgment))
}

// Tells every trainee who still has something to learn from this kind of job. A change of kind is
// also news to a volunteer who has finished the new one, and so won't be proposed.
pub fn learners(db: State, edit tx: Tx, job_id: Str, job: Job, news: JobNews) {
  for id in db.trainees.all().keys() {
    is_concerned = db.trainees.get(id)?.is_active == true
      and (standings.progress_of(db, id, job.kind_id).next_place() is not none
        or (news is :kind_changed and job.volunteers.has(id)))
    if is_concerned { trainee(db, edit tx, id, job_id, news) }
  }
}

// Tells whoever posted the job, or every senior if they can no longer see to its crew.
pub fn seniors(db: State, edit tx: Tx, job_id: Str, job: Job, news: JobNews) {
  if tx.members.get(job.senior_id) is some(poster) and access.may_fill_places(poster) {
    return notices.add(db, edit tx, job.senior_id, :job(job_id, news))
  }

  for member in tx.members.list().items {
    if access.may_fill_places(member) { notices.add(db, edit tx, member.id, :job(job_id, news)) }
  }
}
