// What the page shows of jobs.
import time { Date }
import server/backend { Now, ServerZone, User }
import ./access
import ./account { name_of }
import ./calendar
import ./history { Entry }
import ./jobs { Posting }
import ./model/job { Job }
import ./state { State }

// An `overdue` job's day has passed, and no senior has closed it yet.
pub type Stage = upcoming | overdue | recorded | called_off

pub data JobCard { posting: Posting, kind: Text, senior: Text, stage: Stage, days_away: Int }
pub data JobPage { card: JobCard, about: Text, history: List<Entry> }

// The open jobs, soonest first.
export query open_jobs(user: User, db: State, now: Now, zone: ServerZone) -> List<JobCard> {
  today = calendar.today(zone, now)
  access.open_jobs(db, access.viewer(user)).map(((id, job)) => card(db, id, job, today))
}

export query one(user: User, db: State, now: Now, zone: ServerZone, id: Text) -> JobPage {
  viewer = access.viewer(user)
  job = access.job(db, viewer, id)
  JobPage {
    card: card(db, id, job, calendar.today(zone, now)),
    about: db.kind_of(job).about,
    history: history.entries(db, viewer, id),
  }
}

fn card(db: State, id: Str, job: Job, today: Date) -> JobCard {
  JobCard {
    posting: Posting(id, job),
    kind: db.kind_of(job).name,
    senior: name_of(db, job.senior_id),
    stage: match job.status {
      :open => if job.plan.day < today { :overdue } else { :upcoming }
      :recorded => :recorded
      :called_off => :called_off
    },
    days_away: time.days_between(today, job.plan.day),
  }
}
