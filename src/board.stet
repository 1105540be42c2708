// What the page shows of jobs.
import time { Date }
import server/backend { Now, ServerZone, User }
import /share/places { Place }
import ./access { Viewer }
import ./account { name_of }
import ./calendar
import ./crews { Lineup }
import ./history { Entry }
import ./jobs { Posting }
import ./model/job { Job, Stage }
import ./model/kind { KindName }
import ./overview { Leaver }
import ./roster { has_left }
import ./slots { HeldBack, MyPart, Slot }
import ./state { State }

pub data JobCard {
  posting: Posting,
  lineup: Lineup,
  kind: KindName,
  senior: Text,
  stage: Stage,
  days_away: Int,
  slots: List<Slot>,
  mine: MyPart?,  // only for a trainee, while the job is upcoming
  held_back: List<HeldBack>,
}

pub data ShownRemark { key place: Place, trainee: Text, senior: Text, text: Text }

pub data JobPage {
  card: JobCard,
  about: Text,
  leavers: List<Leaver>,  // among its volunteers, while it's open
  remarks: List<ShownRemark>,
  history: List<Entry>,
}

// The open jobs, soonest first.
export query open_jobs(user: User, db: State, now: Now, zone: ServerZone) -> List<JobCard> {
  (viewer, today) = (access.viewer(user), calendar.today(zone, now))
  access.open_jobs(db, viewer).map(((id, job)) => card(db, viewer, id, job, today))
}

export query one(user: User, db: State, now: Now, zone: ServerZone, id: Text) -> JobPage {
  viewer = access.viewer(user)
  job = access.job(db, viewer, id)
  leaver_ids = job.volunteers.filter(volunteer => job.status is :open and has_left(db, volunteer))
  JobPage {
    card: card(db, viewer, id, job, calendar.today(zone, now)),
    about: db.kind_of(job).about,
    leavers: overview.leavers(db, leaver_ids),
    remarks: remarks(db, viewer, id, job),
    history: history.entries(db, viewer, id),
  }
}

// These are fetched by `map`, which the proof in privacy.stet can follow.
fn remarks(db: State, viewer: Viewer, job_id: Str, job: Job) -> List<ShownRemark> {
  job.crew.members()
    .map(((place, trainee_id)) => {
      remark = try access.remark(db, viewer, trainee_id, job_id)
      (trainee, senior) = (name_of(db, trainee_id), name_of(db, remark.senior_id))
      some(ShownRemark { place, trainee, senior, text: remark.text })
    })
    .filter_map(shown => shown)
}

fn card(db: State, viewer: Viewer, id: Str, job: Job, today: Date) -> JobCard {
  stage = job.stage(today)
  JobCard {
    posting: Posting(id, job),
    lineup: Lineup(db, id, job),
    kind: db.kind_of(job).name,
    senior: name_of(db, job.senior_id),
    stage,
    days_away: time.days_between(today, job.plan.day),
    slots: if stage is :upcoming {
      slots.upcoming(db, viewer, id, job, today)
    } else {
      slots.past(db, id, job)
    },
    mine: if stage is :upcoming { slots.my_part(db, viewer, job) } else { none },
    held_back: if stage is :upcoming { slots.held_back(db, viewer, job) } else { [] },
  }
}
