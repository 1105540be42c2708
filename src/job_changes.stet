// The steps of saving a job's form, which `jobs.change` takes in this order: check that its crew
// can stay, log the change, save it, and mail it.
import calls
import time { Date }
import server/backend { Tx }
import /share/places { Place }
import ./account { name_of }
import ./fairness
import ./history
import ./late_jobs
import ./mail/tell
import ./model/job { Crew, Job, Plan }
import ./roster { has_left }
import ./standings
import ./state { State }
import ./validity
import ./ways_out { way_out }

// An open job as it's saved, and as a senior wants it. Both have the same crew.
pub data JobChange { id: Text, saved: Job, wanted: Job }

pub fn JobChange.new(id: Str, saved: Job, kind_id: Str, plan: Plan) -> JobChange {
  var wanted = Job { ..saved, kind_id, plan }

  // Those who couldn't come on the old day are asked again.
  if plan.day != saved.plan.day { wanted.declined = [] }
  JobChange { id, saved, wanted }
}

pub fn JobChange.is_new_day(self) -> Bool { @wanted.plan.day != @saved.plan.day }
pub fn JobChange.is_new_kind(self) -> Bool { @wanted.kind_id != @saved.kind_id }

fn JobChange.is_new_start(self) -> Bool { @is_new_day() or @wanted.plan.time != @saved.plan.time }

// Whether a member of the crew stays on it. A move releases the leavers, so they aren't in its way.
fn JobChange.keeps(self, db: State, trainee_id: Str) -> Bool {
  not (@is_new_day() and has_left(db, trainee_id))
}

fn JobChange.kept_members(self, db: State) -> List<(Place, Text)> {
  @wanted.crew.members().filter(((_, id)) => @keeps(db, id))
}

// ## Checking

pub fn JobChange.check_crew(self, db: State, today: Date) {
  if @is_new_kind() or @is_new_start() { @check_no_later_turn(db, today) }
  if @is_new_kind() { @check_fits_new_kind(db, today) }
}

fn JobChange.check_no_later_turn(self, db: State, today: Date) {
  claim succeeds == every place: Place {
    if @wanted.crew.holder(place) is some(id) and @keeps(db, id) {
      fairness.has_no_later_turn(db, @wanted, id)
    }
  }

  early = @kept_members(db).filter(((_, id)) => standings.has_later_turn(db, @wanted, id))
  if early.is_empty() { return }

  who = early.map(((_, id)) => name_of(db, id)).join(" and ")
  has = if early.size == 1 { "has a turn" } else { "have turns" }
  (kind, advice) = (db.kind_of(@wanted).name, way_out(:changing_job, @saved, today))
  fail calls.invalid("This job would start before another at {kind} on which {who} {has}. {advice}")
}

// The crew were chosen from the old kind's lines, so they can only stay if they could be confirmed
// in the same places from the new one's.
fn JobChange.check_fits_new_kind(self, db: State, today: Date) {
  claim every place: Place {
    if succeeds and @wanted.crew.holder(place) is some(id) and @keeps(db, id) {
      fairness.is_first_in_line(db, @wanted, place, id)
    }
  }

  claim every place: Place {
    if succeeds and @wanted.crew.holder(place) is some(id) and @keeps(db, id) {
      standings.progress_of(db, id, @wanted.kind_id).next_place() == place
    }
  }

  claim every id: Text {
    if succeeds and @wanted.crew.place_of(id) is not none and @keeps(db, id) {
      standings.is_on_no_open_job(db, id, @wanted.kind_id)
    }
  }

  (members, kind, day) = (@kept_members(db), db.kind_of(@wanted).name, @wanted.plan.day)
  afresh = standings.proposed_crew(db, Job { ..@wanted, crew: Crew {} })
  misfits = members.filter(((place, id)) => afresh.holder(place) != id)
  if not misfits.is_empty() {
    parts = misfits.map(((place, id)) => "{name_of(db, id)} to {place.name}").join(" or ")
    advice = way_out(:changing_job, @saved, today)
    fail calls.invalid("At {kind}, the app wouldn't propose {parts}. {advice}")
  }

  // Once the job's day has passed, a turn that was entered by hand may have come after it.
  for (_, id) in members {
    if standings.progress_of(db, id, @wanted.kind_id).waiting_since(day) > day {
      fail calls.invalid("{name_of(db, id)}'s logbook has a turn at {kind} after this job's day.")
    }
  }

  late_jobs.check_not_held_up(db, @wanted, members, today)
}

// ## Carrying it out

pub fn JobChange.log(self, edit db: State, edit tx: Tx) {
  if @is_new_kind() {
    (from, to) = (db.kind_of(@saved).name, db.kind_of(@wanted).name)
    history.add(edit db, edit tx, @id, :kind_changed(from, to))
  }

  if @is_new_day() {
    history.add(edit db, edit tx, @id, :moved(@saved.plan.day, @wanted.plan.day))
  } else if @wanted.plan != @saved.plan {
    history.add(edit db, edit tx, @id, :edited)
  }
}

pub fn JobChange.save(self, edit db: State, edit tx: Tx) {
  db.jobs.put(@id, @wanted)
  if @is_new_day() { roster.release_leavers(edit db, edit tx, @id, @wanted) }
}

// New notes alone aren't worth a mail.
pub fn JobChange.mail(self, db: State, edit tx: Tx) {
  if @is_new_kind() {
    tell.learners(db, edit tx, @id, @wanted, :kind_changed)
  } else if @is_new_start() or @wanted.plan.site != @saved.plan.site {
    tell.learners(db, edit tx, @id, @wanted, :changed)
  }
}

// ## Why the store's rules hold

// Only this job has changed. Its crew has lost at most its leavers, and the rest fit any new kind,
// so the rules hold and the rows are still valid.
pub proof fn keeps_rules(before: State, after: State, change: JobChange) {
  require before.jobs.row(change.id) == change.saved
    and after.jobs.differs_only_at(before.jobs, change.id)
  require after.jobs.row(change.id) is some(now) and only_loses_leavers(before, change, now)
  require every id: Text {
    if change.is_new_kind()
        and change.saved.crew.place_of(id) is not none
        and change.keeps(before, id) {
      standings.is_on_no_open_job(before, id, change.wanted.kind_id)
    }
  }

  claim if validity.places_are_single(before) { validity.places_are_single(after) }
  claim if validity.crew_has_volunteered(change.saved) and after.jobs.row(change.id) is some(now) {
    validity.crew_has_volunteered(now)
  }

  if after.jobs.row(change.id) is some(now) {
    validity.filling_keeps_places_single(before, after, change.id, change.saved, now)
  }
}

spec fn only_loses_leavers(before: State, change: JobChange, now: Job) -> Bool {
  was = change.saved
  (now.status, now.kind_id) == (was.status, change.wanted.kind_id)
    and (every place: Place {
      if now.crew.holder(place) is some(holder) {
        was.crew.holder(place) == holder and change.keeps(before, holder)
      }
    })
    and every id in was.volunteers {
      now.volunteers.has(id)
        or (was.crew.place_of(id) is not none and now.crew.place_of(id) is none)
    }
}
