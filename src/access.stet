// Who may see and do what. An export that's only for seniors takes `Staff`. Every other one gets
// its rows from here, and none decides for itself what its user may see or do. `State.rules` and
// privacy.stet test the user again, on purpose, since they judge this file.
import calls
import time { Date }
import server/backend { Staff, Tx, User }
import server/members { Member }
import server/private_rows { Private }
import ./model/event { Event }
import ./model/job { Job }
import ./model/kind { Kind }
import ./model/line { Standing }
import ./model/trainee { Trainee }
import ./roles { Role }
import ./standings
import ./state { Remark, State }

// Someone who has been let in. Only this module can make one, so a query can't skip the check,
// and only this module can tell whether they're a senior.
pub check Viewer { pub readonly id: Text, is_senior: Bool }

pub fn viewer(user: User) -> Viewer {
  claim succeeds == (user.role >= Role.trainee.rank())
  claim if succeeds { result.id == user.id }
  claim if succeeds { result.is_senior == (user.role >= Role.senior.rank()) }

  if not is_let_in(user.role) {
    fail calls.forbidden("A senior has to let you in first.").with_code("newcomer")
  }

  Viewer { id: user.id, is_senior: user.role >= Role.senior.rank() }
}

fn is_let_in(rank: Int) -> Bool { rank >= Role.trainee.rank() }

// `tx.role` is the role that the request began with, and they may have been let in since.
pub fn is_caller_in(tx: Tx) -> Bool { is_let_in(tx.role) or is_in_now(tx, tx.user_id) }

pub fn is_in_now(tx: Tx, id: Str) -> Bool {
  tx.members.get(id) is some(member) and is_let_in(member.role)
}

// Mail tells what a job's page does, so it's only for someone who could open that.
pub fn may_be_mailed(member: Member) -> Bool {
  is_let_in(member.role) and not member.disabled and not member.invited
}

pub fn may_fill_places(member: Member) -> Bool {
  member.role >= Role.senior.rank() and not member.disabled
}

pub fn Viewer.takes_turns(self) -> Bool { not @is_senior }

pub fn check_is_trainee(user: User) {
  if not viewer(user).takes_turns() { fail calls.forbidden("Only trainees take turns.") }
}

pub fn Viewer.may_correct(self, trainee_id: Str) -> Bool { @is_senior and @id != trainee_id }

// A senior is told of everyone who is held back by a later place, and a trainee only of themselves.
pub fn Viewer.may_see_held_back(self, trainee_id: Str) -> Bool { @is_senior or @id == trainee_id }

// This matters for a senior who used to be a trainee.
pub fn check_not_own_record(tx: Tx, trainee_id: Str) {
  if trainee_id == tx.user_id {
    fail calls.forbidden("That's your own record, so another senior has to do it.")
  }
}

// Whether People offers to change this account. The store enforces the same.
pub fn may_change_account(staff: Staff, member: Member) -> Bool {
  member.role < staff.role
    or (member.role == staff.role and staff.role >= Role.admin.rank() and member.id != staff.id)
}

pub fn check_may_give(staff: Staff, role: Role) {
  if role is not :trainee { check_is_admin(staff) }
}

pub fn check_is_admin(staff: Staff) {
  if staff.role < Role.admin.rank() { fail calls.forbidden("Only an admin can give out roles.") }
}

// Every kind of job with its id, in the order of their names.
pub fn kinds(db: State, _viewer: Viewer) -> List<(Text, Kind)> {
  db.kinds.all_by(it => it.name).map(row => (row.key(), row.value()))
}

pub fn kind(db: State, id: Str) -> Kind {
  db.kinds.get(id) else fail calls.not_found("That kind of job has been removed.")
}

pub fn job(db: State, _viewer: Viewer, id: Str) -> Job {
  db.jobs.get(id) else fail calls.not_found("There's no such job.")
}

// Every open job with its id, soonest first.
pub fn open_jobs(db: State, _viewer: Viewer) -> List<(Text, Job)> {
  db.jobs.all_by(it => it.open).map(row => (row.key(), row.value()))
}

// The open job of this kind on which a trainee has a place, with its id.
pub fn held_job(db: State, trainee_id: Str, kind_id: Str) -> (Text, Job)? {
  db.jobs.find(it => it.held, (trainee_id, kind_id))
}

pub fn closed_jobs(db: State, _viewer: Viewer) -> List<(Text, Job)> {
  db.jobs.all().to_list().filter(((_, saved)) => saved.status is not :open)
}

// A job for a mutation to change.
pub fn open_job(db: State, id: Str) -> Job {
  saved = db.jobs.get(id) else fail calls.not_found("There's no such job.")
  match saved.status {
    :open => saved
    :recorded => fail calls.invalid("That job has already been recorded.")
    :called_off => fail calls.invalid("That job has been called off.")
  }
}

// A job whose names and crew can still change.
pub fn upcoming_job(db: State, id: Str, today: Date) -> Job {
  saved = open_job(db, id)
  if saved.stage(today) is :overdue { fail calls.invalid("That job's day has passed.") }
  saved
}

pub fn trainee(db: State, id: Str) -> Trainee {
  db.trainees.get(id) else fail calls.not_found("There's no such trainee.")
}

// The ids of everyone who is in training.
pub fn trainee_ids(db: State, _viewer: Viewer) -> List<Text> {
  db.trainees.all().keys().filter(id => db.trainees.get(id)?.is_active == true)
}

// The ids of everyone who was in training, and no longer is.
pub fn leaver_ids(db: State, _viewer: Viewer) -> List<Text> {
  db.trainees.all().keys().filter(id => db.trainees.get(id)?.is_active == false)
}

// Where each of those in training stands at one kind of job.
pub fn all_standings(db: State, looking: Viewer, kind_id: Str) -> List<Standing> {
  trainee_ids(db, looking).filter_map(id => standings.at_kind(db, id, kind_id))
}

// A job's events or a trainee's, with their ids, newest first.
pub fn events(db: State, _viewer: Viewer, subject_id: Str) -> List<(Text, Event)> {
  db.history.all().under(subject_id).reversed().map(row => (row.key().1, row.value()))
}

// The remark on a trainee's part in a job, or the reason for a line of their history, if there is
// one and the viewer may see it.
pub fn remark(db: State, looking: Viewer, trainee_id: Str, about_id: Str) -> Remark? {
  open_remark(looking, try db.remarks.get((trainee_id, about_id)))
}

// This is the only function that can look inside a remark, as main.stet claims.
pub fn open_remark(looking: Viewer, stored: Private<Remark>) -> Remark? {
  claim (result is not none) == (looking.is_senior or looking.id == stored.owner)

  if not looking.is_senior and looking.id != stored.owner { return none }
  copy (try stored.read(private_rows.read_as(stored.owner)))
}
