// The people and jobs that scenes start from. A scene begins on Monday, March 1, 2027.
import calls { Edit, ExportCall, Seen }
import tasks
import time { TimeOfDay }
import server/scenarios { TestClient }
import /share/places { Place }
import /share/verdicts { Outcome }
import ./account { signed_in }
import ./board { JobCard }
import ./crews { Lineup }
import ./jobs { JobDetails, Posting }
import ./kinds { KindDetails }
import ./mailbag { mail_from }
import ./model/kind { KindName, Notes }
import ./model/progress { day }
import ./people { invited }
import ./recording { Part, Report }
import ./answers
import ./corrections { Ruling, StepId }
import ./logbooks { LoggedTurn }
import ./lines

// One senior at work on one kind of job. Whatever its methods ask or do, that senior sends.
pub data Field { senior: TestClient, kind_id: Text }

// The senior adds a kind of job with this name.
pub fn Field.new(senior: TestClient, kind: KindName) -> Field {
  Field { senior, kind_id: senior.send(Server.kinds.add(KindDetails { name: kind })) }
}

// For a scene that starts on saved data.
pub fn Field.at_first_kind(senior: TestClient) -> Field {
  Field { senior, kind_id: senior.send(Server.kinds.list())[0].id }
}

pub fn Field.by(self, senior: TestClient) -> Field { Field { ..self, senior } }
pub fn Field.add_kind(self, name: KindName) -> Field { Field(@senior, name) }

pub fn Field.remove_kind(self) {
  listed = @senior.send(Server.kinds.list()).first_where(it => it.id == @kind_id) else never
  @senior.send(Server.kinds.remove(Seen.of(listed)))
}

// Sam and Pigging, for a scene that invites its own trainees.
pub fn set_up() -> Field { Field(invited("Sam", :senior).0, "Pigging") }

// An admin, the seniors Sam and Pat, and four trainees, who were let in in the order of their names
// and all started on March 1, 2026. The only turns are Di's, who has finished Hot oiling.
pub data Team {
  pigging: Field,  // Sam is the senior of both.
  oiling: Field,
  admin: TestClient,
  sam: TestClient,
  pat: TestClient,
  ann: TestClient,
  bo: TestClient,
  cy: TestClient,
  di: TestClient,
  sam_id: Text,
  pat_id: Text,
  ann_id: Text,
  bo_id: Text,
  cy_id: Text,
  di_id: Text,
}

pub fn set_up_team() -> Team {
  ((sam, sam_id), (pat, pat_id)) = (invited("Sam", :senior), invited("Pat", :senior))
  ((ann, ann_id), (bo, bo_id)) = (invited("Ann"), invited("Bo"))
  ((cy, cy_id), (di, di_id)) = (invited("Cy"), invited("Di"))
  (pigging, oiling) = (Field(sam, "Pigging"), Field(sam, "Hot oiling"))
  for id in [ann_id, bo_id, cy_id, di_id] { pigging.set_start(id, "2026-03-01") }
  for place in Place.all { sam.send(oiling.entering(di_id, place, "2026-06-01")) }
  admin = signed_in("admin")
  Team {
    pigging,
    oiling,
    admin,
    sam,
    pat,
    ann,
    bo,
    cy,
    di,
    sam_id,
    pat_id,
    ann_id,
    bo_id,
    cy_id,
    di_id,
  }
}

// The team, once Ann and then Bo have been passed at watching Pigging.
pub fn set_up_watchers() -> Team {
  team = set_up_team()
  team.sam.send(team.pigging.entering(team.ann_id, :watch, "2026-04-01"))
  team.sam.send(team.pigging.entering(team.bo_id, :watch, "2026-05-01"))
  team
}

pub fn Field.set_start(self, trainee_id: Str, to_day: Str) {
  started = @senior.send(Server.logbooks.one(trainee_id)).started
  _ = @senior.send(Server.corrections.set_start(trainee_id, Edit.of(started, day(to_day))))
}

pub fn Field.turns(self, trainee_id: Str) -> Seen<List<LoggedTurn>> {
  kinds = @senior.send(Server.logbooks.one(trainee_id)).kinds
  Seen.of((kinds.first_where(it => it.kind_id == @kind_id) else never).turns)
}

pub fn Field.step(self, trainee_id: Str, place: Place) -> StepId {
  StepId { trainee_id, kind_id: @kind_id, place }
}

// These calls are made from the logbook as it is now.
pub fn Field.entering(
  self,
  trainee_id: Str,
  place: Place,
  on_day: Str,
  ruling: Ruling = :passed,
) -> ExportCall<()> {
  Server.corrections.enter_turn(@step(trainee_id, place), @turns(trainee_id), day(on_day), ruling)
}

pub fn Field.striking(self, trainee_id: Str, place: Place) -> ExportCall<()> {
  Server.corrections.strike_turn(@step(trainee_id, place), @turns(trainee_id))
}

pub fn Field.judging(self, trainee_id: Str, place: Place, ruling: Ruling) -> ExportCall<()> {
  Server.corrections.change_verdict(@step(trainee_id, place), @turns(trainee_id), ruling)
}

pub fn Field.details_on(self, text: Str, at: Str = "07:30") -> JobDetails {
  JobDetails {
    kind_id: @kind_id,
    day: day(text),
    time: TimeOfDay.parse(at) else never,
    site: "Miller 7",
  }
}

pub fn Field.post(self, on_day: Str, at: Str = "07:30") -> Text {
  @senior.send(Server.jobs.post(@details_on(on_day, at: at)))
}

pub fn Field.post_with_names(
  self,
  on_day: Str,
  volunteers: [TestClient],
  at: Str = "07:30",
) -> Text {
  id = @post(on_day, at: at)
  for trainee in volunteers { @volunteer(trainee, id) }
  id
}

pub fn Field.post_with_crew(
  self,
  on_day: Str,
  volunteers: [TestClient],
  at: Str = "07:30",
) -> Text {
  id = @post_with_names(on_day, volunteers, at: at)
  @confirm(id)
  id
}

pub fn Field.card(self, job_id: Str) -> JobCard { @senior.send(Server.board.one(job_id)).card }

// A job's history, newest first.
pub fn Field.history(self, job_id: Str) -> List<Text> {
  @senior.send(Server.board.one(job_id)).history.map(entry => entry.text)
}

// The lines on a job's page, as in ["Bo can_come to watch"].
pub fn Field.answers(self, job_id: Str) -> List<Text> {
  @card(job_id).slots.flat_map(slot => {
    slot.line.map(it => "{it.waiting.name} {it.answer.name} to {slot.place.name}")
  })
}

pub fn Field.posting(self, job_id: Str) -> Seen<Posting> { Seen.of(@card(job_id).posting) }

pub fn Field.move(self, job_id: Str, to_day: Str) {
  _ = @senior.send(@changing(job_id, details => { details.day = day(to_day) }))
}

// The call that saves the job's form, once `fill` has filled it in.
pub fn Field.changing(self, job_id: Str, fill: fn(edit JobDetails)) -> ExportCall<JobDetails> {
  shown = @card(job_id).posting.details
  var wanted = copy shown
  fill(edit wanted)
  Server.jobs.change(job_id, Edit.of(shown, wanted))
}

pub fn Field.save(self, job_id: Str, wanted: JobDetails) {
  _ = @senior.send(@changing(job_id, details => { details = wanted }))
}

// Returns why the save was refused, having seen that it changed nothing and mailed nobody.
pub fn Field.refusal_of(self, job_id: Str, wanted: JobDetails) -> Text {
  before = @senior.send(Server.board.one(job_id))
  var message = ""
  sent = mail_from(() => {
    @save(job_id, wanted) catch e { message = e.message }
  })

  expect sent.subjects() == [] and @senior.send(Server.board.one(job_id)) == before
  message
}

// Makes a job one of this field's kind.
pub fn Field.adopt(self, job_id: Str) {
  _ = @senior.send(@changing(job_id, details => { details.kind_id = @kind_id }))
}

pub fn Field.volunteer(self, trainee: TestClient, job_id: Str) {
  trainee.send(Server.answers.volunteer(@posting(job_id)))
}

pub fn Field.decline(self, trainee: TestClient, job_id: Str) {
  trainee.send(Server.answers.decline(@posting(job_id)))
}

pub fn Field.lineup(self, job_id: Str) -> Seen<Lineup> { Seen.of(@card(job_id).lineup) }
pub fn Field.confirm(self, job_id: Str) { @senior.send(Server.crews.confirm(@lineup(job_id))) }

pub fn Field.releasing(self, job_id: Str, trainee_id: Str) -> ExportCall<()> {
  Server.crews.release(@posting(job_id), trainee_id)
}

// As in ["Ann proposed to watch"].
pub fn Field.crew(self, job_id: Str) -> List<Text> {
  @card(job_id).slots.filter_map(slot => {
    seat = try slot.seat
    status = match seat.status {
      :proposed => "proposed"
      :confirmed => "confirmed"
      :recorded(outcome) => outcome.name
    }

    "{seat.name} {status} to {slot.place.name}"
  })
}

// The lines for this kind, as in ["Bo 365 to watch"].
pub fn Field.waits(self) -> List<Text> {
  shown = @senior.send(Server.lines.all()).first_where(it => it.kind.id == @kind_id) else never
  shown.lines.flat_map(line => {
    line.waiting.map(it => "{it.name} {it.days_waited} to {line.place.name}")
  })
}

// The call that gives every part the same outcome.
pub fn Field.recording(
  self,
  job_id: Str,
  outcome: Outcome = :completed,
  remark: Notes = "",
) -> ExportCall<()> {
  done = Part { outcome, remark }
  Server.recording.record(@lineup(job_id), Report { watch: done, help: done, lead: done })
}

pub fn Field.record(self, job_id: Str) { @senior.send(@recording(job_id)) }

// Takes a job from its posting to its record, and returns its crew.
pub fn Field.run_job(self, today: Str, volunteers: [TestClient]) -> List<Text> {
  id = @post_with_crew(today, volunteers)
  @record(id)
  @crew(id)
}

// Sam confirms a job's crew just as Pat saves these details. Only one of them may be accepted, and
// that decides which crew the job has.
pub fn Team.race_confirming_and_saving(
  self,
  job_id: Str,
  wanted: JobDetails,
  if_confirmed: [Text],
  if_saved: [Text],
) {
  confirming = Server.crews.confirm(@pigging.lineup(job_id))
  saving = @pigging.changing(job_id, details => { details = wanted })
  simulate(only: [], () => {
    replies = tasks.map_index(2, i => {
      if i == 0 { @sam.post_call(confirming).status() } else { @pat.post_call(saving).status() }
    })

    expect replies.count(status => status == 200) == 1 and replies.all(status => status < 500)
    expect @pigging.crew(job_id) == if replies[0] == 200 { if_confirmed } else { if_saved }
  })
}
