// These tests break each rule in `State.rules` on purpose. The mutations never do, so nothing else
// would notice if a rule were weakened or removed.
import time { TimeOfDay }
import /share/places { Place }
import ./model/event { Happening, TurnRef }
import ./model/job { Crew, Plan }
import ./model/progress { day, turn_on, Turn }
import ./standings

// Sam is the senior. Ann and Bo are waiting to watch a pig run, Ann for longer, and Cy to help.
// Di has waited longest of all to watch, but hasn't volunteered.
fn sample_state() -> State {
  var sample = State {}
  for number, id in ["di", "ann", "bo", "cy"] {
    sample.trainees.put(id, Trainee { started: day("2026-0{number + 1}-01"), number })
  }

  sample.kinds.put("pig", Kind { name: "Pigging" })
  sample.progress.put(("cy", "pig"), Progress { turns: [turn_on("2026-06-01")] })
  sample.jobs.put("1", Job { ..new_job(), volunteers: ["bo", "cy", "ann"] })
  sample
}

fn new_job() -> Job {
  plan = Plan { day: day("2027-03-01"), time: TimeOfDay.of(7, 0, 0) else never, site: "Well 7" }
  Job { kind_id: "pig", senior_id: "sam", plan }
}

fn with_crew(crew: Crew) -> State {
  var sample = sample_state()
  change_job(edit sample, job => { job.crew = crew })
  sample
}

fn change_job(edit db: State, change: fn(edit Job)) { _ = db.jobs.update("1", change) }

fn let_in(edit db: State, id: Str, number: Int = 0) {
  db.trainees.put(id, Trainee { started: day("2027-03-01"), number })
}

fn log(edit db: State, subject_id: Str, what: Happening, by_id: Str = "sam") {
  db.history.put((subject_id, "{db.history.size()}"), Event { at: Moment.epoch(), by_id, what })
}

// The name of the first rule that this edit breaks, or "" if it's allowed.
fn broken(user_id: Str, before: State = sample_state(), make_edit: fn(edit State)) -> Text {
  role: Role = if user_id == "sam" { :senior } else { :trainee }
  var after = copy before, tx = saved_state.fake_tx(user_id, Moment.epoch(), role.rank())
  make_edit(edit after)
  saved_state.run_rules(before, after, edit tx)
  if tx.broken_rule is some(rule) { "{rule.text()}" } else { "" }
}

fn confirming(user_id: Str, crew: Crew) -> Text {
  broken(user_id, db => change_job(edit db, job => { job.crew = crew }))
}

test "only a senior can set someone else's name, or change the trainees or the kinds" {
  expect broken(each("ann", "sam"), db => db.names.put("ann", "Ann")) == ""
  expect broken("bo", db => db.names.put("ann", "Ann")).contains("someone else's name")
  expect broken("sam", db => let_in(edit db, "ed", number: 4)) == ""
  expect broken("ann", db => let_in(edit db, "ed", number: 4)).contains("who is in training")
  expect broken("ann", db => db.trainees.remove("di")).contains("who is in training")
  expect broken("sam", db => db.kinds.put("oil", Kind { name: "Hot oiling" })) == ""
  expect broken("ann", db => db.kinds.put("oil", Kind { name: "Hot oiling" })).contains("kinds")
}

// Pat R. was let in as Pat, and Flo is a newcomer.
fn with_names() -> State {
  var sample = sample_state()
  for (id, name) in [("sam", "Sam"), ("ann", "Ann"), ("pat", "Pat R."), ("flo", "Flo")] {
    sample.names.put(id, UserName.of(name) else never)
  }

  for (id, name) in [("sam", "Sam"), ("ann", "Ann"), ("pat", "Pat")] {
    sample.original_names.put(id, UserName.of(name) else never)
  }

  sample
}

test "nobody who is in takes or gives another's present or original name" {
  id = each("ann", "sam")
  name: UserName = each("pat", " Pat  R.")
  expect broken(id, before: with_names(), db => db.names.put(id, "Flo")) == ""
  expect broken(id, before: with_names(), db => db.names.put(id, name)).contains("another's name")
  expect broken("sam", before: with_names(), db => db.original_names.put("flo", name))
    .contains("never to another's")
}

test "only a senior can change an original name" {
  expect broken("sam", before: with_names(), db => db.original_names.put("ann", "Annie")) == ""
  expect broken("ann", before: with_names(), db => db.original_names.put("ann", "Annie"))
    .contains("an original name")
  expect broken("ann", before: with_names(), db => db.original_names.remove("ann"))
    .contains("an original name")
}

test "only a senior can record a turn, and never their own" {
  watched = Progress { turns: [turn_on("2026-03-01")] }
  expect entering_for_ann(turn_on("2026-03-01"), is_logged: true) == ""
  expect broken(each("ann", "bo"), db => db.progress.put(("ann", "pig"), watched))
    .contains("record")
  expect broken("sam", db => db.progress.put(("sam", "pig"), watched)).contains("their own")
}

test "nobody helps or leads until they're passed at the step before" {
  expect confirming("sam", each(Crew { help: "ann" }, Crew { lead: "cy" }))
    .contains("the step before")

  var unpassed = sample_state()
  watches: List<Turn> = [turn_on("2026-06-01", verdict: :needs_another)]
  helps: List<Turn> = [
    turn_on("2026-05-01"),
    turn_on("2026-06-01", place: :help, verdict: :needs_another),
  ]
  (turns, crew) = each((watches, Crew { help: "cy" }), (helps, Crew { lead: "cy" }))
  unpassed.progress.put(("cy", "pig"), Progress { turns })
  expect broken("sam", before: unpassed, db => change_job(edit db, job => { job.crew = crew }))
    .contains("the step before")

  cy_helps = with_crew(Crew { help: "cy" })
  expect broken("sam", before: cy_helps, db => db.progress.remove(("cy", "pig")))
    .contains("a place")
}

fn starting(on_day: Str, at: Str) -> Plan {
  Plan { ..new_job().plan, day: day(on_day), time: TimeOfDay.parse(at) else never }
}

// Cy watched on job 0 at noon on March 1, and job 1 has this plan and crew.
fn after_cys_noon_watch(plan: Plan, crew: Crew = Crew {}) -> State {
  var sample = with_crew(crew)
  change_job(edit sample, job => { job.plan = plan })
  sample.jobs.put("0", Job {
    ..new_job(),
    plan: starting("2027-03-01", "12:00"),
    status: :recorded,
  })

  sample.progress.put(("cy", "pig"), Progress {
    turns: [Turn { ..turn_on("2027-03-01"), job_id: "0" }],
  })

  sample
}

test "nobody gets a place, or keeps it through a change, before a job on which they have a turn" {
  (plan, is_allowed) = each(
    (starting("2027-02-28", "15:00"), false),
    (starting("2027-03-01", "11:59"), false),
    (starting("2027-03-01", "12:00"), true),
    (starting("2027-03-02", "06:00"), true),
  )

  cy_helps = Crew { help: "cy" }
  rule = match each("confirm", "move", "change the kind") {
    "confirm" => broken("sam", before: after_cys_noon_watch(plan), db => {
      change_job(edit db, job => { job.crew = cy_helps })
    })
    "move" => {
      before = after_cys_noon_watch(starting("2027-03-01", "15:00"), crew: cy_helps)
      broken("sam", before: before, db => change_job(edit db, job => { job.plan = plan }))
    }
    else => {
      var before = after_cys_noon_watch(plan, crew: cy_helps)
      before.kinds.put("oil", Kind { name: "Hot oiling" })
      change_job(edit before, job => { job.kind_id = "oil" })
      broken("sam", before: before, db => {
        change_job(edit db, job => { job.kind_id = "pig" })
        log(edit db, "1", :kind_changed("Hot oiling", "Pigging"))
      })
    }
  }

  expect if is_allowed { rule == "" } else { rule.contains("on which they have a turn") }
}

test "someone who has a turn on a later job doesn't keep a place from the next in line" {
  var before = after_cys_noon_watch(starting("2027-03-01", "07:00"))
  _ = before.trainees.update("cy", cy => { cy.started = day("2025-01-01") })
  before.progress.put(("bo", "pig"), Progress { turns: [turn_on("2027-03-01")] })
  expect broken("sam", before: before, db => change_job(edit db, job => { job.crew.help = "bo" }))
    == ""
}

test "each place goes to the eligible volunteer who has waited longest" {
  expect confirming("sam", Crew { watch: "ann", help: "cy" }) == ""
  expect confirming("sam", Crew { watch: each("bo", "cy", "di", "sam") }).contains("waited longest")

  without_ann = Job { ..new_job(), volunteers: ["bo"], crew: Crew { watch: "bo" } }
  expect broken("sam", db => db.jobs.put("1", without_ann)).contains("waited longest")

  second_job = Job { ..new_job(), volunteers: ["ann"] }
  var ann_watches = with_crew(Crew { watch: "ann" })
  ann_watches.jobs.put("2", second_job)
  twice = Job { ..second_job, crew: Crew { watch: "ann" } }
  expect broken("sam", before: ann_watches, db => db.jobs.put("2", twice))
    .contains("waited longest")
}

// Which of Ann and Bo the rules would let help, if each started and watched on these days. Ann was
// let in first.
fn allowed_to_help(ann: (Str, Str), bo: (Str, Str)) -> List<Text> {
  var before = sample_state()
  for (id, (started, watched)) in [("ann", ann), ("bo", bo)] {
    _ = before.trainees.update(id, trainee => { trainee.started = day(started) })
    before.progress.put((id, "pig"), Progress { turns: [turn_on(watched)] })
  }

  ids: List<Text> = ["ann", "bo"]
  ids.filter(id => {
    broken("sam", before: before, db => change_job(edit db, job => { job.crew.help = id })) == ""
  })
}

test "the rule goes by the wait, then the start, and then who was let in first" {
  (january, february, march, april) = ("2026-01-31", "2026-02-01", "2026-03-31", "2026-04-01")
  expect allowed_to_help((january, april), (february, march)) == ["bo"]
  expect allowed_to_help((february, april), (january, april)) == ["bo"]
  expect allowed_to_help((january, april), (january, april)) == ["ann"]
}

test "someone who has left can't have a place, and doesn't keep it from the next in line" {
  var ann_left = sample_state()
  _ = ann_left.trainees.update("ann", ann => { ann.is_active = false })
  expect broken("sam", before: ann_left, db => change_job(edit db, job => {
    job.crew.watch = "bo"
  })) == ""

  expect broken("sam", before: ann_left, db => change_job(edit db, job => {
    job.crew.watch = "ann"
  })).contains("waited longest")
}

fn freeing_bos_place(user_id: Str, line: Happening?, logged_under: Str = "1") -> Text {
  broken(user_id, before: with_crew(Crew { watch: "bo" }), db => {
    change_job(edit db, job => { job = job.with_declined("bo") })
    if line is some(what) { log(edit db, logged_under, what, by_id: user_id) }
  })
}

test "a confirmed place isn't handed to someone who has waited longer" {
  expect broken("sam", before: with_crew(Crew { watch: "bo" }), db => {
    change_job(edit db, job => { job.crew.watch = "ann" })
    if each(false, true) { log(edit db, "1", :released(:watch, "bo")) }
  }).contains("confirmed place")
}

test "a place only comes free with a line in the job's history that says how" {
  expect freeing_bos_place("sam", :released(:watch, "bo")) == ""
  expect freeing_bos_place(each("bo", "sam"), none).contains("confirmed place")
  expect freeing_bos_place("sam", :gave_up(:watch)).contains("confirmed place")
  expect freeing_bos_place("sam", :released(:watch, "cy")).contains("confirmed place")
  expect freeing_bos_place("sam", :released(:watch, "bo"), logged_under: "2")
    .contains("confirmed place")
}

test "a senior can't take a waiting volunteer's name off a job" {
  expect broken("ann", db => change_job(edit db, job => { job = job.without("ann") })) == ""
  expect broken("sam", db => change_job(edit db, job => { job = job.without("ann") }))
    .contains("a name stays down")
}

test "a job that's moved has no leaver on its crew" {
  var ann_left = with_crew(Crew { watch: "ann", help: "cy" })
  _ = ann_left.trainees.update("ann", ann => { ann.is_active = false })
  is_released = each(false, true)
  rule = broken("sam", before: ann_left, db => {
    change_job(edit db, job => { job.plan.day = day("2027-03-02") })
    if is_released {
      change_job(edit db, job => { job = job.with_declined("ann") })
      log(edit db, "1", :released(:watch, "ann"))
    }
  })

  expect if is_released { rule == "" } else { rule.contains("no leaver") }
}

fn closing(status: job.Status, trainee_id: Str, turn_day: Str = "2027-03-01") -> Text {
  turn = Turn { ..turn_on(turn_day), job_id: "1" }
  broken("sam", before: with_crew(Crew { watch: "ann" }), db => {
    change_job(edit db, job => { job.status = status })
    db.progress.put((trainee_id, "pig"), Progress { turns: [turn] })
    log(edit db, "1", :recorded(:watch, trainee_id, true))
  })
}

test "missing a chance costs no seniority" {
  expect closing(:recorded, "ann") == ""
  expect closing(:recorded, each("bo", "cy", "di")).contains("no seniority")
  expect closing(:called_off, "ann").contains("no seniority")
  expect closing(:recorded, "ann", turn_day: "2027-03-09").contains("no seniority")

  sent_to_back = broken("sam", db => {
    change_job(edit db, job => { job.status = :called_off })
    db.trainees.put("ann", Trainee { started: day("2027-03-01"), number: 1 })
  })

  expect sent_to_back.contains("no seniority")
}

test "a job that was recorded long ago gives no turn" {
  var missed = with_crew(Crew { watch: "ann" })
  change_job(edit missed, job => { job.status = :recorded })
  late_turn = Progress { turns: [Turn { ..turn_on("2027-03-01"), job_id: "1" }] }
  (is_posting, rule) = each((true, "no seniority"), (false, "as a job is recorded"))
  expect broken("sam", before: missed, db => {
    if is_posting { db.jobs.put("2", new_job()) }
    db.progress.put(("ann", "pig"), late_turn)
    log(edit db, "1", :recorded(:watch, "ann", true))
  }).contains(rule)
}

fn recording_without_turn(line: Happening?) -> Text {
  broken("sam", before: with_crew(Crew { watch: "ann" }), db => {
    change_job(edit db, job => { job.status = :recorded })
    if line is some(what) { log(edit db, "1", what) }
  })
}

test "a part that's recorded as completed gains its turn, and no part goes unrecorded" {
  expect recording_without_turn(:recorded(:watch, "ann", false)) == ""
  expect recording_without_turn(each(none, :recorded(:watch, "ann", true)))
    .contains("gains its turn")
}

fn asking_ann_again(line: Happening, remark_for: Text?) -> Text {
  turn = Turn { ..turn_on("2027-03-01", verdict: :needs_another), job_id: "1" }
  broken("sam", before: with_crew(Crew { watch: "ann" }), db => {
    change_job(edit db, job => { job.status = :recorded })
    db.progress.put(("ann", "pig"), Progress { turns: [turn] })
    log(edit db, "1", line)
    if remark_for is some(id) { give_reason(edit db, id) }
  })
}

fn give_reason(edit db: State, trainee_id: Str) {
  db.remarks.put((trainee_id, "1"), Private(trainee_id, Remark { text: "Slow", senior_id: "sam" }))
}

test "a record that asks for another turn says so in the history, and has a reason" {
  line: Happening = :recorded_needing_another(:watch, "ann")
  expect asking_ann_again(line, "ann") == ""
  expect asking_ann_again(line, each(none, "bo")).contains("takes a reason")
  expect asking_ann_again(:recorded(:watch, "ann", each(false, true)), "ann")
    .contains("no seniority")
  expect recording_without_turn(line).contains("gains its turn")
}

test "a remark or a reason is never changed or removed" {
  var before = sample_state()
  give_reason(edit before, "ann")
  milder = Private("ann", Remark { text: "Fine", senior_id: "sam" })
  expect broken("sam", before: before, db => db.remarks.put(("ann", "1"), milder))
    .contains("never changed")
  expect broken("sam", before: before, db => db.remarks.remove(("ann", "1"))).contains("or removed")
}

fn entering_for_ann(turn: Turn, is_logged: Bool) -> Text {
  broken("sam", db => {
    db.progress.put(("ann", "pig"), Progress { turns: [turn] })
    if is_logged {
      log(edit db, "ann", :turn_entered("Pigging", :watch, turn.day))
    }
  })
}

test "a turn that's entered by hand is logged, names its senior, and has no job" {
  turn = turn_on("2026-03-01")
  expect entering_for_ann(turn, is_logged: false).contains("logged correction")
  expect entering_for_ann(Turn { ..turn, job_id: "1" }, is_logged: true)
    .contains("logged correction")
  expect entering_for_ann(
    each(Turn { ..turn, senior_id: "tom" }, Turn { ..turn, judge_id: "tom" }),
    is_logged: true,
  ).contains("names the senior")
}

fn cys_turn(place: Place, on_day: Str) -> TurnRef {
  TurnRef { trainee_id: "cy", kind_id: "pig", kind: "Pigging", place, day: day(on_day) }
}

fn entering_cys_help(line: Happening, has_reason: Bool) -> Text {
  help = turn_on("2026-07-01", place: :help, verdict: :needs_another)
  broken("sam", db => {
    db.progress.put(("cy", "pig"), Progress { turns: [turn_on("2026-06-01"), help] })
    log(edit db, "cy", line)
    if has_reason { give_reason(edit db, "cy") }
  })
}

test "an entry that needs another turn says so in the history, and has a reason" {
  line: Happening = :entered_needing_another(cys_turn(:help, "2026-07-01"))
  expect entering_cys_help(line, has_reason: true) == ""
  expect entering_cys_help(line, has_reason: false).contains("takes a reason")
  expect entering_cys_help(:turn_entered("Pigging", :help, day("2026-07-01")), has_reason: true)
    .contains("logged correction")
}

// Tom passed Cy at watching on job 0, and Sam now asks for another turn.
fn asking_cy_again(logged_under: [Str] = ["cy", "0"], tamper: fn(edit Turn, edit State)) -> Text {
  var before = sample_state(), turn = Turn(:watch, day("2026-06-01"), :passed, "tom", job_id: "0")
  before.progress.put(("cy", "pig"), Progress { turns: [turn] })
  broken("sam", before: before, db => {
    var judged = Turn { ..turn, verdict: :needs_another, judge_id: "sam" }
    give_reason(edit db, "cy")
    tamper(edit judged, edit db)
    db.progress.put(("cy", "pig"), Progress { turns: [judged] })
    line: Happening = :verdict_changed(cys_turn(:watch, "{judged.day}"), :needs_another)
    for id in logged_under { log(edit db, id, line) }
  })
}

test "a change of verdict is logged twice, is signed, has a reason, and changes nothing else" {
  expect asking_cy_again((_, _) => {}) == ""
  expect asking_cy_again(logged_under: [each("cy", "0")], (_, _) => {})
    .contains("logged correction")
  expect asking_cy_again((turn, _) => { turn.judge_id = "tom" }).contains("who gave its verdict")
  expect asking_cy_again((_, db) => db.remarks.remove(("cy", "1"))).contains("takes a reason")
  expect asking_cy_again((turn, _) => { turn.senior_id = "sam" }).contains("logged correction")
  expect asking_cy_again((turn, _) => { turn.day = day("2027-03-01") })
    .contains("logged correction")
}

test "changing a verdict moves nobody's wait, even by a correction that's logged" {
  expect asking_cy_again((_, db) => if each(false, true) {
    _ = db.trainees.update("bo", bo => { bo.started = day("2025-01-01") })
    log(edit db, "bo", :start_moved(day("2026-03-01"), day("2025-01-01")))
  } else {
    db.progress.put(("bo", "pig"), Progress { turns: [turn_on("2026-07-01")] })
    log(edit db, "bo", :turn_entered("Pigging", :watch, day("2026-07-01")))
  }).contains("moves nobody's wait")
}

test "a turn isn't struck or redated on the quiet" {
  expect broken("sam", db => {
    db.progress.remove(("cy", "pig"))
    log(edit db, "cy", :turn_struck("Pigging", :watch, day("2026-06-01")))
  }) == ""

  expect broken("sam", db => db.progress.remove(("cy", "pig"))).contains("logged correction")

  redated = Progress { turns: [turn_on("2026-07-01")] }
  expect broken("sam", db => db.progress.put(("cy", "pig"), redated)).contains("logged correction")
}

test "a strike is logged on the job that gave the turn too" {
  var before = sample_state()
  before.progress.put(("cy", "pig"), Progress {
    turns: [Turn { ..turn_on("2026-06-01"), job_id: "0" }],
  })

  is_on_job = each(false, true)
  rule = broken("sam", before: before, db => {
    struck: Happening = :turn_struck("Pigging", :watch, day("2026-06-01"))
    db.progress.remove(("cy", "pig"))
    log(edit db, "cy", struck)
    if is_on_job { log(edit db, "0", struck) }
  })

  expect if is_on_job { rule == "" } else { rule.contains("logged correction") }
}

fn changing_bo(line: Happening?, change: fn(edit Trainee)) -> Text {
  broken("sam", db => {
    _ = db.trainees.update("bo", change)
    if line is some(what) { log(edit db, "bo", what) }
  })
}

test "nobody's start moves, and nobody is taken out of training, on the quiet" {
  (was, now) = (day("2026-03-01"), day("2025-01-01"))
  expect changing_bo(:start_moved(was, now), bo => { bo.started = now }) == ""
  expect changing_bo(:left_lines, bo => { bo.is_active = false }) == ""
  expect changing_bo(each(none, :left_lines), bo => { bo.started = now }).contains("is logged")
  expect changing_bo(each(none, :rejoined_lines), bo => { bo.is_active = false })
    .contains("is logged")
  expect changing_bo(none, bo => { bo.number = -1 }).contains("keeps their number")
}

// Cy started on April 1, 2026.
fn moving_cys_start(watched: Str, to_day: Str) -> Text {
  var before = sample_state()
  before.progress.put(("cy", "pig"), Progress { turns: [turn_on(watched)] })
  broken("sam", before: before, db => {
    _ = db.trainees.update("cy", cy => { cy.started = day(to_day) })
    log(edit db, "cy", :start_moved(day("2026-04-01"), day(to_day)))
  })
}

test "no correction puts a turn before its trainee's start, unless it already was" {
  expect entering_for_ann(turn_on("2026-02-01"), is_logged: true) == ""
  expect entering_for_ann(turn_on("2026-01-31"), is_logged: true).contains("trainee's start")
  expect moving_cys_start("2026-06-01", "2026-06-01") == ""
  expect moving_cys_start("2026-06-01", "2026-06-02").contains("trainee's start")
  expect moving_cys_start("2016-06-01", "2026-02-01") == ""
}

test "a senior who was a trainee can't move their own start date" {
  var before = sample_state()
  let_in(edit before, "sam", number: 4)
  expect broken("sam", before: before, db => {
    _ = db.trainees.update("sam", sam => { sam.started = day("2020-01-01") })
    log(edit db, "sam", :start_moved(day("2027-03-01"), day("2020-01-01")))
  }).contains("their own start")
}

test "a trainee can answer for themselves, and do nothing else to a job" {
  expect broken("di", db => change_job(edit db, job => job.volunteers.push("di"))) == ""
  expect broken(each("ann", "sam"), db => change_job(edit db, job => job.volunteers.push("di")))
    .contains("another person's name")

  expect freeing_bos_place("bo", :gave_up(:watch)) == ""
  expect freeing_bos_place("ann", :released(:watch, "bo")).contains("post or change")

  expect confirming("ann", Crew { watch: "ann" }).contains("post or change")
  expect broken("ann", db => db.jobs.put("2", new_job())).contains("post or change")
  expect broken("ann", db => change_job(edit db, job => { job.status = :recorded }))
    .contains("post or change")
}

test "a closed job never changes, and no job is removed" {
  var closed = sample_state()
  change_job(edit closed, job => { job.status = each(:recorded, :called_off) })
  expect broken("sam", before: closed, db => change_job(edit db, job => { job.status = :open }))
    .contains("closed job")
  expect broken("sam", db => db.jobs.remove("1")).contains("closed job")
  expect making_oiling("sam", before: closed, _ => {}).contains("closed job")
}

const to_oiling: Happening = :kind_changed("Pigging", "Hot oiling")

fn making_oiling(
  user_id: Str,
  before: State = sample_state(),
  line: Happening? = to_oiling,
  also: fn(edit State),
) -> Text {
  var with_oiling = copy before
  with_oiling.kinds.put("oil", Kind { name: "Hot oiling" })
  broken(user_id, before: with_oiling, db => {
    change_job(edit db, job => { job.kind_id = "oil" })
    if line is some(what) { log(edit db, "1", what, by_id: user_id) }
    also(edit db)
  })
}

test "only a senior changes a job's kind, and its history says from which to which" {
  expect making_oiling("sam", _ => {}) == ""
  expect making_oiling("ann", _ => {}).contains("post or change")
  line: Happening? = each(none, :edited, :kind_changed("Hot oiling", "Pigging"))
  expect making_oiling("sam", line: line, _ => {}).contains("in its history")
}

test "changing a job's kind gives no turn, even if the job is recorded along with it" {
  expect making_oiling("sam", before: with_crew(Crew { watch: "ann" }), db => {
    change_job(edit db, job => { job.status = :recorded })
    db.progress.put(("ann", "oil"), Progress {
      turns: [Turn { ..turn_on("2027-03-01"), job_id: "1" }],
    })

    log(edit db, "1", :recorded(:watch, "ann", true))
  }).contains("changes no turn")
}

test "a place that's carried over to another kind is judged at that kind" {
  expect making_oiling("sam", before: with_crew(Crew { watch: "ann" }), _ => {}) == ""
  expect making_oiling("sam", before: with_crew(Crew { help: "cy" }), _ => {})
    .contains("the step before")
  expect making_oiling("sam", before: with_crew(Crew { watch: "bo" }), _ => {})
    .contains("waited longest")
}

test "a confirmed place is kept, and its holder isn't proposed for another of that kind" {
  bo_watches = with_crew(Crew { watch: "bo" })
  first_job = bo_watches.jobs.get("1") else never
  expect standings.proposed_crew(bo_watches, first_job) == Crew { watch: "bo", help: "cy" }
  expect standings.proposed_crew(bo_watches, Job { ..new_job(), volunteers: ["bo"] }) == Crew {}
}

test "the history is never rewritten" {
  var posted = sample_state()
  posted.history.put(("1", "a"), Event { at: Moment.epoch(), by_id: "sam", what: :posted })
  expect broken("sam", before: posted, db => db.history.remove(("1", "a"))).contains("history")
}

test "a line of history can't be put in someone else's name, or backdated" {
  expect broken("sam", db => log(edit db, "1", :edited)) == ""
  expect broken("sam", db => log(edit db, "1", :edited, by_id: "tom")).contains("who really did it")

  backdated = Event { at: Moment.epoch() - 1h, by_id: "sam", what: :edited }
  expect broken("sam", db => db.history.put(("1", "a"), backdated)).contains("and when")
}

test "only a senior can write a remark" {
  praise = Private("ann", Remark { text: "Flawless", senior_id: "sam" })
  expect broken("sam", db => db.remarks.put(("ann", "1"), praise)) == ""
  expect broken("ann", db => db.remarks.put(("ann", "1"), praise)).contains("remark")
}

test "a remark belongs to the trainee whom it's about" {
  misfiled = Private("bo", Remark { text: "Ann was late", senior_id: "sam" })
  expect broken("sam", db => db.remarks.put(("ann", "1"), misfiled)).contains("belongs to")
}

test "every job has a kind" {
  expect broken("sam", db => db.kinds.remove("pig")).contains("a kind that has jobs")
  expect broken("sam", db => db.jobs.put("2", Job { ..new_job(), kind_id: "oil" }))
    .contains("kind exists")
}

test "no two trainees have the same number, now or when the next is let in" {
  expect broken("sam", db => let_in(edit db, "ed", number: each(0, 3, 5))).contains("same number")
  expect broken("sam", db => db.trainees.remove("di")).contains("never removed")
}

test "someone who is let in can't be numbered ahead of those who already were" {
  expect broken("sam", db => let_in(edit db, "ed", number: -1)).contains("let in later")
}

test "a kind that has turns isn't removed" {
  var before = sample_state()
  before.kinds.put("oil", Kind { name: "Hot oiling" })
  expect broken("sam", before: before, db => db.kinds.remove("oil")) == ""
  before.progress.put(("cy", "oil"), Progress { turns: [turn_on("2026-06-01")] })
  expect broken("sam", before: before, db => db.kinds.remove("oil")).contains("has turns")
}

test "a job's crew are among its volunteers" {
  expect broken("ann", before: with_crew(Crew { watch: "ann" }), db => {
    change_job(edit db, job => { job.volunteers = ["bo", "cy"] })
  }).contains("among its volunteers")
}

test "a release doesn't start on rows that the proofs couldn't rely on" {
  var db = with_crew(Crew { watch: "ann" })
  expect validity.all_rows_are_valid(db)

  match each("number", "crew", "places") {
    "number" => let_in(edit db, "ed", number: 0)
    "crew" => change_job(edit db, job => { job.volunteers = [] })
    else => db.jobs.put("2", Job { ..new_job(), volunteers: ["ann"], crew: Crew { help: "ann" } })
  }

  expect not validity.all_rows_are_valid(db)
}
