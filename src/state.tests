import time
import ./model/progress { turn_on }

// These tests break each rule in `State.rules` on purpose. The mutations never do, so nothing else
// would notice if a rule were weakened or removed.

fn is_allowed(user_id: Str, role: Int = 0, make_edit: fn(edit State)) -> Bool {
  before = State {}
  var after = copy before, tx = saved_state.fake_tx(user_id, Moment.epoch(), role)
  make_edit(edit after)
  saved_state.run_rules(before, after, edit tx)
  tx.broken_rule is none
}

test "only a senior can set someone else's name" {
  expect is_allowed("ann", current => current.names.put("ann", "Ann"))
  expect not is_allowed("bo", current => current.names.put("ann", "Ann"))
  expect is_allowed("bo", Role.senior.rank(), current => current.names.put("ann", "Ann"))
}

test "only a senior can change the kinds of job" {
  pigging = Kind { name: "Pigging" }
  expect is_allowed("sam", Role.senior.rank(), current => current.kinds.put("pig", pigging))
  expect not is_allowed("ann", current => current.kinds.put("pig", pigging))
}

test "only a senior can change who is in training" {
  ann = Trainee { started: time.date(Moment.epoch()), number: 0 }
  expect is_allowed("sam", Role.senior.rank(), current => current.trainees.put("ann", ann))
  expect not is_allowed("ann", current => current.trainees.put("ann", ann))
}

test "only a senior can record a turn, and never their own" {
  key: (Text, Text) = ("ann", "pig")
  watched = Progress { watched: turn_on("2026-03-01") }
  expect is_allowed("sam", Role.senior.rank(), current => current.progress.put(key, watched))
  expect not is_allowed("bo", Role.trainee.rank(), current => current.progress.put(key, watched))
  expect not is_allowed("ann", Role.senior.rank(), current => current.progress.put(key, watched))
}
