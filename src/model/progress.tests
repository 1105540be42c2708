pub fn day(text: Str) -> Date { Date.parse(text) else panic("that isn't a date") }

pub fn turn_on(text: Str, place: Place = :watch, verdict: Verdict = :passed) -> Turn {
  Turn(place, day(text), verdict, "sam")
}

test "a trainee watches, helps and leads, and waits from each turn to the next" {
  (started, new) = (day("2026-01-05"), Progress {})
  expect new.next_place() == :watch and new.waiting_since(started) == started

  watched = new.with_turn(turn_on("2026-03-01")) else never
  expect watched.next_place() == :help and watched.waiting_since(started) == day("2026-03-01")

  helped = watched.with_turn(turn_on("2026-08-09", place: :help)) else never
  expect helped.next_place() == :lead and helped.waiting_since(started) == day("2026-08-09")

  led = helped.with_turn(turn_on("2026-08-09", place: :lead)) else never
  expect led.next_place() is none
  expect led.with_turn(turn_on("2027-01-01", place: each(:watch, :help, :lead))) is none
}

test "a step can't be skipped, repeated once it's passed, or dated before the last one" {
  expect Progress {}.with_turn(turn_on("2026-03-01", place: each(:help, :lead))) is none

  watched = Progress { turns: [turn_on("2026-03-01")] }
  expect watched.with_turn(turn_on("2026-04-01", place: each(:watch, :lead))) is none
  expect watched.with_turn(turn_on("2026-02-28", place: :help)) is none
}

test "a turn that needs another restarts the wait, for the same step" {
  watched = Progress { turns: [turn_on("2026-03-01", verdict: :needs_another)] }
  expect watched.next_place() == :watch and not watched.has_passed(:watch)
  expect watched.waiting_since(day("2026-01-05")) == day("2026-03-01")
  expect watched.with_turn(each(turn_on("2026-04-01", place: :help), turn_on("2026-02-28"))) is none

  passed = watched.with_turn(turn_on("2026-03-01")) else never
  expect passed.next_place() == :help and passed.without_last_turn() == watched
}
