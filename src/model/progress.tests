pub fn day(text: Str) -> Date { Date.parse(text) else panic("that isn't a date") }
pub fn turn_on(text: Str) -> Turn { Turn { day: day(text), senior_id: "sam" } }

test "a trainee watches, helps and leads, and waits from each turn to the next" {
  (started, new) = (day("2026-01-05"), Progress {})
  expect new.next_place() == :watch and new.waiting_since(started) == started

  watched = new.with_turn(:watch, turn_on("2026-03-01")) else never
  expect watched.next_place() == :help and watched.waiting_since(started) == day("2026-03-01")

  helped = watched.with_turn(:help, turn_on("2026-08-09")) else never
  expect helped.next_place() == :lead and helped.waiting_since(started) == day("2026-08-09")

  led = helped.with_turn(:lead, turn_on("2026-08-09")) else never
  expect led.next_place() is none
  expect led.with_turn(each(:watch, :help, :lead), turn_on("2027-01-01")) is none
}

test "a step can't be skipped, repeated or dated before the last one" {
  expect Progress {}.with_turn(each(:help, :lead), turn_on("2026-03-01")) is none

  watched = Progress { watched: turn_on("2026-03-01") }
  expect watched.with_turn(each(:watch, :lead), turn_on("2026-04-01")) is none
  expect watched.with_turn(:help, turn_on("2026-02-28")) is none
}
