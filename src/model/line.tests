import ./progress { day, turn_on }

fn standing(id: Str, started: Str, number: Int, progress: Progress = Progress {}) -> Standing {
  Standing(id, Trainee { started: day(started), number }, progress, false)
}

fn first_id(volunteers: [Standing], place: Place) -> Text? {
  first_in_line(volunteers, place)?.trainee_id
}

test "a wait runs from the last turn, so the oldest hand isn't always first" {
  ann = standing("ann", "2025-01-01", 0, Progress { turns: [turn_on("2026-06-01")] })
  bo = standing("bo", "2026-01-01", 1, Progress { turns: [turn_on("2026-02-01")] })
  cy = standing("cy", "2024-01-01", 2)
  expect first_id([ann, bo, cy], :help) == "bo" and first_id([cy, bo, ann], :help) == "bo"
  expect first_id([ann, bo, cy], :watch) == "cy"
  expect first_id([ann, bo, cy], :lead) is none and first_id([], :watch) is none
}

test "a tie goes to whoever started first, and then to whoever was let in first" {
  watched = Progress { turns: [turn_on("2026-06-01")] }
  (ann, bo) = (standing("ann", "2026-02-01", 0, watched), standing("bo", "2026-01-01", 2, watched))
  cy = standing("cy", "2026-01-01", 1, watched)
  expect line_for([ann, bo, cy], :help).map(it => it.trainee_id) == ["cy", "bo", "ann"]
}

test "someone who has left, holds a place or has a later turn is passed over" {
  early = Trainee { started: day("2020-01-01"), number: 0 }
  gone = Standing("gone", Trainee { ..early, is_active: false }, Progress {}, false)
  booked = Standing("booked", early, Progress {}, true)
  ahead = Standing("ahead", early, Progress {}, each(false, true), has_later_turn: true)
  expect first_id([gone, booked, ahead, standing("cy", "9999-12-31", 5)], :watch) == "cy"
  expect (gone.bar(), booked.bar(), ahead.bar()) == (:left_training, :other_place, :later_turn)
}

test "the line that's shown begins with whoever would be chosen" (
  all: List<Standing>,
  place: Place,
) {
  free = all.filter(it => it.bar() is none)
  expect line_for(free, place).first() == first_in_line(all, place)
}
