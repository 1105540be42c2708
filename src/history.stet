// Who did what, and when. Everyone can read it, so that nobody has to take a crew on trust.
import server/backend { Tx }
import ./access { Viewer }
import ./calendar { written }
import ./model/event { Event, Happening, TurnRef }
import ./names { in_history }
import ./state { State }

pub data Entry { key id: Text, at: Moment, text: Text }

// `subject_id` is a job's id or a trainee's. Returns the new line's id.
pub fn add(edit db: State, edit tx: Tx, subject_id: Str, what: Happening) -> ignorable Text {
  id = tx.new_id()
  db.history.insert((subject_id, id), Event { at: tx.now, by_id: tx.user_id, what })
  id
}

// The newest comes first.
pub fn entries(db: State, viewer: Viewer, subject_id: Str) -> List<Entry> {
  access.events(db, viewer, subject_id).map(((id, event)) => Entry {
    id,
    at: event.at,
    text: "{in_history(db, event.by_id)} {describe(db, event.what)}.",
  })
}

fn describe(db: State, what: Happening) -> Text {
  match what {
    :posted => "posted the job"
    :moved(from, to) => "moved the job from {written(from)} to {written(to)}"
    :edited => "changed the job's details"
    :kind_changed(from, to) => "changed the kind of job from {from} to {to}"
    :called_off => "called the job off"
    :volunteered => "put their name down"
    :declined => "can't come"
    :gave_up(place) => "can't come, and gave up the place to {place.name}"
    :confirmed(place, id) => "confirmed {in_history(db, id)} to {place.name}"
    :released(place, id) => "released {in_history(db, id)} from the place to {place.name}"
    :recorded(place, id, true) => "recorded that {in_history(db, id)} {place.done}"
    :recorded(place, id, false) =>
      "recorded that {in_history(db, id)} didn't complete {place.doing}"
    :recorded_needing_another(place, id) =>
      "recorded that {in_history(db, id)} {place.done}, and needs another turn"
    :turn_entered(kind, place, day) => "entered a turn {place.doing} on {written(day)} ({kind})"
    :entered_needing_another(turn) => "entered a turn {describe_turn(turn)} as needing another"
    :turn_struck(kind, place, day) => "struck the turn {place.doing} on {written(day)} ({kind})"
    :verdict_changed(turn, :passed) =>
      "passed {in_history(db, turn.trainee_id)} after all at {describe_turn(turn)}"
    :verdict_changed(turn, :needs_another) =>
      "asked {in_history(db, turn.trainee_id)} for another turn after {describe_turn(turn)}"
    :start_moved(from, to) => "moved the start date from {written(from)} to {written(to)}"
    :left_lines => "took them out of training"
    :rejoined_lines => "put them back in training"
  }
}

fn describe_turn(turn: TurnRef) -> Text {
  "{turn.place.doing} on {written(turn.day)} ({turn.kind})"
}
