// One line of a job's history, or of a trainee's.
import time { Date }
import /share/places { Place }
import /share/verdicts { Outcome, Verdict }

// A turn that a line is about. `kind` is the name that its kind had then.
pub data TurnRef { trainee_id: Text, kind_id: Text, kind: Text, place: Place, day: Date }

// `recorded` and `turn_entered` were saved before there were verdicts, and the history is never
// rewritten. So each keeps its shape, in which a turn is always passed, and has a later case beside
// it for a turn that needs another. `recording` and `entering`, below, choose between them.
pub type Happening =
  | posted
  | moved(from: Date, to: Date)
  | edited
  // With the kinds' names, since the old one can be removed once it has no jobs.
  | kind_changed(from: Text, to: Text)
  | called_off
  | volunteered
  | declined
  | gave_up(Place)
  | confirmed(place: Place, trainee_id: Text)
  | released(place: Place, trainee_id: Text)
  | recorded(place: Place, trainee_id: Text, is_completed: Bool)
  | recorded_needing_another(place: Place, trainee_id: Text)
  // These keep the kind's name, since a kind can be removed once its last turn is struck.
  | turn_entered(kind: Text, place: Place, day: Date)
  | entered_needing_another(TurnRef)  // A logbook finds its reason's kind by the id in this.
  | turn_struck(kind: Text, place: Place, day: Date)
  | verdict_changed(TurnRef, Verdict)
  | start_moved(from: Date, to: Date)
  | left_lines
  | rejoined_lines

pub data Event { at: Moment, by_id: Text, what: Happening }

// The line for one part of a job's record.
pub table recording(place: Place, trainee_id: Str, outcome: Outcome) -> Happening {
  _ | _ | :completed     => :recorded(place, trainee_id, true)
  _ | _ | :not_completed => :recorded(place, trainee_id, false)
  _ | _ | :needs_another => :recorded_needing_another(place, trainee_id)
}

// The line for a turn that's entered by hand.
pub table entering(turn: TurnRef, verdict: Verdict) -> Happening {
  _ | :passed        => :turn_entered(turn.kind, turn.place, turn.day)
  _ | :needs_another => :entered_needing_another(turn)
}
