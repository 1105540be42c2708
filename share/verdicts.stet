// What a senior makes of someone's part in a job. Four types sound alike:
// - A Verdict is saved with each turn, and says whether it passes its trainee.
// - An Outcome is what a job's record says of a part: a turn with its verdict, or no turn at all.
// - A Ruling, in src/corrections.stet, is a verdict as it's given from a logbook, with its reason.
// - A SeatStatus, in src/slots.stet, is how far a place has come, from proposed to its Outcome.

// Only a turn that's passed moves its trainee on a step.
pub table Verdict | title: Str {
  passed          | "Completed"
  needs_another   | "Completed, needs another turn"
}

// `verdict` is none if the part gives no turn.
pub table Outcome | title: Str                  | verdict: Verdict? {
  completed       | Verdict.passed.title        | :passed
  needs_another   | Verdict.needs_another.title | :needs_another
  not_completed   | "Not completed"             | none
}
