// What a senior makes of a completed turn. Only one that's passed moves its trainee on a step.
pub table Verdict | title: Str {
  passed          | "Completed"
  needs_another   | "Completed, needs another turn"
}
