// The three places on a crew, which are also the three steps of learning a kind of job. A place's
// name is its verb, as in "to watch".
pub table Place | title: Str | doing: Str | done: Str {
  watch         | "Watch"    | "watching" | "watched"
  help          | "Help"     | "helping"  | "helped"
  lead          | "Lead"     | "leading"  | "led"
}
