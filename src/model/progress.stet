// How far one trainee has come at one kind of job.
import time { Date }
import server/store
import /share/places { Place }
import /share/verdicts { Verdict }

// A completed turn. It has no job if a senior entered it by hand, as from a paper logbook.
pub data Turn {
  place: Place,
  day: Date,
  senior_id: Text,  // who recorded it
  job_id: Text?,
  verdict: Verdict,
  judge_id: Text,  // who gave that verdict
}

pub fn Turn.new(
  place: Place,
  day: Date,
  verdict: Verdict,
  senior_id: Str,
  job_id: Text? = none,
) -> Turn {
  Turn { place, day, senior_id, job_id, verdict, judge_id: senior_id }
}

// The step that this turn leaves its trainee at, or none if it finishes them.
table place_after(place: Place, verdict: Verdict) -> Place? {
  _      | :needs_another => place
  :watch | :passed        => :help
  :help  | :passed        => :lead
  :lead  | :passed        => none
}

// Every turn, oldest first. Nobody helps or leads until they've been passed at the step before, so
// no such Progress can be made or saved.
pub data Progress { turns: List<Turn> = [] }
  where every index in 0..@turns.size { may_follow(@turns[index], @turns.get(index - 1)) }

fn may_follow(turn: Turn, previous: Turn?) -> Bool {
  last = previous else return turn.place is :watch
  place_after(last.place, last.verdict) == turn.place and last.day <= turn.day
}

pub fn Progress.has_passed(self, place: Place) -> Bool {
  @turns.any(turn => turn.place == place and turn.verdict is :passed)
}

// The one place that they're ready for, or none once they've been passed at leading.
pub fn Progress.next_place(self) -> Place? {
  claim (result == :watch) == (not @has_passed(:watch))
  claim (result == :help) == (@has_passed(:watch) and not @has_passed(:help))
  claim (result == :lead) == (@has_passed(:watch) and @has_passed(:help) and not @has_passed(:lead))

  last = @turns.last() else return :watch
  place_after(last.place, last.verdict)
}

// Which turn at its step their next one would be, counting from 1.
pub fn Progress.next_turn_number(self) -> Int {
  place = @next_place()
  @turns.count(turn => turn.place == place) + 1
}

// The day from which they've been waiting for their next turn, if they `started` training then.
pub fn Progress.waiting_since(self, started: Date) -> Date {
  claim result == if @turns.is_empty() { started } else { @turns[@turns.size - 1].day }

  @turns.last()?.day else started
}

// Returns none if the turn isn't at their next step, or is dated before their last.
pub fn Progress.with_turn(self, turn: Turn) -> Progress? {
  claim (result is not none)
    == (@next_place() == turn.place and @waiting_since(turn.day) <= turn.day)
  claim if result is some(advanced) { advanced.turns == @turns + [turn] }
  claim if result is some(advanced) {
    advanced.turns.last() == turn
      and advanced.turns.size == @turns.size + 1
      and every index, earlier in @turns { advanced.turns[index] == earlier }
  }

  if not may_follow(turn, @turns.last()) { return none }
  Progress { turns: @turns + [turn] }
}

// Returns none if they have no turns.
pub fn Progress.without_last_turn(self) -> Progress? {
  claim if result is some(earlier) {
    @turns.last() is some(turn) and earlier.with_turn(turn) == self
  }

  var turns = @turns
  _ = try turns.pop()
  Progress { turns }
}

// Gives their last turn this verdict, or returns none if they have no turns.
pub fn Progress.with_verdict(self, verdict: Verdict, judge_id: Str) -> Progress? {
  last = try @turns.last()
  (try @without_last_turn()).with_turn(Turn { ..last, verdict, judge_id })
}

// ## Turns from before there were verdicts

// There was at most one at each step, and it always passed its trainee.
pub Progress is store.Row {
  version = 2

  fn upgrade(take old: ProgressV1) -> Progress {
    watched = (old.watched else return Progress {}).passed_at(:watch)
    helped = (old.helped else return Progress { turns: [watched] }).passed_at(:help)
    led = (old.led else return Progress { turns: [watched, helped] }).passed_at(:lead)
    Progress { turns: [watched, helped, led] }
  }
}

data ProgressV1 { watched: TurnV1? = none, helped: TurnV1? = none, led: TurnV1? = none }
  where comes_after(@helped, @watched) and comes_after(@led, @helped)

pub ProgressV1 is store.Row

data TurnV1 { day: Date, senior_id: Text, job_id: Text? = none }

fn comes_after(later: TurnV1?, earlier: TurnV1?) -> Bool {
  turn = later else return true
  earlier is some(previous) and previous.day <= turn.day
}

fn TurnV1.passed_at(self, place: Place) -> Turn {
  Turn(place, @day, :passed, @senior_id, job_id: @job_id)
}

// So upgrading changes no line.
pub proof fn upgrade_keeps_step_and_wait(saved: ProgressV1, started: Date) {
  spec upgraded = Progress.upgrade(saved)
  claim upgraded.has_passed(:watch) == (saved.watched is not none)
    and upgraded.has_passed(:help) == (saved.helped is not none)
    and upgraded.has_passed(:lead) == (saved.led is not none)
  claim upgraded.waiting_since(started)
    == (saved.led?.day else saved.helped?.day else saved.watched?.day else started)
}
