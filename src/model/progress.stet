// How far one trainee has come at one kind of job.
import time { Date }
import /share/places { Place }

// A completed turn. It has no job if a senior entered it by hand, as from a paper logbook.
pub data Turn { day: Date, senior_id: Text, job_id: Text? = none }

// Nobody helps before watching or leads before helping, so no such Progress can be made or saved.
pub data Progress { watched: Turn? = none, helped: Turn? = none, led: Turn? = none }
  where comes_after(@helped, @watched) and comes_after(@led, @helped)

fn comes_after(later: Turn?, earlier: Turn?) -> Bool {
  turn = later else return true
  earlier is some(previous) and previous.day <= turn.day
}

pub fn Progress.turn(self, place: Place) -> Turn? {
  match place {
    :watch => @watched
    :help => @helped
    :lead => @led
  }
}

// The one place that they're ready for, or none once they've led.
pub fn Progress.next_place(self) -> Place? {
  claim (result == :watch) == (@watched is none)
  claim (result == :help) == (@watched is not none and @helped is none)
  claim (result == :lead) == (@watched is not none and @helped is not none and @led is none)

  if @watched is none { return :watch }
  if @helped is none { return :help }
  if @led is none { :lead } else { none }
}

// The day from which they've been waiting for their next turn, if they `started` training then.
pub fn Progress.waiting_since(self, started: Date) -> Date {
  claim if @watched is none { result == started }
  claim if @watched is some(turn) and @helped is none { result == turn.day }
  claim if @helped is some(turn) and @led is none { result == turn.day }

  @led?.day else @helped?.day else @watched?.day else started
}

// Returns none if `place` isn't their next one, or the turn is dated before their last.
pub fn Progress.with_turn(self, place: Place, turn: Turn) -> Progress? {
  claim (result is not none)
    == (@next_place() == place and (place is :watch or @waiting_since(turn.day) <= turn.day))
  claim if result is some(advanced) {
    every step: Place {
      advanced.turn(step) == if step == place { some(turn) } else { @turn(step) }
    }
  }

  if @next_place() != place or turn.day < @waiting_since(turn.day) { return none }
  match place {
    :watch => Progress { watched: turn }
    :help => Progress { watched: @watched, helped: turn }
    :lead => Progress { watched: @watched, helped: @helped, led: turn }
  }
}

// Returns none unless `place` is the last one that they completed.
pub fn Progress.without_turn(self, place: Place) -> Progress? {
  claim if result is some(earlier) {
    @turn(place) is some(turn) and earlier.with_turn(place, turn) == self
  }

  match place {
    :watch if @watched is not none and @helped is none => Progress {}
    :help if @helped is not none and @led is none => Progress { watched: @watched }
    :lead if @led is not none => Progress { watched: @watched, helped: @helped }
    else => none
  }
}
