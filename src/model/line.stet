// Who is ahead of whom in the line for a place.
import time { Date }
import /share/places { Place }
import ./progress { Progress }
import ./trainee { Trainee }

// Where one trainee stands at one kind of job, or at one job of it. It says nothing of the chances
// that they've missed, so those can't count against them.
pub data Standing {
  trainee_id: Text,
  next_place: Place?,
  since: Date,
  started: Date,
  number: Int,
  is_in_training: Bool,
  holds_place: Bool,     // on any open job of this kind
  has_later_turn: Bool,  // on a job that starts after this one, so it's false if there's no job
}

pub fn Standing.new(
  id: Str,
  trainee: Trainee,
  progress: Progress,
  holds_place: Bool,
  has_later_turn: Bool = false,
) -> Standing {
  Standing {
    trainee_id: id,
    next_place: progress.next_place(),
    since: progress.waiting_since(trainee.started),
    started: trainee.started,
    number: trainee.number,
    is_in_training: trainee.is_active,
    holds_place,
    has_later_turn,
  }
}

// Why a trainee is passed over for their next place, however long they've waited.
pub type Bar = later_turn | other_place | left_training

// If several apply, this is the one that they're told of.
pub fn Standing.bar(self) -> Bar? {
  if @has_later_turn { return :later_turn }
  if @holds_place { return :other_place }
  if @is_in_training { none } else { :left_training }
}

pub fn Standing.is_eligible(self, place: Place) -> Bool { @bar() is none and @next_place == place }

// The lowest is first in line. `State.invariants` keeps the numbers apart, so there are no ties.
pub fn Standing.rank(self) -> (Int, Int, Int) {
  (@since.day_number(), @started.day_number(), @number)
}

// The volunteer who should have `place`, or none if nobody is eligible for it.
pub fn first_in_line(volunteers: [Standing], place: Place) -> Standing? {
  claim (result is none) == volunteers.all(volunteer => not volunteer.is_eligible(place))
  claim if result is some(first) { volunteers.has(first) and first.is_eligible(place) }
  claim if result is some(first) {
    every other in volunteers {
      if other.is_eligible(place) { first.rank() <= other.rank() }
    }
  }

  // However ties are settled, nobody is passed over for someone who has waited fewer days.
  claim if result is some(first) {
    every other in volunteers {
      if other.is_eligible(place) { first.since.day_number() <= other.since.day_number() }
    }
  }

  volunteers.filter(volunteer => volunteer.is_eligible(place)).min_by(volunteer => volunteer.rank())
}

// Everyone whose next step is `place`, from the front of the line to the back.
pub fn line_for(standings: [Standing], place: Place) -> List<Standing> {
  standings.filter(standing => standing.next_place == place).sorted_by(standing => standing.rank())
}
