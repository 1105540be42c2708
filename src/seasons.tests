// Plays seasons against the real server. After each move it compares whether that was accepted,
// every crew and every line with a plain model that's written from NOTES.md and shares no code with
// the app.
import calls { Edit, Seen }
import time { TimeOfDay }
import server/scenarios { TestClient, wait }
import /share/places { Place }
import ./account { signed_in }
import ./corrections { Ruling }
import ./field { Field, set_up }
import ./main { play }
import ./model/progress { day }
import ./people { invited }
import ./recording { Part, Report }
import ./lines
import ./jobs

// In the order that they're let in, which isn't that of their names.
const names: List<Text> = ["Di", "Ann", "Cy", "Bo"]
const verbs: List<Text> = ["watch", "help", "lead"]

type Who = Int where 0 <= it < 4
type Trade = Int where 0 <= it < 2  // a kind of job
type Days = Int where 0 <= it < 3   // These are few, so that ties are common.
type Hour = Int where 0 <= it < 3
const hours: List<Text> = ["06:00", "07:30", "15:00"]

// There are always three open jobs. One that's closed is replaced by another of its kind.
type Which = Int where 0 <= it < 3
const first_trades: List<Int> = [0, 0, 1]

type Move =
  | volunteer(Who, Which)
  | decline(Who, Which)
  | confirm(Which)
  | release(Who, Which)
  | record(Which, missed_by: Who, unpassed: Who)
  | move(Which, ahead: Days)
  | set_time(Which, Hour)
  | change_kind(Which, ahead: Days?)  // to the other kind, and perhaps to another day
  | call_off(Which)
  | enter_turn(Who, Trade, ago: Days, is_passed: Bool)
  | strike_turn(Who, Trade)
  | change_verdict(Who, Trade)
  | set_start(Who, ago: Days)
  | leave_or_return(Who)
  | next_day

// ## The model

// Days count from the scene's first. `turns` has their turns at each kind, and one that's entered
// by hand has no hour. A job that `is_reposted` takes names even if its day has passed.
data Taken { day: Int, hour: Int?, is_passed: Bool }
data Learner { started: Int = 0, has_left: Bool = false, turns: List<List<Taken>> = [[], []] }

data Chance {
  day: Int = 0,
  hour: Int = 1,
  names_down: List<Int> = [],
  crew: List<Int?> = [none, none, none],
  is_reposted: Bool = false,
}

data Model {
  today: Int = 0,
  learners: List<Learner> = List.filled(4, Learner {}),
  chances: List<Chance> = List.filled(3, Chance {}),
  trade_of: List<Int> = first_trades,
}

fn Model.since(self, who: Int, trade: Int) -> Int {
  @learners[who].turns[trade].last()?.day else @learners[who].started
}

fn Model.step(self, who: Int, trade: Int) -> Int {
  @learners[who].turns[trade].count(turn => turn.is_passed)
}

// How many turns they've taken since they were last passed.
fn Model.tries(self, who: Int, trade: Int) -> Int {
  turns = @learners[who].turns[trade]
  turns.reversed().find_where(turn => turn.is_passed) else turns.size
}

fn Model.has_place(self, who: Int, trade: Int) -> Bool {
  [0, 1, 2].any(which => @trade_of[which] == trade and @chances[which].crew.has(some(who)))
}

fn Model.line(self, trade: Int, step: Int) -> List<Int> {
  [0, 1, 2, 3]
    .filter(who => not @learners[who].has_left and @step(who, trade) == step)
    .sorted_by(who => (@since(who, trade), @learners[who].started, who))
}

fn Model.is_late(self, which: Int) -> Bool {
  @chances[which].day < @today and not @chances[which].is_reposted
}

// Whether the job starts before another of its kind on which they have a turn.
fn Model.is_too_early(self, which: Int, who: Int) -> Bool {
  starts = (@chances[which].day, @chances[which].hour)
  @learners[who].turns[@trade_of[which]].any(
    turn => turn.hour is some(hour) and starts < (turn.day, hour)
  )
}

fn Model.pick(self, which: Int, step: Int) -> Int? {
  (chance, trade) = (@chances[which], @trade_of[which])
  if chance.crew[step] is not none or @is_late(which) { return chance.crew[step] }
  @line(trade, step).first_where(who => {
    chance.names_down.has(who) and not @has_place(who, trade) and not @is_too_early(which, who)
  })
}

fn Model.crew(self, which: Int) -> List<Text> {
  [0, 1, 2].filter_map(step => {
    status = if @chances[which].crew[step] is none { "proposed" } else { "confirmed" }
    "{names[try @pick(which, step)]} {status} to {verbs[step]}"
  })
}

// Whoever would be proposed if they gave up a place on a later day.
fn Model.held_back(self, which: Int) -> List<Text> {
  var found: List<Text> = []
  for later in 0..3 {
    if @chances[later].day <= @chances[which].day { continue }
    for who in @chances[later].crew.filter_map(holder => holder) {
      var freed = copy self
      freed.make(:decline(who, later))
      for step in 0..3 {
        if freed.pick(which, step) == who and @pick(which, step) != who {
          found.push("{names[who]} to {verbs[step]}, but for {date_of(@chances[later].day)}")
        }
      }
    }
  }

  found.sorted()
}

fn Model.waits(self, trade: Int) -> List<Text> {
  [0, 1, 2].flat_map(step => @line(trade, step).map(who => {
    wait_text(
      names[who],
      verbs[step],
      @tries(who, trade) + 1,
      @today - @since(who, trade),
      @has_place(who, trade),
    )
  }))
}

fn wait_text(name: Str, verb: Str, turn_number: Int, days: Int, has_place: Bool) -> Text {
  "{name} has waited {days} for turn {turn_number} to {verb}{if has_place { ", and has a place" } else { "" }}"
}

// Whether someone who is proposed would lose out, had a job whose day has passed been recorded.
fn Model.hangs_on_late_record(self, which: Int, steps: [Int] = [0, 1, 2]) -> Bool {
  for late in 0..3 {
    if not @is_late(late) { continue }
    for missed_by in 0..4 {
      for unpassed in 0..4 {
        var recorded = copy self
        recorded.make(:record(late, missed_by, unpassed))
        for step in steps {
          if @pick(which, step) is some(who) and recorded.pick(which, step) != who { return true }
        }
      }
    }
  }

  false
}

// Whether its crew could be confirmed in the same places, had it been posted as the other kind.
fn Model.crew_fits_other_kind(self, which: Int) -> Bool {
  (chance, trade) = (@chances[which], 1 - @trade_of[which])
  var reposted = copy self
  reposted.trade_of[which] = trade
  reposted.chances[which] = Chance { ..chance, crew: [none, none, none], is_reposted: true }
  [0, 1, 2].all(step => {
    who = chance.crew[step] else return true
    reposted.pick(which, step) == who
      and not reposted.hangs_on_late_record(which, steps: [step])
      and @learners[who].turns[trade].all(turn => turn.day <= chance.day)
  })
}

fn Model.allows(self, move: Move) -> Bool {
  match move {
    :volunteer(who, which) => @allows(:decline(who, which))
      and (@step(who, @trade_of[which]) < 3 or @chances[which].names_down.has(who))
    :decline(who, which) => @chances[which].day >= @today and not @learners[who].has_left
    :confirm(which) => [0, 1, 2].any(step => @pick(which, step) != @chances[which].crew[step])
      and not @hangs_on_late_record(which)
    :release(who, which) => @chances[which].day >= @today and @chances[which].crew.has(some(who))
    :record(which, _, _) =>
      @chances[which].day <= @today and @chances[which].crew.any(holder => holder is not none)
    :enter_turn(who, trade, ago, _) => {
      turns = @learners[who].turns[trade]
      not @has_place(who, trade)
        and @step(who, trade) < 3
        and turns.all(earlier => earlier.day <= @today - ago)
        and @learners[who].started <= @today - ago
    }
    :set_start(who, ago) => @today - ago <= @learners[who].started
      or @learners[who].turns.all(turns => turns.all(turn => @today - ago <= turn.day))
    :strike_turn(who, trade) | :change_verdict(who, trade) =>
      not @has_place(who, trade) and not @learners[who].turns[trade].is_empty()
    :change_kind(which, ahead) => {
      var moved = copy self
      if ahead is some(days) { moved.make(:move(which, days)) }
      moved.crew_fits_other_kind(which)
    }
    :move(which, _) | :set_time(which, _) => {
      var changed = copy self
      changed.make(move)
      changed.chances[which].crew.all(
        holder => not changed.is_too_early(which, holder else return true)
      )
    }
    :call_off(_) | :leave_or_return(_) | :next_day => true
  }
}

fn Model.make(edit self, move: Move) {
  match move {
    :volunteer(who, which) => @chances[which].names_down.push(who)
    :decline(who, which) | :release(who, which) => @chances[which].drop(who)
    :confirm(which) => @chances[which].crew = [0, 1, 2].map(step => @pick(which, step))
    :record(which, missed_by, unpassed) => {
      for holder in copy @chances[which].crew {
        if holder is some(who) and who != missed_by {
          turn = Taken {
            day: @chances[which].day,
            hour: @chances[which].hour,
            is_passed: who != unpassed,
          }

          @learners[who].turns[@trade_of[which]].push(turn)
        }
      }

      @chances[which] = Chance { day: @today }
    }
    :move(which, ahead) => {
      if @chances[which].day != @today + ahead { @drop_leavers(which) }
      @chances[which].day = @today + ahead
    }
    :set_time(which, hour) => @chances[which].hour = hour
    :change_kind(which, ahead) => {
      if ahead is some(days) { @make(:move(which, days)) }
      @trade_of[which] = 1 - @trade_of[which]
    }
    :call_off(which) => @chances[which] = Chance { day: @today }
    :enter_turn(who, trade, ago, is_passed) =>
      @learners[who].turns[trade].push(Taken { day: @today - ago, hour: none, is_passed })
    :strike_turn(who, trade) => _ = @learners[who].turns[trade].pop()
    :change_verdict(who, trade) => {
      last = @learners[who].turns[trade].pop() else never
      @learners[who].turns[trade].push(Taken { ..last, is_passed: not last.is_passed })
    }
    :set_start(who, ago) => @learners[who].started = @today - ago
    :leave_or_return(who) => @learners[who].has_left = not @learners[who].has_left
    :next_day => @today += 1
  }

  // Whatever led to it, nobody who has left has a place on a later day.
  for which in 0..3 {
    if @chances[which].day > @today { @drop_leavers(which) }
  }
}

fn Model.drop_leavers(edit self, which: Int) {
  for holder in copy @chances[which].crew {
    if holder is some(who) and @learners[who].has_left { @chances[which].drop(who) }
  }
}

fn Chance.drop(edit self, who: Int) {
  @names_down.retain(other => other != who)
  for edit holder in @crew {
    if holder == who { holder = none }
  }
}

// ## The server

data Season {
  fields: List<Field>,  // one for each kind
  trainees: List<TestClient>,
  trainee_ids: List<Text>,
  job_ids: List<Text>,
  model: Model = Model {},
}

fn date_of(days: Int) -> Text { "{day("2027-03-01").plus_days(days) else never}" }

fn Season.new() -> Season {
  field = set_up()
  fields: List<Field> = [copy field, field.add_kind("Tank cleanout")]
  everyone = names.map(name => invited(name))
  Season {
    fields: copy fields,
    trainees: everyone.map(it => it.0),
    trainee_ids: everyone.map(it => it.1),
    job_ids: first_trades.map(trade => fields[trade].post(date_of(0))),
  }
}

fn ruling(is_passed: Bool) -> Ruling {
  if is_passed { :passed } else { :needs_another("Not ready") }
}

fn Model.last_place(self, who: Int, trade: Int) -> Place {
  has_moved_on = @learners[who].turns[trade].last()?.is_passed == true
  Place.all[@step(who, trade) - if has_moved_on { 1 } else { 0 }]
}

fn Season.send(edit self, move: Move) {
  (field, today) = (copy @fields[0], @model.today)
  match move {
    :volunteer(who, which) => field.volunteer(@trainees[who], @job_ids[which])
    :decline(who, which) => field.decline(@trainees[who], @job_ids[which])
    :confirm(which) => field.confirm(@job_ids[which])
    :release(who, which) => field.senior.send(field.releasing(@job_ids[which], @trainee_ids[who]))
    :record(which, missed_by, unpassed) => {
      card = field.card(@job_ids[which])
      parts = card.slots.map(slot => if slot.seat?.name == names[missed_by] {
        Part { outcome: :not_completed }
      } else if slot.seat?.name == names[unpassed] {
        Part { outcome: :needs_another, remark: "Not ready" }
      } else {
        Part { outcome: :completed }
      })

      report = Report { watch: parts[0], help: parts[1], lead: parts[2] }
      field.senior.send(Server.recording.record(Seen.of(card.lineup), report))
      @replace(which)
    }
    :move(which, ahead) => field.move(@job_ids[which], date_of(today + ahead))
    :set_time(which, hour) => _ = field.senior.send(field.changing(@job_ids[which], details => {
      details.time = TimeOfDay.parse(hours[hour]) else never
    }))
    :change_kind(which, ahead) => {
      kind_id = @fields[1 - @model.trade_of[which]].kind_id
      _ = field.senior.send(field.changing(@job_ids[which], details => {
        details.kind_id = kind_id
        if ahead is some(days) { details.day = day(date_of(today + days)) }
      }))
    }
    :call_off(which) => {
      field.senior.send(Server.jobs.call_off(field.posting(@job_ids[which])))
      @replace(which)
    }
    :enter_turn(who, trade, ago, is_passed) => {
      place = Place.all[min(@model.step(who, trade), 2)]
      field.senior.send(
        @fields[trade].entering(
          @trainee_ids[who],
          place,
          date_of(today - ago),
          ruling: ruling(is_passed),
        )
      )
    }
    :strike_turn(who, trade) => {
      place = @model.last_place(who, trade)
      field.senior.send(@fields[trade].striking(@trainee_ids[who], place))
    }
    :change_verdict(who, trade) => {
      (place, was_passed) = (@model.last_place(who, trade), @model.tries(who, trade) == 0)
      field.senior.send(@fields[trade].judging(@trainee_ids[who], place, ruling(not was_passed)))
    }
    :set_start(who, ago) => {
      change = Edit.of(day(date_of(@model.learners[who].started)), day(date_of(today - ago)))
      _ = field.senior.send(Server.corrections.set_start(@trainee_ids[who], change))
    }
    :leave_or_return(who) => {
      is_returning = @model.learners[who].has_left
      field.senior.send(Server.people.set_disabled(@trainee_ids[who], not is_returning))
      if is_returning { @trainees[who] = signed_in(names[who]) }
    }
    :next_day => {
      wait(24h)
      @sign_in_again()
    }
  }
}

// A season can be longer than the 30 days that a session lasts.
fn Season.sign_in_again(edit self) {
  sam = signed_in("Sam")
  for edit field in @fields { field.senior = sam }
  for who in 0..4 {
    if not @model.learners[who].has_left { @trainees[who] = signed_in(names[who]) }
  }
}

fn Season.replace(edit self, which: Int) {
  @job_ids[which] = @fields[@model.trade_of[which]].post(date_of(@model.today))
}

fn Season.make(edit self, move: Move) {
  is_allowed = @model.allows(move)
  @send(move) catch e {
    expect not is_allowed and e.kind is :invalid | :signed_out
    return
  }

  expect is_allowed
  @model.make(move)
  for which in 0..3 {
    expect @fields[0].crew(@job_ids[which]) == @model.crew(which)
    expect @held_back(which) == @model.held_back(which)
  }

  for trade in 0..2 { expect @waits(trade) == @model.waits(trade) }
}

fn Season.held_back(self, which: Int) -> List<Text> {
  shown = @fields[0].card(@job_ids[which]).held_back
  shown.map(it => "{it.name} to {it.place.name}, but for {it.later_day}").sorted()
}

fn Season.waits(self, trade: Int) -> List<Text> {
  @fields[0].senior.send(Server.lines.all())[trade].lines.flat_map(shown => {
    shown.waiting.map(
      it => wait_text(it.name, shown.place.name, it.turn_number, it.days_waited, it.has_place)
    )
  })
}

// ## Seasons

// Random moves seldom finish a job, so each round takes one from its names to its record, with
// other moves before and after its crew is confirmed.
data Round {
  which: Which,
  before: [Move; 3],
  after: [Move; 2],
  is_late: Bool,
  missed_by: Who,
  unpassed: Who,
}

fn Round.moves(self) -> List<Move> {
  var moves: List<Move> = [:move(@which, 0)]
  for who in reverse 0..4 { moves.push(:volunteer(who, @which)) }
  moves.extend(@before)
  moves.push(:confirm(@which))
  moves.extend(@after)
  if @is_late { moves.push(:next_day) }
  moves.push(:record(@which, @missed_by, @unpassed))
  moves
}

// What a trainee's paper logbook says, as days before the season.
data Past { started: Days, watched: Days? }

fn Season.copy_in(edit self, pasts: [Past; 4]) {
  for who in 0..4 {
    @make(:set_start(who, pasts[who].started))
    if pasts[who].watched is some(ago) { @make(:enter_turn(who, 0, ago, true)) }
  }
}

test "over a season, every refusal, crew and wait is the model's" (
  pasts: [Past; 4],
  rounds: [Round; 6],
) with scenarios {
  set_time_limit(2m)
  play(() => {
    var season = Season()
    season.copy_in(pasts)
    for round in rounds {
      for move in round.moves() { season.make(move) }
    }
  })
}

// A round records its own job, so a season seldom confirms a crew while another job is late.
test "no place goes to someone who would have lost it to a record made on time" (
  pasts: [Past; 4],
  skips_first: [Bool; 4],
  skips_second: [Bool; 4],
  missed_by: Who,
  unpassed: Who,
) with scenarios {
  set_time_limit(2m)
  play(() => {
    var season = Season()
    season.copy_in(pasts)
    for who in 0..4 {
      if not skips_first[who] { season.make(:volunteer(who, 0)) }
      if not skips_second[who] { season.make(:volunteer(who, 1)) }
    }

    moves: List<Move> = [
      :confirm(0),
      :next_day,
      :move(1, 0),
      :confirm(1),
      :record(0, missed_by, unpassed),
      :confirm(1),
    ]
    for move in moves { season.make(move) }
  })
}

// Nor does a season often have a crew on a later day than another job of its kind.
test "whoever is passed over for a place on a later day is pointed out, and nobody else" (
  pasts: [Past; 4],
  skips_first: [Bool; 4],
  days: [Days; 2],
  then: [Move; 4],
) with scenarios {
  set_time_limit(2m)
  play(() => {
    var season = Season()
    season.copy_in(pasts)
    season.make(:move(0, 2))
    for who in 0..4 {
      if not skips_first[who] { season.make(:volunteer(who, 0)) }
    }

    season.make(:confirm(0))
    for who in reverse 0..4 { season.make(:volunteer(who, 1)) }
    for which in 0..2 { season.make(:move(which, days[which])) }
    for move in then { season.make(move) }
    season.make(:confirm(1))
  })
}

// Nor does it often change the kind of a job that has a crew, with another crew in its way.
test "a crew stays through a change of kind just when it could be confirmed at the new one" (
  pasts: [Past; 4],
  skips: [[Bool; 4]; 2],
  is_late: Bool,
  between: [Move; 2],
  days: [Days?; 2],
) with scenarios {
  set_time_limit(2m)
  play(() => {
    var season = Season()
    season.copy_in(pasts)
    for index, which in [0, 2] {
      for who in 0..4 {
        if not skips[index][who] { season.make(:volunteer(who, which)) }
      }

      season.make(:confirm(which))
    }

    if is_late { season.make(:next_day) }
    for move in between { season.make(move) }
    for index, which in [0, 2] { season.make(:change_kind(which, days[index])) }
    for which in [0, 2] { season.make(:record(which, missed_by: 0, unpassed: 1)) }
  })
}

// Nor does it often record one job of a day while others that start sooner or later are still open.
test "whatever the order of a day's jobs, nobody has a place before a job that gave them a turn" (
  pasts: [Past; 4],
  absent: [Who; 3],
  unpassed: Who,
  then: [Move; 2],
  new_start: Hour,
  is_late: Bool,
) with scenarios {
  set_time_limit(2m)
  start: Hour = each(0, 1, 2)
  play(() => {
    var season = Season()
    season.copy_in(pasts)
    for which in 0..3 {
      if which != 0 { season.make(:set_time(which, start)) }
      for who in 0..4 {
        if who != absent[which] { season.make(:volunteer(who, which)) }
      }
    }

    moves: List<Move> = [
      :confirm(0),
      :confirm(2),
      :record(0, missed_by: 3, unpassed: unpassed),
      :confirm(1),
    ]
    for move in moves + then { season.make(move) }
    season.make(:set_time(1, new_start))
    if is_late { season.make(:next_day) }
    season.make(:record(1, missed_by: 0, unpassed: 1))
    season.make(:change_kind(2, none))
  })
}

test "a late job holds up no change of kind if its turn would bar its holder from the earlier job"
    with scenarios {
  play(() => {
    var season = Season()
    (di, ann) = (0, 1)
    late_start: Hour = each(1, 2)
    moves: List<Move> = [
      :enter_turn(ann, 0, 0, true),
      :enter_turn(ann, 1, 0, true),
      :set_time(0, late_start),
      :volunteer(di, 0),
      :confirm(0),
      :volunteer(ann, 2),
      :confirm(2),
      :volunteer(di, 2),
      :next_day,
      :change_kind(2, none),
    ]

    for move in moves { season.make(move) }
    expect season.model.trade_of[2] == if late_start == 2 { 0 } else { 1 }
  })
}

test "a late record can put someone first in their next line too" with scenarios {
  play(() => {
    var season = Season()
    (di, ann) = (0, 1)
    moves: List<Move> = [
      :volunteer(di, 0),
      :confirm(0),
      :next_day,
      :enter_turn(ann, 0, 0, true),
      :move(1, 0),
      :volunteer(di, 1),
      :volunteer(ann, 1),
      :confirm(1),
      :record(0, missed_by: ann, unpassed: ann),
      :confirm(1),
    ]

    for move in moves { season.make(move) }
    expect season.fields[0].crew(season.job_ids[1]) == ["Di confirmed to help"]
  })
}

test "the longest season that can be drawn is played to its end" with scenarios {
  play(() => {
    var season = Season()
    round = Round {
      which: 0,
      before: [:next_day; 3],
      after: [:next_day; 2],
      is_late: true,
      missed_by: 0,
      unpassed: 1,
    }

    for _ in 0..6 {
      for move in round.moves() { season.make(move) }
    }
  })
}

test "a tie goes to the earlier start, and only then to whoever was let in first" with scenarios {
  play(() => {
    var season = Season()
    (di, ann, cy, bo) = (0, 1, 2, 3)
    for (who, ago) in [(di, 1), (ann, 0), (cy, 2), (bo, 2)] { season.make(:set_start(who, ago)) }
    season.make(:next_day)
    season.make(:move(0, 0))
    for (who, ago) in [(di, 0), (ann, 1), (cy, 0), (bo, 0)] {
      season.make(:enter_turn(who, 0, ago, true))
    }

    for who in [di, bo, cy, ann] { season.make(:volunteer(who, 0)) }

    // Ann started last but watched first. Di was let in before Cy and Bo, but started after them.
    for who in [ann, cy, bo, di] {
      expect season.fields[0].crew(season.job_ids[0]) == ["{names[who]} proposed to help"]
      season.make(:confirm(0))
      season.make(:release(who, 0))
    }
  })
}
