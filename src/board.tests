// Plays generated seasons against the real server, and compares each crew with a plain model that's
// written from NOTES.md and shares no code with the app.
import server/scenarios { TestClient, wait }
import ./field { Field, set_up }
import ./main { play }
import ./people { invited }
import ./recording { Part, Report }
import ./lines

const names: List<Text> = ["Ann", "Bo", "Cy", "Di"]
const verbs: List<Text> = ["watch", "help", "lead"]

type Who = Int where 0 <= it < 4

// There are always two open jobs, both of one kind. One that's closed is replaced.
type Which = Int where 0 <= it < 2

type Move =
  | volunteer(Who, Which)
  | all_volunteer(Which)
  | decline(Who, Which)
  | confirm(Which)
  | record(Which, missed_by: Who)
  | call_off(Which)
  | next_day

data Learner { steps: Int = 0, since: Int = 0 }
data Chance { names_down: List<Int> = [], crew: List<Int?> = [none, none, none] }
data Model { today: Int = 0, learners: List<Learner>, chances: List<Chance> }

fn Model.pick(self, which: Int, step: Int) -> Int? {
  if @chances[which].crew[step] is some(holder) { return holder }
  var best: Int? = none
  for who in 0..names.size {
    is_eligible = @chances[which].names_down.has(who)
      and @learners[who].steps == step
      and not @chances.any(chance => chance.crew.has(some(who)))
    if is_eligible and (best is none or @learners[who].since < @learners[best else 0].since) {
      best = who
    }
  }

  best
}

fn Model.crew(self, which: Int) -> List<Text> {
  [0, 1, 2].filter_map(step => {
    status = if @chances[which].crew[step] is none { "proposed" } else { "confirmed" }
    "{names[try @pick(which, step)]} {status} to {verbs[step]}"
  })
}

fn Model.make(edit self, move: Move) {
  match move {
    :volunteer(who, which) => @chances[which].names_down.push(who)
    :all_volunteer(which) => @chances[which].names_down = [0, 1, 2, 3]
    :decline(who, which) => {
      @chances[which].names_down.retain(other => other != who)
      for edit holder in @chances[which].crew {
        if holder == who { holder = none }
      }
    }
    :confirm(which) => @chances[which].crew = [0, 1, 2].map(step => @pick(which, step))
    :record(which, missed_by) => {
      if @chances[which].crew.all(holder => holder is none) { return }
      for holder in copy @chances[which].crew {
        if holder is some(who) and who != missed_by {
          @learners[who] = Learner { steps: @learners[who].steps + 1, since: @today }
        }
      }

      @chances[which] = Chance {}
    }
    :call_off(which) => @chances[which] = Chance {}
    :next_day => @today += 1
  }
}

data Season { field: Field, trainees: List<TestClient>, job_ids: List<Text> }

const far_off = "2027-12-01"

// Some moves are rightly refused, as when nobody is there to confirm. A wrong refusal shows up as
// a difference from the model.
fn Season.make(edit self, move: Move) {
  match move {
    :volunteer(who, which) => @volunteer(who, which)
    :all_volunteer(which) => for who in reverse 0..names.size { @volunteer(who, which) }
    :decline(who, which) => @field.decline(@trainees[who], @job_ids[which])
    :confirm(which) => @field.confirm(@job_ids[which]) catch e { expect e.kind is :invalid }
    :record(which, missed_by) => @record(which, names[missed_by])
    :call_off(which) => {
      @field.sam.send(Server.jobs.call_off(@field.posting(@job_ids[which])))
      @job_ids[which] = @field.post(far_off)
    }
    :next_day => wait(24h)
  }
}

fn Season.volunteer(self, who: Int, which: Int) {
  @field.volunteer(@trainees[who], @job_ids[which]) catch e {
    expect e.message.contains("You've led")
  }
}

fn Season.record(edit self, which: Int, missed_by: Str) {
  id = copy @job_ids[which]
  card = @field.card(id)
  if card.lineup.confirmed.is_empty() { return }

  @field.move(id, "{card.posting.details.day.plus_days(-card.days_away) else never}")
  parts = card.slots.map(slot => Part {
    outcome: if slot.seat?.name == missed_by { :not_completed } else { :completed },
  })

  report = Report { watch: parts[0], help: parts[1], lead: parts[2] }
  @field.sam.send(Server.recording.record(@field.lineup(id), report))
  @job_ids[which] = @field.post(far_off)
}

// Random moves seldom finish a job, so each round ends with one that's taken to its record.
data Round { moves: [Move; 4], which: Which, missed_by: Who }

fn Round.all_moves(self) -> List<Move> {
  var moves: List<Move> = [:all_volunteer(@which)]
  moves.extend(@moves)
  moves.extend([:confirm(@which), :next_day, :record(@which, @missed_by)])
  moves
}

// They start on different days, so that the oldest hand isn't always the one who has waited
// longest.
fn invited_a_day_later(name: Str) -> TestClient {
  wait(24h)
  invited(name).0
}

test "over a season, every crew and every wait is the model's" (rounds: [Round; 6]) with scenarios {
  set_time_limit(2m)
  play(() => {
    field = set_up()
    var season = Season {
      field: copy field,
      trainees: names.map(name => invited_a_day_later(name)),
      job_ids: [field.post(far_off), field.post(far_off)],
    }

    learners = List.filled_by(names.size, who => Learner { since: who + 1 })
    var model = Model { today: names.size, learners, chances: [Chance {}, Chance {}] }

    for round in rounds {
      for move in round.all_moves() {
        season.make(move)
        model.make(move)
        for which in 0..2 {
          expect field.crew(season.job_ids[which]) == model.crew(which)
        }
      }
    }

    for shown in field.sam.send(Server.lines.all())[0].lines {
      for waiting in shown.waiting {
        learner = model.learners[names.find(waiting.name) else never]
        expect shown.place.name == verbs[learner.steps]
        expect waiting.days_waited == model.today - learner.since
      }
    }
  })
}
