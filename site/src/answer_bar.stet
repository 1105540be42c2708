// Where a trainee stands on a job, and their buttons to answer.
import calls
import locale
import widgets/dialog
import ../../src/answers
import ../../src/board { JobCard }
import ../../src/slots { MyPart }

pub view AnswerBar(card: JobCard, mine: MyPart) {
  live decision = calls.deciding_on(card.posting)
  live is_confirmed = mine.outlook is :confirmed(_)

  fn ask_to_give_up() -> Bool {
    await dialog.confirm(
      "Give up your place?",
      detail: "It goes to the next volunteer in line. Your own wait keeps counting.",
      accept: "Give it up",
      decline: "Keep it",
    )
  }

  <div class="action-bar" class.settled={@is_confirmed}>
    <p role="status">
      {outlook_text(mine)}
      for held in card.held_back {
        <span class="held-back">
          "Giving up "
          <a href="/jobs/{held.later_id}">"your place on {locale.date(held.later_day)}"</a>
          " would put you first to {held.place.name} on this job."
        </span>
      }
    </p>
    // Someone who has finished can't put their name down, but may have it down already.
    if mine.outlook is not :finished or mine.answer is :can_come {
      <div class="row">
        if mine.answer is not :can_come {
          <button
            class.primary={mine.answer is :not_given}
            on.click={await Server.answers.volunteer(@decision.seen)}
          >
            "Put my name down"
          </button>
        }
        if mine.answer is not :cannot_come {
          <button
            on.click={
              if not @is_confirmed or await ask_to_give_up() {
                await Server.answers.decline(@decision.seen)
              }
            }
          >
            "I can't come"
          </button>
        }
      </div>
    }
  </div>
}

const too_early = "this job starts before another of this kind on which you have a turn"

// Someone who has left training has no answer to give, so any other bar is another place.
fn outlook_text(mine: MyPart) -> Text {
  match (mine.outlook, mine.answer) {
    (:finished, _) => "You've led this kind of job, so its places are for others now."
    (:confirmed(place), _) => "You're confirmed to {place.name}."
    (_, :cannot_come) => "You can't come to this one. You keep your place in line."
    (:passed_over(:later_turn), :can_come) =>
      "Your name is down, but you're passed over, since {too_early}."
    (:passed_over(:later_turn), _) => "You'd be passed over, since {too_early}."
    (:passed_over(_), :can_come) =>
      "Your name is down, in case your other job of this kind falls through or is recorded first."
    (:passed_over(_), _) => "You have a place on another job of this kind, so others come first."
    (:taken(place), :can_come) =>
      "You're standing by, in case the place to {place.name} comes free."
    (:taken(place), _) => "The place to {place.name} is taken, but you can stand by for it."
    (:behind(place, 0), :can_come) =>
      "You're proposed to {place.name}. A senior still has to confirm it."
    (:behind(place, 0), _) => "So far, you'd be first in line to {place.name}."
    (:behind(place, ahead), :can_come) =>
      "Your name is down to {place.name}, behind {others(ahead)}."
    (:behind(place, ahead), _) => "You'd be in line to {place.name}, behind {others(ahead)}."
  }
}

fn others(count: Int) -> Text { count.with_noun("other volunteer", "other volunteers") }
