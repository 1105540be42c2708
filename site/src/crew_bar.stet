// What a senior has to do next about a job's crew.
import calls
import locale
import widgets/dialog
import /share/places { Place }
import ../../src/board { JobCard }
import ../../src/crews
import ../../src/jobs { Posting }
import ../../src/slots { Seat, Slot }
import ./record_form { RecordBar }

pub view CrewBar(card: JobCard) {
  live is_upcoming = card.stage is :upcoming
  live may_record = card.stage is :overdue
    or (@is_upcoming and card.days_away == 0 and not card.lineup.confirmed.is_empty())

  // On the job's own day, a late name can be waiting to be confirmed as well, or be held back.
  live has_late_name = not card.lineup.proposed.is_empty() or not card.held_back.is_empty()

  if @is_upcoming and (not @may_record or @has_late_name) {
    <ConfirmBar card={card}/>
  }
  if @may_record { <RecordBar card={card}/> }
}

view ConfirmBar(card: JobCard) {
  live decision = calls.deciding_on(card.lineup)
  live has_proposal = not card.lineup.proposed.is_empty()
  live has_crew = not card.lineup.confirmed.is_empty()
  live unheard = card.slots.flat_map(unheard_ahead)

  <div class="action-bar" class.settled={@has_crew and not @has_proposal}>
    <p>
      if not @has_proposal {
        if @has_crew { "The crew is confirmed." } else { "Waiting for names." }
      } else if @unheard.is_empty() {
        "Everyone further up these lines has answered, or has another job."
      } else {
        "Further up the line, and yet to answer: {locale.list(@unheard)}."
      }
      for held in card.held_back {
        <span class="held-back">
          "{held.name} would be first to {held.place.name}, but for "
          <a href="/jobs/{held.later_id}">"their place on {locale.date(held.later_day)}"</a>
          "."
        </span>
      }
    </p>
    if @has_proposal {
      <button class="primary" on.click={await Server.crews.confirm(@decision.seen)}>
        "Confirm crew"
      </button>
    }
  </div>
}

// Those who would take a proposed place if they put their names down, so that a senior can ask
// them before confirming.
fn unheard_ahead(slot: Slot) -> List<Text> {
  seat = slot.seat else return []
  if seat.status is not :proposed { return [] }
  position = slot.line.find_where(it => it.waiting.trainee_id == seat.trainee_id) else return []
  slot.line[..position]
    .filter(it => it.answer is :not_given and it.bar is none)
    .map(it => it.waiting.name)
}

pub view ReleaseButton(posting: Posting, place: Place, seat: Seat) {
  live decision = calls.deciding_on(posting)

  fn ask() -> Bool {
    await dialog.confirm(
      "Release {seat.name} from the place to {place.name}?",
      detail: "Do this if they can't come. They keep their place in line, and everyone can see who released them.",
      accept: "Release",
    )
  }

  <button
    class="ghost small end"
    aria-label="Release {seat.name}"
    on.click={
      trainee_id = copy seat.trainee_id
      if await ask() { await Server.crews.release(@decision.seen, trainee_id) }
    }
  >
    "Release"
  </button>
}
