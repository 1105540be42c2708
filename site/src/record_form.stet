// The form in which a senior says who completed their part.
import calls
import editing { Draft }
import widgets/dialog
import widgets/toasts
import /share/verdicts { Outcome }
import ../../src/board { JobCard }
import ../../src/recording { Part, Report }
import ../../src/slots { Slot }
import ./place_parts { PlaceLabel }

// For a job whose day has come.
pub view RecordBar(card: JobCard) {
  var is_recording = false

  <div class="action-bar">
    if card.lineup.confirmed.is_empty() {
      <p>"No crew was confirmed. Move this job to another day, or call it off."</p>
    } else {
      <p>
        "When the job is over, record who completed their part. Their next wait starts from its day."
      </p>
      <button class="primary" on.click={@is_recording = true}>"Record the turns"</button>
    }
  </div>
  if @is_recording {
    <RecordDialog card={card} on.close={@is_recording = false}/>
  }
}

view RecordDialog(card: JobCard, on.close) {
  live decision = calls.deciding_on(card.lineup)
  var draft = Draft<Report>.blank()

  <dialog.Dialog aria-label="Record {card.kind}" on.close={on.close()}>
    <h2>"Record {card.kind}"</h2>
    <form
      edits={edit @draft}
      key={card.posting.id}
      on.submit={
        await Server.recording.record(@decision.seen, form)
        toasts.show("{card.kind} is recorded.", kind: :success)
      }
    >
      for slot in card.slots {
        match slot.place {
          :watch => <PartFields slot={slot} part={edit @draft.watch}/>
          :help => <PartFields slot={slot} part={edit @draft.help}/>
          :lead => <PartFields slot={slot} part={edit @draft.lead}/>
        }
      }
      <p class="muted">
        "Whoever didn't complete keeps their place in line. Whoever needs another turn waits again for the same step. A remark is seen only by that trainee and the seniors."
      </p>
      <footer>
        <button class="primary">"Record"</button>
        <button type="button" on.click={on.close()}>"Cancel"</button>
      </footer>
    </form>
  </dialog.Dialog>
}

view PartFields(slot: Slot, edit part: Draft<Part>) {
  live trainee_id = slot.seat?.trainee_id

  // An outcome and a remark are about a person, so they don't stay with a place that changes hands.
  task start_afresh {
    restart on @trainee_id

    @part.set(Part {})
  }

  if slot.seat is some(seat) and seat.status is :confirmed {
    <fieldset>
      <legend><span class="row"><PlaceLabel place={slot.place}/>{seat.name}</span></legend>
      <div class="row" style.gap="0.5rem 1.5rem">
        for outcome in Outcome.all {
          <label>
            <input
              type="radio"
              aria-label="{outcome.title}: {seat.name}"
              value={outcome}
              checked={edit @part.outcome}
            />
            {outcome.title}
          </label>
        }
      </div>
      <input
        aria-label="Remark for {seat.name}"
        placeholder={
          if @part.outcome.value() is some(:needs_another) {
            "Why they need another turn"
          } else {
            "Remark (optional)"
          }
        }
        data-never-store=""
        value={edit @part.remark}
      />
    </fieldset>
  }
}
