// A senior's buttons in a trainee's logbook.
import calls
import editing { Draft }
import icons { Icon }
import locale
import time { Date }
import widgets/dialog
import /share/verdicts { Verdict }
import ../../src/corrections { Reason, StepId }
import ../../src/logbooks { KindRecord, LoggedTurn }
import ./layout { Field }

pub view EnterTurnButton(step: StepId, record: KindRecord) {
  live decision = calls.deciding_on(record.turns)
  var is_open = false

  <button
    class="small"
    aria-label="Enter a turn {step.place.doing} {record.kind}"
    on.click={@is_open = true}
  >
    "Enter turn"
  </button>
  if @is_open {
    <dialog.Dialog aria-label="Enter a past turn" on.close={@is_open = false}>
      <h2>"Enter a past turn"</h2>
      <p class="muted">
        "{record.kind}: for a turn from a paper logbook, or from a job that was never posted here."
      </p>
      <form
        on.submit={
          await Server.corrections.enter_turn(step, @decision.seen, form)
          @is_open = false
        }
      >
        <Field label="The day that they {step.place.done}" name="day" type="date" required/>
        <RulingFields/>
        <footer>
          <button class="primary">"Enter the turn"</button>
          <button type="button" on.click={@is_open = false}>"Cancel"</button>
        </footer>
      </form>
    </dialog.Dialog>
  }
}

view RulingFields() {
  var chosen = Verdict.passed

  <fieldset>
    <legend>"Verdict"</legend>
    for verdict in Verdict.all {
      <label>
        <input
          type="radio"
          name="ruling"
          value={verdict.name}
          data-never-store=""
          checked={@chosen == verdict}
          on.change={@chosen = verdict}
        />
        {verdict.title}
      </label>
    }
  </fieldset>
  if @chosen is :needs_another { <ReasonField name="ruling.needs_another"/> }
}

view ReasonField(...textarea) {
  <div>
    <label>
      "Why they need another turn" <textarea rows="3" data-never-store="" ...></textarea>
    </label>
  </div>
  <p class="muted">
    "Everyone can see the verdict. Only this trainee and the seniors can see why."
  </p>
}

// `last` is the trainee's last turn at this kind of job.
pub view VerdictButton(step: StepId, record: KindRecord, last: LoggedTurn) {
  live decision = calls.deciding_on(record.turns)
  var is_open = false

  fn ask_to_pass() -> Bool {
    await dialog.confirm(
      "Pass them at {step.place.doing}?",
      detail: "They move on at once, and any wait still runs from {locale.date(last.day)}.",
      accept: "Pass them",
    )
  }

  fn ask_again(reason: Reason) {
    await Server.corrections.change_verdict(step, @decision.seen, :needs_another(reason))
    @is_open = false
  }

  if last.verdict is :passed {
    <button
      class="small"
      aria-label="Ask for another turn {step.place.doing} {record.kind}"
      on.click={@is_open = true}
    >
      "Ask for another turn"
    </button>
  } else {
    <button
      class="small"
      aria-label="Pass the turn {step.place.doing} {record.kind}"
      on.click={
        if await ask_to_pass() {
          await Server.corrections.change_verdict(step, @decision.seen, :passed)
        }
      }
    >
      "Pass"
    </button>
  }
  if @is_open {
    <dialog.Dialog aria-label="Ask for another turn" on.close={@is_open = false}>
      <h2>"Ask for another turn"</h2>
      <p class="muted">
        "{record.kind}: they go back in line to {step.place.name}, waiting from {locale.date(last.day)}."
      </p>
      <form on.submit={await ask_again(form)}>
        <ReasonField name="reason"/>
        <footer>
          <button class="primary">"Ask for it"</button>
          <button type="button" on.click={@is_open = false}>"Cancel"</button>
        </footer>
      </form>
    </dialog.Dialog>
  }
}

pub view StrikeTurnButton(step: StepId, record: KindRecord, day: Date) {
  live decision = calls.deciding_on(record.turns)

  fn ask() -> Bool {
    await dialog.confirm(
      "Strike the turn on {locale.date(day)}?",
      detail: "They go back in line to {step.place.name}, with the wait that they had before.",
      accept: "Strike it",
      is_destructive: true,
    )
  }

  <button
    class="small"
    aria-label="Strike the turn {step.place.doing} {record.kind}"
    on.click={if await ask() { await Server.corrections.strike_turn(step, @decision.seen) }}
  >
    "Strike"
  </button>
}

pub view StartButton(trainee_id: Text, started: Date) {
  var is_open = false

  <button class="ghost" on.click={@is_open = true}>
    <Icon name={icons.pencil}/>"Correct the start date"
  </button>
  if @is_open {
    <StartDialog trainee_id={trainee_id} started={started} on.close={@is_open = false}/>
  }
}

view StartDialog(trainee_id: Text, started: Date, on.close) {
  var draft = Draft.of(started)

  <dialog.Dialog aria-label="Start date" on.close={on.close()}>
    <h2>"Start date"</h2>
    <p class="muted">
      "Their wait to watch each kind of job runs from this day. Everyone can see the change."
    </p>
    <form
      edits={edit @draft}
      key={trainee_id}
      on.submit={
        await Server.corrections.set_start(trainee_id, form)
        on.close()
      }
    >
      <Field label="Started training on" type="date" value={edit @draft} required/>
      <footer>
        <button class="primary">"Save"</button>
        <button type="button" on.click={on.close()}>"Cancel"</button>
      </footer>
    </form>
  </dialog.Dialog>
}
