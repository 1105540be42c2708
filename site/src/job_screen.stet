// One job, with all that can be done about it.
import calls
import icons { Icon }
import widgets/dialog
import ../../src/account
import ../../src/board { JobCard }
import ./answer_bar { AnswerBar }
import ./crew_bar { CrewBar, ReleaseButton }
import ./history_list { HistoryList }
import ./job_forms { ChangeJobDialog }
import ./job_parts { DayTile, JobFacts, StageBadge }
import ./layout { Shell }
import ./leaver_list { LeaverList }
import ./slots { FullSlots }
import ../../src/jobs

view JobScreen(id: Text) at "/jobs/{id}" in Shell {
  live me = await Server.account.me()
  live shown = await Server.board.one(id)
  live card = @shown.card
  live details = @card.posting.details
  live is_open = @card.stage is :upcoming | :overdue
  live may_change_crew = @me.is_senior and @card.stage is :upcoming

  <title>"{@card.kind} · Next Turn"</title>
  <header>
    <div class="job-heading">
      <DayTile day={@details.day}/>
      <div>
        <div class="row"><h1>{@card.kind}</h1><StageBadge card={@card}/></div>
        <JobFacts card={@card}/>
      </div>
    </div>
    if @me.is_senior and @is_open { <SeniorTools card={@card}/> }
  </header>
  if not @details.notes.is_blank() { <p class="notes">{@details.notes}</p> }
  if @card.mine is some(mine) { <AnswerBar card={@card} mine={mine}/> }
  if @me.is_senior { <CrewBar card={@card}/> }
  if @card.stage is not :called_off {
    <FullSlots slots={@card.slots} has_lines={@card.stage is :upcoming}>
      view buttons(place, seat) {
        if @may_change_crew and seat.status is :confirmed {
          <ReleaseButton posting={@card.posting} place={place} seat={seat}/>
        }
      }
    </FullSlots>
  }
  <LeaverList title="Volunteers who have left" leavers={@shown.leavers}/>
  for remark in @shown.remarks {
    <blockquote class="remark">
      <p class="notes">{remark.text}</p>
      <small class="muted">
        "{remark.senior}, on {remark.trainee}'s {remark.place.doing}. Other trainees can't see this."
      </small>
    </blockquote>
  }
  <div class="columns">
    <section class="wide"><h2>"History"</h2><HistoryList entries={@shown.history}/></section>
    if not @shown.about.is_blank() {
      <section><h2>"What there is to learn"</h2><p class="notes">{@shown.about}</p></section>
    }
  </div>
}

view SeniorTools(card: JobCard) {
  live decision = calls.deciding_on(card.posting)
  var is_changing = false

  fn ask_to_call_off() -> Bool {
    await dialog.confirm(
      "Call off {card.kind}?",
      detail: "Everyone keeps their place in line. To put it off to another day, change it instead.",
      accept: "Call it off",
      decline: "Keep it",
      is_destructive: true,
    )
  }

  <div class="row">
    <button class="ghost" on.click={@is_changing = true}>
      <Icon name={icons.pencil}/>"Change"
    </button>
    <button
      class="ghost"
      on.click={if await ask_to_call_off() { await Server.jobs.call_off(@decision.seen) }}
    >
      <Icon name={icons.ban}/>
      "Call off"
    </button>
  </div>
  if @is_changing {
    <ChangeJobDialog card={card} on.close={@is_changing = false}/>
  }
}
