// One trainee's turns at every kind of job.
import avatar { Avatar }
import icons { Icon }
import locale
import ../../src/corrections { StepId }
import ../../src/logbooks { KindRecord, Logbook, LoggedTurn, Step, Wait }
import ../../src/remarks { LoggedRemark }
import ./correction_forms { EnterTurnButton, StartButton, StrikeTurnButton, VerdictButton }
import ./history_list { HistoryList }
import ./layout { Shell }
import ./place_parts { PlaceLabel, RepeatBadge, wait_text }

view MyLogbookScreen() at "/logbook" in Shell {
  live book = await Server.logbooks.mine()

  <LogbookView book={@book}/>
}

view LogbookScreen(id: Text) at "/trainees/{id}" in Shell {
  live book = await Server.logbooks.one(id)

  <LogbookView book={@book}/>
}

view LogbookView(book: Logbook) {
  live all_steps = book.kinds.flat_map(record => record.steps)
  live passed = @all_steps.filter(step => step.state is :passed)
  live first_in_line = @all_steps.count(
    step => step.state is :next(wait) and wait.position == 1 and not wait.has_place
  )

  <title>"{book.name} · Next Turn"</title>
  <header>
    <div class="job-heading">
      <Avatar name={book.name}/>
      <hgroup>
        <h1>{book.name}</h1>
        <p>
          "Started training on {locale.date(book.started)}."
          if not book.is_active { " No longer in training." }
        </p>
      </hgroup>
    </div>
    if book.may_correct {
      <StartButton trainee_id={book.trainee_id} started={book.started}/>
    }
  </header>
  <dl class="stats">
    <div><dt>"Steps passed"</dt><dd>"{@passed.size} of {@all_steps.size}"</dd></div>
    <div>
      <dt>"Kinds finished"</dt>
      <dd>"{@passed.count(step => step.place is :lead)} of {book.kinds.size}"</dd>
    </div>
    <div><dt>"First in line for"</dt><dd>"{@first_in_line}"</dd></div>
  </dl>
  if book.kinds.is_empty() { <p class="empty">"There are no kinds of job yet."</p> }
  for record in book.kinds {
    <KindView record={record} trainee_id={book.trainee_id} may_correct={book.may_correct}/>
  }
  for remark in book.remarks_at_removed_kinds {
    <article class="stack">
      <h2>"{remark.kind} (removed)"</h2>
      <RemarkView remark={remark}/>
    </article>
  }
  if not book.history.is_empty() {
    <section><h2>"Changes by seniors"</h2><HistoryList entries={book.history}/></section>
  }
}

view KindView(record: KindRecord, trainee_id: Text, may_correct: Bool) {
  live has_place = record.steps.any(step => step.state is :next(wait) and wait.has_place)

  <article class="stack">
    <h2>{record.kind}</h2>
    <div class="places">
      for step in record.steps {
        step_id = StepId { trainee_id, kind_id: record.kind_id, place: step.place }
        <StepView step={step} turns={record.turns.filter(turn => turn.place == step.place)}>
          if may_correct and not @has_place {
            if step.state is :next(_) { <EnterTurnButton step={step_id} record={record}/> }
            if record.turns.last() is some(last) and last.place == step.place {
              <VerdictButton step={step_id} record={record} last={last}/>
              <StrikeTurnButton step={step_id} record={record} day={last.day}/>
            }
          }
        </StepView>
      }
    </div>
    for remark in record.remarks { <RemarkView remark={remark}/> }
  </article>
}

view RemarkView(remark: LoggedRemark) {
  <blockquote class="remark">
    <p class="notes">{remark.text}</p>
    <small class="muted">
      "{remark.senior}, about {remark.place.doing} on {locale.date(remark.day)}. Other trainees can't see this."
    </small>
  </blockquote>
}

view StepView(step: Step, turns: List<LoggedTurn>, children: view()) {
  <div
    class="step place-{step.place.name}"
    class.done={step.state is :passed}
    class.later={step.state is :later}
  >
    <div class="row">
      <PlaceLabel place={step.place}/>
      if step.state is :passed { <Icon name={icons.circle_check} class="tick end"/> }
    </div>
    for index, turn in turns key index { <TurnView turn={turn}/> }
    if step.state is :next(wait) {
      <p>{wait_sentence(wait)}<RepeatBadge turn_number={wait.turn_number}/></p>
    }
    if step.state is :later { <p>"Not yet"</p> }
    <div class="row tools">children()</div>
  </div>
}

view TurnView(turn: LoggedTurn) {
  <div class="turn">
    if turn.job_id is some(job_id) {
      <p><a href="/jobs/{job_id}">{locale.date(turn.day)}</a>", recorded by {turn.senior}"</p>
    } else {
      <p>"{locale.date(turn.day)}, entered by {turn.senior}"</p>
    }
    <small class="muted">
      {turn.verdict.title}
      if turn.judge is some(judge) { " (verdict by {judge})" }
    </small>
  </div>
}

fn wait_sentence(wait: Wait) -> Text {
  if wait.has_place { return "Has a place on a crew" }
  position = wait.position else return "Not in line"
  "No. {position} in line, waiting {wait_text(wait.days)}"
}
