// One trainee's turns at every kind of job.
import avatar { Avatar }
import icons { Icon }
import locale
import ../../src/corrections { StepId }
import ../../src/logbooks { Done, KindRecord, Logbook, Step, Wait }
import ./correction_forms { EnterTurnButton, StartButton, StrikeTurnButton }
import ./history_list { HistoryList }
import ./layout { Shell }
import ./place_parts { PlaceLabel, wait_text }

view MyLogbookScreen() at "/logbook" in Shell {
  live book = await Server.logbooks.mine()

  <LogbookView book={@book}/>
}

view LogbookScreen(id: Text) at "/trainees/{id}" in Shell {
  live book = await Server.logbooks.one(id)

  <LogbookView book={@book}/>
}

view LogbookView(book: Logbook) {
  live all_steps = book.kinds.flat_map(record => record.steps)
  live done = @all_steps.filter(step => step.state is :done(_))
  live first_in_line = @all_steps.count(
    step => step.state is :next(wait) and wait.position == 1 and not wait.has_place
  )

  <title>"{book.name} · Next Turn"</title>
  <header>
    <div class="job-heading">
      <Avatar name={book.name}/>
      <hgroup>
        <h1>{book.name}</h1>
        <p>
          "Started training on {locale.date(book.started)}."
          if not book.is_active { " No longer in training." }
        </p>
      </hgroup>
    </div>
    if book.may_correct {
      <StartButton trainee_id={book.trainee_id} started={book.started}/>
    }
  </header>
  <dl class="stats">
    <div><dt>"Turns completed"</dt><dd>"{@done.size} of {@all_steps.size}"</dd></div>
    <div>
      <dt>"Kinds led"</dt>
      <dd>"{@done.count(step => step.place is :lead)} of {book.kinds.size}"</dd>
    </div>
    <div><dt>"First in line for"</dt><dd>"{@first_in_line}"</dd></div>
  </dl>
  if book.kinds.is_empty() { <p class="empty">"There are no kinds of job yet."</p> }
  for record in book.kinds {
    <KindView record={record} trainee_id={book.trainee_id} may_correct={book.may_correct}/>
  }
  if not book.history.is_empty() {
    <section><h2>"Changes by seniors"</h2><HistoryList entries={book.history}/></section>
  }
}

view KindView(record: KindRecord, trainee_id: Text, may_correct: Bool) {
  live last_done = record.steps.last_where(step => step.state is :done(_))?.place
  live has_place = record.steps.any(step => step.state is :next(wait) and wait.has_place)

  <article class="stack">
    <h2>{record.kind}</h2>
    <div class="places">
      for step in record.steps {
        step_id = StepId { trainee_id, kind_id: record.kind_id, place: step.place }
        <StepView step={step}>
          if may_correct and not @has_place {
            if step.state is :next(_) {
              <EnterTurnButton step={step_id} kind={record.kind}/>
            } else if step.state is :done(turn) and @last_done == step.place {
              <StrikeTurnButton step={step_id} kind={record.kind} day={turn.day}/>
            }
          }
        </StepView>
      }
    </div>
    for remark in record.remarks {
      <blockquote class="remark">
        <p class="notes">{remark.text}</p>
        <small class="muted">
          "{remark.senior}, {locale.date(remark.day)}. Other trainees can't see this."
        </small>
      </blockquote>
    }
  </article>
}

view StepView(step: Step, children: view()) {
  <div
    class="step place-{step.place.name}"
    class.done={step.state is :done(_)}
    class.later={step.state is :later}
  >
    <div>
      <PlaceLabel place={step.place}/>
      match step.state {
        :done(turn) => <DoneText turn={turn}/>
        :next(wait) => <p>{wait_sentence(wait)}</p>
        :later => <p>"Not yet"</p>
      }
    </div>
    children()
    if step.state is :done(_) { <Icon name={icons.circle_check} class="tick"/> }
  </div>
}

view DoneText(turn: Done) {
  if turn.job_id is some(job_id) {
    <p><a href="/jobs/{job_id}">{locale.date(turn.day)}</a>", recorded by {turn.senior}"</p>
  } else {
    <p>"{locale.date(turn.day)}, entered by {turn.senior}"</p>
  }
}

fn wait_sentence(wait: Wait) -> Text {
  if wait.has_place { return "Has a place on a crew" }
  position = wait.position else return "Not in line"
  "No. {position} in line, waiting {wait_text(wait.days)}"
}
