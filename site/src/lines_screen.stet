// Every kind of job, and who is in line for each of its places. Seniors keep the kinds here.
import icons { Icon }
import locale
import ../../src/account { Me }
import ../../src/kinds
import ../../src/lines { KindLines, Line }
import ./kind_forms { AddKindDialog, KindMenu }
import ./layout { Shell }
import ./place_parts { PlaceLabel, RepeatBadge, wait_text }

view LinesScreen() at "/lines" in Shell {
  live me = await Server.account.me()
  live all_lines = await Server.lines.all()
  var is_adding = false

  <title>"Lines · Next Turn"</title>
  <header>
    <hgroup>
      <h1>"Lines"</h1>
      <p>
        "A wait runs from your last turn at that kind of job, or else from when you started. Missing a chance doesn't change it."
      </p>
    </hgroup>
    if @me.is_senior {
      <button class="primary" on.click={@is_adding = true}>
        <Icon name={icons.plus}/>"Add a kind of job"
      </button>
    }
  </header>
  if @all_lines.is_empty() {
    <div class="empty">
      <p>"There are no kinds of job yet."</p>
      if @me.is_senior {
        <button on.click={await Server.kinds.add_usual()}>"Start with six common ones"</button>
      }
    </div>
  }
  for shown in @all_lines key shown.kind.id { <KindSection shown={shown} me={@me}/> }
  if @is_adding { <AddKindDialog on.close={@is_adding = false}/> }
}

view KindSection(shown: KindLines, me: Me) {
  live details = shown.kind.details

  <section>
    <header>
      <hgroup>
        <h2>{@details.name}</h2>
        if not @details.about.is_blank() { <p class="notes">{@details.about}</p> }
      </hgroup>
      if me.is_senior {
        <KindMenu kind={shown.kind} is_in_use={shown.is_in_use}/>
      }
    </header>
    <div class="places">
      for line in shown.lines { <LineView line={line} my_id={me.id}/> }
    </div>
    if not shown.finished.is_empty() {
      <p class="status success">"Led by {locale.list(shown.finished)}"</p>
    }
  </section>
}

view LineView(line: Line, my_id: Str) {
  <div class="queue place-{line.place.name}">
    <PlaceLabel place={line.place}/>
    if line.waiting.is_empty() { <p class="muted">"Nobody is waiting."</p> }
    <ol class="line">
      for waiting in line.waiting {
        <li class.mine={waiting.trainee_id == my_id}>
          <div>
            <span><a href="/trainees/{waiting.trainee_id}">{waiting.name}</a></span>
            <RepeatBadge turn_number={waiting.turn_number}/>
            if waiting.has_place { <small>"Has a place"</small> }
          </div>
          <span class="number">{wait_text(waiting.days_waited)}</span>
        </li>
      }
    </ol>
  </div>
}
