// A job's three places, side by side.
import avatar { Avatar }
import /share/places { Place }
import ../../src/model/line { Bar }
import ../../src/slots { Answer, Seat, SeatStatus, Slot }
import ./place_parts { PlaceLabel, RepeatBadge, wait_text }

// For a card in the list of jobs.
pub view BriefSlots(slots: List<Slot>) {
  <div class="places">
    for slot in slots {
      <div class="slot brief place-{slot.place.name}">
        <PlaceLabel place={slot.place}/>
        <SeatView seat={slot.seat}/>
      </div>
    }
  </div>
}

// With the line for each, which shows why a place goes where it does.
pub view FullSlots(slots: List<Slot>, has_lines: Bool, buttons: view(Place, Seat)) {
  <div class="places">
    for slot in slots {
      <div class="slot full place-{slot.place.name}">
        <h2><PlaceLabel place={slot.place}/></h2>
        <SeatView seat={slot.seat}>
          if slot.seat is some(seat) { buttons(slot.place, seat) }
        </SeatView>
        if has_lines { <LineView slot={slot}/> }
      </div>
    }
  </div>
}

view SeatView(seat: Seat?, children: view()) {
  if seat is some(taken) {
    <div class="seat {status_class(taken.status)}">
      <Avatar name={taken.name}/>
      <div>
        <strong>{taken.name}</strong>
        <small>{status_text(taken.status)}</small>
        if taken.has_clash {
          <span class="badge warning">"On another crew that day"</span>
        }
      </div>
      children()
    </div>
  } else {
    <div class="seat vacant">"Nobody"</div>
  }
}

table status_class(status: SeatStatus) -> Literal {
  :proposed          => "proposed"
  :confirmed         => "confirmed"
  :recorded(outcome) => outcome.name
}

table status_text(status: SeatStatus) -> Str {
  :proposed          => "Proposed"
  :confirmed         => "Confirmed"
  :recorded(outcome) => outcome.title
}

view LineView(slot: Slot) {
  if slot.line.is_empty() {
    <p class="muted">"No trainee's next step is to {slot.place.name}."</p>
  } else {
    <ol class="line" aria-label="The line to {slot.place.name}">
      for entry in slot.line key entry.waiting.trainee_id {
        <li class.passed={entry.answer is not :can_come or entry.bar is not none}>
          <div>
            <span>{entry.waiting.name}</span>
            <RepeatBadge turn_number={entry.waiting.turn_number}/>
            <small>{answer_text(entry.bar, entry.answer)}</small>
          </div>
          <span class="number">{wait_text(entry.waiting.days_waited)}</span>
        </li>
      }
    </ol>
  }
}

// Someone who has left training is in no line, so any other bar is another place.
table answer_text(bar: Bar?, answer: Answer) -> Str {
  some(:later_turn) | :can_come    => "Name is down, but has a turn on a later job"
  some(:later_turn) | _            => "Has a turn on a later job"
  some(_)           | _            => "Has a place on another job"
  none              | :can_come    => "Can come"
  none              | :cannot_come => "Can't come"
  none              | :not_given   => "Hasn't answered"
}
