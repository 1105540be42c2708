// How the three places look, wherever they're shown.
import icons { Icon }
import /share/places { Place }

pub view PlaceIcon(place: Place) {
  match place {
    :watch => <Icon name={icons.eye}/>
    :help => <Icon name={icons.wrench}/>
    :lead => <Icon name={icons.flag}/>
  }
}

pub view PlaceLabel(place: Place) {
  <span class="place-label place-{place.name}"><PlaceIcon place={place}/>{place.title}</span>
}

pub fn wait_text(days: Int) -> Text {
  if days <= 0 { "since today" } else { days.with_noun("day", "days") }
}

// Marks a repeat of a step, as in "2nd turn".
pub view RepeatBadge(turn_number: Int) {
  if turn_number > 1 {
    " " <span class="badge">"{ordinal(turn_number)} turn"</span>
  }
}

fn ordinal(number: Int) -> Text {
  ending = match (number % 100, number % 10) {
    (11..=13, _) => "th"
    (_, 1) => "st"
    (_, 2) => "nd"
    (_, 3) => "rd"
    else => "th"
  }

  "{number}{ending}"
}

expect [2, 3, 4, 11, 12, 13, 21, 22, 103, 111].map(ordinal).join(" ")
  == "2nd 3rd 4th 11th 12th 13th 21st 22nd 103rd 111th"
