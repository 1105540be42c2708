// How the three places look, wherever they're shown.
import icons { Icon }
import /share/places { Place }

pub view PlaceIcon(place: Place) {
  match place {
    :watch => <Icon name={icons.eye}/>
    :help => <Icon name={icons.wrench}/>
    :lead => <Icon name={icons.flag}/>
  }
}

pub view PlaceLabel(place: Place) {
  <span class="place-label place-{place.name}"><PlaceIcon place={place}/>{place.title}</span>
}

pub fn wait_text(days: Int) -> Text {
  if days <= 0 { "since today" } else { days.with_noun("day", "days") }
}
