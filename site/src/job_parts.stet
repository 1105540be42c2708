// The parts of a job that several screens show.
import icons { Icon }
import locale
import time { Date }
import ../../src/board { JobCard }

pub view DayTile(day: Date) {
  <div class="day-tile" role="img" aria-label={locale.date(day, :full)}>
    <span>{locale.date(day, :short_month)}</span>
    <strong>"{day.day}"</strong>
  </div>
}

pub view JobFacts(card: JobCard) {
  live details = card.posting.details

  <ul class="facts">
    <li>
      <Icon name={icons.clock}/>
      "{locale.date(@details.day, :short_weekday)}, {locale.date(@details.day)}, {locale.time(@details.time)}"
    </li>
    <li><Icon name={icons.map_pin}/>{@details.site}</li>
    <li><Icon name={icons.hard_hat}/>{card.senior}</li>
  </ul>
}

pub view StageBadge(card: JobCard) {
  match card.stage {
    :upcoming => <span class="badge" class.primary={card.days_away <= 1}>
      {how_soon(card.days_away)}
    </span>
    :overdue => <span class="badge warning">{how_soon(card.days_away)}</span>
    :recorded => <span class="badge success">"Recorded"</span>
    :called_off => <span class="badge danger">"Called off"</span>
  }
}

fn how_soon(days: Int) -> Text {
  match days {
    -1 => "Yesterday"
    0 => "Today"
    1 => "Tomorrow"
    else => if days < 0 { "{-days} days ago" } else { "In {days} days" }
  }
}
