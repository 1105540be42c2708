// Days as the field office counts them, in the server's time zone.
import time { Date }
import zone
import server/backend { ServerZone }

pub fn today(local: ServerZone, now: Moment) -> Date { local.to_local(now).date }

// As in "Mar 4, 2027".
pub fn written(day: Date) -> Text { zone.format("%b %-d, %Y", day.start_of_day()) }
