// Days as the field office counts them, in the server's time zone.
import time { Date }
import server/backend { ServerZone }

pub fn today(zone: ServerZone, now: Moment) -> Date { zone.to_local(now).date }
