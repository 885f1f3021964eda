// Every day, such as a sitting's or a due date, is that of the server's time zone.
import time
import server/backend { ServerZone }

pub fn today(now: Moment, zone: ServerZone) -> time.Date { zone.to_local(now).date }
