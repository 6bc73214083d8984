// The date on the island, which decides whether a week has begun or a day has passed.
import time { Date }
import tzdata
import ../share/weeks { Week, week_of }

pub fn day_at(now: Moment) -> Date {
  scotland = tzdata.load("Europe/London") else panic("the zone is built in")
  scotland.to_local(now).date
}

pub fn week_at(now: Moment) -> Week {
  week_of(day_at(now)) else panic("the clock is set to this era")
}
