// The date on the island, which decides whether a week has begun or a day has passed.
import time { Date }
import tzdata
import zone { Zone }
import ../share/weeks { Week, long_date, week_of }

fn scotland() -> Zone {
  tzdata.load("Europe/London") else panic("the zone is built in")
}

pub fn day_at(now: Moment) -> Date { scotland().to_local(now).date }

pub fn week_at(now: Moment) -> Week {
  week_of(day_at(now)) else panic("the clock is set to this era")
}

// As in "Monday 5 July 2027 at 09:20:05 in Scotland (BST)". Two changes can be seconds apart, and
// an hour is repeated when the clocks go back.
pub fn date_and_time_at(moment: Moment) -> Text {
  "{long_date(day_at(moment))} at {scotland().format("%H:%M:%S in Scotland (%Z)", moment)}"
}
