// The date on the island, which decides whether a week has begun.
import tzdata
import ../share/weeks { Week, week_of }

pub fn week_at(now: Moment) -> Week {
  scotland = tzdata.load("Europe/London") else panic("the zone is built in")
  week_of(scotland.to_local(now).date) else panic("the clock is set to this era")
}
