// The weeks and days that the scenes use.
import time
import time { Date }
import server/scenarios { wait }
import ../share/weeks { Kind, Week, week, week_of }

// Scenes begin just after 09:00 on Monday 1 March 2027, so March's weeks are for those in which
// time passes.
pub const march_popular = week("2027-03-08")
pub const march_hard = week("2027-03-15")
pub const july = week("2027-07-05")
pub const late_july = week("2027-07-26")
pub const october = week("2027-10-04")
pub const december = week("2027-12-06")
pub const january = week("2028-01-10")

const marks: List<(Week, Kind)> = [
  (march_popular, :popular), (march_hard, :hard), (july, :popular), (late_july, :popular),
  (october, :ordinary), (december, :hard), (january, :hard),
]

pub const season_weeks: List<Week> = marks.map(mark => mark.0)

// These aren't in the season, so a scene posts those that it needs.
pub const hard_52_after_july = week("2028-07-03")
pub const hard_53_after_july = week("2028-07-10")
pub const july_2028 = week("2028-07-17")
pub const december_2028 = week("2028-12-04")
pub const january_2030 = week("2030-01-07")

const later_marks: List<(Week, Kind)> = [
  (hard_52_after_july, :hard), (hard_53_after_july, :hard), (july_2028, :popular),
  (december_2028, :hard), (january_2030, :hard),
]

pub fn kind_of(wanted: Week) -> Kind {
  (marks + later_marks).first_where(mark => mark.0 == wanted)?.1 else :ordinary
}

// These name a day of March 2027, or the week that has it.
pub fn march(day: Int) -> Date { Date.of(2027, 3, day) else never }
pub fn march_week(day: Int) -> Week { week_of(march(day)) else never }
pub fn march_weeks(days: [Int]) -> List<Week> { days.map(march_week) }

// Waits until the same time of day on that date, which may be today.
pub fn skip_to(day: Date) {
  wait(24h * (day.day_number() - time.date(Clock.now()).day_number()))
}

pub fn wait_until(moment: Str) { wait((time.parse(moment) else never) - Clock.now()) }
