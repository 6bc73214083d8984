// The weeks of the calendar, and how they're written.
import time { Date }

// A Monday to a Sunday. Weeks are counted from the first Monday of 1970, so no two can overlap. The
// last is in the year 9827, so every day of every week has a date.
pub type Week = distinct Int where 0 <= it <= 410_000

const first_monday = 4  // 5 January 1970, as a day number

// Returns the week that has this day, or none if that's outside the calendar.
pub fn week_of(day: Date) -> Week? { Week.of((day.day_number() - first_monday).floor_div(7)) }

pub fn Week.monday(self) -> Date { Date.from_day_number(first_monday + Int(self) * 7) }
pub fn Week.sunday(self) -> Date { Date.from_day_number(first_monday + Int(self) * 7 + 6) }

// As in "5–11 Jul" or "28 Jun – 4 Jul".
pub fn Week.days(self) -> Text {
  (monday, sunday) = (@monday(), @sunday())
  if monday.month == sunday.month { return "{monday.day}–{day_and_month(sunday)}" }
  "{day_and_month(monday)} – {day_and_month(sunday)}"
}

// As in "5–11 Jul 2027". The year is that of the Sunday, which it follows.
pub fn Week.dates(self) -> Text { "{@days()} {@sunday().year}" }

// As in "July 2027". A week is listed under the month in which it begins.
pub fn Week.month(self) -> Text { "{month_name(@monday())} {@monday().year}" }

// As in "Monday 5 July 2027".
pub fn long_date(day: Date) -> Text { "{weekday_name(day)} {day.day} {month_name(day)} {day.year}" }

pub fn weekday_name(day: Date) -> Str { weekday_names[day.weekday() - 1] }

const weekday_names = ["Monday", "Tuesday", "Wednesday", "Thursday", "Friday", "Saturday", "Sunday"]

fn month_name(day: Date) -> Str { time.month_names[day.month - 1] }
fn day_and_month(day: Date) -> Text { "{day.day} {month_name(day).first_bytes(3)}" }

// How the manager has marked a week.
pub table Kind | label: Str {
  popular      | "Popular"
  ordinary     | "Ordinary"
  hard         | "Hard to fill"
}
