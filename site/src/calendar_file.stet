// A doctor's weeks as an iCalendar file (RFC 5545), for their own diary.
import time
import time { Date }
import ../../src/stays { Stay }

pub fn calendar_file(stays: [Stay], now: Moment) -> Text {
  var lines: List<Text> = [
    "BEGIN:VCALENDAR",
    "VERSION:2.0",
    "PRODID:-//Summer Weeks Winter Weeks//EN",
  ]
  for stay in stays { lines.append(event(stay, now)) }
  lines.push("END:VCALENDAR")
  lines.join("\r\n") + "\r\n"
}

// The id depends only on the week, so importing a second file doesn't list a week twice.
fn event(stay: Stay, now: Moment) -> List<Text> {
  week = stay.week
  first_day = stay.first_day else week.monday()
  clock = time.time_of_day(now)
  [
    "BEGIN:VEVENT",
    "UID:{digits(week.monday())}@summer-weeks-winter-weeks",
    "DTSTAMP:{digits(time.date(now))}T{clock.hour.zero_pad(2)}{clock.minute.zero_pad(2)}00Z",
    "DTSTART;VALUE=DATE:{digits(first_day)}",
    "DURATION:P{first_day.through(week.sunday()).size}D",
    "SUMMARY:Visiting doctor on the island",
    "END:VEVENT",
  ]
}

fn digits(day: Date) -> Text { "{day}".replace("-", "") }
