import time
import ../share/weeks { Week, week }

fn week_when(moment: Str) -> Week { week_at(time.parse(moment) else never) }

test "a week begins at midnight in Scotland, in summer and in winter" {
  expect week_when("2027-07-04T22:59:59Z") == week("2027-06-28")
  expect week_when("2027-07-04T23:00:00Z") == week("2027-07-05")
  expect week_when("2027-12-05T23:59:59Z") == week("2027-11-29")
  expect week_when("2027-12-06T00:00:00Z") == week("2027-12-06")
}

test "a time is given as it is in Scotland, and tells apart the hour that's repeated" {
  (moment, written) = each(
    ("2027-03-01T09:05:07Z", "Monday 1 March 2027 at 09:05:07 in Scotland (GMT)"),
    ("2027-07-04T23:30:00Z", "Monday 5 July 2027 at 00:30:00 in Scotland (BST)"),
    ("2027-10-31T00:30:00Z", "Sunday 31 October 2027 at 01:30:00 in Scotland (BST)"),
    ("2027-10-31T01:30:00Z", "Sunday 31 October 2027 at 01:30:00 in Scotland (GMT)"),
  )

  expect date_and_time_at(time.parse(moment) else never) == written
}

// Summer time runs from the last Sunday of March to the last of October. This doesn't use tzdata.
fn is_summer_time(monday: time.Date) -> Bool {
  match monday.month {
    3 => monday.day >= 26
    4..=9 => true
    10 => monday.day < 26
    else => false
  }
}

// Every claim about a week that has begun takes `week_at` on trust.
test "every week until 2100 begins at that moment, and lasts until the next" {
  for this_week in week("2027-01-04")..week("2100-01-04") {
    monday = Week(this_week).monday()
    begins = monday.start_of_day() - if is_summer_time(monday) { 1h } else { 0h }
    expect week_at(begins - 1ms) == this_week - 1
    for day in 0..7 { expect week_at(begins + 24h * day) == this_week }
  }
}

// Every claim about a stand-in's first day takes `day_at` on trust.
test "every day until 2100 begins at midnight in Scotland" {
  for this_week in week("2027-01-04")..week("2100-01-04") {
    // The clocks change after midnight on a Sunday, so all of a week's midnights are like Monday's.
    (monday, sunday) = (Week(this_week).monday(), Week(this_week).sunday())
    for day in monday.through(sunday) {
      begins = day.start_of_day() - if is_summer_time(monday) { 1h } else { 0h }
      expect day_at(begins) == day and day_at(begins - 1ms) == day.plus_days(-1)
    }
  }
}
