// The week that has this day, which is written as 2027-07-05.
pub fn week(day: Str) -> Week { week_of(Date.parse(day) else never) else never }

test "a week runs from Monday to Sunday" {
  expect week("2027-07-05") == week("2027-07-11")
  expect week("2027-07-04") + 1 == week("2027-07-05")
  expect "{week("2027-07-08").monday()} {week("2027-07-08").sunday()}" == "2027-07-05 2027-07-11"
}

test "every week is the week of its own days" (any_week: Week) {
  expect any_week.monday().weekday() == 1
  expect week_of(any_week.monday()) == any_week and week_of(any_week.sunday()) == any_week
}

test "a day outside the calendar has no week" {
  expect week_of(Date.parse(each("1970-01-04", "9999-12-31")) else never) is none
}

test "a week's dates are written as they are in Scotland" {
  expect week("2027-07-05").dates() == "5–11 Jul 2027"
  expect week("2027-06-28").dates() == "28 Jun – 4 Jul 2027"
  expect week("2027-12-27").dates() == "27 Dec – 2 Jan 2028"
  expect week("2027-12-27").month() == "December 2027"
}
