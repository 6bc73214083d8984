import time
import ../share/weeks { week }

fn week_when(moment: Str) -> Week { week_at(time.parse(moment) else never) }

test "a week begins at midnight in Scotland, in summer and in winter" {
  expect week_when("2027-07-04T22:59:59Z") == week("2027-06-28")
  expect week_when("2027-07-04T23:00:00Z") == week("2027-07-05")
  expect week_when("2027-12-05T23:59:59Z") == week("2027-11-29")
  expect week_when("2027-12-06T00:00:00Z") == week("2027-12-06")
}
