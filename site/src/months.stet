// Lays a run of weeks out by month.
import ../../share/weeks { Week }

pub data Month<T> { key title: Text, rows: List<T> }

// The rows have to be in order of their weeks.
pub fn by_month<T: Copy + Owned>(rows: [T], week_of: fn(T) -> Week) -> List<Month<T>> {
  var months = Map<Text, List<T>>()
  for row in rows { months.get_or_insert(week_of(row).month(), []).push(row) }
  months.map((title, in_month) => Month { title, rows: in_month })
}
