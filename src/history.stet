// What has happened to the weeks, so that a manager can see who gave back what, and when.
import fields
import time { Date }
import server/backend { Staff, Tx, User }
import ../share/weeks { Week, long_date }
import ./access
import ./state { database, Deed, Entry, State }

pub data Happening { key id: Text, at: Moment, doctor: Text, what: Text, weeks: Text }

pub Happening is fields.Fields

// Several years' worth, for one post.
const most_shown = 1_000

// Newest first.
export query recent(staff: Staff) -> List<Happening> {
  (db, accounts) = (database.state(), database.members())
  db.history.all().reversed().limit(most_shown).map(row => {
    entry = row.value()
    Happening {
      id: row.key(),
      at: entry.at,
      doctor: access.name_and_address(db, accounts, User.of_staff(staff), entry.doctor_id),
      what: label(entry.deed),
      weeks: weeks_in(entry),
    }
  })
}

pub fn record(
  edit db: State,
  edit tx: Tx,
  doctor_id: Str,
  deed: Deed,
  weeks: List<Week>,
  first_day: Date? = none,
) {
  db.history.insert(tx.new_id(), Entry { at: tx.now, doctor_id, deed, weeks, first_day })
}

table label(deed: Deed) -> Str {
  :reserved       => "Reserved"
  :paired         => "Paired"
  :gave_back      => "Gave back"
  :released       => "Released by a manager"
  :missed         => "Marked as missed"
  :booked         => "Booked by a manager"
  :answered       => "Answered a call"
  :changed_day(_) => "First day changed"
}

fn weeks_in(entry: Entry) -> Text {
  if entry.deed is :missed and entry.weeks is [hard, popular] {
    return "{hard.dates()}, which released {popular.dates()}"
  }

  first_day = entry.first_day else return listed(entry.weeks)
  start: Text = "{listed(entry.weeks)}, from {long_date(first_day)}"
  if entry.deed is :changed_day(former) { "{start} instead of {long_date(former)}" } else { start }
}

pub fn listed(weeks: [Week]) -> Text {
  dates = weeks.map(week => week.dates())
  dates.join(if dates.size == 2 { " and " } else { ", " })
}
