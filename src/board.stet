// The posted weeks, as doctors and managers see them.
import server/backend { Now, User }
import ../share/weeks { Kind, Week }
import ./island_time { week_at }
import ./state { State }

pub data ListedWeek { key week: Week, kind: Kind, note: Text }

// This week and those that follow it, in order.
export query upcoming(_user: User, db: State, now: Now) -> List<ListedWeek> {
  db.postings.all().from(week_at(now)).map(row => {
    ListedWeek { week: row.key(), kind: row.value().kind, note: row.value().note }
  })
}
