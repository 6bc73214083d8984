// The posted weeks, as doctors and managers see them.
import server/backend { Now, User }
import ../share/weeks { Kind, Week }
import ./access
import ./account
import ./island_time { week_at }
import ./rota
import ./state { Posting, State }

// Where the person who is looking stands with a week. Only a doctor finds a popular week `locked`
// or `unlocked`. One that's `missed` began with no doctor.
pub type Standing = open | locked | unlocked | missed | mine | taken

pub data ListedWeek { key week: Week, kind: Kind, note: Text, standing: Standing, doctor: Text? }

// `spare` has the hard weeks with which this doctor could reserve a popular one.
pub data Board { is_manager: Bool, spare: List<Week>, weeks: List<ListedWeek> }

// This week and those that follow it, in order.
export query upcoming(user: User, db: State, now: Now) -> Board {
  (this_week, spare) = (week_at(now), rota.spare_weeks(db, user.id))
  weeks = db.postings.all().from(this_week).map(row => {
    listed(db, user, row.key(), row.value(), this_week, has_spare: not spare.is_empty())
  })

  Board { is_manager: access.is_manager(user), spare, weeks }
}

fn listed(
  db: State,
  user: User,
  week: Week,
  posting: Posting,
  this_week: Week,
  has_spare: Bool,
) -> ListedWeek {
  holder = db.bookings.get(week)?.doctor_id
  standing: Standing = match holder {
    some(id) => if id == user.id { :mine } else { :taken }
    none if week <= this_week => :missed
    none if posting.kind is not :popular or access.is_manager(user) => :open
    none => if has_spare { :unlocked } else { :locked }
  }

  doctor = holder.map(id => account.name_of(db, id))
  ListedWeek { week, kind: posting.kind, note: posting.note, standing, doctor }
}
