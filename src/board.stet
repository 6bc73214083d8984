// The posted weeks, as doctors and managers see them.
import time { Date }
import server/backend { Now, User }
import server/store
import ../share/time_limits { is_soon_enough }
import ../share/unlocking { IdleWeek }
import ../share/weeks { Kind, Week }
import ./access
import ./island_time { week_at }
import ./releasing
import ./reserving { HardChoice, Offer, can_pair_with, can_reserve_alone, is_as_posted }
import ./rota
import ./state { Posting, State, WeekNote }

// Where the person who is looking stands with a week. Only a doctor finds a popular week `locked`
// or `unlocked`. One that's `unstaffed` began with no doctor.
pub type Standing = open | locked | unlocked | unstaffed | mine | taken

pub data ListedWeek {
  key week: Week,
  kind: Kind,
  note: WeekNote,
  standing: Standing,
  doctor: Text?,
  first_day: Date?,  // if a stand-in holds it
  has_call: Bool,    // for cover, which this person can answer or cancel
}

// `spare` has this doctor's hard weeks that support nothing yet, and `spent` those that do. `idle`
// has the rest, until they end. `missable` has the weeks that this manager could mark as missed.
pub data Board {
  is_manager: Bool,
  spare: List<Week>,
  spent: List<Week>,
  idle: List<IdleWeek>,
  missable: List<ListedWeek>,
  weeks: List<ListedWeek>,
}

// Whether a week is shown as reserving it would turn out. It's `unlocked` if a hard week that the
// doctor already holds would get it, and `locked` if they'd have to reserve one too.
pub spec fn is_shown_truly(db: State, user: User, shown: ListedWeek, this_week: Week) -> Bool {
  holder = db.bookings.row(shown.week)?.doctor_id
  is_free_popular = rota.is_reservable(db, shown.week, :popular, this_week)
  has_earned_it = any week: Week {
    can_pair_with(db, user.id, shown.week, HardChoice { week, is_new: false, note: "" }, this_week)
  }

  is_doctor = not access.is_manager(user)
  is_called =
    db.cover_calls.row(shown.week) is not none and Int(shown.week) - Int(this_week) is 0 | 1 | 2
  is_as_posted(db, Offer { week: shown.week, kind: shown.kind, note: shown.note })
    and (shown.doctor is none) == (holder is none)
    and shown.first_day == db.bookings.row(shown.week)?.first_day
    and shown.has_call == (is_called and not (is_doctor and db.has_held(user.id, shown.week)))
    and match shown.standing {
      :open => can_reserve_alone(db, shown.week, this_week) or (is_free_popular and not is_doctor)
      :unlocked => is_doctor and is_free_popular and has_earned_it
      :locked => is_doctor and is_free_popular and not has_earned_it
      :unstaffed => holder is none and shown.week <= this_week
      :mine => holder == user.id
      :taken => holder is not none and holder != user.id
    }
}

// This week and those that follow it, in order.
export query upcoming(user: User, db: State, now: Now) -> Board {
  claim succeeds and every shown in result.weeks { is_shown_truly(db, user, shown, week_at(now)) }
  claim succeeds and every week: Week {
    result.weeks.any(shown => shown.week == week)
      == (week >= week_at(now) and db.postings.row(week) is not none)
  }

  claim succeeds
    and every i in 1..result.weeks.size { result.weeks[i - 1].week < result.weeks[i].week }
  claim succeeds and every week: Week { result.spare.has(week) == rota.is_spare(db, user.id, week) }
  claim succeeds and every week: Week { result.spent.has(week) == rota.is_spent(db, user.id, week) }
  claim succeeds and every week: Week {
    result.idle.any(it => it.week == week)
      == (week >= week_at(now) and rota.is_idle(db, user.id, week))
  }

  claim succeeds and every idle in result.idle { rota.is_true_reason(db, user.id, idle) }
  claim succeeds
    and every shown in result.missable { is_shown_truly(db, user, shown, week_at(now)) }
  claim succeeds and every week: Week {
    result.missable.any(shown => shown.week == week)
      == (access.is_manager(user) and releasing.can_be_missed(db, week, week_at(now)))
  }

  (this_week, spare) = (week_at(now), rota.spare_weeks(db, user.id))
  weeks = weeks_from(db, user, this_week, spare)
  is_manager = access.is_manager(user)
  missable = if is_manager { missable_weeks(db, user, this_week) } else { [] }
  idle =
    rota.idle_weeks(db, user.id, from: this_week).map(week => rota.with_reason(db, user.id, week))
  Board { is_manager, spare, spent: rota.spent_weeks(db, user.id), idle, missable, weeks }
}

fn weeks_from(db: State, user: User, this_week: Week, spare: [Week]) -> List<ListedWeek> {
  proved require every week: Week { spare.has(week) == rota.is_spare(db, user.id, week) }
  claim every shown in result { is_shown_truly(db, user, shown, this_week) }
  claim every week: Week {
    result.any(shown => shown.week == week)
      == (week >= this_week and db.postings.row(week) is not none)
  }

  claim every i in 1..result.size { result[i - 1].week < result[i].week }

  posted_from(db.postings, this_week)
    .map(((week, posting)) => listed(db, user, week, posting, this_week, spare))
}

fn missable_weeks(db: State, user: User, this_week: Week) -> List<ListedWeek> {
  claim every shown in result { is_shown_truly(db, user, shown, this_week) }
  claim every week: Week {
    result.any(shown => shown.week == week) == releasing.can_be_missed(db, week, this_week)
  }

  db.postings.all()
    .to_list()
    .filter(((week, _)) => rota.is_missable(db, week, this_week))
    .map(((week, posting)) => listed(db, user, week, posting, this_week, spare: []))
}

// This isn't given the bookings, so privacy.stet's proof can tell that it doesn't depend on them.
fn posted_from(postings: store.Table<Week, Posting>, first: Week) -> List<(Week, Posting)> {
  postings.all().from(first).to_list()
}

pub fn listed(
  db: State,
  user: User,
  week: Week,
  posting: Posting,
  this_week: Week,
  spare: [Week],
) -> ListedWeek {
  holder = db.bookings.get(week)?.doctor_id
  standing: Standing = match holder {
    some(id) => if id == user.id { :mine } else { :taken }
    none if week <= this_week => :unstaffed
    none if posting.kind is not :popular or access.is_manager(user) => :open
    none => if spare.any(hard => is_soon_enough(hard, week)) { :unlocked } else { :locked }
  }

  doctor = holder.map(id => access.name_of(db, user, id))
  ListedWeek {
    week,
    kind: posting.kind,
    note: posting.note,
    standing,
    doctor,
    first_day: db.bookings.get(week)?.first_day,
    has_call: access.sees_call(db, user, week, this_week),
  }
}
