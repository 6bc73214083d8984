// How the saved data may change, by subject. `State.rules` runs all of these after every change,
// and nothing is saved if one is broken. Beside each rule is what else assures it:
// - `proved require RULE`: `stet prove` shows that no change ever breaks it.
// - `proved require if before.is_valid()`: the same, of data that keeps `State.invariants`. A
//   change to one week reaches its pair or its call, so these proofs start from weeks that are
//   sound. Only a test that breaks a rule on purpose `skips_proof`.
// - A rule that's marked "Not proved" is only checked as the server runs.
import server/saved_state { Tx }
import ../share/time_limits { is_short_notice, weeks_ahead, weeks_to_pay }
import ../share/weeks { Week, week_of }
import ./island_time { day_at }
import ./roles { Role }
import ./state { Entry, State, weeks_to_mark }

fn is_by_manager(tx: Tx) -> Bool { tx.role >= Role.manager.rank() }

// ## People

pub inline fn for_people(before: State, after: State, edit tx: Tx, this_week: Week) {
  sets_own_name = tx.keeps_rule(
    "only a manager can set someone else's name",
    is_by_manager(tx)
      or after.profiles.all_changes(before.profiles, (id, _, _) => id == tx.user_id),
  )
  proved require sets_own_name

  // `tx.role` is from when the request arrived, so this asks the accounts as they are now.
  weeks_go_to_doctors = tx.keeps_rule(
    "a manager isn't given a week",
    after.bookings.all_new_values(
      before.bookings,
      booking => booking.doctor_id,
      id => (tx.members.get(id)?.role else 0) < Role.manager.rank(),
    ),
  )
  proved require weeks_go_to_doctors

  // Not proved.
  tx.guard_rule(
    "a doctor with weeks to come isn't made a manager",
    tx.members.new_roles().all(new => {
      new.role < Role.manager.rank()
        or after.bookings.all_with_key(it => it.doctor, new.id).keys().all(week => week < this_week)
    }),
  )
}

// ## The practice

pub inline fn for_practice(before: State, after: State, edit tx: Tx) {
  manager_edits_details = tx.keeps_rule(
    "only a manager edits the practice's details",
    is_by_manager(tx) or (after.practice == before.practice and after.cottage == before.cottage),
  )
  proved require manager_edits_details
}

// ## The history

// How often a doctor may reserve, change a pair or answer a call in any seven days. It's enough to
// take every week that can be posted, and then change every pair.
const most_choices = 250

pub inline fn for_history(before: State, after: State, edit tx: Tx) {
  history_only_grows = tx.keeps_rule(
    "the history is never rewritten",
    after.history.all_old_rows(before.history, _ => false),
  )
  proved require history_only_grows

  // Not proved, since this is what refuses the request. Without it, one doctor's script could bury
  // the history, and flood the managers' mail. Giving back is never refused for this, and is
  // bounded by what has been reserved.
  tx.guard_rule(
    "a doctor makes only so many choices in seven days",
    after.history.all_changes(before.history, (_, _, now) => match now {
      some(entry) if is_choice(entry) =>
        recent_choices(after, entry.doctor_id, tx.now) <= most_choices
      else => true
    }),
    message: "You've reserved or paired too many weeks in the last seven days. You can still give weeks back.",
  )
}

fn is_choice(entry: Entry) -> Bool { entry.deed is :reserved | :paired | :answered }

fn recent_choices(db: State, doctor_id: Str, now: Moment) -> Int {
  var count = 0
  for row in db.history.all().reversed() {
    entry = row.value()
    if now - entry.at >= 24h * 7 { break }
    if entry.doctor_id == doctor_id and is_choice(entry) { count += 1 }
  }

  count
}

// ## Posting weeks

pub inline fn for_postings(before: State, after: State, edit tx: Tx, this_week: Week) {
  manager_posts = tx.keeps_rule(
    "only a manager posts, marks or withdraws a week",
    after.postings.all_changes(before.postings, (_, _, _) => is_by_manager(tx)),
  )
  proved require manager_posts

  posted_within_three_years = tx.keeps_rule(
    "a new week is from this one until three years on",
    after.postings.all_changes(before.postings, (week, was, _) => {
      was is not none or 0 <= Int(week) - Int(this_week) <= weeks_ahead
    }),
  )
  proved require posted_within_three_years

  held_week_keeps_mark = tx.keeps_rule(
    "a held week keeps its mark",
    after.postings.all_changes(before.postings, (week, was, now) => {
      was is none or was?.kind == now?.kind or not before.bookings.has(week)
    }),
  )
  proved require held_week_keeps_mark
}

// ## Who holds a week

pub inline fn for_holding(before: State, after: State, edit tx: Tx, this_week: Week) {
  week_keeps_doctor = tx.keeps_rule(
    "reserving a week never takes it from someone else",
    after.bookings.all_changes(before.bookings, (_, was, now) => {
      was is none or now is none or was?.doctor_id == now?.doctor_id
    }),
  )
  proved require week_keeps_doctor

  changes_own_weeks = after.bookings.all_changes(before.bookings, (_, was, now) => match was {
    none if is_by_manager(tx) => now?.first_day is not none
    none => now?.doctor_id == tx.user_id
    some(held) => held.doctor_id == tx.user_id or is_by_manager(tx)
  })

  tx.guard_rule("doctors reserve and change only their own weeks", changes_own_weeks)
  if not tx.skips_proof {
    proved require if before.is_valid() { changes_own_weeks }
  }

  begun_week_stays = tx.keeps_rule(
    "a week that has begun stays, unless a manager cuts it short or marks it as missed",
    after.bookings.all_changes(before.bookings, (week, was, now) => match (was, now) {
      (none, _) => week > this_week or now?.first_day is not none
      (_, none) if week < this_week => is_by_manager(tx)
        and before.postings.get(week)?.kind == some(:hard)
        and Int(this_week) - Int(week) <= weeks_to_mark
      (_, none) => week > this_week or is_by_manager(tx)
      else => true
    }),
  )
  proved require begun_week_stays
}

// ## Pairs

pub inline fn for_pairs(before: State, after: State, edit tx: Tx, this_week: Week) {
  // This isn't an invariant, since pairs that an earlier version saved further apart stand.
  hard_week_is_soon_enough = tx.keeps_rule(
    "no pair is made or changed to a hard week that's too late",
    after.bookings.all_changes(before.bookings, (week, was, now) => match now?.pairing {
      some(:earned_by(hard)) if was?.pairing != now?.pairing =>
        Int(hard) - Int(week) <= weeks_to_pay
      else => true
    }),
  )
  proved require hard_week_is_soon_enough

  begun_pair_is_settled = tx.keeps_rule(
    "a pair is settled once its hard week has begun",
    after.bookings.all_changes(before.bookings, (_, was, now) => {
      match (was?.pairing, now?.pairing) {
        (some(:earned_by(former)), some(:earned_by(hard))) => hard == former or former > this_week
        else => true
      }
    }),
  )
  proved require begun_pair_is_settled

  manager_excuses = after.bookings.all_changes(before.bookings, (week, _, now) => {
    now?.pairing is not some(:excused | :excused_from(_))
      or (is_by_manager(tx) and week <= this_week)
  })

  tx.guard_rule("only a manager excuses a week, once it has begun", manager_excuses)
  if not tx.skips_proof {
    proved require if before.is_valid() { manager_excuses }
  }

  // Otherwise the hard week could be kept or forgotten, and earn a second popular week.
  excuse_names_hard_week = after.bookings.all_changes(before.bookings, (_, was, now) => {
    match (was?.pairing, now?.pairing) {
      (some(:earned_by(hard)), some(:excused_from(named))) =>
        named == hard and not after.bookings.has(hard)
      (some(:excused_from(_)), some(_)) | (_, some(:excused | :excused_from(_))) =>
        was?.pairing == now?.pairing
      else => true
    }
  })

  tx.guard_rule(
    "a week is only excused as its hard week is released, and remembers it",
    excuse_names_hard_week,
  )
  if not tx.skips_proof {
    proved require if before.is_valid() { excuse_names_hard_week }
  }
}

// ## Stand-ins

pub inline fn for_stand_ins(before: State, after: State, edit tx: Tx, this_week: Week) {
  stand_in_is_booked_or_called = tx.keeps_rule(
    "a stand-in is booked or called for, at short notice",
    after.bookings.all_changes(before.bookings, (week, was, now) => {
      first_day = now?.first_day else return true
      is_called = before.cover_calls.has(week) and not before.has_held(tx.user_id, week)
      was is not none
        or (is_short_notice(week, this_week)
          and first_day >= day_at(tx.now)
          and (is_by_manager(tx) or is_called))
    }),
  )
  proved require stand_in_is_booked_or_called

  manager_changes_first_day = after.bookings.all_changes(before.bookings, (week, was, now) => {
    if was is none or now is none or was?.first_day == now?.first_day { return true }
    is_by_manager(tx)
      and was?.first_day is not none
      and now?.first_day is some(day)
      and week_of(day) == week
      and day >= day_at(tx.now)
  })

  tx.guard_rule(
    "only a manager changes a first day, to one that's left of its week",
    manager_changes_first_day,
  )
  if not tx.skips_proof {
    proved require if before.is_valid() { manager_changes_first_day }
  }
}

// ## Calls for cover

pub inline fn for_calls(before: State, after: State, edit tx: Tx, this_week: Week) {
  manager_calls = tx.keeps_rule(
    "only a manager makes or cancels a call, one at a time",
    after.cover_calls.all_changes(before.cover_calls, (week, was, now) => match (was, now) {
      (none, _) => is_by_manager(tx) and is_short_notice(week, this_week)
      (_, none) => is_by_manager(tx) or after.bookings.has(week)
      else => was == now
    }),
  )
  proved require manager_calls

  new_mark_ends_call = after.postings.all_changes(before.postings, (week, was, now) => {
    was?.kind == now?.kind or not after.cover_calls.has(week)
  })

  tx.guard_rule("a call ends when its week's mark changes", new_mark_ends_call)
  if not tx.skips_proof {
    proved require if before.is_valid() { new_mark_ends_call }
  }
}
