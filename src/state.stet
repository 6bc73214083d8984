// What the server saves, and the rules that it follows. Rows are held in memory, and each change is
// synced to a log on disk before the reply is sent.
import time { Date }
import server/members
import server/private_rows { Private }
import server/saved_state
import server/store
import ../share/time_limits { is_short_notice, weeks_ahead, weeks_to_pay }
import ../share/unlocking { is_long_enough }
import ../share/weeks { Kind, Week, week_of }
import ./island_time { day_at, week_at }
import ./outbox { Outbox }
import ./roles { Role }

// A form shows the message that follows each `where`.
pub type UserName = Text
  where not it.is_blank() and it.char_count() <= 100, "Enter a name of up to 100 characters."

pub type WeekNote = Text where it.char_count() <= 200, "Keep the note to 200 characters."

pub type IslandName = Text where it.char_count() <= 40, "Keep the name to 40 characters."

pub type Phone = Text
  where it.size <= 20 and it.bytes.all(c => c is '0'..='9' | ' ' | '+'),
    "Enter a phone number, such as 01632 960123."

pub type CottageNotes = Text where it.char_count() <= 4_000, "Keep the notes to 4,000 characters."

pub data Profile { name: UserName }
pub data Practice { island: IslandName = "", phone: Phone = "" }

// The notes may say how to get in, so they're private.
pub data Cottage { notes: CottageNotes }

pub fn private_cottage(notes: CottageNotes) -> Private<Cottage> {
  Private("practice", Cottage { notes })
}

// A week that the manager has put on offer. The note is for doctors, and isn't public.
pub data Posting { kind: Kind, note: WeekNote = "" }

// What a held week is tied to. The two weeks of a pair each name the other, so a hard week has room
// for only one popular week.
pub type Pairing =
  | alone  // an ordinary week, a hard one that supports nothing, or a stand-in's popular one
  | supports(Week)  // a hard week, with the popular week that it earned
  | earned_by(Week)  // a popular week, with its hard week
  | excused  // as an earlier version saved `excused_from`, without the hard week
  | excused_from(Week)  // a popular week that had begun when a manager took away this hard week

// Only a stand-in has a `first_day`, even if it's the Monday.
pub data Booking { doctor_id: Text, pairing: Pairing = :alone, first_day: Date? = none }

pub fn Booking.partner(self) -> Week? {
  match @pairing {
    :supports(week) | :earned_by(week) => week
    :alone | :excused | :excused_from(_) => none
  }
}

// The hard week that paid for this popular one, whether or not its doctor still holds that.
pub fn Booking.paid_by(self) -> Week? {
  match @pairing {
    :earned_by(hard) | :excused_from(hard) => hard
    :alone | :supports(_) | :excused => none
  }
}

pub data BookingIndexes { doctor: store.Index<Text>, paid_by: store.Index<(Text, Week)> }

pub BookingIndexes is store.Indexes<Week, Booking> {
  fn add_keys(edit self, _week: Week, booking: Booking) {
    @doctor.add(booking.doctor_id)
    if booking.paid_by() is some(hard) { @paid_by.add((booking.doctor_id, hard)) }
  }
}

// A manager's call for cover. The id tells it from an earlier call for the same week.
pub data Call { id: Text }

pub type Deed =
  | reserved
  | paired
  | gave_back
  | released
  | missed
  | booked
  | answered
  | changed_day(former: Date)  // The entry's `first_day` is the new one.

// If the deed is `missed`, that's of the first week, and a second is the popular one that went too.
pub data Entry {
  at: Moment,
  doctor_id: Text,
  deed: Deed,
  weeks: List<Week>,
  first_day: Date? = none,
}

// A doctor has held each week that their entries name, whatever the deed.
pub data EntryIndexes { held: store.Index<(Text, Week)> }

pub EntryIndexes is store.Indexes<Text, Entry> {
  fn add_keys(edit self, _id: Text, entry: Entry) {
    for week in entry.weeks { @held.add((entry.doctor_id, week)) }
  }
}

// How often a doctor may reserve, change a pair or answer a call in any seven days. It's enough to
// take every week that can be posted, and then change every pair.
const most_choices = 250

// For how many weeks after a hard week ends a manager can mark it as missed.
pub const weeks_to_mark = 8

fn Entry.is_choice(self) -> Bool { @deed is :reserved | :paired | :answered }

pub type State {
  pub practice: Practice = Practice {},
  pub cottage: Private<Cottage> = private_cottage(""),
  pub profiles: store.Table<Text, Private<Profile>> = store.Table(),  // by account id
  pub postings: store.Table<Week, Posting> = store.Table(),
  // oldest first
  pub history: store.Table<Text, Entry, store.InMemory, EntryIndexes> = store.Table(),

  // The key is the week, so there's no room for a second doctor.
  pub bookings: store.Table<Week, Booking, store.InMemory, BookingIndexes> = store.Table(),

  // A call whose week has ended may still be here, so ask `has_open_call`.
  pub cover_calls: store.Table<Week, Call> = store.Table(),
  pub outbox: Outbox = Outbox(),
}

pub State is store.Tables

pub fn State.set_name(edit self, id: Str, name: UserName) {
  @profiles.put(id, Private(id, Profile { name }))
}

pub fn State.has_open_call(self, week: Week, this_week: Week) -> Bool {
  @cover_calls.has(week) and is_short_notice(week, this_week)
}

pub fn State.has_held(self, doctor_id: Str, week: Week) -> Bool {
  @history.count_by(it => it.held, (Text(doctor_id), week)) > 0
}

// The doctor's popular weeks that this hard week has paid for. There's never more than one.
pub fn State.paid_for(self, doctor_id: Str, hard: Week) -> List<Week> {
  claim every week: Week { result.has(week) == @has_paid(doctor_id, hard, week) }
  claim result.strictly_sorted((a, b) => a < b)

  @bookings.all_with_key(it => it.paid_by, (Text(doctor_id), hard)).keys()
}

pub spec fn State.has_paid(self, doctor_id: Str, hard: Week, popular: Week) -> Bool {
  @bookings.row(popular) is some(held)
    and held.doctor_id == doctor_id
    and (held.pairing == :earned_by(hard) or held.pairing == :excused_from(hard))
}

pub const database = saved_state.Database<State>.new()

// People sign in with an email address that they've shown is theirs. Their session is in a cookie.
pub const store_options: saved_state.Options = saved_state.Options {
  members: members.Options {
    token_transport: :cookie,
    names: :confirmed_emails,
    top_role: Role.manager.rank(),  // so that a manager who leaves can be removed by another
  },
}

pub State is saved_state.Stored {
  keeps_members = true
  keeps_jobs = true
  staff_role = Role.manager.rank()

  // This runs after every change, whichever mutation or job made it. If a rule is broken, nothing
  // is saved. Each `proved require` has `stet prove` show that no change ever does break it.
  fn rules(before: State, after: State, edit tx: saved_state.Tx) {
    State { practice, cottage, profiles, postings, history, bookings, cover_calls, outbox: _ } =
      after
    is_manager = tx.role >= Role.manager.rank()
    this_week = week_at(tx.now)

    only_own_name = profiles.all_changes(before.profiles, (id, _, _) => id == tx.user_id)
    kept_names =
      tx.keeps_rule("only a manager can set someone else's name", only_own_name or is_manager)
    proved require kept_names

    same_details = practice == before.practice and cottage == before.cottage
    kept_details =
      tx.keeps_rule("only a manager edits the practice's details", same_details or is_manager)
    proved require kept_details

    only_added = history.all_old_rows(before.history, _ => false)
    kept_history = tx.keeps_rule("the history is never rewritten", only_added)
    proved require kept_history

    // Otherwise one doctor's script could bury the history, and flood the managers' mail. Giving
    // back is never refused for this, and is bounded by what has been reserved.
    within_limit = history.all_changes(before.history, (_, _, now) => match now {
      some(entry) if entry.is_choice() =>
        after.recent_choices(entry.doctor_id, tx.now) <= most_choices
      else => true
    })

    tx.guard_rule(
      "a doctor makes only so many choices in seven days",
      within_limit,
      message: "You've reserved or paired too many weeks in the last seven days. You can still give weeks back.",
    )

    by_manager = postings.all_changes(before.postings, (_, _, _) => is_manager)
    kept_postings = tx.keeps_rule("only a manager posts, marks or withdraws a week", by_manager)
    proved require kept_postings

    in_range = postings.all_changes(before.postings, (week, was, _) => {
      was is not none or 0 <= Int(week) - Int(this_week) <= weeks_ahead
    })

    kept_range = tx.keeps_rule("a new week is from this one until three years on", in_range)
    proved require kept_range

    not_held = postings.all_changes(before.postings, (week, was, now) => {
      was is none or was?.kind == now?.kind or not before.bookings.has(week)
    })

    kept_marks = tx.keeps_rule("a held week keeps its mark", not_held)
    proved require kept_marks

    same_doctor = bookings.all_changes(before.bookings, (_, was, now) => {
      was is none or now is none or was?.doctor_id == now?.doctor_id
    })

    kept_doctors = tx.keeps_rule("reserving a week never takes it from someone else", same_doctor)
    proved require kept_doctors

    own_weeks = bookings.all_changes(before.bookings, (_, was, now) => match was {
      none if is_manager => now?.first_day is not none
      none => now?.doctor_id == tx.user_id
      some(held) => held.doctor_id == tx.user_id or is_manager
    })

    tx.guard_rule("doctors reserve and change only their own weeks", own_weeks)

    asked_for = bookings.all_changes(before.bookings, (week, was, now) => {
      first_day = now?.first_day else return true
      is_called = before.cover_calls.has(week) and not before.has_held(tx.user_id, week)
      was is not none
        or (is_short_notice(week, this_week)
          and first_day >= day_at(tx.now)
          and (is_manager or is_called))
    })

    kept_asked_for = tx.keeps_rule("a stand-in is booked or called for, at short notice", asked_for)
    proved require kept_asked_for

    fair_first_day = bookings.all_changes(before.bookings, (week, was, now) => {
      if was is none or now is none or was?.first_day == now?.first_day { return true }
      is_manager
        and was?.first_day is not none
        and now?.first_day is some(day)
        and week_of(day) == week
        and day >= day_at(tx.now)
    })

    tx.guard_rule(
      "only a manager changes a first day, to one that's left of its week",
      fair_first_day,
    )

    managers_calls = cover_calls.all_changes(
      before.cover_calls,
      (week, was, now) => match (was, now) {
        (none, _) => is_manager and is_short_notice(week, this_week)
        (_, none) => is_manager or bookings.has(week)
        else => was == now
      },
    )

    kept_calls =
      tx.keeps_rule("only a manager makes or cancels a call, one at a time", managers_calls)
    proved require kept_calls

    same_mark = postings.all_changes(before.postings, (week, was, now) => {
      was?.kind == now?.kind or not cover_calls.has(week)
    })

    tx.guard_rule("a call ends when its week's mark changes", same_mark)

    // `tx.role` is from when the request arrived, so this asks the accounts as they are now.
    for_doctors = bookings.all_new_values(
      before.bookings,
      booking => booking.doctor_id,
      id => (tx.members.get(id)?.role else 0) < Role.manager.rank(),
    )

    kept_for_doctors = tx.keeps_rule("a manager isn't given a week", for_doctors)
    proved require kept_for_doctors

    none_to_come = tx.members.new_roles().all(new => {
      new.role < Role.manager.rank()
        or bookings.all_with_key(it => it.doctor, new.id).keys().all(week => week < this_week)
    })

    tx.guard_rule("a doctor with weeks to come isn't made a manager", none_to_come)

    in_time = bookings.all_changes(before.bookings, (week, was, now) => match (was, now) {
      (none, _) => week > this_week or now?.first_day is not none
      (_, none) if week < this_week => is_manager
        and before.postings.get(week)?.kind == some(:hard)
        and Int(this_week) - Int(week) <= weeks_to_mark
      (_, none) => week > this_week or is_manager
      else => true
    })

    kept_time = tx.keeps_rule(
      "a week that has begun stays, unless a manager cuts it short or marks it as missed",
      in_time,
    )
    proved require kept_time

    fair_excuses = bookings.all_changes(before.bookings, (week, _, now) => {
      now?.pairing is not some(:excused | :excused_from(_)) or (is_manager and week <= this_week)
    })

    tx.guard_rule("only a manager excuses a week, once it has begun", fair_excuses)

    // Otherwise the hard week could be kept or forgotten, and earn a second popular week.
    hard_week_gone = bookings.all_changes(before.bookings, (_, was, now) => {
      match (was?.pairing, now?.pairing) {
        (some(:earned_by(hard)), some(:excused_from(named))) =>
          named == hard and not bookings.has(hard)
        (some(:excused_from(_)), some(_)) | (_, some(:excused | :excused_from(_))) =>
          was?.pairing == now?.pairing
        else => true
      }
    })

    tx.guard_rule(
      "a week is only excused as its hard week is released, and remembers it",
      hard_week_gone,
    )

    settled = bookings.all_changes(before.bookings, (_, was, now) => {
      match (was?.pairing, now?.pairing) {
        (some(:earned_by(former)), some(:earned_by(hard))) => hard == former or former > this_week
        else => true
      }
    })

    kept_settled = tx.keeps_rule("a pair is settled once its hard week has begun", settled)
    proved require kept_settled

    // This isn't an invariant, since pairs that an earlier version saved further apart stand.
    paid_in_time = bookings.all_changes(before.bookings, (week, was, now) => match now?.pairing {
      some(:earned_by(hard)) if was?.pairing != now?.pairing =>
        Int(hard) - Int(week) <= weeks_to_pay
      else => true
    })

    kept_paid =
      tx.keeps_rule("no pair is made or changed to a hard week that's too late", paid_in_time)
    proved require kept_paid

    // A change to one week reaches its pair, so these proofs start from pairs that are sound.
    if not tx.skips_proof {
      proved require if before.is_valid() { own_weeks }
      proved require if before.is_valid() { fair_excuses }
      proved require if before.is_valid() { hard_week_gone }
      proved require if before.is_valid() { same_mark }
      proved require if before.is_valid() { fair_first_day }
      proved require if before.is_valid() { after.is_valid() }
    }
  }

  // These are also tested on all the saved rows when a new version starts.
  fn invariants(before: State, after: State, edit checks: saved_state.Checks) {
    still_posted = after.postings.all_changes(before.postings, (week, _, _) => after.is_sound(week))
    checks.guard_rule("a held week stays posted", still_posted)

    paired = after.bookings.all_changes(before.bookings, (week, was, _) => {
      after.is_sound(week)
        and if was?.partner() is some(partner) { after.is_sound(partner) } else { true }
    })

    checks.guard_rule("each popular week has a hard week of its own", paired)

    // At a start every row is new, and the proof can only follow a walk of them.
    paid_once = if before.bookings.size() == 0 {
      after.are_all_paid_for_alone()
    } else {
      after.bookings.all_changes(before.bookings, (week, _, _) => after.is_paid_for_alone(week))
    }

    checks.guard_rule("a hard week pays for only one of a doctor's popular weeks", paid_once)

    needed = after.cover_calls.all_changes(before.cover_calls, (week, _, _) => after.is_sound(week))
    checks.guard_rule("a call is for a posted week with no doctor", needed)

    proved require if before.is_valid() and checks.have_passed() { after.is_valid() }
  }
}

fn State.recent_choices(self, doctor_id: Str, now: Moment) -> Int {
  var count = 0
  for row in @history.all().reversed() {
    entry = row.value()
    if now - entry.at >= 24h * 7 { break }
    if entry.doctor_id == doctor_id and entry.is_choice() { count += 1 }
  }

  count
}

// Whether a week is free, or else is posted and is paired as its mark requires. Only a free week
// that's posted can have a call.
fn State.is_sound(self, week: Week) -> Bool {
  if @cover_calls.has(week) { return @postings.has(week) and not @bookings.has(week) }
  Booking { doctor_id, pairing, first_day } = @bookings.get(week) else return true
  posting = @postings.get(week) else return false
  if first_day is some(day) and week_of(day) != week { return false }
  match (posting.kind, pairing) {
    (:ordinary, :alone) | (:hard, :alone) => true
    (:popular, :alone) => first_day is not none
    (:popular, :excused | :excused_from(_)) => first_day is none
    (:hard, :supports(popular)) => is_long_enough(first_day)
      and @bookings.get(popular) == Booking { doctor_id, pairing: :earned_by(week) }
    (:popular, :earned_by(hard)) => @bookings.get(hard) is some(held)
      and held.doctor_id == doctor_id
      and held.pairing == :supports(week)
      and first_day is none
    else => false
  }
}

pub spec fn State.is_valid(self) -> Bool {
  are_sound = every week: Week { @is_sound(week) }
  are_sound and every first: Week {
    every second: Week { not @share_hard_week(first, second) }
  }
}

fn State.are_all_paid_for_alone(self) -> Bool {
  claim every first: Week {
    every second: Week {
      if result { not @share_hard_week(first, second) }
    }
  }

  @bookings.all().keys().all(week => @is_paid_for_alone(week))
}

// Whether no other week of its doctor's was paid for by the same hard week.
fn State.is_paid_for_alone(self, week: Week) -> Bool {
  claim every other: Week {
    if result { not @share_hard_week(week, other) }
  }

  held = @bookings.get(week) else return true
  hard = held.paid_by() else return true
  @paid_for(held.doctor_id, hard).all(popular => popular == week)
}

spec fn State.share_hard_week(self, first: Week, second: Week) -> Bool {
  (a, b) = (@bookings.row(first), @bookings.row(second))
  first != second
    and a?.doctor_id == b?.doctor_id
    and a?.paid_by() is not none
    and a?.paid_by() == b?.paid_by()
}

pub proof fn new_state_is_valid() { claim State {}.is_valid() }

// The next four say what `is_valid` means for the island, without going through `is_sound`.
pub proof fn no_popular_week_comes_free(db: State, week: Week) {
  require db.is_valid()
  claim if db.postings.row(week)?.kind == some(:popular) and db.bookings.row(week) is some(held) {
    held.pairing is :excused | :excused_from(_)
      or held.first_day is not none
      or (held.pairing is :earned_by(hard)
        and db.postings.row(hard)?.kind == some(:hard)
        and db.bookings.row(hard)?.doctor_id == held.doctor_id)
  }
}

pub proof fn no_hard_week_counts_twice(db: State, hard: Week, first: Week, second: Week) {
  require db.is_valid()
  require db.bookings.row(first)?.pairing == some(:earned_by(hard))
  require db.bookings.row(second)?.pairing == some(:earned_by(hard))
  claim first == second
}

pub proof fn no_hard_week_pays_again(db: State, id: Text, hard: Week, stood: Week, other: Week) {
  require db.is_valid()
  require db.bookings.row(stood) == Booking { doctor_id: id, pairing: :excused_from(hard) }
  claim if db.bookings.row(other) is some(held) and held.doctor_id == id and other != stood {
    held.pairing != :earned_by(hard) and held.pairing != :excused_from(hard)
  }
}

pub proof fn no_short_week_counts(db: State, popular: Week, hard: Week, first_day: Date) {
  require db.is_valid()
  require db.bookings.row(popular)?.pairing == some(:earned_by(hard))
  require db.bookings.row(hard)?.first_day == first_day
  claim week_of(first_day) == hard and first_day.weekday() is not 5..=7
}
