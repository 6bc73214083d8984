// What the server saves, and what's always true of it. change_rules.stet says how it may change.
// Rows are held in memory, and each change is synced to a log on disk before the reply is sent.
import time { Date }
import server/members
import server/private_rows { Private }
import server/saved_state
import server/store
import ../share/time_limits { is_short_notice }
import ../share/unlocking { is_long_enough }
import ../share/weeks { Kind, Week, week_of }
import ./change_rules
import ./island_time { week_at }
import ./outbox { Outbox }
import ./roles { Role }

// A form shows the message that follows each `where`.
pub type UserName = Text
  where not it.is_blank() and it.char_count() <= 100, "Enter a name of up to 100 characters."

pub type WeekNote = Text where it.char_count() <= 200, "Keep the note to 200 characters."

pub type IslandName = Text where it.char_count() <= 40, "Keep the name to 40 characters."

pub type Phone = Text
  where it.size <= 20 and it.bytes.all(c => c is '0'..='9' | ' ' | '+'),
    "Enter a phone number, such as 01632 960123."

pub type CottageNotes = Text where it.char_count() <= 4_000, "Keep the notes to 4,000 characters."

pub data Profile { name: UserName }
pub data Practice { island: IslandName = "", phone: Phone = "" }

// The notes may say how to get in, so they're private.
pub data Cottage { notes: CottageNotes }

pub fn private_cottage(notes: CottageNotes) -> Private<Cottage> {
  Private("practice", Cottage { notes })
}

// A week that the manager has put on offer. The note is for doctors, and isn't public.
pub data Posting { kind: Kind, note: WeekNote = "" }

// What a held week is tied to. The two weeks of a pair each name the other, so a hard week has room
// for only one popular week.
pub type Pairing =
  | alone  // an ordinary week, a hard one that supports nothing, or a stand-in's popular one
  | supports(Week)  // a hard week, with the popular week that it earned
  | earned_by(Week)  // a popular week, with its hard week
  | excused  // as an earlier version saved `excused_from`, without the hard week
  | excused_from(Week)  // a popular week that had begun when a manager took away this hard week

// Only a stand-in has a `first_day`, even if it's the Monday.
pub data Booking { doctor_id: Text, pairing: Pairing = :alone, first_day: Date? = none }

pub fn Booking.partner(self) -> Week? {
  match @pairing {
    :supports(week) | :earned_by(week) => week
    :alone | :excused | :excused_from(_) => none
  }
}

// The hard week that paid for this popular one, whether or not its doctor still holds that.
pub fn Booking.paid_by(self) -> Week? {
  match @pairing {
    :earned_by(hard) | :excused_from(hard) => hard
    :alone | :supports(_) | :excused => none
  }
}

pub data BookingIndexes { doctor: store.Index<Text>, paid_by: store.Index<(Text, Week)> }

pub BookingIndexes is store.Indexes<Week, Booking> {
  fn add_keys(edit self, _week: Week, booking: Booking) {
    @doctor.add(booking.doctor_id)
    if booking.paid_by() is some(hard) { @paid_by.add((booking.doctor_id, hard)) }
  }
}

// A manager's call for cover. The id tells it from an earlier call for the same week.
pub data Call { id: Text }

pub type Deed =
  | reserved
  | paired
  | gave_back
  | released
  | missed
  | booked
  | answered
  | changed_day(former: Date)  // The entry's `first_day` is the new one.

// If the deed is `missed`, that's of the first week, and a second is the popular one that went too.
pub data Entry {
  at: Moment,
  doctor_id: Text,
  deed: Deed,
  weeks: List<Week>,
  first_day: Date? = none,
}

// A doctor has held each week that their entries name, whatever the deed.
pub data EntryIndexes { held: store.Index<(Text, Week)> }

pub EntryIndexes is store.Indexes<Text, Entry> {
  fn add_keys(edit self, _id: Text, entry: Entry) {
    for week in entry.weeks { @held.add((entry.doctor_id, week)) }
  }
}

// For how many weeks after a hard week ends a manager can mark it as missed.
pub const weeks_to_mark = 8

pub type State {
  pub practice: Practice = Practice {},
  pub cottage: Private<Cottage> = private_cottage(""),
  pub profiles: store.Table<Text, Private<Profile>> = store.Table(),  // by account id
  pub postings: store.Table<Week, Posting> = store.Table(),
  // oldest first
  pub history: store.Table<Text, Entry, store.InMemory, EntryIndexes> = store.Table(),

  // The key is the week, so there's no room for a second doctor.
  pub bookings: store.Table<Week, Booking, store.InMemory, BookingIndexes> = store.Table(),

  // A call whose week has ended may still be here, so ask `has_open_call`.
  pub cover_calls: store.Table<Week, Call> = store.Table(),
  pub outbox: Outbox = Outbox(),
}

pub State is store.Tables

pub fn State.set_name(edit self, id: Str, name: UserName) {
  @profiles.put(id, Private(id, Profile { name }))
}

pub fn State.has_open_call(self, week: Week, this_week: Week) -> Bool {
  @cover_calls.has(week) and is_short_notice(week, this_week)
}

pub fn State.has_held(self, doctor_id: Str, week: Week) -> Bool {
  @history.count_by(it => it.held, (Text(doctor_id), week)) > 0
}

// The doctor's popular weeks that this hard week has paid for. There's never more than one.
pub fn State.paid_for(self, doctor_id: Str, hard: Week) -> List<Week> {
  claim every week: Week { result.has(week) == @has_paid(doctor_id, hard, week) }
  claim result.strictly_sorted((a, b) => a < b)

  @bookings.all_with_key(it => it.paid_by, (Text(doctor_id), hard)).keys()
}

pub spec fn State.has_paid(self, doctor_id: Str, hard: Week, popular: Week) -> Bool {
  @bookings.row(popular) is some(held)
    and held.doctor_id == doctor_id
    and (held.pairing == :earned_by(hard) or held.pairing == :excused_from(hard))
}

pub const database = saved_state.Database<State>.new()

// People sign in with an email address that they've shown is theirs. Their session is in a cookie.
pub const store_options: saved_state.Options = saved_state.Options {
  members: members.Options {
    token_transport: :cookie,
    names: :confirmed_emails,
    top_role: Role.manager.rank(),  // so that a manager who leaves can be removed by another
  },
}

pub State is saved_state.Stored {
  keeps_members = true
  keeps_jobs = true
  staff_role = Role.manager.rank()

  // This runs after every change, whichever mutation or job made it.
  fn rules(before: State, after: State, edit tx: saved_state.Tx) {
    // A new table won't compile until it's listed here, as a reminder to give it rules.
    State {
      practice: _,
      cottage: _,
      profiles: _,
      postings: _,
      history: _,
      bookings: _,
      cover_calls: _,
      outbox: _,
    } = after

    this_week = week_at(tx.now)
    change_rules.for_people(before, after, edit tx, this_week)
    change_rules.for_practice(before, after, edit tx)
    change_rules.for_history(before, after, edit tx)
    change_rules.for_postings(before, after, edit tx, this_week)
    change_rules.for_holding(before, after, edit tx, this_week)
    change_rules.for_pairs(before, after, edit tx, this_week)
    change_rules.for_stand_ins(before, after, edit tx, this_week)
    change_rules.for_calls(before, after, edit tx, this_week)

    // No change breaks the invariants below.
    if not tx.skips_proof {
      proved require if before.is_valid() { after.is_valid() }
    }
  }

  // All four are proved, by the last step of `rules`. They're also tested after every change, and
  // on all the saved rows when a new version starts.
  fn invariants(before: State, after: State, edit checks: saved_state.Checks) {
    still_posted = after.postings.all_changes(before.postings, (week, _, _) => after.is_sound(week))
    checks.guard_rule("a held week stays posted", still_posted)

    paired = after.bookings.all_changes(before.bookings, (week, was, _) => {
      after.is_sound(week)
        and if was?.partner() is some(partner) { after.is_sound(partner) } else { true }
    })

    checks.guard_rule("each popular week has a hard week of its own", paired)

    // At a start every row is new, and the proof can only follow a walk of them.
    paid_once = if before.bookings.size() == 0 {
      after.are_all_paid_for_alone()
    } else {
      after.bookings.all_changes(before.bookings, (week, _, _) => after.is_paid_for_alone(week))
    }

    checks.guard_rule("a hard week pays for only one of a doctor's popular weeks", paid_once)

    needed = after.cover_calls.all_changes(before.cover_calls, (week, _, _) => after.is_sound(week))
    checks.guard_rule("a call is for a posted week with no doctor", needed)

    proved require if before.is_valid() and checks.have_passed() { after.is_valid() }
  }
}

// Whether a week is free, or else is posted and is paired as its mark requires. Only a free week
// that's posted can have a call.
fn State.is_sound(self, week: Week) -> Bool {
  if @cover_calls.has(week) { return @postings.has(week) and not @bookings.has(week) }
  Booking { doctor_id, pairing, first_day } = @bookings.get(week) else return true
  posting = @postings.get(week) else return false
  if first_day is some(day) and week_of(day) != week { return false }
  match (posting.kind, pairing) {
    (:ordinary, :alone) | (:hard, :alone) => true
    (:popular, :alone) => first_day is not none
    (:popular, :excused | :excused_from(_)) => first_day is none
    (:hard, :supports(popular)) => is_long_enough(first_day)
      and @bookings.get(popular) == Booking { doctor_id, pairing: :earned_by(week) }
    (:popular, :earned_by(hard)) => @bookings.get(hard) is some(held)
      and held.doctor_id == doctor_id
      and held.pairing == :supports(week)
      and first_day is none
    else => false
  }
}

pub spec fn State.is_valid(self) -> Bool {
  are_sound = every week: Week { @is_sound(week) }
  are_sound and every first: Week {
    every second: Week { not @share_hard_week(first, second) }
  }
}

fn State.are_all_paid_for_alone(self) -> Bool {
  claim every first: Week {
    every second: Week {
      if result { not @share_hard_week(first, second) }
    }
  }

  @bookings.all().keys().all(week => @is_paid_for_alone(week))
}

// Whether no other week of its doctor's was paid for by the same hard week.
fn State.is_paid_for_alone(self, week: Week) -> Bool {
  claim every other: Week {
    if result { not @share_hard_week(week, other) }
  }

  held = @bookings.get(week) else return true
  hard = held.paid_by() else return true
  @paid_for(held.doctor_id, hard).all(popular => popular == week)
}

spec fn State.share_hard_week(self, first: Week, second: Week) -> Bool {
  (a, b) = (@bookings.row(first), @bookings.row(second))
  first != second
    and a?.doctor_id == b?.doctor_id
    and a?.paid_by() is not none
    and a?.paid_by() == b?.paid_by()
}

pub proof fn new_state_is_valid() { claim State {}.is_valid() }

// The next four say what `is_valid` means for the island, without going through `is_sound`.
pub proof fn no_popular_week_comes_free(db: State, week: Week) {
  require db.is_valid()
  claim if db.postings.row(week)?.kind == some(:popular) and db.bookings.row(week) is some(held) {
    held.pairing is :excused | :excused_from(_)
      or held.first_day is not none
      or (held.pairing is :earned_by(hard)
        and db.postings.row(hard)?.kind == some(:hard)
        and db.bookings.row(hard)?.doctor_id == held.doctor_id)
  }
}

pub proof fn no_hard_week_counts_twice(db: State, hard: Week, first: Week, second: Week) {
  require db.is_valid()
  require db.bookings.row(first)?.pairing == some(:earned_by(hard))
  require db.bookings.row(second)?.pairing == some(:earned_by(hard))
  claim first == second
}

pub proof fn no_hard_week_pays_again(db: State, id: Text, hard: Week, stood: Week, other: Week) {
  require db.is_valid()
  require db.bookings.row(stood) == Booking { doctor_id: id, pairing: :excused_from(hard) }
  claim if db.bookings.row(other) is some(held) and held.doctor_id == id and other != stood {
    held.pairing != :earned_by(hard) and held.pairing != :excused_from(hard)
  }
}

pub proof fn no_short_week_counts(db: State, popular: Week, hard: Week, first_day: Date) {
  require db.is_valid()
  require db.bookings.row(popular)?.pairing == some(:earned_by(hard))
  require db.bookings.row(hard)?.first_day == first_day
  claim week_of(first_day) == hard and first_day.weekday() is not 5..=7
}
