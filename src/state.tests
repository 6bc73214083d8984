// These tests break each rule on purpose. The mutations never do, so nothing else would notice if a
// rule were weakened or removed.
import ../share/weeks { week }

const summer = week("2027-07-05")
const open_summer = week("2027-07-12")
const autumn = week("2027-10-04")
const winter = week("2027-12-06")
const open_winter = week("2027-12-13")

// Ann holds a summer week, and the winter week that earned it.
fn sample() -> State {
  var db = State {}
  for popular in [summer, open_summer] { db.postings.put(popular, Posting { kind: :popular }) }
  for hard in [winter, open_winter] { db.postings.put(hard, Posting { kind: :hard }) }
  db.postings.put(autumn, Posting { kind: :ordinary })
  pair(edit db, "ann", summer, winter)
  db.history.put("1", Entry {
    at: Moment.epoch(),
    doctor_id: "ann",
    deed: :reserved,
    weeks: [summer],
  })

  db
}

fn hold(edit db: State, doctor_id: Str, held: Week, pairing: Pairing = :alone) {
  db.bookings.put(held, Booking { doctor_id, pairing })
}

fn pair(edit db: State, doctor_id: Str, popular: Week, hard: Week) {
  hold(edit db, doctor_id, popular, :earned_by(hard))
  hold(edit db, doctor_id, hard, :supports(popular))
}

fn drop_pair(edit db: State) {
  db.bookings.remove(summer)
  db.bookings.remove(winter)
}

// Returns whether the rules let this person make the edit during that week. "mo" is the manager.
fn is_allowed(
  user_id: Str,
  during: Week = week("2027-03-01"),
  before: State = sample(),
  make_edit: fn(edit State),
) -> Bool {
  role: Role = if user_id == "mo" { :manager } else { :doctor }
  var after = copy before
  var tx = saved_state.fake_tx(user_id, during.monday().start_of_day(), role.rank())
  make_edit(edit after)
  saved_state.run_rules(before, after, edit tx)
  tx.broken_rule is none
}

test "only a manager can set someone else's name" {
  expect is_allowed(each("ann", "mo"), db => db.set_name("ann", "Ann"))
  expect not is_allowed("bo", db => db.set_name("ann", "Ann"))
}

test "only a manager edits the practice's details" {
  who = each("mo", "ann")
  expect is_allowed(who, db => { db.practice.island = "Torsay" }) == (who == "mo")
  expect is_allowed(who, db => { db.cottage = private_cottage("No key") }) == (who == "mo")
}

test "the history is never rewritten" {
  expect not is_allowed(each("mo", "ann"), db => db.history.remove("1"))
}

test "only a manager posts, marks or withdraws a week" {
  who = each("mo", "ann", "")
  expect is_allowed(who, db => db.postings.put(week("2027-11-01"), Posting { kind: :hard }))
    == (who == "mo")
  expect is_allowed(who, db => db.postings.put(autumn, Posting { kind: :hard })) == (who == "mo")
  expect is_allowed(who, db => db.postings.remove(autumn)) == (who == "mo")
}

test "a new week is from this one until three years on" {
  (during, ahead) = (week("2027-03-01"), each(-1, 0, 1, 156, 157))
  expect is_allowed("mo", during, db => db.postings.put(Week(Int(during) + ahead), Posting {
    kind: :hard,
  })) == (ahead is 0 | 1 | 156)

  expect is_allowed("mo", winter + 1, db => db.postings.put(winter, Posting {
    kind: :hard,
    note: "Gales",
  }))
}

test "a held week keeps its mark" {
  expect is_allowed("mo", db => db.postings.put(winter, Posting { kind: :hard, note: "Gales" }))
  expect not is_allowed("mo", db => db.postings.remove(each(summer, winter)))
  expect not is_allowed("mo", db => {
    db.bookings.remove(summer)
    hold(edit db, "ann", winter)
    db.postings.put(winter, Posting { kind: :ordinary })
  })
}

test "only a posted week can be held" {
  expect not is_allowed("bo", db => hold(edit db, "bo", week("2027-11-01")))
}

test "reserving a week never takes it from someone else" {
  expect not is_allowed(each("ann", "bo", "mo"), db => pair(edit db, "bo", summer, winter))
}

test "doctors reserve and change only their own weeks" {
  who = each("ann", "bo", "mo")
  expect is_allowed(who, db => hold(edit db, "bo", autumn)) == (who == "bo")
  expect is_allowed(who, db => drop_pair(edit db)) == (who != "bo")
  expect not is_allowed("mo", db => hold(edit db, "mo", autumn))
}

// Adds an account with this role in that change, and returns its id.
fn add_account(edit tx: saved_state.Tx, role: Role) -> Text {
  added = members.add_account(edit tx, "cy@example.com", members.no_password(), database)
  id = added.to_member().id
  members.set_role(edit tx, id, role.rank(), members.allowed_by_app(), database)
  id
}

test "a doctor with weeks to come isn't made a manager" {
  (role, during) = (each(Role.doctor, Role.manager), each(autumn - 1, autumn, autumn + 1))
  var tx = saved_state.fake_tx("mo", Week(during).monday().start_of_day(), Role.manager.rank())
  var db = sample()
  hold(edit db, add_account(edit tx, role), autumn)
  saved_state.run_rules(db, db, edit tx)
  expect (tx.broken_rule is none) == (role is :doctor or during > autumn)
}

test "a manager isn't given a week, even by a request that they sent as a doctor" {
  (role, now) = (each(Role.doctor, Role.manager), summer.monday().start_of_day())
  var earlier = saved_state.fake_tx("mo", now, Role.manager.rank())
  id = add_account(edit earlier, role)
  var tx = saved_state.fake_tx(id, now, Role.doctor.rank()), after = sample()
  tx.members = earlier.members
  hold(edit after, id, autumn)
  saved_state.run_rules(sample(), after, edit tx)
  expect "{tx.broken_rule?.text() else ""}"
    == if role is :manager { "a manager isn't given a week" } else { "" }
}

test "a week that has begun stays, unless a manager cuts it short" {
  expect is_allowed("bo", autumn - 1, db => hold(edit db, "bo", autumn))
  expect not is_allowed("bo", autumn, db => hold(edit db, "bo", autumn))
  expect is_allowed("ann", summer - 1, db => drop_pair(edit db))
  expect not is_allowed("ann", summer, db => drop_pair(edit db))
  expect is_allowed("mo", summer, db => drop_pair(edit db))
  expect not is_allowed("mo", summer + 1, db => drop_pair(edit db))
}

fn stand_in(edit db: State, doctor_id: Str, held: Week, days_in: Int = 0) {
  db.bookings.put(held, Booking { doctor_id, first_day: held.monday().plus_days(days_in) })
}

fn call_for(edit db: State, wanted: Week, id: Str = "1") { db.cover_calls.put(wanted, Call { id }) }

test "a stand-in is booked or called for, at short notice" {
  (who, held) = (each("mo", "bo", "cy"), each(autumn, open_summer, open_winter))
  (ahead, is_called, has_held) = (each(-1..=3), each(false, true), each(false, true))
  var before = sample()
  if is_called { call_for(edit before, held) }
  if has_held {
    before.history.put("2", Entry {
      at: Moment.epoch(),
      doctor_id: "bo",
      deed: :gave_back,
      weeks: [held],
    })
  }

  is_given = is_allowed(who, Week(Int(held) - ahead), before, db => {
    stand_in(edit db, "bo", held)
    db.cover_calls.remove(held)
  })

  expect is_given
    == (ahead is 0..=2 and (who == "mo" or (who == "bo" and is_called and not has_held)))
}

test "only a manager makes or cancels a call, one at a time" {
  (who, ahead) = (each("mo", "bo"), each(-1..=3))
  expect is_allowed(who, Week(Int(autumn) - ahead), db => call_for(edit db, autumn))
    == (who == "mo" and ahead is 0..=2)

  var before = sample()
  call_for(edit before, autumn)
  expect is_allowed(who, autumn, before, db => db.cover_calls.remove(autumn)) == (who == "mo")
  expect not is_allowed(who, autumn, before, db => call_for(edit db, autumn, id: "2"))
}

test "a call doesn't outlast its week's mark, its posting or its need of a doctor" {
  expect not is_allowed("mo", summer, db => call_for(edit db, each(summer, summer + 2)))

  var before = sample()
  call_for(edit before, autumn)
  kind = each(Kind.all)
  expect is_allowed("mo", autumn, before, db => db.postings.put(autumn, Posting {
    kind,
    note: "Gales",
  })) == (kind is :ordinary)

  expect not is_allowed("mo", autumn, before, db => db.postings.remove(autumn))
  expect not is_allowed("bo", autumn - 1, before, db => hold(edit db, "bo", autumn))
}

test "a stand-in's first day is in their week, and hasn't passed" {
  days_in = each(-1..=7)
  wednesday = autumn.monday().start_of_day() + 48h
  var tx = saved_state.fake_tx("mo", wednesday, Role.manager.rank()), after = sample()
  stand_in(edit after, "bo", autumn, days_in: days_in)
  saved_state.run_rules(sample(), after, edit tx)
  expect (tx.broken_rule is none) == (days_in is 2..=6)
}

test "only a manager changes a first day, to one that's left of its week" {
  (who, days_in) = (each("mo", "bo", "cy"), each(-1, 0, 1, 2, 3, 5, 6, 7))
  role: Role = if who == "mo" { :manager } else { :doctor }
  wednesday = autumn.monday().start_of_day() + 48h
  var tx = saved_state.fake_tx(who, wednesday, role.rank()), before = sample(), after = sample()
  stand_in(edit before, "bo", autumn, days_in: 4)
  stand_in(edit after, "bo", autumn, days_in: days_in)
  saved_state.run_rules(before, after, edit tx)
  expect (tx.broken_rule is none) == (who == "mo" and days_in is 2..=6)
}

test "a held week doesn't gain a first day, lose it, or pass to another stand-in" {
  who = each("mo", "bo")
  var covered = sample(), reserved = sample()
  stand_in(edit covered, "bo", autumn, days_in: 4)
  hold(edit reserved, "bo", autumn)
  expect not is_allowed(who, autumn - 1, reserved, db => stand_in(edit db, "bo", autumn))
  expect not is_allowed(who, autumn - 1, covered, db => hold(edit db, "bo", autumn))
  expect not is_allowed(who, autumn - 1, covered, db => stand_in(edit db, "cy", autumn))
}

test "a hard week whose first day is after Thursday supports nothing" {
  days_in = each(0..7)
  var before = sample()
  stand_in(edit before, "bo", open_winter, days_in: days_in)
  is_paired = is_allowed("bo", before: before, db => {
    hold(edit db, "bo", open_summer, :earned_by(open_winter))
    _ = db.bookings.update(open_winter, held => { held.pairing = :supports(open_summer) })
  })

  expect is_paired == (days_in <= 3)
}

test "a hard week that supports a popular one isn't given a first day after Thursday" {
  days_in = each(1..7)
  var before = sample()
  _ = before.bookings.update(winter, held => { held.first_day = winter.monday() })
  is_changed = is_allowed("mo", winter, before, db => {
    _ = db.bookings.update(winter, held => { held.first_day = winter.monday().plus_days(days_in) })
  })

  expect is_changed == (days_in <= 3)
}

test "a stand-in's popular week uses no hard week" {
  var before = sample()
  stand_in(edit before, "bo", open_summer)
  expect not is_allowed("bo", before: before, db => {
    hold(edit db, "bo", open_winter, :supports(open_summer))
    _ = db.bookings.update(open_summer, held => { held.pairing = :earned_by(open_winter) })
  })
}

test "a week that has ended only loses its doctor if it's hard, by a manager, within eight weeks" {
  (who, kind, weeks_ago) = (each("ann", "bo", "mo"), each(Kind.all), each(1..=10))
  var before = sample()
  before.postings.put(autumn, Posting { kind })
  hold(edit before, "ann", autumn, if kind is :popular { :excused } else { :alone })
  expect is_allowed(who, autumn + Week(weeks_ago), before, db => db.bookings.remove(autumn))
    == (who == "mo" and kind is :hard and weeks_ago <= 8)
}

test "only a manager excuses a week, once it has begun" {
  (who, during) = (each("ann", "mo"), each(summer - 1, summer))
  is_excused = is_allowed(who, during, db => {
    db.bookings.remove(winter)
    hold(edit db, "ann", summer, :excused_from(winter))
  })

  expect is_excused == (who == "mo" and during == summer)
}

test "a week is only excused as its hard week is released" {
  expect not is_allowed("mo", summer, db => {
    hold(edit db, "ann", winter)
    hold(edit db, "ann", summer, :excused_from(winter))
  })
}

// Ann's summer week has stood without its hard week.
fn excused_sample(pairing: Pairing) -> State {
  var db = sample()
  db.bookings.remove(winter)
  hold(edit db, "ann", summer, pairing)
  db
}

test "a week that's excused names its own hard week, and doesn't forget it" {
  pairing = each<Pairing>(:excused, :excused_from(winter), :excused_from(open_winter))
  is_excused = is_allowed("mo", summer, db => {
    db.bookings.remove(winter)
    hold(edit db, "ann", summer, pairing)
  })

  expect is_excused == (pairing == :excused_from(winter))
  before = excused_sample(:excused_from(winter))
  expect is_allowed("mo", summer, before, db => hold(edit db, "ann", summer, pairing))
    == (pairing == :excused_from(winter))
  expect not is_allowed("ann", summer, before, db => pair(edit db, "ann", summer, open_winter))
}

test "a hard week pays for only one of a doctor's popular weeks, unless an earlier version freed it" {
  (who, pairing) = (each("ann", "bo"), each<Pairing>(:excused, :excused_from(winter)))
  expect is_allowed(
    who,
    summer,
    excused_sample(pairing),
    db => pair(edit db, who, open_summer, winter),
  ) == (who == "bo" or pairing is :excused)
}

test "a pair is settled once its hard week has begun" {
  during = each(winter - 1, winter)
  is_moved = is_allowed("ann", during, db => {
    hold(edit db, "ann", winter)
    pair(edit db, "ann", summer, open_winter)
  })

  expect is_moved == (during < winter)
}

test "no pair is made or changed to a hard week that's too late" {
  (popular, after_popular) = (each(summer, open_summer), each(-10, 52, 53, 100))
  hard = Week(Int(popular) + after_popular)
  var before = sample()
  before.postings.put(hard, Posting { kind: :hard })
  is_paired = is_allowed("ann", before: before, db => {
    if popular == summer { hold(edit db, "ann", winter) }
    pair(edit db, "ann", popular, hard)
  })

  expect is_paired == (after_popular <= 52)
}

test "a pair that was saved further apart stands, and can only be changed to a week within the limit" {
  (distant, now) = (summer + 100, week("2027-03-01"))
  var before = sample()
  for hard in [distant - 1, distant] { before.postings.put(hard, Posting { kind: :hard }) }
  pair(edit before, "ann", open_summer, distant)

  expect is_allowed("ann", now, before, db => pair(edit db, "ann", open_summer, distant))
  expect is_allowed("ann", now, before, db => hold(edit db, "ann", autumn))
  hard = each(open_winter, distant - 1)
  is_moved = is_allowed("ann", now, before, db => {
    hold(edit db, "ann", distant)
    pair(edit db, "ann", open_summer, hard)
  })

  expect is_moved == (hard == open_winter)
}

test "each popular week has a hard week of its own" {
  expect is_allowed("bo", db => pair(edit db, "bo", open_summer, open_winter))
  expect not is_allowed("bo", db => hold(edit db, "bo", open_summer))
  expect not is_allowed("bo", db => pair(edit db, "bo", open_summer, autumn))
  expect not is_allowed("bo", db => hold(edit db, "bo", open_summer, :earned_by(winter)))
  expect not is_allowed("ann", db => hold(edit db, "ann", open_summer, :earned_by(winter)))
  expect not is_allowed("ann", db => pair(edit db, "ann", open_summer, winter))
  expect not is_allowed("ann", db => db.bookings.remove(each(summer, winter)))
}
