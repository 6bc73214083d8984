import calls { Edit, Seen }
import server/access_test { Customer }
import server/request_search
import server/scenarios { TestClient, anonymous }
import server/two_worlds
import ../share/weeks { Kind, Week }
import ./account
import ./cover { Arrival }
import ./helpers {
  answering, booking, calling, change_pair, changing_day, disabling, doctor, giving_back, invited,
  manager, person, post_season, post_weeks, refusal, releasing_week, reserve, reserve_pair, seen_by,
  signed_in, spend, writing_notes,
}
import ./main { play }
import ./people { Departure }
import ./posting { Marking, NewWeek }
import ./releasing { Holding }
import ./reserving { HardChoice, Offer }
import ./season {
  december, january, july, late_july, march_hard, march_popular, march_week, march_weeks, october,
}
import ./sheet

// This finds each export by itself, and fails if a user can see or change what's another's, or use
// what's only for managers. What's meant to be shared is listed.
test "each route keeps users apart" with scenarios {
  set_time_limit(5m)
  access_test.run(play, set_up_users, [
    :shared("/_calls/reset/*"),
    :shared("/_calls/board/*"),
    :shared("/_calls/sheet/*"),
    :shared("/_calls/island/*"),
    :shared("/_calls/practice/public_details"),
    :shared_reply("/_calls/stays/mine"),  // It names the doctors before and after.
    // A call for cover is for any doctor to answer.
    :shared_input("POST /_calls/cover/answer", "week"),
    :shared_input("POST /_calls/cover/answer", "first_day"),
    // These can't be repeated, so reserving.tests and releasing.tests have other doctors try them.
    :untested("POST /_calls/reserving/reserve"),
    :untested("POST /_calls/reserving/change_hard_week"),
  ])
}

// This sends generated requests, moves the clock and restarts the server.
test "no request breaks a rule or gets a 500" (seed: request_search.Seed) with scenarios {
  set_time_limit(10m)
  request_search.run(play, seed, set_up_for_search)
}

// The first test lets a `:shared` route send anything. Each test below plays a scene twice,
// changing only a secret, and fails if any route then sends an outsider something different.
test "only a manager can tell what a doctor's email address is" with scenarios {
  set_time_limit(5m)
  two_worlds.run(play, worlds => {
    (mo, bo) = (post_season(), doctor("bo"))
    _ = worlds.secretly_either(
      owner: mo,
      outsiders: [bo, anonymous()],
      () => mo.post_call(Server.people.invite("Ann", "ann@example.com", :doctor)),
      () => mo.post_call(Server.people.invite("Ann", "amy@example.com", :doctor)),
    )

    pry(bo)
  })
}

// Both doctors are called Ann, so only their addresses tell the two worlds apart.
test "only a manager can tell the address of the doctor who holds a week" with scenarios {
  set_time_limit(5m)
  two_worlds.run(play, worlds => {
    (mo, bo, ann, amy) = (post_season(), doctor("Bo"), doctor("Ann"), doctor("Amy"))
    _ = amy.send(Server.account.rename(Edit.of("Amy", "Ann")))
    call = reserve(march_hard)
    _ = worlds.secretly_either(
      owner: mo,
      outsiders: [copy bo, anonymous()],
      () => ann.post_call(call),
      () => amy.post_call(call),
    )

    expect bo.send(Server.sheet.details(march_hard.monday())).listed.doctor == "Ann"
    pry(bo)
  })
}

test "a visitor can't tell a doctor's name" with scenarios {
  set_time_limit(5m)
  two_worlds.run(play, worlds => {
    (_, ann) = (post_season(), doctor("Ann"))
    ann.send(reserve_pair(july, december))
    _ = worlds.secretly_either(
      owner: ann,
      outsiders: [anonymous()],
      () => ann.post_call(Server.account.rename(Edit.of("Ann", "Dr Munro"))),
      () => ann.post_call(Server.account.rename(Edit.of("Ann", "Dr Nairn"))),
    )
  })
}

test "a visitor can't tell which doctor holds a week" with scenarios {
  set_time_limit(5m)
  two_worlds.run(play, worlds => {
    (mo, ann, bo) = (post_season(), doctor("Ann"), doctor("Bo"))
    call = reserve_pair(july, december)
    _ = worlds.secretly_either(
      owner: mo,
      outsiders: [anonymous()],
      () => ann.post_call(call),
      () => bo.post_call(call),
    )
  })
}

test "a visitor can't tell which doctor stands in" with scenarios {
  set_time_limit(5m)
  two_worlds.run(play, worlds => {
    (mo, _, _) = (post_weeks(march_weeks([15]), :ordinary), doctor("Bo"), doctor("Cy"))
    (bo_booking, cy_booking) = (booking("Bo", 17), booking("Cy", 17))
    _ = worlds.secretly_either(
      owner: mo,
      outsiders: [anonymous()],
      () => mo.post_call(bo_booking),
      () => mo.post_call(cy_booking),
    )
  })
}

test "a visitor can't tell which week has a call for cover" with scenarios {
  set_time_limit(5m)
  two_worlds.run(play, worlds => {
    (mo, _) = (post_weeks(march_weeks([1, 8]), :ordinary), doctor("Ann"))
    (this_week, next_week) = (calling(1), calling(8))
    _ = worlds.secretly_either(
      owner: mo,
      outsiders: [anonymous()],
      () => mo.post_call(this_week),
      () => mo.post_call(next_week),
    )
  })
}

test "a doctor can't tell how another's weeks are paired" with scenarios {
  set_time_limit(5m)
  two_worlds.run(play, worlds => {
    (mo, ann, bo) = (post_season(), doctor("Ann"), doctor("Bo"))
    for hard in [december, january] { ann.send(reserve(hard)) }
    (with_december, with_january) = (spend(july, december), spend(july, january))
    _ = worlds.secretly_either(
      owner: ann,
      outsiders: [copy bo, anonymous()],
      () => ann.post_call(with_december),
      () => ann.post_call(with_january),
    )

    // Bo asks about each of her weeks, and tries to learn more from how he's refused.
    bo.send(reserve_pair(late_july, march_hard))
    guess = Seen.of(Holding { ..seen_by(ann, july).value, effect: :spares(december) })
    _ = bo.post_call(Server.releasing.give_back(guess))
    _ = bo.post_call(Server.releasing.release(guess))
    _ = bo.post_call(Server.releasing.mark_missed(guess))
    for hers in [july, december, january] {
      expect bo.send(Server.sheet.details(hers.monday())).choices == :doctor(:taken)
      for call in [
        reserve_pair(march_popular, hers),
        spend(march_popular, hers),
        change_pair(july, hers),
        change_pair(late_july, hers),
        change_pair(late_july, hers, is_new: false),
      ] {
        expect refusal(bo, call) != ""
      }
    }

    // two_worlds makes up more calls from one that works.
    mo.send(Server.posting.post([NewWeek { week: january + 1, kind: :hard }]))
    bo.send(change_pair(late_july, january + 1))
    pry_at_cover(bo)
  })
}

// Getting a week is meant to tell them, so those calls are the exceptions.
test "a visitor, or a doctor with no week, can't tell what the cottage's notes say" with scenarios {
  set_time_limit(5m)
  two_worlds.run(
    play,
    worlds => {
      (mo, bo) = (post_season(), doctor("Bo"))
      _ = worlds.secretly_either(
        owner: mo,
        outsiders: [bo, anonymous()],
        () => mo.post_call(writing_notes("The key safe is 4821.")),
        () => mo.post_call(writing_notes("The key safe is 9350.")),
      )

      pry(bo)
    },
    except: [
      "POST /_calls/reserving/reserve",
      "POST /_calls/reserving/reserve_popular",
      "POST /_calls/cover/answer",
    ],
  )
}

// This is called for each of two doctors, on one server.
fn set_up_users(name: Str) -> Customer {
  (user, signed_out, mo) = (doctor(name), doctor("old-{name}"), manager())
  expect signed_out.post("/_calls/sign_out", "").status() == 204
  shift = if name == access_test.names[0] { 0 } else { 1 }

  // A manager rightly hears of both doctors, and so has neither's name.
  (leaver, leaver_id) = invited("leaver{shift}", :doctor)
  mo.send(Server.people.set_role(leaver_id, :manager))
  use_some_weeks(mo, user, shift)
  Customer {
    people: [user],
    staff: [copy mo],
    staff_only: [
      "/_calls/history/*", "/_calls/people/*", "/_calls/posting/*", "/_calls/practice/details",
      "/_calls/practice/update", "/_calls/releasing/release", "/_calls/releasing/mark_missed",
      "/_calls/cover/book", "/_calls/cover/candidates", "/_calls/cover/call",
      "/_calls/cover/cancel", "/_calls/cover/change_first_day",
    ],
    refused: [(copy signed_out, "/_calls/board/*"), (signed_out, "/_calls/sheet/*")],
    leavers: [(leaver, mo.new_call(disabling(leaver_id)))],
  }
}

// Posts, reserves and gives back a few weeks, which differ from the other doctor's by `shift`.
fn use_some_weeks(mo: TestClient, user: TestClient, shift: Int) {
  popular = Offer { week: july + Week(shift), kind: :popular, note: "" }
  hard = [0, 2].map(later => Offer { week: december + Week(shift + later), kind: :hard, note: "" })
  all = [popular] + hard
  mo.send(Server.posting.post(all.map(it => NewWeek { week: it.week, kind: it.kind })))
  user.send(Server.reserving.reserve_popular(Seen.of(popular), HardChoice {
    week: hard[0].week,
    is_new: true,
    note: "",
  }))

  user.send(change_pair(popular.week, hard[1].week))
  user.send(giving_back(user, hard[0].week))

  // A week that has been given back is anyone's, and the test takes these to be this doctor's.
  user.send(Server.reserving.reserve(Seen.of(hard[0])))

  day = 8 + shift * 7
  post_weeks(march_weeks([day]), :ordinary).send(calling(day))
  user.send(answering(day))
}

// The search replays parts of this, so it sends each call that's hard to make up and then undoes
// it, which lets the same call work again. The weeks are soon, so that they begin as time passes.
fn set_up_for_search(name: Str) -> Customer {
  (mo, (user, user_id)) = (manager(), invited(name, :doctor))
  popular = march_popular + Week(if name == access_test.names[0] { 0 } else { 1 })
  (hard, other_hard, kept_hard, unwanted) = (popular + 2, popular + 4, popular + 6, popular + 8)
  mo.send(Server.posting.post([NewWeek { week: unwanted, kind: :ordinary }]))
  mo.send(Server.posting.withdraw(unwanted, Seen.of(Marking { kind: :ordinary, note: "" })))
  mo.send(Server.posting.post([NewWeek { week: popular, kind: :popular }]))
  mo.send(Server.posting.post([hard, other_hard, kept_hard].map(week => NewWeek {
    week,
    kind: :hard,
  })))

  offered = Seen.of(Offer { week: popular, kind: :popular, note: "" })
  call = Server.cover.call(popular, Seen.of(Kind.popular))
  thursday = Week(popular).monday().plus_days(3) else never
  for step in [copy call, Server.cover.cancel(popular), copy call] { mo.send(step) }
  user.send(Server.cover.answer(offered, thursday))
  user.send(giving_back(user, popular))
  mo.send(Server.cover.book(offered, user_id, thursday))
  friday = thursday.plus_days(1) else never
  for (former, first_day) in [(thursday, friday), (friday, thursday)] {
    arrival = Arrival { week: popular, doctor_id: user_id, first_day: former }
    mo.send(Server.cover.change_first_day(Seen.of(arrival), first_day))
  }

  user.send(giving_back(user, popular))

  user.send(Server.reserving.reserve_popular(offered, HardChoice {
    week: hard,
    is_new: true,
    note: "",
  }))

  user.send(change_pair(popular, other_hard))
  user.send(giving_back(user, hard))
  mo.send(releasing_week(other_hard))

  mo.send(Server.people.invite("Late", "late-{name}@example.com", :doctor))
  late_id = person(mo, "late-{name}").id
  mo.send(Server.people.invite_again(late_id))
  mo.send(Server.people.withdraw(late_id))

  keeping = Server.reserving.reserve(Seen.of(Offer { week: kept_hard, kind: :hard, note: "" }))
  user.send(keeping)
  mo.send(Server.people.disable(Seen.of(Departure { id: user_id, weeks: [kept_hard] })))
  mo.send(Server.people.enable(user_id))
  returned = signed_in(name)
  returned.send(keeping)

  // A doctor can only answer for a week once, so this is left for the other doctor.
  mo.send(call)
  Customer { people: [returned], staff: [mo] }
}

// Has a doctor who isn't in on a secret make the calls that two_worlds can't make up by itself.
// They end with no weeks.
fn pry(outsider: TestClient) {
  outsider.send(reserve(october))
  outsider.send(reserve_pair(july, december))
  outsider.send(change_pair(july, january))

  marking = Marking { kind: :popular, note: "" }
  _ = outsider.post_call(Server.posting.update(july, Edit.of(marking, marking)))
  _ = outsider.post_call(Server.posting.withdraw(july, Seen.of(marking)))
  _ = outsider.post_call(Server.releasing.release(seen_by(outsider, july)))
  _ = outsider.post_call(Server.releasing.mark_missed(seen_by(outsider, december)))
  _ = outsider.post_call(disabling(""))
  _ = outsider.post_call(Server.people.invite_again(""))
  for week in [october, december, january] { outsider.send(giving_back(outsider, week)) }
  pry_at_cover(outsider)
}

fn pry_at_cover(outsider: TestClient) {
  mo = post_weeks(march_weeks([1]), :ordinary)
  mo.send(calling(1))
  _ = outsider.post_call(booking("Bo", 2))
  outsider.send(answering(2))
  _ = outsider.post_call(changing_day("Bo", 2, 3))
  mo.send(releasing_week(march_week(1)))
}
