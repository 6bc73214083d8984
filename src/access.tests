import server/access_test { Customer }
import server/scenarios { TestClient, anonymous }
import server/two_worlds
import ../share/weeks { Week }
import ./account { manager }
import ./main { play }
import ./people { disabling, doctor, invited }
import ./posting { NewWeek }
import ./practice { writing_notes }
import ./reserving { HardChoice, Offer }
import ./season { december, july, post_season, reserve_pair }

// This finds each export by itself, and fails if a user can see or change what's another's, or use
// what's only for managers. What's meant to be shared is listed.
test "each route keeps users apart" with scenarios {
  set_time_limit(5m)
  access_test.run(play, set_up_users, [
    :shared("/_calls/reset/*"),
    :shared("/_calls/board/*"),
    :shared("/_calls/island/*"),
    :shared("/_calls/practice/public_details"),
    :shared_reply("/_calls/stays/mine"),  // It names the doctors before and after.
  ])
}

// The test above lets a `:shared` route send anything. Each test below plays a scene twice,
// changing only a secret, and fails if any route then sends an outsider something different.
test "only a manager can tell what a doctor's email address is" with scenarios {
  set_time_limit(5m)
  two_worlds.run(play, worlds => {
    (mo, bo) = (manager(), doctor("bo"))
    _ = worlds.secretly_either(
      owner: mo,
      outsiders: [bo, anonymous()],
      () => mo.post_call(Server.people.invite("Ann", "ann@example.com", :doctor)),
      () => mo.post_call(Server.people.invite("Ann", "amy@example.com", :doctor)),
    )
  })
}

test "a visitor can't tell a doctor's name" with scenarios {
  set_time_limit(5m)
  two_worlds.run(play, worlds => {
    (_, ann) = (post_season(), doctor("Ann"))
    ann.send(reserve_pair(july, december))
    _ = worlds.secretly_either(
      owner: ann,
      outsiders: [anonymous()],
      () => ann.post_call(Server.account.rename(calls.Edit.of("Ann", "Dr Munro"))),
      () => ann.post_call(Server.account.rename(calls.Edit.of("Ann", "Dr Nairn"))),
    )
  })
}

test "a visitor can't tell which doctor holds a week" with scenarios {
  set_time_limit(5m)
  two_worlds.run(play, worlds => {
    (mo, ann, bo) = (post_season(), doctor("Ann"), doctor("Bo"))
    _ = worlds.secretly_either(
      owner: mo,
      outsiders: [anonymous()],
      () => ann.post_call(reserve_pair(july, december)),
      () => bo.post_call(reserve_pair(july, december)),
    )
  })
}

test "a visitor, or a doctor with no week, can't tell what the cottage's notes say" with scenarios {
  set_time_limit(5m)
  two_worlds.run(play, worlds => {
    (mo, bo) = (manager(), doctor("Bo"))
    _ = worlds.secretly_either(
      owner: mo,
      outsiders: [bo, anonymous()],
      () => mo.post_call(writing_notes("The key safe is 4821.")),
      () => mo.post_call(writing_notes("The key safe is 9350.")),
    )
  })
}

// This is called for each of two doctors, on one server.
fn set_up_users(name: Str) -> Customer {
  (user, signed_out, mo) = (doctor(name), doctor("old-{name}"), manager())
  expect signed_out.post("/_calls/sign_out", "").status() == 204
  reserve_some(mo, user, if name == access_test.names[0] { 0 } else { 1 })
  (leaver, leaver_id) = invited("left-{name}", :manager)
  Customer {
    people: [user],
    staff: [copy mo],
    staff_only: [
      "/_calls/history/*", "/_calls/people/*", "/_calls/posting/*", "/_calls/practice/details",
      "/_calls/practice/update", "/_calls/releasing/release",
    ],
    refused: [(signed_out, "/_calls/board/*")],
    leavers: [(leaver, mo.new_call(disabling(leaver_id)))],
  }
}

// Posts and reserves a few weeks, which differ from the other doctor's by `shift`.
fn reserve_some(mo: TestClient, user: TestClient, shift: Int) {
  offers = [
    Offer { week: july + Week(shift), kind: :popular, note: "" },
    Offer { week: december + Week(shift), kind: :hard, note: "" },
    Offer { week: december + Week(shift + 2), kind: :hard, note: "" },
  ]

  mo.send(Server.posting.post(offers.map(it => NewWeek { week: it.week, kind: it.kind })))
  hard = HardChoice { week: offers[1].week, is_new: true }
  user.send(Server.reserving.reserve_popular(calls.Seen.of(offers[0]), hard))
  user.send(Server.reserving.reserve(calls.Seen.of(offers[2])))
}
