import calls { Edit, ExportCall }
import tasks
import test_tabs { BrowserTab, css, open_tab }
import server/scenarios { TestClient, anonymous, becomes_true, checkpoint, wait }
import ../share/weeks { Kind, Week, week_of }
import ./account
import ./board
import ./helpers {
  CallEnd, add_di_and_ed, answering, booking, calling, change_pair, days_offered, disable_as_warned,
  doctor, edit_week, enable, end_call, giving_back, hard_options, headline, held_weeks,
  history_lines, invited, letter_to, manager, marking_missed, offer, person, post_weeks, refusal,
  releasing_week, reserve, reserve_pair, signed_in, spend, standings, warning_in, writing_notes,
}
import ./main { play }
import ./posting { Marking, NewWeek }
import ./season { december, july, late_july, march, march_week, march_weeks, skip_to, wait_until }
import ./sheet
import ./stays

with scenarios

const not_short_notice = "A stand-in is only for this week, or one of the next two."

// ## Booking

test "a manager books a doctor for this week, who is told, and can't give it back" {
  play(() => {
    (mo, ann) = (post_weeks(march_weeks([1]), :ordinary), doctor("Ann"))
    _ = mo.send(writing_notes("The key is under the creel."))
    since = checkpoint()
    mo.send(booking("Ann", 1))
    expect letter_to("Ann", since).starts_with(
      "The practice manager has booked you as the stand-in for 1–7 Mar 2027, from Monday 1 March 2027."
    )
    expect ann.send(Server.stays.mine()).cottage_notes == "The key is under the creel."
    expect history_lines()
      == ["Ann (ann@example.com) | Booked by a manager | 1–7 Mar 2027, from Monday 1 March 2027"]
    expect refusal(ann, giving_back(ann, march_week(1))).contains("has begun")
  })
}

test "a booking is for this week or one of the next two, as they are in Scotland" {
  play(() => {
    (_, _) = (post_weeks(march_weeks([1, 22]), :popular), doctor("Ann"))
    wait_until("2027-03-07T23:50:00Z")
    expect refusal(manager(), booking("Ann", 22)) == not_short_notice
    wait_until("2027-03-08T00:00:00Z")
    expect refusal(manager(), booking("Ann", 7)) == not_short_notice
    manager().send(booking("Ann", 22))
  })
}

test "a booking needs a free week, a day that's left of it, and a doctor who can sign in" {
  play(() => {
    (_, ann, (_, bo_id)) =
      (post_weeks(march_weeks([1, 8]), :ordinary), doctor("Ann"), invited("Bo", :doctor))
    add_di_and_ed()
    ann.send(reserve(march_week(8)))
    skip_to(march(3))
    mo = manager()
    for day in [2, 8] {
      expect refusal(mo, Server.cover.book(offer(march_week(1)), bo_id, march(day)))
        == "The first day has to be a day of 1–7 Mar 2027 that hasn't passed."
    }

    for id in ["Di", "Ed", "Mo"].map(name => person(mo, name).id) + ["nobody"] {
      expect refusal(mo, Server.cover.book(offer(march_week(1)), id, march(3)))
        == "Choose a doctor who has joined, and isn't disabled."
    }

    expect refusal(mo, booking("Bo", 8)) == "8–14 Mar 2027 already has a doctor."
    expect signed_in("Bo").send(booking("Bo", 3)) fails e and e.kind is :forbidden
    expect anonymous().send(booking("Bo", 3)) fails e and e.kind is :signed_out
    expect held_weeks() == [march_week(8)] and history_lines().size == 1
    mo.send(booking("Bo", each(3, 7)))
  })
}

test "a booking from an old mark or note is refused" {
  play(() => {
    (mo, _) = (post_weeks(march_weeks([8]), :ordinary), doctor("Ann"))
    stale = booking("Ann", 8)
    (kind, note) = each((Kind.popular, ""), (Kind.ordinary, "No cottage"))
    edit_week(march_week(8), kind, note)
    expect mo.send(stale) fails e and e.code == "changed_elsewhere"
    expect held_weeks() == []
  })
}

test "a doctor who has held a week can be booked for it again" {
  play(() => {
    (mo, ann) = (post_weeks(march_weeks([8]), :ordinary), doctor("Ann"))
    ann.send(reserve(march_week(8)))
    mo.send(releasing_week(march_week(8)))
    mo.send(booking("Ann", 10))
    ann.send(giving_back(ann, march_week(8)))
    expect held_weeks() == []
  })
}

// ## Calling for cover

const no_call = "There's no call for cover for 8–14 Mar 2027 now."

test "the first doctor to answer gets a week that has begun" {
  play(() => {
    (_, ann, _, _) =
      (post_weeks(march_weeks([8]), :ordinary), doctor("Ann"), doctor("Bo"), doctor("Cy"))
    ann.send(reserve(march_week(8)))
    skip_to(march(9))
    manager().send(releasing_week(march_week(8)))
    expect refusal(signed_in("Bo"), answering(11)) == no_call
    manager().send(calling(8))
    signed_in("Bo").send(answering(11))
    expect refusal(signed_in("Cy"), answering(9)) == "8–14 Mar 2027 already has a doctor."
    expect history_lines()[0]
      == "Bo (bo@example.com) | Answered a call | 8–14 Mar 2027, from Thursday 11 March 2027"
  })
}

test "a call is for a free week at short notice, once, by a manager who has seen its mark" {
  play(() => {
    (mo, ann) = (post_weeks(march_weeks([1, 8, 15, 22]), :ordinary), doctor("Ann"))
    ann.send(reserve(march_week(8)))
    mo.send(calling(1))
    expect refusal(mo, calling(1)) == "There's already a call for cover for 1–7 Mar 2027."
    expect refusal(mo, calling(8)) == "8–14 Mar 2027 already has a doctor."
    expect refusal(mo, Server.cover.cancel(march_week(8))) == no_call
    for call in [calling(15), Server.cover.cancel(march_week(1))] {
      expect ann.send(call) fails e and e.kind is :forbidden
      expect anonymous().send(call) fails e and e.kind is :signed_out
    }

    unwarned = calling(15)
    edit_week(march_week(15), :popular)
    expect mo.send(unwarned) fails e and e.code == "changed_elsewhere"

    wait_until("2027-03-07T23:50:00Z")
    expect refusal(manager(), calling(22)) == not_short_notice
    wait_until("2027-03-08T00:00:00Z")
    manager().send(calling(22))
  })
}

test "an answer is a doctor's, with the present note and a day that's left of the week" {
  play(() => {
    (_, _) = (post_weeks(march_weeks([1]), :ordinary), doctor("Bo"))
    manager().send(calling(1))
    skip_to(march(3))
    (bo, stale) = (signed_in("Bo"), answering(3))
    edit_week(march_week(1), :ordinary, "No cottage")
    expect bo.send(stale) fails e and e.code == "changed_elsewhere"
    for day in [2, 8] {
      expect refusal(bo, Server.cover.answer(offer(march_week(1)), march(day)))
        == "The first day has to be a day of 1–7 Mar 2027 that hasn't passed."
    }

    expect refusal(manager(), answering(3)) == "Only doctors can reserve weeks."
    expect anonymous().send(answering(3)) fails e and e.kind is :signed_out
    expect held_weeks() == [] and history_lines() == []
    bo.send(answering(3))
  })
}

test "of three doctors who answer at once, exactly one gets the week" {
  play(() => {
    post_weeks(march_weeks([1]), :ordinary).send(calling(1))
    (doctors, call) = (["Ann", "Bo", "Cy"].map(name => doctor(name)), answering(2))
    simulate(only: [], () => {
      statuses = tasks.map_index(doctors.size, i => doctors[i].post_call(call).status())
      expect statuses.count(it => it == 200) == 1 and statuses.all(it => it < 500)
    })
  })
}

type Loss = gave_back | released | went_with_hard_week | disabled | reposted | answered | booked

test "a doctor can't answer for a week that they've held, however they came to lose it" {
  loss = each(Loss.all)
  play(() => {
    (_, mo, ann) =
      (post_weeks([december]), post_weeks(march_weeks([8, 15]), :popular), doctor("Ann"))
    week = march_week(8)
    match loss {
      :answered => {
        mo.send(calling(8))
        ann.send(answering(8))
      }
      :booked => mo.send(booking("Ann", 8))
      else => ann.send(reserve_pair(week, december))
    }

    match loss {
      :released => mo.send(releasing_week(week))
      :went_with_hard_week => ann.send(giving_back(ann, december))
      :disabled => {
        disable_as_warned("Ann")
        enable("Ann")
      }
      else => ann.send(giving_back(ann, week))
    }

    if loss is :reposted {
      mo.send(Server.posting.withdraw(week, Seen.of(Marking { kind: :popular, note: "" })))
      _ = post_weeks(march_weeks([8]), :popular)
    }

    for day in [8, 15] { mo.send(calling(day)) }
    expect refusal(signed_in("Ann"), answering(8))
      == "You've held 8–14 Mar 2027 before, so only a manager can make you its stand-in."
    signed_in("Ann").send(answering(15))
    doctor("Bo").send(answering(8))
  })
}

test "a call that has ended stays ended, though its week is free again" {
  how = each(CallEnd.all)
  play(() => {
    (_, mo) = (post_weeks([july, december]), post_weeks(march_weeks([8]), :hard))
    (_, bo) = (doctor("Ann"), doctor("Bo"))
    mo.send(calling(8))
    end_call(how)
    expect refusal(bo, answering(8)) == no_call
    mo.send(calling(8))
    bo.send(answering(8))
  })
}

test "a doctor who can't answer can still reserve the week in the usual way" {
  play(() => {
    (_, mo) = (post_weeks([december]), post_weeks(march_weeks([8]), :popular))
    (ann, bo, week) = (doctor("Ann"), doctor("Bo"), march_week(8))
    ann.send(reserve_pair(week, december))
    ann.send(giving_back(ann, week))
    since = checkpoint()
    mo.send(calling(8))
    expect letter_to("Ann", since) == "" and letter_to("Bo", since) != ""
    expect refusal(ann, answering(8)).contains("You've held")
    expect refusal(bo, reserve(march_week(8))).contains("has to be paired")
    ann.send(spend(week, december))
    expect refusal(bo, answering(8)) == "8–14 Mar 2027 already has a doctor."
    ann.send(giving_back(ann, week))
    expect refusal(bo, answering(8)) == no_call
  })
}

// ## What it earns

test "a stand-in's popular week needs no hard week, and can't be given one" {
  play(() => {
    (_, mo, ann) =
      (post_weeks([july, december]), post_weeks(march_weeks([15]), :popular), doctor("Ann"))
    ann.send(reserve(december))
    mo.send(booking("Ann", 15))
    expect ann.send(Server.board.upcoming()).spare == [december]
    expect refusal(ann, change_pair(march_week(15), december, is_new: false))
      == "15–21 Mar 2027 isn't one of your paired popular weeks."
  })
}

test "a stand-in's hard week unlocks a popular one only if they're there by Thursday" {
  (first_day, is_moving) = (each(8..=14), each(false, true))
  play(() => {
    (_, mo, ann) =
      (post_weeks([july, december]), post_weeks(march_weeks([8]), :hard), doctor("Ann"))
    if is_moving { ann.send(reserve_pair(july, december)) }
    mo.send(booking("Ann", first_day))
    (hard, unlocks) = (march_week(8), first_day <= 11)
    expect person(mo, "Ann").unlocked == if unlocks { 1 } else { 0 }
    expect hard_options(ann, july).any(it => it.week == hard) == unlocks
    pairing = if is_moving { change_pair(july, hard, is_new: false) } else { spend(july, hard) }
    expect refusal(ann, pairing)
      == if unlocks {
        ""
      } else {
        "8–14 Mar 2027 unlocks nothing, since your first day is after Thursday."
      }
  })
}

test "a stand-in's hard week can be marked as missed, which releases its popular week" {
  play(() => {
    (_, mo) = (post_weeks([july, late_july]), post_weeks(march_weeks([8, 15]), :hard))
    (ann, bo) = (doctor("Ann"), doctor("Bo"))
    mo.send(booking("Ann", 11))
    mo.send(booking("Bo", 19))
    ann.send(spend(july, march_week(8)))
    expect bo.send(Server.sheet.details(late_july.monday())).listed.standing is :locked
    skip_to(march(15))
    manager().send(marking_missed(march_week(8)))
    expect held_weeks() == [march_week(15)]
  })
}

// ## Booking through the page

test "a manager finds a doctor by name or address, and books them from a day that's left"
    with test_tabs {
  play(() => {
    (_, _, bo) = (post_weeks(march_weeks([1]), :ordinary), doctor("Ann"), doctor("Bo"))
    add_di_and_ed()
    _ = bo.send(Server.account.rename(Edit.of("Bo", "Ann")))
    skip_to(march(5))
    expect manager().send(Server.cover.candidates(march_week(1))).map(it => it.label)
      == ["Ann (ann@example.com)", "Ann (bo@example.com)"]
    tab = manager().open_tab("/weeks/2027-03-01")
    expect days_offered(tab)
      == ["Friday 5 March 2027", "Saturday 6 March 2027", "Sunday 7 March 2027"]
    tab.type("Doctor", "bo@")
    tab.click(css("[role=option]"))
    tab.click("Book this doctor")
    expect tab.count(css("dialog.confirm")) == 0

    tab.type("First day", "Saturday 6 March 2027")
    tab.click("Book this doctor")
    expect warning_in(tab) == [
      "Book Ann (bo@example.com) for 1–7 Mar 2027?",
      "Their first day is Saturday 6 March 2027.",
    ]
    tab.click("Book")
    expect tab.is_visible("Ann (bo@example.com) is booked for 1–7 Mar 2027.")
    expect history_lines()
      == ["Ann (bo@example.com) | Booked by a manager | 1–7 Mar 2027, from Saturday 6 March 2027"]
  })
}

test "a manager is told what a stand-in's week will earn or cost, before booking" with test_tabs {
  (kind, day, warning) = each(
    (
      Kind.popular,
      "Monday 15 March 2027",
      "This popular week will need no hard week from its stand-in.",
    ),
    (Kind.hard, "Thursday 18 March 2027", "The week will unlock a popular one."),
    (
      Kind.hard,
      "Friday 19 March 2027 (unlocks nothing)",
      "That's after Thursday, so the week will unlock nothing.",
    ),
  )

  play(() => {
    (mo, _) = (post_weeks(march_weeks([15]), kind), doctor("Bo"))
    tab = mo.open_tab("/weeks/2027-03-15")
    expect days_offered(tab).count(it => it.ends_with("(unlocks nothing)"))
      == if kind is :hard { 3 } else { 0 }
    tab.type("Doctor", "Bo (bo@example.com)")
    tab.type("First day", day)
    tab.click("Book this doctor")
    expect warning_in(tab)[1].ends_with(warning)
    tab.click(css("dialog.confirm button", text: "Cancel"))
    expect held_weeks() == []
  })
}

test "a booking isn't made if the week becomes popular while the manager is being asked"
    with test_tabs {
  play(() => {
    (mo, _) = (post_weeks(march_weeks([15]), :ordinary), doctor("Bo"))
    tab = mo.open_tab("/weeks/2027-03-15")
    tab.type("Doctor", "Bo (bo@example.com)")
    tab.type("First day", "Monday 15 March 2027")
    tab.click("Book this doctor")
    edit_week(march_week(15), :popular)
    wait(each(0s, 15s))
    tab.click("Book")
    expect tab.has_text(css("body"), "changed since") and held_weeks() == []
  })
}

test "a booking is only offered to a manager, for a free week at short notice" with test_tabs {
  play(() => {
    (mo, ann) = (post_weeks(march_weeks([8, 15, 22]), :ordinary), doctor("Ann"))
    ann.send(reserve(march_week(8)))
    for (viewer, day) in [(copy mo, 8), (mo, 22), (ann, 15)] {
      expect not viewer.open_tab("/weeks/{march(day)}").has_text(css("dialog"), "First day")
    }
  })
}

// ## Calls through the page

fn calls_shown(tab: BrowserTab) -> List<Text> { tab.texts(css(".calls strong")) }

test "a doctor answers a call for a popular week, keeps their hard week spare, and gives it back"
    with test_tabs {
  play(() => {
    (_, mo) = (post_weeks([december]), post_weeks(march_weeks([15, 22]), :popular))
    (bo, cy) = (doctor("Bo"), doctor("Cy"))
    bo.send(reserve(december))
    office = mo.open_tab("/weeks/2027-03-15")
    office.click("Call for cover")
    expect warning_in(office)[1]
      .ends_with("This popular week will need no hard week from its stand-in.")
    office.click("Send the call")
    expect calls_shown(office) == ["15–21 Mar 2027"]

    tab = bo.open_tab("/weeks")
    expect standings(tab) == ["Cover needed", "Unlocked", "Yours"]
    tab.click("See the call for 15–21 Mar 2027")
    expect tab.is_visible("Or reserve it in the usual way") and tab.is_visible("Reserve this week")
    tab.type("First day", "Monday 15 March 2027")
    tab.click("Stand in")
    expect tab.is_visible("You're the stand-in for 15–21 Mar 2027.") and calls_shown(tab) == []
    expect bo.send(Server.board.upcoming()).spare == [december]

    skip_to(march(2))
    bo.send(giving_back(bo, march_week(15)))
    expect held_weeks() == [december]
    later = cy.open_tab("/weeks")
    expect calls_shown(later) == [] and standings(later) == ["Locked", "Locked", "Bo"]
  })
}

test "a doctor answers for this week from a day that's left, knowing what it unlocks"
    with test_tabs {
  play(() => {
    (mo, _) = (post_weeks(march_weeks([1]), :hard), doctor("Bo"))
    mo.send(calling(1))
    skip_to(march(4))
    tab = signed_in("Bo").open_tab("/weeks/2027-03-01")
    expect days_offered(tab) == [
      "Thursday 4 March 2027",
      "Friday 5 March 2027 (unlocks nothing)",
      "Saturday 6 March 2027 (unlocks nothing)",
      "Sunday 7 March 2027 (unlocks nothing)",
    ]
    expect not tab.has_text(css("dialog"), "reserve")
    tab.click("Stand in")
    expect held_weeks() == []

    tab.type("First day", "Friday 5 March 2027 (unlocks nothing)")
    tab.set_network(each(:ok, :lost_reply(1)))
    tab.click("Stand in")
    wait(45s)
    expect standings(tab) == ["Yours"] and history_lines().size == 1
    expect headline(open_tab("/", browser: "shop"))[2] == "A doctor arrives on Friday 5 March 2027."
  })
}

test "a call is shown to managers and to those who can answer, until it's cancelled or its week ends"
    with test_tabs {
  play(() => {
    (mo, ann, bo) = (post_weeks(march_weeks([1, 8]), :ordinary), doctor("Ann"), doctor("Bo"))
    ann.send(reserve(march_week(8)))
    ann.send(giving_back(ann, march_week(8)))
    for day in [8, 1] { mo.send(calling(day)) }
    (hers, his) = (ann.open_tab("/weeks/2027-03-08"), bo.open_tab("/weeks"))
    office = mo.open_tab("/weeks/2027-03-08")
    expect calls_shown(hers) == ["1–7 Mar 2027"] and not hers.is_visible("Stand in")
    expect calls_shown(his) == ["1–7 Mar 2027", "8–14 Mar 2027"]
    expect calls_shown(office) == calls_shown(his) and not office.is_visible("Call for cover")

    office.click("Cancel the call")
    expect becomes_true(15s, () => calls_shown(his) == ["1–7 Mar 2027"])
    for tab in [hers, his, office] { tab.close() }
    wait_until("2027-03-08T00:00:00Z")
    for name in ["Bo", "Mo"] {
      tab = signed_in(name).open_tab("/weeks/2027-03-01")
      expect calls_shown(tab) == [] and not tab.has_text(css("dialog"), "cover")
    }
  })
}

test "a doctor doesn't answer from a sheet whose note has just changed" with test_tabs {
  play(() => {
    (mo, bo) = (post_weeks(march_weeks([8]), :ordinary), doctor("Bo"))
    mo.send(calling(8))
    tab = bo.open_tab("/weeks/2027-03-08")
    tab.type("First day", "Monday 8 March 2027")
    tab.set_network(:late_request(5s))
    tab.click("Stand in")
    edit_week(march_week(8), :ordinary, "No cottage")
    wait(30s)
    expect tab.has_text(css("body"), "changed since") and held_weeks() == []
  })
}
