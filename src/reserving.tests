import calls { Edit }
import tasks
import test_tabs { css }
import server/scenarios { TestClient, anonymous, becomes_true, kill, start, wait }
import ../share/weeks { week }
import ./helpers {
  change_pair, doctor, edit_week, giving_back, held_weeks, offer, post_season, post_weeks, refusal,
  reserve, reserve_pair, signed_in, spend, standings,
}
import ./main { play }
import ./season {
  december, december_2028, hard_52_after_july, hard_53_after_july, january, january_2030, july,
  july_2028, late_july, march, march_hard, march_popular, october, skip_to,
}

with scenarios

test "a week is held by the first doctor to reserve it, even after a restart" {
  play(() => {
    (_, ann, bo) = (post_season(), doctor("Ann"), doctor("Bo"))
    ann.send(reserve(october))
    kill()
    start([])
    expect refusal(bo, reserve(october)) == "Another doctor has just reserved 4–10 Oct 2027."
    expect refusal(ann, reserve(october)) == "You already hold 4–10 Oct 2027."
  })
}

test "a popular week takes a hard week of the doctor's own" {
  play(() => {
    (_, ann, bo) = (post_season(), doctor("Ann"), doctor("Bo"))
    ann.send(reserve(october))
    bo.send(reserve(december))
    expect refusal(ann, reserve(july)) == "A popular week has to be paired with a hard-to-fill one."
    for not_hers in [october, december, january, july] {
      expect refusal(ann, spend(july, not_hers))
        == "{not_hers.dates()} isn't one of your hard weeks."
    }

    expect refusal(bo, spend(january, december)) == "Only a popular week is paired with a hard one."
    bo.send(spend(july, december))
  })
}

test "a hard week supports only one popular week" {
  play(() => {
    (_, ann) = (post_season(), doctor("Ann"))
    ann.send(reserve_pair(july, december))
    expect refusal(ann, spend(late_july, december))
      == "6–12 Dec 2027 already supports 5–11 Jul 2027. Choose another hard week."
    ann.send(reserve_pair(late_july, january))
  })
}

test "a doctor who misses either week of a pair isn't left with the other" {
  play(() => {
    (_, ann, bo, cy) = (post_season(), doctor("Ann"), doctor("Bo"), doctor("Cy"))
    ann.send(reserve_pair(july, december))
    expect refusal(bo, reserve_pair(july, january)).contains("just reserved 5–11 Jul")
    expect refusal(bo, reserve_pair(late_july, december)).contains("just reserved 6–12 Dec")
    expect refusal(bo, reserve_pair(late_july, october)).contains("isn't one of your hard weeks")
    cy.send(reserve_pair(late_july, january))
    cy.send(reserve(october))
  })
}

test "a week that has begun can't be reserved, but a worked hard week still counts" {
  play(() => {
    (_, ann) = (post_season(), doctor("Ann"))
    ann.send(reserve(march_hard))
    skip_to(march(8))
    expect refusal(signed_in("Ann"), spend(march_popular, march_hard))
      == "It's too late to reserve 8–14 Mar 2027."
    skip_to(march(29))
    signed_in("Ann").send(spend(july, march_hard))
  })
}

test "only a doctor reserves, and only a week that's posted as they saw it" {
  play(() => {
    (mo, ann) = (post_season(), doctor("Ann"))
    expect refusal(mo, each(reserve(october), reserve_pair(july, december)))
      == "Only doctors can reserve weeks."
    expect anonymous().send(reserve(october)) fails e and e.kind is :signed_out
    unposted = Seen.of(Offer { week: week("2027-11-01"), kind: :ordinary, note: "" })
    expect refusal(ann, Server.reserving.reserve(unposted)) == "1–7 Nov 2027 is no longer on offer."
    misread = Seen.of(Offer { ..offer(october).value, kind: :hard })
    expect ann.send(Server.reserving.reserve(misread)) fails e and e.code == "changed_elsewhere"
  })
}

test "of four doctors who reserve one week at once, exactly one gets it" {
  play(() => {
    _ = post_season()
    (doctors, call) = (["Ann", "Bo", "Cy", "Di"].map(name => doctor(name)), reserve(october))
    simulate(only: [], () => {
      replies = tasks.map_index(doctors.size, i => doctors[i].post_call(call))
      expect replies.count(reply => reply.status() == 200) == 1
    })
  })
}

test "a doctor who spends one hard week twice at once gets one popular week" {
  play(() => {
    (_, ann) = (post_season(), doctor("Ann"))
    ann.send(reserve(december))
    both = [july, late_july].map(popular => spend(popular, december))
    simulate(only: [], () => {
      replies = tasks.map_index(both.size, i => ann.post_call(both[i]))
      expect replies.count(reply => reply.status() == 200) == 1
    })
  })
}

test "a pair is reserved once and whole, even if the server crashes or its disk fails" {
  play(() => {
    (_, ann) = (post_season(), doctor("Ann"))
    (same_call, pair) =
      (ann.with_header("idempotency-key", "first-pair"), reserve_pair(july, december))
    _ = simulate(() => same_call.post_call(pair))
    same_call.send(pair)
    expect refusal(ann, spend(late_july, december)).contains("already supports 5–11 Jul")
  })
}

// ## Through the page

test "a doctor takes a hard week, and spends it on a popular one" with test_tabs {
  play(() => {
    (_, tab) = (post_season(), doctor("Ann").open_tab("/weeks"))
    tab.click("6–12 Dec 2027, Hard to fill, Open")
    tab.click("Reserve this week")
    expect tab.is_visible("6–12 Dec 2027 is yours, and it unlocks a popular week.")
    tab.click("5–11 Jul 2027, Popular, Unlocked")
    expect tab.is_checked("6–12 Dec 2027")
    tab.click("Reserve this week")
    expect tab.is_visible("5–11 Jul 2027 is yours, paired with 6–12 Dec 2027.")
    expect standings(tab) == ["Locked", "Open", "Yours", "Locked", "Open", "Yours", "Open"]
  })
}

test "a doctor reserves a pair in one step, whatever the network does" with test_tabs {
  play(() => {
    _ = post_season()
    doctor("Bo").send(reserve(december))
    tab = doctor("Ann").open_tab("/weeks/2027-07-08")
    expect tab.texts(css("dialog label")) == ["15–21 Mar 2027", "10–16 Jan 2028"]
    expect tab.is_disabled("Reserve both weeks")
    tab.click("10–16 Jan 2028")
    tab.set_network(each(:ok, :lost_request(1), :lost_reply(1), :repeat(5s)))
    tab.click("Reserve both weeks")
    wait(45s)
    expect tab.address() == "/weeks"
    expect standings(tab) == ["Locked", "Open", "Yours", "Locked", "Open", "Bo", "Yours"]
  })
}

test "of two doctors who both see a week as open, the second is told who has it" with test_tabs {
  play(() => {
    _ = post_season()
    (ann, bo) =
      (doctor("Ann").open_tab("/weeks/2027-10-04"), doctor("Bo").open_tab("/weeks/2027-10-04"))
    bo.set_network(:late_request(2s))
    bo.click("Reserve this week")
    ann.click("Reserve this week")
    expect becomes_true(10s, () => bo.is_visible("Another doctor has just reserved 4–10 Oct 2027."))
    expect becomes_true(10s, () => bo.is_visible("Ann holds this week."))
  })
}

test "a doctor is told if the hard week that they've ticked is taken meanwhile" with test_tabs {
  play(() => {
    (_, tab) = (post_season(), doctor("Ann").open_tab("/weeks/2027-07-05"))
    tab.click("6–12 Dec 2027")
    doctor("Bo").send(reserve(december))
    expect becomes_true(15s, () => tab.is_visible("6–12 Dec 2027 is no longer available."))
    expect tab.is_disabled("Reserve both weeks")
  })
}

test "a link to a week that isn't posted says so" with test_tabs {
  play(() => {
    tab = doctor("Ann").open_tab(each("/weeks/2027-07-05", "/weeks/1900-01-01"))
    expect tab.is_visible("That week isn't on offer.")
  })
}

test "a hard week that has begun isn't offered for a pair" with test_tabs {
  play(() => {
    (_, _) = (post_season(), doctor("Ann"))
    skip_to(march(15))
    tab = signed_in("Ann").open_tab("/weeks/2027-07-05")
    expect tab.texts(css("dialog label")) == ["6–12 Dec 2027", "10–16 Jan 2028"]
  })
}

// ## How late a hard week may be

test "a doctor can't put off the hard week that they owe by over 52 weeks" {
  play(() => {
    _ = post_weeks([march_popular, december, january, january_2030])
    doctor("Ann").send(reserve_pair(march_popular, december))
    skip_to(march(15))
    ann = signed_in("Ann")
    expect refusal(ann, change_pair(march_popular, january_2030))
      == "7–13 Jan 2030 is too late for 8–14 Mar 2027. A hard week has to begin at most 52 weeks after its popular week."
    expect held_weeks() == [december]

    ann.send(change_pair(march_popular, january))
    ann.send(giving_back(ann, december))
    expect refusal(ann, giving_back(ann, january)).contains("You owe this week for 8–14 Mar 2027")
  })
}

test "a hard week is offered and accepted 52 weeks after a popular one, but not 53" with test_tabs {
  play(() => {
    (_, ann) = (post_weeks([july, hard_52_after_july, hard_53_after_july]), doctor("Ann"))
    tab = ann.open_tab("/weeks/2027-07-05")
    expect tab.texts(css("dialog label")) == ["3–9 Jul 2028"]
    expect refusal(ann, reserve_pair(july, hard_53_after_july)).contains("is too late for")
    expect held_weeks() == []
    tab.click("3–9 Jul 2028")
    tab.click("Reserve both weeks")
    expect held_weeks() == [july, hard_52_after_july]
  })
}

test "a hard week doesn't unlock a popular one that it's too late for, and its doctor is told why"
    with test_tabs {
  play(() => {
    (_, ann) = (post_weeks([july, july_2028, december_2028]), doctor("Ann"))
    ann.send(reserve(december_2028))
    tab = ann.open_tab("/weeks")
    expect tab.is_visible("Earned by 4–10 Dec 2028. There's one to choose.")
    tab.click("5–11 Jul 2027, Popular, Locked")
    expect tab.is_visible("Your hard week, 4–10 Dec 2028, is too late to unlock this one.")
    expect tab.count(css("dialog label")) == 0
    expect refusal(ann, spend(july, december_2028)).contains("is too late for")

    tab.click("Close")
    tab.click("17–23 Jul 2028, Popular, Unlocked")
    expect not tab.has_text(css("dialog"), "too late")
    tab.click("Reserve this week")
    expect held_weeks() == [july_2028, december_2028]
  })
}

test "a pair's sheets offer the hard weeks that are soon enough for its popular week"
    with test_tabs {
  play(() => {
    (_, ann) = (
      post_weeks([july, december, hard_52_after_july, hard_53_after_july, december_2028]),
      doctor("Ann"),
    )
    ann.send(reserve_pair(july, december))
    ann.send(reserve(december_2028))
    tab = ann.open_tab(each("/weeks/2027-07-05", "/weeks/2027-12-06"))
    tab.click("Pair 5–11 Jul with another hard week")
    expect tab.texts(css("dialog label")) == ["3–9 Jul 2028"]
    expect refusal(ann, change_pair(july, december_2028, is_new: false)).contains("is too late for")
  })
}

// ## A hard week's note

// The note changes either while her request is on its way, or while she's still deciding.
test "making or changing a pair doesn't reserve a hard week whose note hasn't been seen"
    with test_tabs {
  (is_moving, is_on_its_way) = (each(false, true), each(true, false))
  play(() => {
    (_, ann) = (post_season(), doctor("Ann"))
    if is_moving { ann.send(reserve_pair(july, january)) }
    (tab, held_before) = (ann.open_tab("/weeks/2027-07-05"), held_weeks())
    if is_moving { tab.click("Pair 5–11 Jul with another hard week") }
    button = if is_moving { "Change the pair" } else { "Reserve both weeks" }
    tab.click("6–12 Dec 2027")
    if is_on_its_way {
      tab.set_network(:late_request(5s))
      tab.click(button)
    }

    edit_week(december, :hard, "No cottage this week")
    wait(30s)
    tab.set_network(:ok)
    expect held_weeks() == held_before
    expect tab.is_disabled(button)
    expect tab.is_visible("The note for 6–12 Dec 2027 has changed. Please look again.")

    tab.click(css("dialog label", showing: "No cottage this week"))
    tab.click(button)
    expect tab.is_visible(
      if is_moving {
        "5–11 Jul 2027 is now paired with 6–12 Dec 2027."
      } else {
        "5–11 Jul 2027 is yours, paired with 6–12 Dec 2027."
      }
    )
    expect held_weeks()[..2] == [july, december]
  })
}

test "a request that has a hard week's old note is refused, unless the doctor already holds it" {
  play(() => {
    (mo, ann) = (post_season(), doctor("Ann"))
    ann.send(reserve_pair(late_july, january))
    edit_week(december, :hard, "No cottage this week")
    for call in [reserve_pair(july, december), change_pair(late_july, december)] {
      expect refusal(ann, call) == "6–12 Dec 2027 has changed since you saw it. Please look again."
    }

    expect held_weeks() == [late_july, january] and mo.send(Server.history.recent()).size == 1

    ann.send(reserve(march_hard))
    edit_week(march_hard, :hard, "Gales")
    ann.send(each(spend(july, march_hard), change_pair(late_july, march_hard, is_new: false)))
  })
}

test "a hard week that the doctor holds stays chosen when its note changes" with test_tabs {
  play(() => {
    (_, ann) = (post_season(), doctor("Ann"))
    ann.send(reserve(december))
    tab = ann.open_tab("/weeks/2027-07-05")
    edit_week(december, :hard, "Gales")
    expect becomes_true(15s, () => tab.has_text(css("dialog"), "Gales"))
    tab.click("Reserve this week")
    expect held_weeks() == [july, december]
  })
}
