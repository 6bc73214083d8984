import test_tabs { css }
import server/scenarios { TestClient, anonymous, checkpoint, wait }
import ./helpers {
  booking, change_pair, disabling, doctor, held_weeks, invited, letters_to, mailed_code, manager,
  person, post_season, post_weeks, refusal, reserve, reserve_pair, signed_in, spend, warning_in,
}
import ./main { play }
import ./people
import ./reset
import ./season {
  december, january, july, march, march_hard, march_popular, march_week, march_weeks, october,
  skip_to,
}

test "a manager invites another, demotes them, and disables them" with scenarios, test_tabs {
  play(() => {
    (office, since) = (manager().open_tab("/people"), checkpoint())
    office.click("Invite someone")
    office.type("Their name", "ann")
    office.type("Their email", "ann@example.com")
    office.type("Their role", "Practice manager")
    office.click("Invite")
    anonymous().send(Server.reset.set_password(mailed_code("ann", since), "a-password"))

    ann = signed_in("ann")
    expect ann.send(Server.people.list()).size == 2
    wait(5s)
    office.click("Change ann")
    office.click("Make a doctor")
    expect ann.send(Server.people.list()) fails e and e.kind is :forbidden
    office.click("Change ann")
    office.click("Disable")
    office.click(css("dialog button", text: "Disable"))
    expect ann.send(Server.people.list()) fails e and e.kind is :signed_out
  })
}

test "a doctor can't invite anyone, give a role or disable anyone" with scenarios {
  play(() => {
    ((ann, ann_id), (_, bo_id)) = (invited("ann", :doctor), invited("bo", :doctor))
    inviting = Server.people.invite("cy", "cy@example.com", :doctor)
    expect ann.send(inviting) fails e and e.kind is :forbidden
    expect ann.send(Server.people.set_role(ann_id, :manager)) fails e and e.kind is :forbidden
    expect ann.send(disabling(bo_id)) fails e and e.kind is :forbidden
    expect ann.send(Server.people.invite_again(bo_id)) fails e and e.kind is :forbidden
  })
}

test "a manager can disable another, even the first, but not themselves" with scenarios {
  play(() => {
    ((ann, ann_id), first) = (invited("ann", :manager), manager())
    ann.send(disabling(person(ann, "mo").id))
    expect first.send(Server.people.list()) fails e and e.kind is :signed_out
    expect ann.send(disabling(ann_id)) fails e and e.kind is :forbidden
  })
}

test "a manager sees what each doctor holds, has worked and has unlocked"
    with scenarios, test_tabs {
  play(() => {
    (_, ann, _) = (post_season(), doctor("Ann"), doctor("Bo"))
    ann.send(reserve_pair(march_popular, december))
    for week in [march_hard, october, january] { ann.send(reserve(week)) }
    skip_to(march(15))
    tab = manager().open_tab("/people")
    expect tab.texts(css("tbody strong")) == ["Ann", "Bo", "Practice manager"]
    expect tab.texts(css("tbody td:nth-child(3)")) == ["4", "0", "–"]
    expect tab.texts(css("tbody td:nth-child(4)")) == ["1", "0", "–"]
    expect tab.texts(css("tbody td:nth-child(5)")) == ["2", "0", "–"]
  })
}

test "disabling a doctor releases their later weeks, after a warning" with scenarios, test_tabs {
  play(() => {
    (_, ann, bo) = (post_season(), doctor("Ann"), doctor("Bo"))
    ann.send(reserve_pair(march_popular, january))
    ann.send(reserve_pair(july, december))
    bo.send(reserve(october))
    skip_to(march(8))
    tab = manager().open_tab("/people")
    tab.click("Change Ann")
    tab.click("Disable")
    expect warning_in(tab) == [
      "Disable Ann?",
      "They won't be able to sign in, and these weeks will be released: 5–11 Jul 2027, 6–12 Dec 2027, 10–16 Jan 2028. They'll no longer owe a hard week for 8–14 Mar 2027, even if you enable them again. They'll keep this week, 8–14 Mar 2027, and islanders are told of a doctor until you release it.",
    ]
    tab.click(css("dialog button", text: "Disable"))
    expect held_weeks() == [march_popular, october] and tab.is_visible("Disabled")
    expect ann.send(reserve(december)) fails e and e.kind is :signed_out

    tab.click("Change Ann")
    tab.click("Enable")
    signed_in("Ann").send(reserve(december))
  })
}

test "a manager is warned that disabling a doctor lets them off a hard week that they owe"
    with scenarios, test_tabs {
  play(() => {
    _ = post_season()
    doctor("Ann").send(reserve_pair(march_popular, december))
    skip_to(march(22))
    tab = manager().open_tab("/people")
    tab.click("Change Ann")
    tab.click("Disable")
    expect warning_in(tab) == [
      "Disable Ann?",
      "They won't be able to sign in, and these weeks will be released: 6–12 Dec 2027. They'll no longer owe a hard week for 8–14 Mar 2027, even if you enable them again.",
    ]
  })
}

test "a warning about disabling is out of date once a popular week that it lists has been paid for"
    with test_tabs, scenarios {
  play(() => {
    _ = post_season()
    doctor("Ann").send(reserve_pair(march_popular, december))
    signed_in("Ann").send(reserve(march_hard))
    skip_to(march(22))
    mo = manager()
    warned = Seen.of(person(mo, "Ann").departure)
    signed_in("Ann").send(change_pair(march_popular, march_hard, is_new: false))
    expect refusal(mo, Server.people.disable(warned)).contains("have changed since you saw them")

    tab = mo.open_tab("/people")
    tab.click("Change Ann")
    tab.click("Disable")
    expect warning_in(tab)[1]
      == "They won't be able to sign in, and these weeks will be released: 6–12 Dec 2027."
  })
}

test "a doctor's weeks aren't lost unseen, by disabling, promoting or removing them"
    with scenarios {
  play(() => {
    (mo, (ann, ann_id)) = (post_season(), invited("Ann", :doctor))
    ann.send(reserve(october))
    expect refusal(mo, disabling(ann_id)).contains("Their weeks have changed since you saw them.")
    expect refusal(mo, Server.people.set_role(ann_id, :manager)).contains("release theirs first")
    expect mo.send(Server.people.invite("Ann", "ann@example.com", :manager)) fails e
      and e.code == "taken"
    expect mo.send(Server.people.withdraw(ann_id)) fails e and e.code == "in_use"
    expect held_weeks() == [october]
  })
}

test "a doctor isn't disabled on a warning that leaves out their newest week"
    with scenarios, test_tabs {
  play(() => {
    (mo, ann) = (post_season(), doctor("Ann"))
    ann.send(reserve(december))
    tab = mo.open_tab("/people")
    tab.click("Change Ann")
    tab.click("Disable")
    ann.send(spend(july, december))
    wait(each(0s, 15s))
    tab.click(css("dialog button", text: "Disable"))
    expect tab.has_text(css("body"), "changed since")
    expect held_weeks() == [july, december] and not person(mo, "Ann").is_disabled
  })
}

test "a warning about disabling names the present week, and is out of date without it"
    with scenarios, test_tabs {
  play(() => {
    (mo, (max, _), _) =
      (post_weeks(march_weeks([1]), :ordinary), invited("Max", :manager), doctor("Bo"))
    tab = mo.open_tab("/people")
    tab.click("Change Bo")
    tab.click("Disable")
    expect warning_in(tab)[1] == "They won't be able to sign in."
    max.send(booking("Bo", 4))
    wait(each(0s, 15s))
    tab.click(css("dialog button", text: "Disable"))
    expect tab.has_text(css("body"), "changed since")
    expect signed_in("Bo").send(Server.account.my_name()) == "Bo"

    tab.click("Change Bo")
    tab.click("Disable")
    expect warning_in(tab)[1]
      == "They won't be able to sign in. They'll keep this week, 1–7 Mar 2027, and islanders are told of a doctor until you release it."
    tab.click(css("dialog button", text: "Disable"))
    expect person(mo, "Bo").is_disabled and held_weeks() == [march_week(1)]
  })
}

// Bo gets 8–14 Mar in either way. It's next week, then this one from its Monday to its Sunday, and
// then last week.
test "the warning about disabling names each of a doctor's weeks that hasn't ended"
    with scenarios, test_tabs {
  set_time_limit(2m)
  (is_stand_in, has_later, today) = (each(false, true), each(false, true), each(7, 8, 14, 15))
  play(() => {
    (mo, bo) = (post_weeks(march_weeks([8, 22]), :ordinary), doctor("Bo"))
    if is_stand_in { mo.send(booking("Bo", 11)) } else { bo.send(reserve(march_week(8))) }
    if has_later { bo.send(reserve(march_week(22))) }
    skip_to(march(today))
    tab = manager().open_tab("/people")
    tab.click("Change Bo")
    tab.click("Disable")
    warning = copy warning_in(tab)[1]
    expect warning.contains("8–14 Mar 2027") == (today < 15)
    expect warning.contains("22–28 Mar 2027") == has_later
    tab.click(css("dialog button", text: "Disable"))
    expect person(manager(), "Bo").is_disabled
    expect warning.contains("islanders are told of a doctor until") != held_weeks().is_empty()
  })
}

test "a manager sends an invitation again, and then withdraws it" with scenarios, test_tabs {
  play(() => {
    mo = manager()
    mo.send(Server.people.invite("Ann", "ann@example.com", :doctor))
    wait(1h)
    (tab, since) = (mo.open_tab("/people"), checkpoint())
    tab.click("Change Ann")
    tab.click("Invite again")
    code = mailed_code("Ann", since)
    tab.click("Change Ann")
    tab.click("Withdraw invitation")
    expect tab.texts(css("tbody strong")) == ["Practice manager"]
    expect anonymous().send(Server.reset.set_password(code, "a-password")) fails _
  })
}

test "sending an invitation again doesn't bring back one that has just been withdrawn"
    with scenarios, test_tabs {
  play(() => {
    mo = manager()
    mo.send(Server.people.invite("Max", "max@example.com", :manager))
    tab = mo.open_tab("/people")
    tab.click("Change Max")
    tab.set_network(:late_request(5s))
    tab.click("Invite again")
    mo.send(Server.people.withdraw(person(mo, "Max").id))
    wait(30s)
    expect mo.send(Server.people.list()).map(it => it.email) == ["mo@example.com"]
    expect tab.has_text(css("body"), "That invitation has been withdrawn.")
  })
}

type Meanwhile = nothing | withdrawn | replaced | renamed | made_a_doctor | disabled | accepted

test "sending an invitation again changes no account, whatever has happened since it was shown"
    with scenarios, test_tabs {
  meanwhile = each(Meanwhile.all)
  play(() => {
    (mo, since) = (manager(), checkpoint())
    mo.send(Server.people.invite("Max", "max@example.com", :manager))
    (code, id, tab) = (mailed_code("Max", since), person(mo, "Max").id, mo.open_tab("/people"))
    tab.click("Change Max")
    tab.set_network(:late_request(10s))
    tab.click("Invite again")
    match meanwhile {
      :nothing => {}
      :withdrawn => mo.send(Server.people.withdraw(id))
      :replaced => {
        mo.send(Server.people.withdraw(id))
        mo.send(Server.people.invite("Maxine", "max@example.com", :doctor))
      }
      :renamed => mo.send(Server.people.invite("Maxine", "max@example.com", :manager))
      :made_a_doctor => mo.send(Server.people.set_role(id, :doctor))
      :disabled => mo.send(disabling(id))
      :accepted => anonymous().send(Server.reset.set_password(code, "a-password"))
    }

    wait(2s)
    (everyone, settled) = (mo.send(Server.people.list()), checkpoint())
    wait(1m)
    expect mo.send(Server.people.list()) == everyone
    expect letters_to("Max", settled).size
      == if meanwhile is :nothing | :renamed | :made_a_doctor { 1 } else { 0 }
  })
}
