import test_tabs { BrowserTab, css, open_tab }
import server/scenarios { becomes_true, wait }
import ../share/weeks { Kind }
import ./helpers {
  booking, calling, doctor, manager, post_season, post_weeks, releasing_week, reserve, reserve_pair,
  signed_in, spend, standings,
}
import ./main { play }
import ./season {
  december, december_2028, january, january_2030, july, late_july, march, march_week, march_weeks,
  october, skip_to,
}

with scenarios, test_tabs

test "a doctor is told when nothing is posted, and a visitor is asked to sign in" {
  play(() => {
    expect doctor("Ann").open_tab("/weeks").is_visible("No weeks have been posted yet.")
    expect open_tab("/weeks", browser: "phone").is_visible("Sign in")
  })
}

test "a doctor sees each week under its month, with its mark and who holds it" {
  play(() => {
    (_, ann, bo) = (post_season(), doctor("Ann"), doctor("Bo"))
    bo.send(reserve_pair(july, december))
    ann.send(reserve(october))
    tab = ann.open_tab("/weeks")
    expect tab.texts(css(".months h2"))
      == ["March 2027", "July 2027", "October 2027", "December 2027", "January 2028"]
    expect tab.texts(css(`[aria-label="July 2027"] .days`)) == ["5–11 Jul", "26 Jul – 1 Aug"]
    expect standings(tab) == ["Locked", "Open", "Bo", "Locked", "Yours", "Bo", "Open"]

    tab.click("Hard to fill")
    expect tab.texts(css(".days")) == ["15–21 Mar", "6–12 Dec", "10–16 Jan"]
    tab.click("Only open weeks")
    expect tab.texts(css(".days")) == ["15–21 Mar", "10–16 Jan"]
    tab.click("Ordinary")
    expect tab.is_visible("There are no weeks like that just now.")
  })
}

test "each spare hard week unlocks one popular week, for its own doctor" {
  play(() => {
    (_, ann, bo) = (post_season(), doctor("Ann"), doctor("Bo"))
    for hard in [december, january] { ann.send(reserve(hard)) }
    tab = ann.open_tab("/weeks")
    expect tab.is_visible("You've unlocked 2 popular weeks")
    expect tab.is_visible("Earned by 6–12 Dec 2027 and 10–16 Jan 2028. There are 3 to choose from.")
    expect standings(tab) == ["Unlocked", "Open", "Unlocked", "Unlocked", "Open", "Yours", "Yours"]
    expect bo.open_tab("/weeks").is_visible("Take a hard-to-fill week to unlock a popular one")

    ann.send(spend(july, december))
    expect becomes_true(15s, () => tab.is_visible("You've unlocked 1 popular week"))
    expect tab.is_visible("Earned by 10–16 Jan 2028. There are 2 to choose from.")
    ann.send(spend(late_july, january))
    expect becomes_true(15s, () => standings(tab)[0] == "Locked")
  })
}

test "a doctor whose hard weeks are all spent is told that they're in use" {
  play(() => {
    (_, ann, bo) = (post_season(), doctor("Ann"), doctor("Bo"))
    ann.send(reserve_pair(july, december))
    tab = ann.open_tab("/weeks")
    expect tab.texts(css(".unlocks h2")) == ["Your hard week is in use"]
    expect bo.open_tab("/weeks").is_visible("Take a hard-to-fill week to unlock a popular one")

    ann.send(reserve_pair(late_july, january))
    tab.reload()
    expect tab.texts(css(".unlocks h2")) == ["Your hard weeks are in use"]
    expect not tab.has_text(css("body"), "Take a hard-to-fill week")
  })
}

test "a doctor is told when their spare hard weeks are too late for the weeks that are open" {
  play(() => {
    (_, ann) = (post_weeks([july, december, december_2028, january_2030]), doctor("Ann"))
    for hard in [december_2028, january_2030] { ann.send(reserve(hard)) }
    tab = ann.open_tab("/weeks")
    expect tab.texts(css(".unlocks p")) == [
      "Earned by 4–10 Dec 2028 and 7–13 Jan 2030. That's too late for those that are open, but this doesn't expire.",
      "Some weeks stay locked. A hard week has to begin at most 52 weeks after its popular week.",
    ]
    tab.click("5–11 Jul 2027, Popular, Locked")
    expect tab.is_visible(
      "Your hard weeks, 4–10 Dec 2028 and 7–13 Jan 2030, are too late to unlock this one."
    )
    expect tab.texts(css("dialog label")) == ["6–12 Dec 2027"]

    ann.send(reserve(december))
    expect becomes_true(15s, () => standings(tab)[0] == "Unlocked")
    expect not tab.has_text(css("body"), "too late")
  })
}

test "a manager sees how much is covered, from this week on" {
  play(() => {
    (_, ann) = (post_season(), doctor("Ann"))
    ann.send(reserve_pair(july, december))
    ann.send(reserve(january))
    skip_to(march(15))
    tab = manager().open_tab("/weeks")
    expect standings(tab) == ["No doctor", "Ann", "Open", "Open", "Ann", "Ann"]
    expect tab.texts(css(".stats dd")) == [
      "3 of 6", "Next to fill: 15–21 Mar 2027", "1 of 2", "1 open", "0 of 1", "1 open",
      "2 of 3", "1 open",
    ]
  })
}

test "for a manager, this week is open until it ends, and for a doctor it isn't" {
  today = each(1, 7, 8)
  play(() => {
    (_, ann, _) = (post_weeks(march_weeks([1, 8]), :ordinary), doctor("Ann"), doctor("Cy"))
    ann.send(reserve(march_week(8)))
    skip_to(march(today))
    (office, his) = (manager().open_tab("/weeks"), signed_in("Cy").open_tab("/weeks"))
    for tab in [copy office, copy his] { tab.click("Only open weeks") }
    expect his.is_visible("There are no weeks like that just now.")
    if today == 8 {
      expect office.is_visible("Nothing left to fill") and standings(office) == []
      return
    }

    expect office.texts(css(".stats dd")) == [
      "1 of 2",
      "Next to fill: 1–7 Mar 2027",
      "0 of 0",
      "0 open",
      "1 of 2",
      "1 open",
      "0 of 0",
      "0 open",
    ]
    expect office.texts(css(".days")) == ["1–7 Mar"] and standings(office) == ["No doctor"]
  })
}

test "a hard week that began with no doctor is open to a manager, and can't be marked as missed" {
  play(() => {
    _ = post_weeks(march_weeks([8, 15]), :hard)
    doctor("Ann").send(reserve(march_week(8)))
    skip_to(march(15))
    office = manager().open_tab("/weeks")
    expect office.texts(css(".days")) == ["8–14 Mar", "15–21 Mar"]
    expect standings(office) == ["Ann", "No doctor"]
    office.click("Only open weeks")
    expect office.texts(css(".days")) == ["15–21 Mar"]
    office.click("15–21 Mar 2027, Hard to fill, No doctor")
    expect office.is_visible("Call for cover") and not office.is_visible("Mark as missed")
    hers = signed_in("Ann").open_tab("/weeks/2027-03-15")
    expect hers.is_visible("It's too late to reserve this week.")
  })
}

type Filling = unposted | empty | called | held | released

// Each of three weeks is drawn with a mark, and the manager looks on any day of them.
test "a manager's open weeks are exactly the posted ones that have no doctor and haven't ended" (
  drawn: [(Kind, Filling); 3],
  days_on: u8,
) {
  set_time_limit(2m)
  play(() => {
    (mo, _) = (post_weeks([october]), doctor("Ann"))
    signed_in("Ann").send(reserve(october))
    today = 1 + Int(days_on % 21)
    var gaps = List<(Int, Kind)>()
    for i, (kind, filling) in drawn {
      monday = 1 + i * 7
      if filling is :unposted { continue }
      _ = post_weeks(march_weeks([monday]), kind)
      if filling is :called { mo.send(calling(monday)) }
      if filling is :held | :released { mo.send(booking("Ann", monday + 3)) }
      if filling is :released { mo.send(releasing_week(march_week(monday))) }
      if filling is not :held and monday + 6 >= today { gaps.push((monday, kind)) }
    }

    skip_to(march(today))
    office = manager().open_tab("/weeks")
    expect office.is_visible(match gaps.first() {
      some((monday, _)) => "Next to fill: {march_week(monday).dates()}"
      none => "Nothing left to fill"
    })

    expect office.texts(css(".stats dd")).filter(it => it.ends_with(" open"))
      == Kind.all.map(kind => "{gaps.count(gap => gap.1 == kind)} open")
    office.click("Only open weeks")
    expect office.texts(css(".days")) == gaps.map(gap => march_week(gap.0).days())
  })
}
