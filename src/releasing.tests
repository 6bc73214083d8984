import calls { ExportCall }
import tasks
import test_tabs { BrowserTab, css }
import server/scenarios { TestClient, anonymous, wait }
import ./board
import ./helpers {
  change_pair, doctor, giving_back, held_weeks, manager, marking_missed, post_season, post_weeks,
  refusal, releasing_week, reserve, reserve_pair, seen_by, signed_in, spend, standings, warning_in,
}
import ./island
import ./main { play }
import ./season {
  december, january, july, late_july, march, march_hard, march_popular, march_week, october,
  skip_to, wait_until,
}
import ./sheet
import ./stays

with scenarios, test_tabs

test "giving back a hard week releases its own popular week, after a warning" {
  play(() => {
    (_, ann) = (post_season(), doctor("Ann"))
    ann.send(reserve_pair(july, december))
    ann.send(reserve_pair(late_july, january))
    tab = ann.open_tab("/weeks/2027-12-06")
    expect tab.is_visible("It supports the popular week 5–11 Jul 2027.")
    tab.click("Give back this week")
    expect tab.has_text(
      css("dialog.confirm"),
      "You'll lose your popular week, 5–11 Jul 2027, as well.",
    )
    tab.click("Keep it")
    expect held_weeks() == [july, late_july, december, january]

    tab.click("Give back this week")
    tab.click("Give back both weeks")
    expect tab.is_visible("You've given back 6–12 Dec 2027 and 5–11 Jul 2027.")
    expect standings(tab) == ["Locked", "Open", "Locked", "Yours", "Open", "Open", "Yours"]
    doctor("Bo").send(reserve_pair(july, december))
  })
}

test "giving back a popular week keeps its hard week, which unlocks another" {
  play(() => {
    (_, ann) = (post_season(), doctor("Ann"))
    ann.send(reserve_pair(july, december))
    tab = ann.open_tab("/weeks/2027-07-05")
    tab.click("Give back this week")
    expect tab.has_text(css("dialog.confirm"), "You'll keep your hard week, 6–12 Dec 2027")
    tab.click("Give it back")
    expect held_weeks() == [december] and tab.is_visible("You've unlocked 1 popular week")
    ann.send(spend(late_july, december))
  })
}

test "a warning that's out of date doesn't cost a doctor a popular week" {
  play(() => {
    (_, ann) = (post_season(), doctor("Ann"))
    ann.send(reserve(december))
    (tab, unwarned) = (ann.open_tab("/weeks/2027-12-06"), giving_back(ann, december))
    tab.click("Give back this week")
    ann.send(spend(july, december))
    wait(each(0s, 15s))
    tab.click("Give it back")
    expect tab.has_text(css("body"), "changed since")
    expect refusal(ann, unwarned) == "This booking has changed since you saw it. Please look again."
    expect held_weeks() == [july, december]
  })
}

test "a hard week is either given back or spent, if both are asked at once" {
  play(() => {
    (_, ann) = (post_season(), doctor("Ann"))
    ann.send(reserve(december))
    both = [giving_back(ann, december), spend(july, december)]
    simulate(only: [], () => {
      done = tasks.map_index(2, i => ann.post_call(both[i]).status() == 200)
      expect done[0] != done[1]
      expect held_weeks() == if done[0] { [] } else { [july, december] }
    })
  })
}

test "nobody gives back another doctor's week, and only a manager releases one" {
  play(() => {
    (mo, ann, bo) = (post_season(), doctor("Ann"), doctor("Bo"))
    ann.send(reserve(october))
    expect bo.send(Server.sheet.details(october.monday())).choices == :doctor(:taken)
    for other in [copy bo, mo] {
      expect refusal(other, giving_back(ann, october)) == "You don't hold 4–10 Oct 2027."
    }

    expect bo.send(releasing_week(october)) fails e and e.kind is :forbidden
    expect held_weeks() == [october]
  })
}

test "once a popular week has begun, its hard week is owed, unless the manager excuses it" {
  play(() => {
    _ = post_season()
    doctor("Ann").send(reserve_pair(march_popular, december))
    skip_to(march(each(8, 22)))
    (ann, office) = (signed_in("Ann"), manager().open_tab("/weeks/2027-12-06"))
    expect refusal(ann, giving_back(ann, march_popular)).contains("has begun")
    expect refusal(ann, giving_back(ann, december)).contains("You owe this week for 8–14 Mar 2027")
    expect not ann.open_tab("/weeks/2027-12-06").is_visible("Give back this week")

    office.click("Release this week")
    expect office.has_text(css("dialog.confirm"), "8–14 Mar 2027, has begun, so it will stand")
    office.click("Release")
    expect not held_weeks().has(december)
    expect seen_by(ann, march_popular).value.effect is :nothing
  })
}

test "a manager can cut this week short, but can't release one that has ended" {
  play(() => {
    (_, ann) = (post_season(), doctor("Ann"))
    ann.send(reserve(march_hard))
    ann.send(spend(july, march_hard))
    has_ended = each(false, true)
    skip_to(march(if has_ended { 22 } else { 15 }))
    office = manager().open_tab("/weeks/2027-03-15")
    expect office.is_visible("Release this week") != has_ended
    expect refusal(manager(), releasing_week(march_hard)).contains("has ended") == has_ended
    expect held_weeks() == if has_ended { [july] } else { [] }
  })
}

test "a manager whose screen is behind doesn't release a different doctor" {
  play(() => {
    (mo, ann, bo) = (post_season(), doctor("Ann"), doctor("Bo"))
    ann.send(reserve(october))
    meant_for_ann = releasing_week(october)
    ann.send(giving_back(ann, october))
    expect refusal(mo, meant_for_ann) == "Nobody holds 4–10 Oct 2027 now."
    bo.send(reserve(october))
    expect refusal(mo, meant_for_ann).contains("has changed since you saw it")
  })
}

test "a manager's warning that's out of date doesn't cost a doctor a popular week" {
  play(() => {
    (mo, ann) = (post_season(), doctor("Ann"))
    ann.send(reserve(december))
    (office, unwarned) = (mo.open_tab("/weeks/2027-12-06"), releasing_week(december))
    office.click("Release this week")
    ann.send(spend(july, december))
    wait(each(0s, 15s))
    office.click("Release")
    expect office.has_text(css("body"), "changed since")
    expect refusal(mo, unwarned) == "This booking has changed since you saw it. Please look again."
    expect held_weeks() == [july, december]
  })
}

test "a warning is out of date once its popular week has been swapped, or has begun" {
  play(() => {
    (mo, ann) = (post_season(), doctor("Ann"))
    ann.send(reserve_pair(july, december))
    about_july = seen_by(ann, december)
    ann.send(giving_back(ann, july))
    ann.send(spend(march_popular, december))
    expect refusal(ann, Server.releasing.give_back(about_july)).contains("has changed since")
    expect refusal(mo, Server.releasing.release(about_july)).contains("has changed since")

    frees_both = releasing_week(december)
    skip_to(march(8))
    expect refusal(manager(), frees_both).contains("has changed since")
    expect held_weeks() == [march_popular, december]
  })
}

// ## The words of each warning

// Ann holds an ordinary week, a spare hard week and two pairs. One pair's popular week has begun.
fn fill_the_season() {
  (_, ann) = (post_season(), doctor("Ann"))
  for week in [march_hard, october] { ann.send(reserve(week)) }
  ann.send(reserve_pair(july, december))
  ann.send(reserve_pair(march_popular, january))
  skip_to(march(8))
}

const anns_weeks: List<Week> = [march_popular, march_hard, july, october, december, january]

test "a doctor's warning says what giving that week back then does" {
  (week, warning, also_lost) = each<(Week, Text, Week?)>(
    (october, "Another doctor can then take it.", none),
    (march_hard, "Another doctor can then take it.", none),
    (
      july,
      "You'll keep your hard week, 6–12 Dec 2027, which can unlock another popular week.",
      none,
    ),
    (
      december,
      "You'll lose your popular week, 5–11 Jul 2027, as well. Other doctors can then take both.",
      july,
    ),
  )

  play(() => {
    fill_the_season()
    tab = signed_in("Ann").open_tab("/weeks/{week.monday()}")
    tab.click("Give back this week")
    expect warning_in(tab) == ["Give back {week.dates()}?", warning]
    tab.click("Keep it")
    expect held_weeks() == anns_weeks

    tab.click("Give back this week")
    tab.click(if also_lost is none { "Give it back" } else { "Give back both weeks" })
    expect held_weeks() == anns_weeks.filter(it => it != week and it != also_lost)
  })
}

test "a manager's warning says what releasing that week then does" {
  (week, warning, also_lost) = each<(Week, Text, Week?)>(
    (october, "Islanders will see that this week has no doctor.", none),
    (march_hard, "Islanders will see that this week has no doctor.", none),
    (
      july,
      "They'll keep their hard week, 6–12 Dec 2027, which can unlock another popular week.",
      none,
    ),
    (december, "They'll lose their popular week, 5–11 Jul 2027, as well.", july),
    (
      january,
      "Their popular week, 8–14 Mar 2027, has begun, so it will stand with no hard week.",
      none,
    ),
  )

  play(() => {
    fill_the_season()
    office = manager().open_tab("/weeks/{week.monday()}")
    office.click("Release this week")
    expect warning_in(office) == ["Release Ann (ann@example.com) from {week.dates()}?", warning]
    office.click(css("dialog.confirm button", text: "Cancel"))
    expect held_weeks() == anns_weeks

    office.click("Release this week")
    office.click("Release")
    expect held_weeks() == anns_weeks.filter(it => it != week and it != also_lost)
  })
}

// ## Keeping the popular week

test "a doctor moves a popular week to another hard week, and gives back the first" {
  play(() => {
    _ = post_season()
    doctor("Ann").send(reserve_pair(march_popular, december))
    skip_to(march(each(1, 22)))
    tab = signed_in("Ann").open_tab(each("/weeks/2027-12-06", "/weeks/2027-03-08"))
    tab.click("Pair 8–14 Mar with another hard week")
    tab.click("10–16 Jan 2028")
    tab.click("Change the pair")
    expect tab.is_visible("8–14 Mar 2027 is now paired with 10–16 Jan 2028.")
    tab.click("6–12 Dec 2027, Hard to fill, Yours")
    tab.click("Give back this week")
    tab.click("Give it back")
    expect not held_weeks().has(december)
    expect seen_by(manager(), march_popular).value.effect == :spares(january)
  })
}

test "a pair can only be changed by its doctor, to a spare hard week, before its own has begun" {
  play(() => {
    (_, ann, bo) = (post_season(), doctor("Ann"), doctor("Bo"))
    ann.send(reserve_pair(july, march_hard))
    ann.send(reserve_pair(late_july, december))
    expect refusal(bo, change_pair(july, january))
      .contains("isn't one of your paired popular weeks")
    expect refusal(ann, change_pair(december, january)).contains("isn't one of your paired popular")
    expect refusal(ann, change_pair(july, december, is_new: false))
      .contains("already supports 26 Jul")
    expect refusal(ann, change_pair(july, october)).contains("isn't one of your hard weeks")

    skip_to(march(15))
    later = signed_in("Ann")
    expect refusal(later, change_pair(july, january))
      == "15–21 Mar 2027 has begun, so this pair is settled."
    for week in [july, march_hard] {
      expect later.send(Server.sheet.details(week.monday())).choices is :doctor(:own(own))
        and own.new_pair is none
    }

    expect held_weeks() == [march_hard, july, late_july, december]
  })
}

// ## A hard week that was missed

fn worked_by(name: Str) -> List<Week> {
  signed_in(name).send(Server.stays.mine()).worked.map(it => it.week)
}

test "a manager marks a hard week as missed, and its popular week goes too" {
  play(() => {
    _ = post_season()
    doctor("Ann").send(reserve_pair(july, march_hard))
    skip_to(march(22))
    office = manager().open_tab("/weeks")
    office.click("15–21 Mar 2027, Hard to fill, Ann")
    office.click("Mark as missed")
    expect warning_in(office)[1]
      == "They'll lose their popular week, 5–11 Jul 2027, as well. This can't be undone."
    office.click(css("dialog.confirm button", text: "Cancel"))
    expect worked_by("Ann") == [march_hard] and held_weeks() == [july]

    office.click("Mark as missed")
    office.click("Mark it as missed")
    expect office.is_visible("15–21 Mar 2027 has been marked as missed.")
    expect not office.is_visible("15–21 Mar 2027, Hard to fill, Ann")
    expect not anonymous().send(Server.island.calendar()).any(it => it.has_doctor)
    expect worked_by("Ann") == []
    expect signed_in("Ann").open_tab("/weeks").is_visible("5–11 Jul 2027, Popular, Locked")
    expect refusal(signed_in("Ann"), spend(july, march_hard))
      .contains("isn't one of your hard weeks")
  })
}

test "a popular week that has begun stands, when its hard week is marked as missed" {
  play(() => {
    _ = post_season()
    doctor("Ann").send(reserve_pair(march_popular, march_hard))
    skip_to(march(22))
    office = manager().open_tab("/weeks/2027-03-15")
    office.click("Mark as missed")
    expect warning_in(office)[1]
      == "Their popular week, 8–14 Mar 2027, has begun, so it will stand with no hard week. This can't be undone."
    office.click("Mark it as missed")
    expect worked_by("Ann") == [march_popular]
    expect signed_in("Ann").send(Server.board.upcoming()).spare == []
  })
}

const not_missable = "Only a hard week can be marked as missed, in the 8 weeks after it ends."

test "a hard week can be marked as missed from when it ends until eight Sundays later" {
  // These are the last and the first half hour of a week in Scotland.
  (time_now, is_accepted) = each(
    ("2027-03-21T23:30:00Z", false),
    ("2027-03-22T00:30:00Z", true),
    ("2027-05-16T22:30:00Z", true),
    ("2027-05-16T23:30:00Z", false),
  )

  play(() => {
    _ = post_season()
    doctor("Ann").send(reserve_pair(july, march_hard))
    wait_until(time_now)
    office = manager().open_tab("/weeks/2027-03-15")
    expect office.is_visible("Mark as missed") == is_accepted
    expect office.texts(css(`[aria-label="Recent hard weeks"] .standing`))
      == if is_accepted { ["Ann"] } else { [] }
    expect refusal(manager(), marking_missed(march_hard))
      == if is_accepted { "" } else { not_missable }
    expect held_weeks().has(july) != is_accepted
  })
}

test "a doctor can't mark a week as missed, and a manager can't mark an ordinary one" {
  play(() => {
    ordinary = march_week(8)
    (_, _) = (post_weeks([march_hard, july]), post_weeks([ordinary], :ordinary))
    doctor("Ann").send(reserve_pair(july, march_hard))
    doctor("Bo").send(reserve(ordinary))
    skip_to(march(22))
    asker = signed_in(each("Ann", "Bo"))
    expect asker.send(marking_missed(march_hard)) fails e and e.kind is :forbidden
    expect asker.send(Server.board.upcoming()).missable == []
    expect refusal(manager(), marking_missed(ordinary)) == not_missable
    expect manager().send(Server.board.upcoming()).missable.map(it => it.week) == [march_hard]
    expect worked_by("Ann") == [march_hard] and worked_by("Bo") == [ordinary]
  })
}

test "a spare hard week that's marked as missed unlocks nothing, even if it's the last one posted" {
  play(() => {
    _ = post_weeks([march_hard])
    doctor("Ann").send(reserve(march_hard))
    skip_to(march(22))
    office = manager().open_tab("/weeks")
    expect not office.is_visible("No weeks have been posted yet.")
    office.click("15–21 Mar 2027, Hard to fill, Ann")
    office.click("Mark as missed")
    expect warning_in(office)[1]
      == "It will no longer count as worked, or unlock a popular week. This can't be undone."
    office.click("Mark it as missed")
    expect signed_in("Ann").send(Server.board.upcoming()).spare == []
    expect refusal(signed_in("Ann"), reserve(march_hard))
      == "It's too late to reserve 15–21 Mar 2027."
  })
}

test "a warning about a missed week that's out of date changes nothing" {
  play(() => {
    _ = post_season()
    doctor("Ann").send(reserve(march_hard))
    skip_to(march(22))
    (office, unwarned) = (manager().open_tab("/weeks/2027-03-15"), marking_missed(march_hard))
    office.click("Mark as missed")
    signed_in("Ann").send(spend(july, march_hard))
    wait(each(0s, 15s))
    office.click("Mark it as missed")
    expect office.has_text(css("body"), "changed since")
    expect refusal(manager(), unwarned)
      == "This booking has changed since you saw it. Please look again."
    expect worked_by("Ann") == [march_hard] and held_weeks() == [july]
  })
}
