// A hard week that's released after its popular week has begun is used up for that doctor.
import test_tabs { css }
import server/scenarios { checkpoint, kill, start, wait }
import ./helpers {
  answering, booking, calling, change_pair, disable_as_warned, doctor, edit_week, enable,
  giving_back, hard_options, held_weeks, letter_to, manager, person, post_weeks, refusal,
  releasing_week, reserve, reserve_pair, signed_in, spend, standings, warning_in,
}
import ./main { play }
import ./season { december, january, july, march, march_hard, march_popular, march_week, skip_to }
import ../share/weeks { Kind }

with scenarios, test_tabs

const december_used =
  "6–12 Dec 2027 unlocks nothing, since it has already earned you 8–14 Mar 2027."

const march_used = "15–21 Mar 2027 unlocks nothing, since it has already earned you 8–14 Mar 2027."
const told_first = "You can take this week again, but it will unlock nothing for you, since it has already earned you 8–14 Mar 2027."

test "a hard week that has earned a popular one unlocks nothing when its doctor takes it again" {
  is_disabled = each(false, true)
  play(() => {
    (_, _) = (post_weeks([march_popular, july, december]), doctor("Cy"))
    doctor("Ann").send(reserve_pair(march_popular, december))
    skip_to(march(16))
    if is_disabled {
      disable_as_warned("Ann")
      enable("Ann")
    } else {
      manager().send(releasing_week(december))
    }

    ann = signed_in("Ann")
    expect refusal(ann, reserve_pair(july, december)) == december_used
    tab = ann.open_tab("/weeks/2027-07-05")
    expect tab.texts(css("dialog label")) == []
    tab.visit("/weeks/2027-12-06")
    expect tab.is_visible(told_first) and not tab.has_text(css("dialog"), "unlocks")
    tab.click("Reserve this week")
    expect tab.is_visible("6–12 Dec 2027 is yours.")
    tab.close()

    for is_restarted in [false, true] {
      if is_restarted {
        kill()
        start([])
      }

      later = ann.open_tab("/weeks")
      expect standings(later) == ["Locked", "Yours"] and later.is_visible(december_used)
      later.visit("/my-weeks")
      expect later.is_visible(december_used) and not later.is_visible("Choose a week")
      later.close()
      expect person(manager(), "Ann").unlocked == 0
      expect refusal(ann, spend(july, december)) == december_used
    }

    ann.send(giving_back(ann, december))
    signed_in("Cy").send(reserve_pair(july, december))
  })
}

// Bo stands in for 15–21 Mar and spends it on 8–14 Mar. It's then 16 March.
fn spend_as_stand_in() {
  (mo, bo) = (post_weeks([march_popular, march_hard, july]), doctor("Bo"))
  mo.send(booking("Bo", 16))
  bo.send(spend(march_popular, march_hard))
  skip_to(march(16))
}

test "the sheet doesn't advise releasing a popular week that has ended" {
  play(() => {
    spend_as_stand_in()
    expect manager()
      .open_tab("/weeks/2027-03-15")
      .is_visible(
        "The first day can't be after Thursday while this week supports 8–14 Mar 2027. For a later day, release this week and book it again."
      )
  })
}

test "a stand-in who is released and booked again unlocks nothing, from any first day" {
  play(() => {
    spend_as_stand_in()
    manager().send(releasing_week(march_hard))
    office = manager().open_tab("/weeks/2027-03-15")
    expect not office.has_text(css("dialog"), "unlocks a popular")
    if each(false, true) {
      office.type("Doctor", "Bo (bo@example.com)")
    } else {
      office.type("Doctor", "bo@")
      office.click(css("[role=option]"))
    }

    expect office.has_text(css("dialog"), "it has already earned them 8–14 Mar 2027")
    office.type("First day", "Friday 19 March 2027 (unlocks nothing)")
    expect not office.has_text(css("dialog"), "unlocks a popular")
    office.click("Book this doctor")
    expect warning_in(office)[1]
      == "Their first day is Friday 19 March 2027. The week will unlock nothing, since it has already earned them 8–14 Mar 2027."
    office.click("Book")
    wait(1m)

    since = checkpoint()
    office.visit("/weeks/2027-03-15")
    expect not office.has_text(css("dialog"), "unlocks a popular")
    expect office.is_visible(
      "It unlocks nothing for them, since it has already earned them 8–14 Mar 2027."
    )
    office.type("First day", "Thursday 18 March 2027 (unlocks nothing)")
    office.click("Change the day")
    letter = letter_to("Bo", since)
    expect letter.contains("It's now Thursday") and not letter.contains("unlock")

    bo = signed_in("Bo")
    expect bo.open_tab("/my-weeks").is_visible(march_used)
    expect refusal(bo, spend(july, march_hard)) == march_used
  })
}

test "a popular week that a manager cuts short uses nothing up, even after its hard week has gone" {
  play(() => {
    _ = post_weeks([march_popular, july, december])
    doctor("Ann").send(reserve_pair(march_popular, december))
    skip_to(march(10))
    (mo, ann) = (manager(), signed_in("Ann"))
    for week in [december, march_popular] { mo.send(releasing_week(week)) }
    ann.send(reserve_pair(july, december))
    mo.send(releasing_week(december))
    expect held_weeks() == []
    ann.send(reserve_pair(july, december))
  })
}

test "a week that one doctor has used up unlocks a popular one for another stand-in" {
  play(() => {
    spend_as_stand_in()
    (mo, cy) = (manager(), doctor("Cy"))
    mo.send(releasing_week(march_hard))
    office = mo.open_tab("/weeks/2027-03-15")
    office.type("Doctor", "Cy (cy@example.com)")
    office.type("First day", "Thursday 18 March 2027")
    expect office.has_text(css("dialog"), "this week unlocks a popular one")
    office.click("Book this doctor")
    expect warning_in(office)[1].ends_with("The week will unlock a popular one.")
    office.click("Book")
    cy.send(spend(july, march_hard))
  })
}

test "nobody takes a used-up week from a screen that didn't say so, or by answering a call" {
  play(() => {
    _ = post_weeks([march_popular, march_hard])
    doctor("Ann").send(reserve_pair(march_popular, march_hard))
    skip_to(march(8))
    (mo, ann) = (manager(), signed_in("Ann"))
    mo.send(releasing_week(march_hard))
    untold = "What 15–21 Mar 2027 unlocks has changed since you saw it. Please look again."
    expect refusal(ann, reserve(march_hard)) == untold
    expect refusal(mo, booking("Ann", 15)) == untold
    mo.send(calling(15))
    expect refusal(ann, answering(15)).starts_with("You've held 15–21 Mar 2027 before")
    expect held_weeks() == [march_popular]
  })
}

test "a pair can't be moved to a used-up week, until the week that used it is cut short" {
  play(() => {
    (_, hers) = (post_weeks([march_popular, july, december, january]), doctor("Ann"))
    hers.send(reserve_pair(march_popular, december))
    hers.send(reserve_pair(july, january))
    skip_to(march(10))
    (mo, ann) = (manager(), signed_in("Ann"))
    mo.send(releasing_week(december))
    expect hard_options(ann, july) == []
    expect refusal(ann, change_pair(july, december)) == december_used
    tab = ann.open_tab("/weeks/2027-12-06")
    tab.click("Reserve this week")
    expect refusal(ann, change_pair(july, december, is_new: false)) == december_used

    mo.send(releasing_week(march_popular))
    expect person(mo, "Ann").unlocked == 1
    ann.send(change_pair(july, december, is_new: false))
  })
}

test "a doctor who has used a week up isn't told of a call for it, and can't answer" {
  play(() => {
    (_, ann, _) =
      (post_weeks([march_popular, march_hard, july, december]), doctor("Ann"), doctor("Bo"))
    ann.send(reserve_pair(march_popular, march_hard))

    // On 1 March she loses both weeks. By the 8th her popular week has begun, and uses the other
    // up.
    skip_to(march(each(1, 8)))
    disable_as_warned("Ann")
    enable("Ann")
    wait(1m)
    since = checkpoint()
    manager().send(calling(15))
    expect letter_to("Ann", since) == "" and letter_to("Bo", since).contains("needs a stand-in")
    tab = signed_in("Ann").open_tab("/weeks/2027-03-15")
    expect not tab.has_text(css("body"), "Cover needed") and not tab.is_visible("Stand in")
    expect refusal(signed_in("Ann"), answering(15))
      == "You've held 15–21 Mar 2027 before, so only a manager can make you its stand-in."
    signed_in("Bo").send(answering(15))
  })
}

test "a week that's used up and starts after Thursday is said to be used up, and its sheet says both" {
  play(() => {
    _ = post_weeks([march_popular, march_hard, july, december])
    doctor("Bo").send(reserve_pair(march_popular, march_hard))
    skip_to(march(16))
    manager().send(releasing_week(march_hard))
    manager().send(booking("Bo", 19, is_used_up: true))
    bo = signed_in("Bo")
    tab = bo.open_tab("/weeks/2027-03-15")
    expect tab.has_text(css("dialog"), march_used)
    expect tab.has_text(css("dialog"), "That's after Thursday, so it unlocks nothing.")
    for screen in ["/weeks", "/my-weeks"] {
      tab.visit(screen)
      expect tab.is_visible(march_used) and not tab.has_text(css("body"), "Thursday")
    }

    expect refusal(bo, spend(july, march_hard)) == march_used
    tab.close()

    skip_to(march(22))
    later = signed_in("Bo").open_tab("/my-weeks")
    expect later.is_visible(march_used)
    later.visit("/weeks")
    expect later.is_visible("Choose your weeks")
      and not later.has_text(css("body"), "unlocks nothing")
  })
}

// ## Given another mark

// Ann has used up 15–21 Mar, and the manager has since given it this mark. It's then 8 March.
fn use_up_and_mark_as(kind: Kind) {
  _ = post_weeks([march_popular, march_hard, july, december])
  doctor("Ann").send(reserve_pair(march_popular, march_hard))
  skip_to(march(8))
  manager().send(releasing_week(march_hard))
  edit_week(march_hard, kind)
}

test "a used-up week that's marked as ordinary is like any other, and is used up if it's hard again" {
  play(() => {
    use_up_and_mark_as(:ordinary)
    ann = signed_in("Ann")
    tab = ann.open_tab("/weeks/2027-03-15")
    tab.click("Reserve this week")
    expect tab.is_visible("15–21 Mar 2027 is yours.") and not tab.has_text(css("body"), "nothing")
    manager().send(releasing_week(march_hard))
    edit_week(march_week(15), :hard)
    expect refusal(ann, reserve_pair(july, march_hard)) == march_used
  })
}

test "a used-up week that's marked as popular is paired like any other" {
  play(() => {
    use_up_and_mark_as(:popular)
    tab = signed_in("Ann").open_tab("/weeks/2027-03-15")
    expect not tab.has_text(css("body"), "nothing")
    tab.click("6–12 Dec 2027")
    tab.click("Reserve both weeks")
    expect tab.is_visible("15–21 Mar 2027 is yours, paired with 6–12 Dec 2027.")
    for screen in ["/weeks/2027-03-15", "/my-weeks"] {
      tab.visit(screen)
      expect tab.has_text(css("body"), "6–12 Dec 2027") and not tab.has_text(css("body"), "nothing")
    }
  })
}

test "the refusals about a used-up week don't depend on its mark" {
  play(() => {
    use_up_and_mark_as(:ordinary)
    ann = signed_in("Ann")
    expect refusal(ann, spend(july, march_hard)) == march_used
    for (asker, untold) in [(ann, reserve(march_hard)), (manager(), booking("Ann", 15))] {
      expect refusal(asker, untold).starts_with("What 15–21 Mar 2027 unlocks has changed")
    }
  })
}
