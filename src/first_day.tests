// A manager changes a stand-in's first day.
import calls { ExportCall, Seen }
import test_tabs { css, open_tab }
import server/scenarios {
  TestClient, anonymous, becomes_true, checkpoint, kill, set_peer, start, wait,
}
import ../share/weeks { Kind, long_date }
import ./board
import ./helpers {
  answering, booking, calling, change_pair, changing_day, days_offered, disable_as_warned, doctor,
  enable, first_day_of, giving_back, headline, held_weeks, history_lines, invited, letter_to,
  manager, person, post_weeks, refusal, releasing_week, reserve, signed_in, spend,
}
import ./main { play }
import ./season { december, july, march, march_hard, march_week, march_weeks, skip_to, wait_until }
import ./sheet

with scenarios, test_tabs

fn told_to_islanders() -> List<Text> {
  tab = open_tab("/", browser: "shop")
  told = headline(tab)
  tab.close()
  told[1..]
}

const here = "There's a doctor on the island"
const not_left = "The first day has to be a day of 1–7 Mar 2027 that hasn't passed."

test "when the ferry is cancelled, islanders, the stand-in and the history get the new day" {
  play(() => {
    (mo, _) = (post_weeks(march_weeks([1]), :ordinary), doctor("Bo"))
    mo.send(booking("Bo", 2))
    skip_to(march(2))
    expect told_to_islanders()[0] == here
    since = checkpoint()
    mo.send(changing_day("Bo", 2, 4))
    expect told_to_islanders()
      == ["No visiting doctor on the island just now", "A doctor arrives on Thursday 4 March 2027."]
    expect letter_to("Bo", since)
      == "The practice manager has changed your first day for 1–7 Mar 2027. It's now Thursday 4 March 2027, instead of Tuesday 2 March 2027. If that's a surprise, please get in touch with the practice."
    expect letter_to("Mo", since) == ""
    expect history_lines() == [
      "Bo (bo@example.com) | First day changed | 1–7 Mar 2027, from Thursday 4 March 2027 instead of Tuesday 2 March 2027",
      "Bo (bo@example.com) | Booked by a manager | 1–7 Mar 2027, from Tuesday 2 March 2027",
    ]
  })
}

test "a stand-in keeps a popular week whose first day is changed, and can give it back" {
  play(() => {
    (mo, _) = (post_weeks(march_weeks([8]), :popular), doctor("Cy"))
    mo.send(booking("Cy", 8))
    mo.send(changing_day("Cy", 8, 10))
    expect signed_in("Cy").send(Server.sheet.details(march(8))).listed.standing is :mine
    tab = open_tab("/", browser: "shop")
    expect tab.texts(css(".cover")) == ["No doctor", "Doctor from Wednesday"]
    tab.close()
    skip_to(march(7))
    cy = signed_in("Cy")
    cy.send(giving_back(cy, march_week(8)))
    expect held_weeks() == []
  })
}

test "a first day that has passed can be changed, later and then earlier, until the week ends" {
  play(() => {
    (mo, _) = (post_weeks(march_weeks([1]), :ordinary), doctor("Bo"))
    mo.send(booking("Bo", 1))
    skip_to(march(3))
    manager().send(changing_day("Bo", 1, 6))
    skip_to(march(4))
    expect told_to_islanders()[1] == "A doctor arrives on Saturday 6 March 2027."
    manager().send(changing_day("Bo", 6, 4))
    expect told_to_islanders()[0] == here
    wait_until("2027-03-08T00:00:00Z")
    for day in [7, 8] {
      expect refusal(manager(), changing_day("Bo", 4, day)) == not_left
    }
  })
}

test "a day can be chosen until it's midnight in Scotland" {
  // The second is in summer time.
  (monday, day, last_minute) =
    each((1, 7, "2027-03-07T23:59:00Z"), (29, 30, "2027-03-30T22:59:00Z"))
  is_late = each(false, true)
  play(() => {
    (_, _) = (post_weeks(march_weeks([monday]), :ordinary), doctor("Bo"))
    skip_to(march(monday))
    manager().send(booking("Bo", monday))
    wait_until(last_minute)
    if is_late { wait(1m) }
    expect refusal(manager(), changing_day("Bo", monday, day)).contains("hasn't passed") == is_late
    expect first_day_of(monday) == if is_late { monday } else { day }
  })
}

test "a change that's refused sends no mail, and adds nothing to the history" {
  play(() => {
    (_, ann, bo) = (post_weeks(march_weeks([1, 8, 15]), :ordinary), doctor("Ann"), doctor("Bo"))
    manager().send(booking("Bo", 5))
    ann.send(reserve(march_week(8)))
    skip_to(march(3))
    (mo, since, history) = (manager(), checkpoint(), history_lines())
    for day in [2, 8] { expect refusal(mo, changing_day("Bo", 5, day)) == not_left }
    expect refusal(mo, changing_day("Bo", 5, 5)) == "That's already the first day."
    expect refusal(mo, changing_day("Ann", 8, 9))
      == "8–14 Mar 2027 was reserved in the usual way, so it has no first day."
    expect refusal(mo, changing_day("Bo", 15, 16)) == "Nobody holds 15–21 Mar 2027 now."
    for asker in [ann, bo] {
      expect asker.send(changing_day("Bo", 5, 6)) fails e and e.kind is :forbidden
    }

    expect anonymous().send(changing_day("Bo", 5, 6)) fails e and e.kind is :signed_out
    for name in ["Ann", "Bo", "Mo"] { expect letter_to(name, since) == "" }
    expect history_lines() == history
    expect [1, 8, 15].map(day => first_day_of(day)) == [5, none, none]
  })
}

test "a change from a screen with an old day, or another doctor, is refused" {
  play(() => {
    (mo, (max, _)) = (post_weeks(march_weeks([8]), :ordinary), invited("Max", :manager))
    (_, _) = (doctor("Bo"), doctor("Cy"))
    mo.send(booking("Bo", 9))
    mo.send(changing_day("Bo", 9, 10))
    expect max.send(changing_day("Bo", 9, 11)) fails e and e.code == "changed_elsewhere"
    expect first_day_of(8) == 10

    mo.send(releasing_week(march_week(8)))
    mo.send(booking("Cy", 10))
    expect max.send(changing_day("Bo", 10, 11)) fails e and e.code == "changed_elsewhere"
    expect first_day_of(8) == 10 and history_lines().size == 4
  })
}

test "a change outlasts a restart, and is mailed once when the relay comes back" {
  play(() => {
    (mo, _) = (post_weeks(march_weeks([8]), :ordinary), doctor("Bo"))
    booked = checkpoint()
    mo.send(booking("Bo", 9))
    expect letter_to("Bo", booked).contains("has booked you")
    set_peer("smtp", :down)
    mo.send(changing_day("Bo", 9, 10))
    wait(each(0s, 1m))
    kill()
    start([])
    expect first_day_of(8) == 10
    since = checkpoint()
    set_peer("smtp", :ok)
    wait(2h)
    expect letter_to("Bo", since)
      .contains("It's now Wednesday 10 March 2027, instead of Tuesday 9 March 2027.")
  })
}

test "a stand-in who has been disabled keeps this week, whose first day can still be changed" {
  play(() => {
    (mo, _) = (post_weeks(march_weeks([1]), :ordinary), doctor("Bo"))
    mo.send(booking("Bo", 3))
    disable_as_warned("Bo")
    mo.send(changing_day("Bo", 3, 4))
    expect told_to_islanders()[1] == "A doctor arrives on Thursday 4 March 2027."
  })
}

// ## Hard weeks

test "a spare hard week unlocks a popular one by its new first day" {
  (former, first_day) = each((11, 12), (12, 11))
  play(() => {
    (_, mo, bo) = (post_weeks([july]), post_weeks(march_weeks([8]), :hard), doctor("Bo"))
    mo.send(booking("Bo", former))
    mo.send(changing_day("Bo", former, first_day))
    expect refusal(bo, spend(july, march_week(8)))
      == if first_day == 11 {
        ""
      } else {
        "8–14 Mar 2027 unlocks nothing, since your first day is after Thursday."
      }
  })
}

test "a hard week that supports a popular one keeps it, and so can't start after Thursday" {
  first_day = each(8, 11, 12, 14)
  play(() => {
    (_, mo, bo) = (post_weeks([july]), post_weeks(march_weeks([8]), :hard), doctor("Bo"))
    mo.send(booking("Bo", 9))
    bo.send(spend(july, march_week(8)))
    expect refusal(mo, changing_day("Bo", 9, first_day))
      == if first_day <= 11 {
        ""
      } else {
        "8–14 Mar 2027 supports 5–11 Jul 2027, so its first day can't be after Thursday."
      }

    expect first_day_of(8) == if first_day <= 11 { first_day } else { 9 }
    expect held_weeks() == [march_week(8), july]
    expect bo.send(Server.board.upcoming()).spent == [march_week(8)]
  })
}

test "it can once its popular week has been released, or paired with another" {
  is_released = each(false, true)
  play(() => {
    (_, mo, bo) = (post_weeks([july, december]), post_weeks(march_weeks([8]), :hard), doctor("Bo"))
    mo.send(booking("Bo", 9))
    bo.send(spend(july, march_week(8)))
    if is_released { mo.send(releasing_week(july)) } else { bo.send(change_pair(july, december)) }
    mo.send(changing_day("Bo", 9, 12))
    expect first_day_of(8) == 12 and bo.send(Server.board.upcoming()).spare == []
  })
}

test "a stand-in is told when a new first day stops their week unlocking a popular one, or starts it" {
  stops = " The week no longer unlocks a popular one, since that's after Thursday."
  starts = " The week now unlocks a popular one."
  play(() => {
    (mo, _) = (post_weeks(march_weeks([8]), :hard), doctor("Bo"))
    mo.send(booking("Bo", 9))
    wait(1m)
    for (former, day, news) in [(9, 10, ""), (10, 12, stops), (12, 11, starts), (11, 13, stops)] {
      since = checkpoint()
      mo.send(changing_day("Bo", former, day))
      expect letter_to("Bo", since)
        .contains("instead of {long_date(march(former))}.{news} If that's")
    }

    skip_to(march(15))
    tab = signed_in("Bo").open_tab("/my-weeks")
    expect tab.is_visible("8–14 Mar 2027 unlocks nothing, since your first day was after Thursday.")
    expect not tab.has_text(css("body"), "will show here")
  })
}

// What's unlocked is read from People, so this doesn't repeat the rule about Thursday.
test "a stand-in's mail and My weeks keep up with what their week unlocks" (
  kind: Kind,
  days: [u8; 5],
) {
  set_time_limit(2m)
  play(() => {
    (mo, bo) = (post_weeks(march_weeks([8]), kind), doctor("Bo"))
    var former = 8
    mo.send(booking("Bo", former))
    wait(1m)
    for drawn in days {
      day = 8 + (former - 7 + Int(drawn % 6)) % 7  // any other day of the week
      (since, before) = (checkpoint(), person(mo, "Bo").unlocked)
      mo.send(changing_day("Bo", former, day))
      (letter, after) = (letter_to("Bo", since), person(mo, "Bo").unlocked)
      expect letter.contains("no longer unlocks") == (after < before)
      expect letter.contains("now unlocks") == (after > before)
      expect letter.contains("unlock") == (after != before)
      expect_told(bo, kind, is_unlocked: after > 0)
      former = day
    }

    skip_to(march(15))
    expect_told(signed_in("Bo"), kind, is_unlocked: person(manager(), "Bo").unlocked > 0)
  })
}

fn expect_told(holder: TestClient, kind: Kind, is_unlocked: Bool) {
  tab = holder.open_tab("/my-weeks")
  expect tab.is_visible("Choose a week") == is_unlocked
  expect tab.has_text(css("body"), "8–14 Mar 2027 unlocks nothing, since")
    == (kind is :hard and not is_unlocked)
  tab.close()
}

// ## Through the page

test "a manager chooses among the week's other days that are left, and islanders see it at once" {
  play(() => {
    (mo, _) = (post_weeks(march_weeks([1]), :ordinary), doctor("Bo"))
    mo.send(booking("Bo", 5))
    skip_to(march(4))
    (tab, shop) = (manager().open_tab("/weeks/2027-03-01"), open_tab("/", browser: "shop"))
    expect days_offered(tab)
      == ["Thursday 4 March 2027", "Saturday 6 March 2027", "Sunday 7 March 2027"]
    tab.click("Change the day")
    expect first_day_of(1) == 5

    since = checkpoint()
    tab.type("First day", "Thursday 4 March 2027")
    tab.set_network(each(:ok, :lost_reply(1)))
    tab.click("Change the day")
    expect becomes_true(45s, () => tab.is_visible("The first day is now Thursday 4 March 2027."))
    expect becomes_true(15s, () => headline(shop)[1] == here)
    expect tab.texts(css(".tile small")) == ["From Thursday"]
    expect letter_to("Bo", since) != "" and history_lines().size == 2
  })
}

test "the change is only offered to a manager, for a stand-in's week that hasn't ended" {
  play(() => {
    (mo, ann, _) = (post_weeks(march_weeks([1, 8, 15, 22]), :ordinary), doctor("Ann"), doctor("Bo"))
    for day in [2, 9] { mo.send(booking("Bo", day)) }
    ann.send(reserve(march_week(15)))
    skip_to(march(8))
    for (name, day) in [("Mo", 1), ("Mo", 8), ("Mo", 15), ("Mo", 22), ("Bo", 8), ("Ann", 8)] {
      tab = signed_in(name).open_tab("/weeks/{march(day)}")
      expect tab.is_visible("Change the day") == (name == "Mo" and day == 8)
      tab.close()
    }
  })
}

test "a sheet that was opened before another manager's change doesn't undo it" {
  (is_rebooked, pause) = (each(false, true), each(0s, 15s))
  play(() => {
    (mo, (max, _)) = (post_weeks(march_weeks([8]), :ordinary), invited("Max", :manager))
    (_, _) = (doctor("Bo"), doctor("Cy"))
    mo.send(booking("Bo", if is_rebooked { 10 } else { 9 }))
    tab = max.open_tab("/weeks/2027-03-08")
    tab.type("First day", "Thursday 11 March 2027")
    if is_rebooked {
      mo.send(releasing_week(march_week(8)))
      mo.send(booking("Cy", 10))
    } else {
      mo.send(changing_day("Bo", 9, 10))
    }

    wait(pause)
    tab.click("Change the day")
    expect tab.has_text(css("body"), "changed since") and first_day_of(8) == 10
  })
}

test "the sheet says which days unlock nothing, and why a paired hard week has none of them" {
  why = "The first day can't be after Thursday while this week supports 5–11 Jul 2027."
  play(() => {
    (_, mo, bo) = (post_weeks([july]), post_weeks(march_weeks([1]), :hard), doctor("Bo"))
    mo.send(booking("Bo", 2))
    tab = mo.open_tab("/weeks/2027-03-01")
    expect days_offered(tab)[2..4]
      == ["Thursday 4 March 2027", "Friday 5 March 2027 (unlocks nothing)"]
    expect not tab.has_text(css("dialog"), why)

    bo.send(spend(july, march_week(1)))
    tab.reload()
    expect days_offered(tab)
      == ["Monday 1 March 2027", "Wednesday 3 March 2027", "Thursday 4 March 2027"]
    expect tab.has_text(css("dialog"), why)
    tab.close()

    skip_to(march(5))
    on_friday = manager().open_tab("/weeks/2027-03-01")
    expect on_friday.has_text(css("dialog"), why) and not on_friday.is_visible("Change the day")
  })
}

// Bo's hard week is 15–21 Mar, and it supports the week before or a later one. The test does each
// thing that could be advised, and then moves him to the Saturday.
test "the sheet advises a way to a later day exactly when that would be accepted" {
  set_time_limit(2m)
  (popular, today) = (each(march_week(8), july), each(7, 8, 14, 15, 20))
  (is_disabled, releases_popular) = (each(false, true), each(false, true))
  play(() => {
    (mo, bo) = (post_weeks([popular, march_hard]), doctor("Bo"))
    mo.send(booking("Bo", 16))
    bo.send(spend(popular, march_hard))
    skip_to(march(today))

    // Otherwise disabling him would end the pair.
    if is_disabled and today >= 15 and popular != july { disable_as_warned("Bo") }
    office = manager().open_tab("/weeks/2027-03-15")
    advice = office.texts(css("dialog .warning")).join(" ")
    office.close()
    if releases_popular {
      is_accepted = refusal(manager(), releasing_week(popular)) == ""
        and refusal(manager(), changing_day("Bo", 16, 20)) == ""
      expect advice.contains("release that week") == is_accepted
    } else {
      if advice.contains("enable") {
        expect person(manager(), "Bo").is_disabled
        enable("Bo")
      }

      expect advice.contains("book it again")
      expect refusal(manager(), releasing_week(march_hard)) == ""
      is_used_up = popular <= march_week(today)
      expect refusal(manager(), booking("Bo", 20, is_used_up: is_used_up)) == ""
    }
  })
}

// ## Handing over

test "the doctor before is told a stand-in's first day, until it's changed to the Monday" {
  play(() => {
    (mo, ann, bo) = (post_weeks(march_weeks([8, 15]), :ordinary), doctor("Ann"), doctor("Bo"))
    ann.send(reserve(march_week(8)))
    mo.send(calling(15))
    bo.send(answering(17))
    skip_to(march(8))
    hers = signed_in("Ann").open_tab("/my-weeks")
    expect hers.texts(css(".coming small"))
      == ["You hand over to Bo, who starts on Wednesday 17 March 2027."]
    expect told_to_islanders()[1].starts_with("There's cover until Sunday 14 March 2027.")

    manager().send(changing_day("Bo", 17, 15))
    expect becomes_true(15s, () => hers.texts(css(".coming small")) == ["You hand over to Bo."])
    expect told_to_islanders()[1].starts_with("There's cover until Sunday 21 March 2027.")
    his = signed_in("Bo").open_tab("/my-weeks")
    expect his.texts(css(".coming small"))
      == ["You stand in from Monday 15 March 2027.", "You take over from Ann."]
    his.click("Add to my diary")
    lines = his.downloads()[0].text().lines()
    expect lines.has("DTSTART;VALUE=DATE:20270315") and lines.has("DURATION:P7D")
  })
}

test "a doctor who stands in after a week of their own hands over to nobody" {
  play(() => {
    (mo, ann) = (post_weeks(march_weeks([8, 15]), :ordinary), doctor("Ann"))
    ann.send(reserve(march_week(8)))
    mo.send(booking("Ann", 17))
    expect ann.open_tab("/my-weeks").texts(css(".coming small"))
      == ["You stand in from Wednesday 17 March 2027."]
  })
}
