import test_tabs { BrowserTab, css, open_tab }
import server/scenarios { becomes_true, wait }
import ./helpers {
  booking, doctor, giving_back, headline, manager, post_season, post_weeks, reserve, reserve_pair,
}
import ./main { play }
import ./season {
  december, july, march, march_hard, march_popular, march_week, march_weeks, october, skip_to,
  wait_until,
}

with scenarios, test_tabs

test "a new server tells islanders that no doctor is booked" {
  play(() => {
    tab = open_tab("/")
    expect headline(tab) == [
      "This week, 1–7 Mar 2027",
      "No visiting doctor on the island this week",
      "The next visit hasn't been booked yet.",
    ]
    expect tab.texts(css(".cover")) == ["No doctor"]
  })
}

test "islanders see which weeks have a doctor as that changes, but never who" {
  play(() => {
    (_, ann) = (post_season(), doctor("Annabel"))
    ann.send(reserve_pair(july, december))
    ann.send(reserve(october))
    tab = open_tab("/")
    expect headline(tab)[2] == "The next visit begins on Monday 5 July 2027."
    expect tab.is_visible("A doctor is booked for 3 of 46 weeks.")
    expect tab.texts(css(".covered .days")) == ["5–11 Jul", "4–10 Oct", "6–12 Dec"]
    expect tab.texts(css(`[aria-label="July 2027"] .cover`))
      == ["Doctor coming", "No doctor yet", "No doctor yet", "No doctor yet"]

    ann.send(giving_back(ann, december))
    expect becomes_true(15s, () => tab.texts(css(".covered .days")) == ["4–10 Oct"])
    expect not tab.received_text().contains("Annabel")
  })
}

test "a page that's left open moves on with the weeks" {
  play(() => {
    (_, ann) = (post_season(), doctor("Ann"))
    ann.send(reserve_pair(march_popular, march_hard))
    ann.send(reserve(october))
    wait_until("2027-03-07T23:00:00Z")
    tab = open_tab("/")
    expect headline(tab)[1] == "No visiting doctor on the island this week"
      and tab.count(css(".lit")) == 0
    wait(90m)
    expect headline(tab) == [
      "This week, 8–14 Mar 2027",
      "There's a doctor on the island",
      "There's cover until Sunday 21 March 2027. The next visit begins on Monday 4 October 2027.",
    ]
    expect tab.texts(css(".cover"))[..3] == ["Doctor here", "Doctor coming", "No doctor yet"]
    expect tab.count(css(".lit")) == 1
  })
}

// ## Stand-ins

test "islanders are told that there's no doctor until midnight on a stand-in's first day" {
  // The second is in summer time.
  (monday, first_day, arrival, last_minute) = each(
    (8, 11, "Thursday 11 March 2027", "2027-03-10T23:59:00Z"),
    (29, 31, "Wednesday 31 March 2027", "2027-03-30T22:59:00Z"),
  )

  play(() => {
    (_, _) = (post_weeks(march_weeks([monday]), :ordinary), doctor("Bo"))
    skip_to(march(monday + 1))
    manager().send(booking("Bo", first_day))
    wait_until(last_minute)
    tab = open_tab("/")
    expect headline(tab)[1..]
      == ["No visiting doctor on the island just now", "A doctor arrives on {arrival}."]
    expect tab.texts(css(".cover")) == ["Doctor from {arrival.cut(' ').0}"]
    expect tab.count(css(".lit")) == 0

    wait(1m)
    tab.reload()
    expect headline(tab)[1] == "There's a doctor on the island"
    expect tab.texts(css(".cover")) == ["Doctor here"] and tab.count(css(".lit")) == 1
  })
}

test "cover stops at the gap before a stand-in's first day, but not if that's a Monday" {
  (first_day, outlook, next_week) = each(
    (
      17,
      "There's cover until Sunday 14 March 2027. The next visit begins on Wednesday 17 March 2027.",
      "Doctor from Wednesday",
    ),
    (
      15,
      "There's cover until Sunday 21 March 2027. The next visit hasn't been booked yet.",
      "Doctor coming",
    ),
  )

  play(() => {
    (mo, ann, _) = (post_weeks(march_weeks([8, 15]), :ordinary), doctor("Ann"), doctor("Bo"))
    ann.send(reserve(march_week(8)))
    mo.send(booking("Bo", first_day))
    skip_to(march(8))
    tab = open_tab("/")
    expect headline(tab)[1..] == ["There's a doctor on the island", outlook]
    expect tab.texts(css(".cover")) == ["Doctor here", next_week]
  })
}

test "a stand-in who is booked from today is here at once" {
  play(() => {
    (mo, _, tab) = (post_weeks(march_weeks([1]), :ordinary), doctor("Annabel"), open_tab("/"))
    mo.send(booking("Annabel", 1))
    expect becomes_true(15s, () => headline(tab)[1] == "There's a doctor on the island")
    expect not tab.received_text().contains("Annabel")
  })
}
