import test_tabs { BrowserTab, css, open_tab }
import server/scenarios { becomes_true, wait }
import ./main { play }
import ./people { doctor }
import ./releasing { giving_back }
import ./season {
  december, july, march_hard, march_popular, october, post_season, reserve, reserve_pair,
}

with scenarios, test_tabs

fn headline(tab: BrowserTab) -> List<Text> { tab.texts(css(".hero hgroup > *")) }

test "a new server tells islanders that no doctor is booked" {
  play(() => {
    tab = open_tab("/")
    expect headline(tab) == [
      "This week, 1–7 Mar 2027",
      "No visiting doctor on the island this week",
      "The next visit hasn't been booked yet.",
    ]
    expect tab.texts(css(".cover")) == ["No doctor"]
  })
}

test "islanders see which weeks have a doctor as that changes, but never who" {
  play(() => {
    (_, ann) = (post_season(), doctor("Annabel"))
    ann.send(reserve_pair(july, december))
    ann.send(reserve(october))
    tab = open_tab("/")
    expect headline(tab)[2] == "The next visit begins on Monday 5 July 2027."
    expect tab.is_visible("A doctor is booked for 3 of 46 weeks.")
    expect tab.texts(css(".covered .days")) == ["5–11 Jul", "4–10 Oct", "6–12 Dec"]
    expect tab.texts(css(`[aria-label="July 2027"] .cover`))
      == ["Doctor coming", "No doctor yet", "No doctor yet", "No doctor yet"]

    ann.send(giving_back(ann, december))
    expect becomes_true(15s, () => tab.texts(css(".covered .days")) == ["4–10 Oct"])
    expect not tab.received_text().contains("Annabel")
  })
}

test "a page that's left open moves on with the weeks" {
  play(() => {
    (_, ann) = (post_season(), doctor("Ann"))
    ann.send(reserve_pair(march_popular, march_hard))
    ann.send(reserve(october))
    wait(24h * 6 + 14h)
    tab = open_tab("/")
    expect headline(tab)[1] == "No visiting doctor on the island this week"
      and tab.count(css(".lit")) == 0
    wait(90m)
    expect headline(tab) == [
      "This week, 8–14 Mar 2027",
      "There's a doctor on the island",
      "There's cover until Sunday 21 March 2027. The next visit begins on Monday 4 October 2027.",
    ]
    expect tab.texts(css(".cover"))[..3] == ["Doctor here", "Doctor coming", "No doctor yet"]
    expect tab.count(css(".lit")) == 1
  })
}
