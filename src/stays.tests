import test_tabs { css }
import server/scenarios { wait }
import ./helpers { booking, doctor, post_season, post_weeks, reserve, reserve_pair, signed_in }
import ./main { play }
import ./season {
  december, january, july, late_july, march, march_hard, march_popular, march_weeks, october,
  skip_to,
}

with scenarios, test_tabs

test "a doctor with no weeks is pointed to the calendar" {
  play(() => {
    tab = doctor("Ann").open_tab("/my-weeks")
    expect tab.is_visible("0 to come, 0 worked")
    tab.click("Choose your weeks")
    expect tab.address() == "/weeks"
  })
}

test "a doctor sees their own weeks in order, and gives one back from there" {
  play(() => {
    (_, ann, bo) = (post_season(), doctor("Ann"), doctor("Bo"))
    ann.send(reserve(january))
    ann.send(reserve_pair(late_july, december))
    ann.send(reserve(october))
    bo.send(reserve_pair(july, march_hard))
    tab = ann.open_tab("/my-weeks")
    expect tab.texts(css(".coming a"))
      == ["26 Jul – 1 Aug 2027", "4–10 Oct 2027", "6–12 Dec 2027", "10–16 Jan 2028"]
    expect tab.texts(css(".pair strong"))
      == ["6–12 Dec 2027", "26 Jul – 1 Aug 2027", "10–16 Jan 2028", "Choose a week"]

    tab.click(css(".coming a", text: "6–12 Dec 2027"))
    tab.click("Give back this week")
    tab.click("Give back both weeks")
    expect tab.address() == "/my-weeks" and tab.is_visible("2 to come, 0 worked")
    expect tab.texts(css(".pair strong")) == ["10–16 Jan 2028", "Choose a week"]
  })
}

test "a doctor is told who they take over from and hand over to" {
  play(() => {
    (_, ann, bo) = (post_season(), doctor("Ann"), doctor("Bo"))
    ann.send(reserve_pair(march_popular, december))
    bo.send(reserve(march_hard))
    expect ann.open_tab("/my-weeks").texts(css(".coming small")) == ["You hand over to Bo."]
    expect bo.open_tab("/my-weeks").texts(css(".coming small")) == ["You take over from Ann."]
  })
}

test "a pair is shown until both of its weeks have been worked" {
  play(() => {
    _ = post_season()
    doctor("Ann").send(reserve_pair(march_popular, march_hard))
    skip_to(march(15))
    tab = signed_in("Ann").open_tab("/my-weeks")
    expect tab.is_visible("1 to come, 1 worked") and tab.is_visible("This week")
    expect tab.count(css(".pair")) == 1 and tab.count(css(".coming small")) == 0
    tab.close()

    skip_to(march(22))
    later = signed_in("Ann").open_tab("/my-weeks")
    later.click("Weeks that you've worked")
    expect later.texts(css(".worked li > div")) == ["15–21 Mar 2027", "8–14 Mar 2027"]
    expect later.count(css(".pair")) == 0
  })
}

test "a doctor downloads their weeks for their own diary" {
  play(() => {
    (_, ann) = (post_season(), doctor("Ann"))
    ann.send(reserve_pair(late_july, december))
    tab = ann.open_tab("/my-weeks")
    tab.click("Add to my diary")
    text = tab.downloads()[0].text()
    expect text.starts_with("BEGIN:VCALENDAR\r\n")
      and text.ends_with("END:VEVENT\r\nEND:VCALENDAR\r\n")
    expect text.contains("DTSTAMP:20270301T090000Z\r\n")
    expect text.lines().filter(line => line.starts_with("DTSTART") or line.starts_with("DURATION"))
      == [
        "DTSTART;VALUE=DATE:20270726", "DURATION:P7D", "DTSTART;VALUE=DATE:20271206",
        "DURATION:P7D",
      ]
  })
}

test "a worked hard week that's still spare stays among the pairs" {
  play(() => {
    _ = post_season()
    doctor("Ann").send(reserve(march_hard))
    skip_to(march(22))
    tab = signed_in("Ann").open_tab("/my-weeks")
    expect tab.texts(css(".pair strong")) == ["15–21 Mar 2027", "Choose a week"]
    tab.click(css(".ticket.hard"))
    expect tab.is_visible("You worked this week.") and not tab.is_visible("Give back this week")
  })
}

// ## A stand-in's week

test "a stand-in's first day is in My weeks, on everyone's sheet and in their diary file" {
  play(() => {
    (mo, bo) = (post_weeks(march_weeks([15]), :ordinary), doctor("Bo"))
    mo.send(booking("Bo", 17))
    tab = bo.open_tab("/my-weeks")
    expect tab.texts(css(".coming small")) == ["You stand in from Wednesday 17 March 2027."]
    tab.click("Add to my diary")
    lines = tab.downloads()[0].text().lines()
    expect lines.has("DTSTART;VALUE=DATE:20270317") and lines.has("DURATION:P5D")
    for viewer in [bo, mo, doctor("Cy")] {
      sheet = viewer.open_tab("/weeks/2027-03-15")
      expect sheet.texts(css(".first-day")) == ["A stand-in's week, from Wednesday 17 March 2027."]
      expect sheet.texts(css(".tile small")) == ["From Wednesday"]
      sheet.close()
    }

    tab.close()
    skip_to(march(22))
    later = signed_in("Bo").open_tab("/my-weeks")
    later.click("Weeks that you've worked")
    expect later.texts(css(".worked small")) == ["You stood in from Wednesday 17 March 2027."]
  })
}

test "a hard week that starts after Thursday isn't shown as unlocking anything" {
  (first_day, unlocks) = each((18, true), (19, false))
  play(() => {
    (mo, bo) = (post_weeks(march_weeks([15]), :hard), doctor("Bo"))
    mo.send(booking("Bo", first_day))
    expect bo.open_tab("/my-weeks").is_visible("Choose a week") == unlocks
    tab = bo.open_tab("/weeks")
    expect tab.is_visible("15–21 Mar 2027 unlocks nothing, since your first day is after Thursday.")
      != unlocks
    tab.click("15–21 Mar 2027, Hard to fill, Yours")
    expect tab.has_text(css(".first-day"), "That's after Thursday, so it unlocks nothing.")
      != unlocks
  })
}
