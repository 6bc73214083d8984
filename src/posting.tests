import test_tabs { css }
import server/scenarios { TestClient, anonymous }
import ../share/weeks { week }
import ./account { manager }
import ./board
import ./main { play }
import ./people { doctor }

with scenarios

fn post_one(asker: TestClient, day: Str, kind: Kind = :ordinary) {
  asker.send(Server.posting.post([NewWeek { week: week(day), kind }]))
}

fn posted(asker: TestClient) -> List<Text> {
  asker.send(Server.board.upcoming()).weeks.map(it => "{it.week.days()} {it.kind.name}")
}

test "a manager posts a run of weeks, and changes a suggested mark" with test_tabs {
  play(() => {
    mo = manager()
    post_one(mo, "2027-10-11")
    tab = mo.open_tab("/post")
    expect tab.value("From") == "2027-03-08" and tab.value("Until") == "2027-09-05"
    expect tab.is_visible("13 popular, 13 ordinary, 0 hard to fill")

    tab.type("From", "2027-10-10")
    tab.type("Until", "2027-11-01")
    expect tab.is_visible("0 popular, 3 ordinary, 1 hard to fill")
    tab.click(css(`[aria-label="18–24 Oct 2027"] button`, text: "Popular"))
    expect tab.is_visible("1 popular, 2 ordinary, 1 hard to fill")
    tab.click("Post 4 weeks")
    expect tab.address() == "/weeks"
    expect posted(mo) == [
      "4–10 Oct ordinary", "11–17 Oct ordinary", "18–24 Oct popular", "25–31 Oct ordinary",
      "1–7 Nov hard",
    ]
  })
}

test "dates that are the wrong way round offer nothing to post" with test_tabs {
  play(() => {
    tab = manager().open_tab("/post")
    tab.type("From", "2027-10-08")
    tab.type("Until", "2027-10-05")
    expect tab.is_disabled("Post 0 weeks")
  })
}

test "a week can be posted from next Monday until three years on" {
  play(() => {
    mo = manager()
    for day in ["2027-02-22", "2027-03-01", "2030-03-04"] {
      expect post_one(mo, day) fails e and e.message.contains("from next Monday until three years")
    }

    post_one(mo, "2027-03-08")
    post_one(mo, "2030-02-25")
    expect mo.send(Server.posting.post([])) fails e and e.kind is :invalid
  })
}

test "if one week is already posted, none of the run is" {
  play(() => {
    mo = manager()
    post_one(mo, "2027-07-12", :popular)
    run = ["2027-07-05", "2027-07-12"].map(day => NewWeek { week: week(day), kind: :hard })
    expect mo.send(Server.posting.post(run)) fails e
      and e.message == "12–18 Jul 2027 has already been posted."
    expect posted(mo) == ["12–18 Jul popular"]
  })
}

test "a doctor or a visitor can't post a week" {
  play(() => {
    expect post_one(doctor("Ann"), "2027-07-05") fails e and e.kind is :forbidden
    expect post_one(anonymous(), "2027-07-05") fails e and e.kind is :signed_out
  })
}
