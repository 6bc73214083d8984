import test_tabs { css }
import server/scenarios { TestClient, anonymous, wait }
import ../share/weeks { week }
import ./board
import ./helpers { doctor, manager, post_season, post_weeks, refusal, reserve }
import ./main { play }
import ./season { march_weeks, october }
import ./sheet

with scenarios

fn post_one(asker: TestClient, day: Str, kind: Kind = :ordinary) {
  asker.send(Server.posting.post([NewWeek { week: week(day), kind }]))
}

fn posted(asker: TestClient) -> List<Text> {
  asker.send(Server.board.upcoming()).weeks.map(it => "{it.week.days()} {it.kind.name}")
}

test "a manager posts a run of weeks, and changes a suggested mark" with test_tabs {
  play(() => {
    mo = manager()
    post_one(mo, "2027-10-11")
    tab = mo.open_tab("/post")
    expect tab.value("From") == "2027-03-08" and tab.value("Until") == "2027-09-05"
    expect tab.is_visible("13 popular, 13 ordinary, 0 hard to fill")

    tab.type("From", "2027-10-10")
    tab.type("Until", "2027-11-01")
    expect tab.is_visible("0 popular, 3 ordinary, 1 hard to fill")
    tab.click(css(`[aria-label="18–24 Oct 2027"] button`, text: "Popular"))
    expect tab.is_visible("1 popular, 2 ordinary, 1 hard to fill")
    tab.click("Post 4 weeks")
    expect tab.address() == "/weeks"
    expect posted(mo) == [
      "4–10 Oct ordinary", "11–17 Oct ordinary", "18–24 Oct popular", "25–31 Oct ordinary",
      "1–7 Nov hard",
    ]
  })
}

test "the form starts at the first later week that isn't posted, even one that was withdrawn"
    with test_tabs {
  play(() => {
    tab = post_weeks(march_weeks([8, 15]), :ordinary).open_tab("/post")
    expect tab.texts(css("form li > div:first-child"))[0] == "22–28 Mar 2027"
    tab.visit("/weeks/2027-03-08")
    tab.click("Withdraw this week")
    tab.click("Withdraw")
    tab.click("Post weeks")
    expect tab.texts(css("form li > div:first-child"))[..2] == ["8–14 Mar 2027", "22–28 Mar 2027"]
    expect tab.is_visible("Post 26 weeks")
  })
}

test "a manager is asked before a link loses the marks that they've picked" with test_tabs {
  play(() => {
    tab = manager().open_tab("/post")
    tab.click(css(`[aria-label="8–14 Mar 2027"] button`, text: "Hard to fill"))
    tab.click("Weeks")  // A test's tab answers no.
    expect tab.address() == "/post" and tab.is_visible("13 popular, 12 ordinary, 1 hard to fill")
    tab.click(each("Cancel", "Post 26 weeks"))
    expect tab.address() == "/weeks" and tab.browser_messages().size == 1
  })
}

test "dates that are the wrong way round offer nothing to post" with test_tabs {
  play(() => {
    tab = manager().open_tab("/post")
    tab.type("From", "2027-10-08")
    tab.type("Until", "2027-10-05")
    expect tab.is_disabled("Post 0 weeks")
  })
}

test "a week can be posted from this one until three years on" {
  play(() => {
    mo = manager()
    for day in ["2027-02-22", "2030-03-04"] {
      expect post_one(mo, day) fails e and e.message.contains("from this one until three years")
    }

    post_one(mo, "2027-03-01")
    post_one(mo, "2027-03-08")
    post_one(mo, "2030-02-25")
    expect mo.send(Server.posting.post([])) fails e and e.kind is :invalid
  })
}

test "a manager posts this week, which still can't be reserved" with test_tabs {
  play(() => {
    mo = manager()
    tab = mo.open_tab("/post")
    expect tab.is_visible("To post this week for a stand-in, start from Monday 1 March 2027.")
    tab.type("From", "2027-03-01")
    tab.type("Until", "2027-03-07")
    tab.click("Post 1 week")
    expect posted(mo) == ["1–7 Mar ordinary"]
    expect mo.send(Server.posting.unposted()).this_week is none
    expect refusal(doctor("Ann"), reserve(week("2027-03-01")))
      == "It's too late to reserve 1–7 Mar 2027."
  })
}

test "if one week is already posted, none of the run is" {
  play(() => {
    mo = manager()
    post_one(mo, "2027-07-12", :popular)
    run = ["2027-07-05", "2027-07-12"].map(day => NewWeek { week: week(day), kind: :hard })
    expect mo.send(Server.posting.post(run)) fails e
      and e.message == "12–18 Jul 2027 has already been posted."
    expect posted(mo) == ["12–18 Jul popular"]
  })
}

test "a doctor or a visitor can't post a week" {
  play(() => {
    expect post_one(doctor("Ann"), "2027-07-05") fails e and e.kind is :forbidden
    expect post_one(anonymous(), "2027-07-05") fails e and e.kind is :signed_out
  })
}

// ## Changing a week

const plain = Marking { kind: :ordinary, note: "" }

test "a manager marks a week as hard and adds a note, which doctors see" with test_tabs {
  play(() => {
    tab = post_season().open_tab("/weeks/2027-10-04")
    tab.click(css("dialog button", text: "Hard to fill"))
    tab.type("Note for doctors", "The ferry is away for its refit")
    tab.click("Save")
    ann = doctor("Ann").open_tab("/weeks")
    ann.click("4–10 Oct 2027, Hard to fill, Open")
    expect ann.texts(css("dialog .note")) == ["The ferry is away for its refit"]
  })
}

test "a manager withdraws a week, and is back at the calendar" with test_tabs {
  play(() => {
    mo = post_season()
    tab = mo.open_tab("/weeks/2027-10-04")
    tab.click("Withdraw this week")
    tab.click("Withdraw")
    expect tab.address() == "/weeks" and tab.is_visible("4–10 Oct 2027 has been withdrawn.")
    expect tab.count(css(".tile")) == 6
    expect refusal(mo, Server.posting.withdraw(october, Seen.of(plain)))
      .contains("has been withdrawn")
  })
}

test "a held week keeps its mark and stays posted, but its note can change" with test_tabs {
  play(() => {
    mo = post_season()
    tab = mo.open_tab("/weeks/2027-10-04")
    tab.click(css("dialog button", text: "Popular"))
    doctor("Ann").send(reserve(october))
    held = "A doctor holds 4–10 Oct 2027. Release it first."
    marking = Server.posting.update(october, Edit.of(plain, Marking { ..plain, kind: :hard }))
    expect mo.send(marking) fails e and e.message == held
    expect refusal(mo, Server.posting.withdraw(october, Seen.of(plain))) == held

    wait(15s)
    expect not tab.is_visible("Withdraw this week")
    tab.type("Note for doctors", "Regatta")
    tab.click("Save")
    expect marking_shown(mo) == Marking { kind: :ordinary, note: "Regatta" }
  })
}

test "one manager's edit doesn't undo another's, and a doctor can't make one" {
  play(() => {
    (mo, ann) = (post_season(), doctor("Ann"))
    marking = Server.posting.update(october, Edit.of(plain, Marking { ..plain, kind: :hard }))
    expect ann.send(marking) fails e and e.kind is :forbidden
    expect ann.send(Server.posting.withdraw(october, Seen.of(plain))) fails e
      and e.kind is :forbidden
    _ = mo.send(Server.posting.update(october, Edit.of(plain, Marking {
      ..plain,
      note: "Regatta",
    })))

    expect mo.send(marking) fails e and e.code == "changed_elsewhere"
  })
}

fn marking_shown(asker: TestClient) -> Marking {
  listed = asker.send(Server.sheet.details(october.monday())).listed
  Marking { kind: listed.kind, note: listed.note }
}
