import calls { ExportCall, Seen }
import test_tabs { css }
import server/scenarios { checkpoint, start, wait }
import ../share/weeks { Kind }
import ./helpers {
  answering, booking, calling, change_pair, changing_day, disable_as_warned, doctor, giving_back,
  held_weeks, letters_to, manager, post_season, post_weeks, refusal, releasing_week, reserve,
  reserve_pair, signed_in, spend,
}
import ./main { play }
import ./posting { NewWeek }
import ./season { december, january, july, late_july, march_hard, march_weeks, october }

with scenarios, test_tabs

const seven_days = 24h * 7

test "a manager sees what each doctor did, newest first, and nothing that was refused" {
  play(() => {
    (mo, ann, bo) = (post_season(), doctor("Ann"), doctor("Bo"))
    tab = mo.open_tab("/history")
    expect tab.is_visible("Nobody has reserved a week yet.")

    ann.send(reserve_pair(july, december))
    expect refusal(bo, reserve(december)) != ""
    bo.send(reserve(october))
    ann.send(change_pair(july, january))
    ann.send(spend(late_july, december))
    ann.send(giving_back(ann, january))
    mo.send(releasing_week(late_july))
    tab.reload()
    cells = tab.texts(css("tbody td:not(:last-child)"))
    expect cells.chunks(3).map(row => row.join(" | ")) == [
      "Ann (ann@example.com) | Released by a manager | 26 Jul – 1 Aug 2027",
      "Ann (ann@example.com) | Gave back | 10–16 Jan 2028 and 5–11 Jul 2027",
      "Ann (ann@example.com) | Reserved | 26 Jul – 1 Aug 2027",
      "Ann (ann@example.com) | Paired | 5–11 Jul 2027 and 10–16 Jan 2028",
      "Ann (ann@example.com) | Reserved | 10–16 Jan 2028",
      "Bo (bo@example.com) | Reserved | 4–10 Oct 2027",
      "Ann (ann@example.com) | Reserved | 5–11 Jul 2027 and 6–12 Dec 2027",
    ]
    expect ann.send(Server.history.recent()) fails e and e.kind is :forbidden
  })
}

test "the history has every week that a manager frees, by releasing one or disabling its doctor" {
  play(() => {
    (mo, ann) = (post_season(), doctor("Ann"))
    ann.send(reserve_pair(july, december))
    ann.send(reserve_pair(late_july, january))
    mo.send(releasing_week(december))
    disable_as_warned("Ann")
    expect mo.send(Server.history.recent())[..2].map(it => "{it.doctor} | {it.what} | {it.weeks}")
      == [
        "Ann (ann@example.com) | Released by a manager | 26 Jul – 1 Aug 2027 and 10–16 Jan 2028",
        "Ann (ann@example.com) | Released by a manager | 6–12 Dec 2027 and 5–11 Jul 2027",
      ]
  })
}

test "the history shows the latest 1,000 entries" {
  set_time_limit(2m)
  play(() => {
    (mo, ann) = (post_season(), doctor("Ann"))
    ann.send(reserve(december))
    ann.send(reserve(january))
    ann.send(spend(july, december))
    for round in 1..=499 {
      if round % 100 == 0 { wait(seven_days) }  // A doctor can't do all this in one week.
      for hard in [january, december] { ann.send(change_pair(july, hard, is_new: false)) }
    }

    shown = mo.send(Server.history.recent())
    expect shown.size == 1_000 and shown[0].weeks == "5–11 Jul 2027 and 6–12 Dec 2027"
    expect shown[998..].map(it => it.weeks) == ["5–11 Jul 2027", "10–16 Jan 2028"]
  })
}

// ## A doctor who sends calls by script

test "a doctor can't bury the history, or flood the manager, by reserving and giving back" {
  set_time_limit(2m)
  play(() => {
    (mo, ann, bo) = (post_season(), doctor("Ann"), doctor("Bo"))
    bo.send(reserve(december))
    (since, taking) = (checkpoint(), reserve(october))
    for _ in 0..500 {
      if refusal(ann, taking) != "" { break }
      ann.send(giving_back(ann, october))
    }

    wait(10m)
    expect mo.send(Server.history.recent()).last()?.doctor == "Bo (bo@example.com)"
    expect letters_to("Mo", since).size <= 250
  })
}

type Errand = take_one | take_pair | spend_spare | move_to_new | move_to_spare

// Each errand leaves the doctor able to run it again.
test "whatever a doctor repeats, a day of it can't bury the history or flood the manager" {
  set_time_limit(5m)
  errand = each(Errand.all)
  play(() => {
    (mo, bo) = (post_season(), doctor("Bo"))
    bo.send(reserve(march_hard))
    var ann = doctor("Ann")
    if errand is :spend_spare | :move_to_spare { ann.send(reserve(january)) }
    if errand is :move_to_new | :move_to_spare { ann.send(reserve_pair(july, december)) }
    (one, pair, spare) = (reserve(october), reserve_pair(july, december), spend(july, january))
    since = checkpoint()
    for round in 0..1_000 {
      if round % 100 == 99 {
        wait(2h)
        start([])
        ann = signed_in("Ann")
      }

      (next, former) = if round % 2 == 0 { (january, december) } else { (december, january) }
      (call, to_give_back): (ExportCall<()>, Week?) = match errand {
        :take_one => (one, october)
        :take_pair => (pair, december)
        :spend_spare => (spare, july)
        :move_to_new => (change_pair(july, next), former)
        :move_to_spare => (change_pair(july, next, is_new: false), none)
      }

      if refusal(ann, call) != "" { break }
      if to_give_back is some(week) { ann.send(giving_back(ann, week)) }
    }

    wait(10m)
    expect mo.send(Server.history.recent()).last()?.doctor == "Bo (bo@example.com)"
    expect letters_to("Mo", since).size <= 250
  })
}

test "in one sitting, a doctor can take every week, change every pair and give them all back" {
  set_time_limit(2m)
  play(() => {
    (mo, ann) = (manager(), doctor("Ann"))
    all = mo.send(Server.posting.unposted()).later
    (hard, popular) = (all[..79], all[79..])
    (_, _) = (post_weeks(hard, :hard), post_weeks(popular, :popular))
    for week in hard { ann.send(reserve(week)) }
    for i, week in popular { ann.send(spend(week, hard[i + 1])) }
    for i, week in popular { ann.send(change_pair(week, hard[i], is_new: false)) }
    expect held_weeks().size == 156
    for week in popular + hard { ann.send(giving_back(ann, week)) }
    expect held_weeks() == []
  })
}

test "a doctor's 251st choice waits seven days, but they can give back, and others can reserve" {
  set_time_limit(2m)
  play(() => {
    (_, ann, bo) = (post_season(), doctor("Ann"), doctor("Bo"))
    taking = reserve(october)
    ann.send(taking)
    for _ in 1..250 {
      ann.send(giving_back(ann, october))
      ann.send(taking)
    }

    tab = ann.open_tab("/weeks/2027-12-06")
    tab.click("Reserve this week")
    expect tab.has_text(
      css("body"),
      "You've reserved or paired too many weeks in the last seven days.",
    )
    tab.close()
    ann.send(giving_back(ann, october))
    bo.send(reserve(january))
    wait(seven_days - 1h)
    expect refusal(ann, reserve(december)).contains("too many weeks")
    wait(1h)
    ann.send(reserve(december))
    expect held_weeks() == [december, january]
  })
}

test "an answer counts as one of a doctor's 250 choices, and a booking or a change of first day doesn't" {
  set_time_limit(2m)
  play(() => {
    (_, mo, ann) =
      (post_weeks([october]), post_weeks(march_weeks([1, 8, 15]), :ordinary), doctor("Ann"))
    taking = reserve(october)
    for _ in 0..249 {
      ann.send(taking)
      ann.send(giving_back(ann, october))
    }

    for day in [8, 15] { mo.send(calling(day)) }
    mo.send(booking("Ann", 1))
    mo.send(changing_day("Ann", 1, 2))
    ann.send(answering(8))
    for call in [answering(15), reserve(october)] {
      expect refusal(ann, call).contains("too many weeks")
    }

    mo.send(booking("Ann", 15))
    mo.send(changing_day("Ann", 8, 9))
  })
}
