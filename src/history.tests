import calls { ExportCall, Seen }
import test_tabs { css }
import server/scenarios { checkpoint, start, wait }
import ./account { signed_in }
import ./main { play }
import ./people { doctor, person }
import ./releasing { giving_back, releasing }
import ./season {
  change_pair, december, january, july, late_july, march_hard, october, post_season, refusal,
  reserve, reserve_pair, spend,
}

with scenarios, test_tabs

test "a manager sees what each doctor did, newest first, and nothing that was refused" {
  play(() => {
    (mo, ann, bo) = (post_season(), doctor("Ann"), doctor("Bo"))
    tab = mo.open_tab("/history")
    expect tab.is_visible("Nobody has reserved a week yet.")

    ann.send(reserve_pair(july, december))
    expect refusal(bo, reserve(december)) != ""
    bo.send(reserve(october))
    ann.send(change_pair(july, january))
    ann.send(spend(late_july, december))
    ann.send(giving_back(ann, january))
    mo.send(releasing(late_july))
    tab.reload()
    cells = tab.texts(css("tbody td:not(:last-child)"))
    expect cells.chunks(3).map(row => row.join(" | ")) == [
      "Ann | Released by a manager | 26 Jul – 1 Aug 2027",
      "Ann | Gave back | 10–16 Jan 2028 and 5–11 Jul 2027",
      "Ann | Reserved | 26 Jul – 1 Aug 2027",
      "Ann | Paired | 5–11 Jul 2027 and 10–16 Jan 2028",
      "Ann | Reserved | 10–16 Jan 2028",
      "Bo | Reserved | 4–10 Oct 2027",
      "Ann | Reserved | 5–11 Jul 2027 and 6–12 Dec 2027",
    ]
    expect ann.send(Server.history.recent()) fails e and e.kind is :forbidden
  })
}

test "the history has every week that a manager frees, by releasing one or disabling its doctor" {
  play(() => {
    (mo, ann) = (post_season(), doctor("Ann"))
    ann.send(reserve_pair(july, december))
    ann.send(reserve_pair(late_july, january))
    mo.send(releasing(december))
    mo.send(Server.people.disable(Seen.of(person(mo, "Ann").departure)))
    expect mo.send(Server.history.recent())[..2].map(it => "{it.doctor} | {it.what} | {it.weeks}")
      == [
        "Ann | Released by a manager | 26 Jul – 1 Aug 2027 and 10–16 Jan 2028",
        "Ann | Released by a manager | 6–12 Dec 2027 and 5–11 Jul 2027",
      ]
  })
}

test "the history shows the latest 1,000 entries" {
  set_time_limit(2m)
  play(() => {
    (mo, ann) = (post_season(), doctor("Ann"))
    ann.send(reserve(december))
    ann.send(reserve(january))
    ann.send(spend(july, december))
    for _ in 0..499 {
      for hard in [january, december] { ann.send(change_pair(july, hard, is_new: false)) }
    }

    shown = mo.send(Server.history.recent())
    expect shown.size == 1_000 and shown[0].weeks == "5–11 Jul 2027 and 6–12 Dec 2027"
    expect shown[998..].map(it => it.weeks) == ["5–11 Jul 2027", "10–16 Jan 2028"]
  })
}

// ## A doctor who sends calls by script

test "a doctor can't bury the history, or flood the manager, by reserving and giving back" {
  set_time_limit(2m)
  play(() => {
    (mo, ann, bo) = (post_season(), doctor("Ann"), doctor("Bo"))
    bo.send(reserve(december))
    since = checkpoint()
    for _ in 0..500 {
      if refusal(ann, reserve(october)) != "" { break }
      ann.send(giving_back(ann, october))
    }

    wait(10m)
    expect mo.send(Server.history.recent()).last()?.doctor == "Bo"
    expect since.outgoing_calls("MAIL mo@example.com").size <= 250
  })
}

type Errand = take_one | take_pair | spend_spare | move_to_new | move_to_spare

// Each errand leaves the doctor able to run it again.
test "whatever a doctor repeats, a day of it can't bury the history or flood the manager" {
  set_time_limit(5m)
  errand = each(Errand.all)
  play(() => {
    (mo, bo) = (post_season(), doctor("Bo"))
    bo.send(reserve(march_hard))
    var ann = doctor("Ann")
    if errand is :spend_spare | :move_to_spare { ann.send(reserve(january)) }
    if errand is :move_to_new | :move_to_spare { ann.send(reserve_pair(july, december)) }
    since = checkpoint()
    for round in 0..1_000 {
      if round % 100 == 99 {
        wait(2h)
        start([])
        ann = signed_in("Ann")
      }

      (next, former) = if round % 2 == 0 { (january, december) } else { (december, january) }
      (call, to_give_back): (ExportCall<()>, Week?) = match errand {
        :take_one => (reserve(october), october)
        :take_pair => (reserve_pair(july, december), december)
        :spend_spare => (spend(july, january), july)
        :move_to_new => (change_pair(july, next), former)
        :move_to_spare => (change_pair(july, next, is_new: false), none)
      }

      if refusal(ann, call) != "" { break }
      if to_give_back is some(week) { ann.send(giving_back(ann, week)) }
    }

    wait(10m)
    expect mo.send(Server.history.recent()).last()?.doctor == "Bo"
    expect since.outgoing_calls("MAIL mo@example.com").size <= 250
  })
}
