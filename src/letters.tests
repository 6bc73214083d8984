import calls { Edit, Seen }
import tasks
import test_tabs { css }
import server/scenarios {
  Checkpoint, PeerResponse, anonymous, checkpoint, kill, set_peer, start, wait,
}
import ./account
import ./cover
import ./helpers {
  CallEnd, add_di_and_ed, answering, calling, change_pair, disable_as_warned, disabling, doctor,
  edit_week, enable, end_call, giving_back, invited, letter_to, letters_to, manager, marking_missed,
  person, post_season, post_weeks, refusal, releasing_week, reserve, reserve_pair, signed_in,
  warning_in,
}
import ./island
import ./main { play }
import ./people
import ./season {
  december, january, july, march, march_hard, march_popular, march_week, march_weeks, october,
  skip_to, wait_until,
}
import ./sheet

with scenarios

test "every manager is told when a doctor gives weeks back, and no doctor is" {
  play(() => {
    (_, _, ann, _) = (post_season(), invited("Max", :manager), doctor("Ann"), doctor("Bo"))
    ann.send(reserve_pair(july, december))
    since = checkpoint()
    ann.send(giving_back(ann, december))
    for name in ["Mo", "Max"] {
      expect letter_to(name, since)
        .starts_with("Ann (ann@example.com) has given back 6–12 Dec 2027 and 5–11 Jul 2027.")
    }

    expect letter_to("Ann", since) == "" and letter_to("Bo", since) == ""
  })
}

test "a doctor is told when a manager releases their weeks" {
  play(() => {
    (mo, ann) = (post_season(), doctor("Ann"))
    ann.send(reserve_pair(july, december))
    since = checkpoint()
    mo.send(releasing_week(december))
    expect letter_to("Ann", since).contains("released you from 6–12 Dec 2027 and 5–11 Jul 2027.")
  })
}

test "a manager who has left isn't told about doctors" {
  play(() => {
    (mo, (_, max_id), ann) = (post_season(), invited("Max", :manager), doctor("Ann"))
    mo.send(disabling(max_id))
    ann.send(reserve_pair(july, december))
    since = checkpoint()
    ann.send(giving_back(ann, july))
    expect letter_to("Max", since) == "" and letter_to("Mo", since) != ""
  })
}

test "a doctor whose popular week is excused is only told of the hard one" {
  play(() => {
    _ = post_season()
    doctor("Ann").send(reserve_pair(march_popular, december))
    skip_to(march(8))
    since = checkpoint()
    manager().send(releasing_week(december))
    expect letter_to("Ann", since).contains("released you from 6–12 Dec 2027. ")
  })
}

test "the doctor's mail and the history say that a week was missed, and what went with it" {
  (popular, also_lost, in_history) = each(
    (
      july,
      " You've lost your popular week, 5–11 Jul 2027, as well.",
      "15–21 Mar 2027, which released 5–11 Jul 2027",
    ),
    (march_popular, "", "15–21 Mar 2027"),
  )

  play(() => {
    _ = post_season()
    doctor("Ann").send(reserve_pair(popular, march_hard))
    skip_to(march(22))
    since = checkpoint()
    manager().send(marking_missed(march_hard))
    expect letter_to("Ann", since)
      .starts_with("The practice manager has marked 15–21 Mar 2027 as missed.{also_lost} If that's")
    latest = manager().send(Server.history.recent())[0]
    expect latest.what == "Marked as missed" and latest.weeks == in_history
  })
}

test "a doctor who is disabled is told which weeks they've lost, if any" {
  play(() => {
    (_, ann, _) = (post_season(), doctor("Ann"), doctor("Bo"))
    ann.send(reserve(october))
    ann.send(reserve_pair(july, december))
    since = checkpoint()
    for name in ["Ann", "Bo"] { disable_as_warned(name) }
    expect letter_to("Ann", since).contains("from 5–11 Jul 2027, 4–10 Oct 2027, 6–12 Dec 2027. ")
    expect letter_to("Bo", since) == ""
  })
}

test "a letter is still sent if the server is killed as soon as the week has been given back" {
  play(() => {
    (_, ann) = (post_season(), doctor("Ann"))
    ann.send(reserve(october))
    since = checkpoint()
    ann.send(giving_back(ann, october))
    kill()
    start([])
    wait(10m)
    expect not letters_to("Mo", since).is_empty()
  })
}

// ## While the relay is failing

test "a letter that has been held up isn't sent to a manager who has left meanwhile" {
  play(() => {
    (mo, (_, max_id), ann) = (post_season(), invited("Max", :manager), doctor("Ann"))
    ann.send(reserve(october))
    set_peer("smtp", :down)
    ann.send(giving_back(ann, october))
    wait(1m)
    mo.send(disabling(max_id))
    since = checkpoint()
    set_peer("smtp", :ok)
    wait(1h)
    expect letter_to("Max", since) == "" and letter_to("Mo", since) != ""
  })
}

type Event = gives_back | disabled | enabled | demoted | promoted | outage | mended | restart

// Max comes and goes as a manager, while Annabel gives a week back and the relay fails.
test "a doctor's name only reaches those who are managers at the time" (events: [Event; 8]) {
  set_time_limit(5m)
  play(() => {
    (mo, (_, max_id), ann) = (post_season(), invited("Max", :manager), doctor("Annabel"))
    set_peer("smtp", :down, optional: true)
    for event in [Event.gives_back] + events[..] + [Event.mended] {
      since = checkpoint()
      match event {
        :gives_back => {
          ann.send(reserve(october))
          ann.send(giving_back(ann, october))
        }
        :disabled => mo.send(disabling(max_id))
        :enabled => mo.send(Server.people.enable(max_id))
        :demoted => mo.send(Server.people.set_role(max_id, :doctor))
        :promoted => mo.send(Server.people.set_role(max_id, :manager))
        :outage => set_peer("smtp", :down, optional: true)
        :mended => set_peer("smtp", :ok, optional: true)
        :restart => start([])
      }

      wait(if event is :mended { 2h } else { 1m })
      max = person(mo, "Max")
      expect since.places_reached("Annabel").all(place => {
        place == :mail("mo@example.com")
          or (place == :mail(max.email) and max.role is :manager and not max.is_disabled)
      })
    }
  })
}

test "a doctor hears that their week was released, though the relay refused the letter at first" {
  play(() => {
    (mo, ann) = (post_season(), doctor("Ann"))
    ann.send(reserve(october))
    set_peer("smtp", :status(552))
    mo.send(releasing_week(october))
    wait(5m)
    since = checkpoint()
    set_peer("smtp", :ok)
    wait(2h)
    expect letter_to("Ann", since).contains("released you from 4–10 Oct 2027.")
  })
}

test "every letter is sent in the end, however the relay fails and for however long" {
  set_time_limit(5m)
  failure = each<PeerResponse>(:down, :drop, :status(451), :status(550), :status(552))
  lasting = each(5m, 24h * 10)
  play(() => {
    (mo, ann, bo, cy) = (post_season(), doctor("Ann"), doctor("Bo"), doctor("Cy"))
    ann.send(reserve(october))
    bo.send(reserve(december))
    cy.send(reserve(january))
    set_peer("smtp", failure)
    ann.send(giving_back(ann, october))
    mo.send(releasing_week(december))
    disable_as_warned("Cy")
    wait(lasting)
    since = checkpoint()
    set_peer("smtp", :ok)
    wait(2h)
    for (name, week) in [("Mo", october), ("Bo", december), ("Cy", january)] {
      expect letter_to(name, since).contains(week.dates())
    }
  })
}

// ## Calls for cover

fn call_for(dates: Str) -> Text {
  "The island needs a stand-in for {dates}. The first doctor to answer gets the week."
}

test "each doctor who can answer a call gets one letter, and the managers hear who did" {
  play(() => {
    (_, ann, _, _) =
      (post_weeks(march_weeks([8]), :ordinary), doctor("Ann"), doctor("Bo"), doctor("Cy"))
    _ = invited("Max", :manager)
    add_di_and_ed()
    ann.send(reserve(march_week(8)))
    edit_week(march_week(8), :ordinary, "Annabel is ill")
    skip_to(march(9))
    manager().send(releasing_week(march_week(8)))
    wait(1m)
    called = checkpoint()
    manager().send(calling(8))
    for name in ["Bo", "Cy"] { expect letter_to(name, called) == call_for("8–14 Mar 2027") }
    for name in ["Ann", "Di", "Ed", "Mo", "Max"] { expect letter_to(name, called) == "" }
    expect not called.places_reached("Annabel").any(place => place is :mail(_))

    answered = checkpoint()
    signed_in("Bo").send(answering(11))
    for name in ["Mo", "Max"] {
      expect letter_to(name, answered)
        == "Bo (bo@example.com) has answered the call, and will stand in for 8–14 Mar 2027, from Thursday 11 March 2027."
    }

    for name in ["Ann", "Bo", "Cy"] { expect letter_to(name, answered) == "" }
  })
}

test "a doctor who joins or is enabled during a call sees it and can answer, but isn't emailed"
    with test_tabs {
  play(() => {
    (mo, _) = (post_weeks(march_weeks([8]), :ordinary), doctor("Bo"))
    disable_as_warned("Bo")
    since = checkpoint()
    mo.send(calling(8))
    cy = doctor("Cy")
    enable("Bo")
    for name in ["Bo", "Cy"] {
      tab = signed_in(name).open_tab("/weeks")
      expect tab.is_visible("See the call for 8–14 Mar 2027")
      tab.close()
    }

    wait(2h)
    expect letters_to("Bo", since) == []
    expect not letters_to("Cy", since).any(letter => letter.contains("8–14 Mar"))
    cy.send(answering(8))
  })
}

test "calls outlast a restart, and only those that are still open are mailed after an outage" {
  play(() => {
    (mo, _, _) = (post_weeks(march_weeks([1, 8, 15]), :ordinary), doctor("Ann"), doctor("Bo"))
    set_peer("smtp", :down)
    for day in [1, 8, 15] { mo.send(calling(day)) }
    wait(1m)
    kill()
    start([])
    for day in [1, 8, 15] { expect refusal(mo, calling(day)).contains("already a call") }
    mo.send(Server.cover.cancel(march_week(8)))
    edit_week(march_week(15), :popular)
    since = checkpoint()
    set_peer("smtp", :ok)
    wait(2h)
    for name in ["Ann", "Bo"] { expect letter_to(name, since) == call_for("1–7 Mar 2027") }
    for day in [8, 15] {
      expect refusal(signed_in("Bo"), answering(day)).contains("no call")
    }

    wait_until("2027-03-08T00:00:00Z")
    expect refusal(signed_in("Bo"), answering(7)) != ""
    for day in [1, 8, 15] {
      expect refusal(manager(), Server.cover.cancel(march_week(day))).contains("no call")
    }
  })
}

test "a call's unsent letters are dropped however it ends, even if the week is called again" {
  (how, is_called_again) = (each(CallEnd.all), each(false, true))
  play(() => {
    (_, mo) = (post_weeks([july, december]), post_weeks(march_weeks([8]), :hard))
    (_, _) = (doctor("Ann"), doctor("Bo"))
    set_peer("smtp", :down)
    mo.send(calling(8))
    end_call(how)
    if is_called_again { mo.send(calling(8)) }
    wait(1m)
    since = checkpoint()
    set_peer("smtp", :ok)
    wait(2h)
    expect letter_to("Bo", since) == if is_called_again { call_for("8–14 Mar 2027") } else { "" }
  })
}

test "a call's letter isn't sent once its week has ended, or to someone who can no longer answer" {
  play(() => {
    (mo, _) = (post_weeks(march_weeks([1, 8]), :ordinary), doctor("Ann"))
    ((_, bo_id), (_, cy_id)) = (invited("Bo", :doctor), invited("Cy", :doctor))
    set_peer("smtp", :down)
    for day in [1, 8] { mo.send(calling(day)) }
    mo.send(disabling(bo_id))
    mo.send(Server.people.set_role(cy_id, :manager))
    wait_until("2027-03-08T00:01:00Z")
    since = checkpoint()
    set_peer("smtp", :ok)
    wait(2h)
    expect letter_to("Ann", since) == call_for("8–14 Mar 2027")
    expect letter_to("Bo", since) == "" and letter_to("Cy", since) == ""
  })
}

// ## Doctors who share a name

test "a manager gets the address of a doctor who has taken another's name, and nobody else does"
    with test_tabs {
  play(() => {
    (mo, ann, bo) = (post_season(), doctor("Ann"), doctor("Bo"))
    bo.send(reserve(december))
    _ = bo.send(Server.account.rename(Edit.of("Bo", "Ann")))
    expect mo.open_tab("/weeks/2027-12-06").is_visible("Ann (bo@example.com) holds this week.")
    for_doctor = ann.post_call(Server.sheet.details(december.monday())).body
    expect for_doctor.contains("Ann") and not for_doctor.contains("@")
    for call in [
      anonymous().post_call(Server.sheet.details(december.monday())),
      anonymous().post_call(Server.island.calendar()),
    ] {
      expect not call.body.contains("Ann") and not call.body.contains("@")
    }

    since = checkpoint()
    bo.send(giving_back(bo, december))
    expect letter_to("Mo", since).starts_with("Ann (bo@example.com) has given back 6–12 Dec 2027.")
    expect mo.open_tab("/history").texts(css("tbody td:first-child"))
      == ["Ann (bo@example.com)", "Ann (bo@example.com)"]
  })
}

type Ending = kept | given_back | released | missed | disabled

// Both doctors are called Munro, and either takes the weeks.
test "whatever a manager is told of a doctor's weeks has that doctor's address beside their name"
    with test_tabs {
  set_time_limit(2m)
  (who, ending) = (each("ann", "bo"), each(Ending.all))
  play(() => {
    _ = post_season()
    for name in ["ann", "bo"] {
      _ = doctor(name).send(Server.account.rename(Edit.of(name, "Munro")))
    }

    (holder, since) = (signed_in(who), checkpoint())
    holder.send(reserve_pair(july, december))
    holder.send(change_pair(july, march_hard))
    if ending is :missed { skip_to(march(22)) }

    mo = manager()
    office = mo.open_tab("/weeks/2027-03-15")
    var told: List<Text> = [office.texts(css("dialog p")).join(" ")]
    office.click(if ending is :missed { "Mark as missed" } else { "Release this week" })
    told.push(warning_in(office).join(" "))
    match ending {
      :kept => {}
      :given_back => {
        holder.send(giving_back(holder, march_hard))
        told.push(letter_to("Mo", since))
      }
      :released => mo.send(releasing_week(march_hard))
      :missed => mo.send(marking_missed(march_hard))
      :disabled => disable_as_warned(who)
    }

    rows = mo.open_tab("/history").texts(css("tbody tr"))
    expect rows.size == if ending is :kept { 3 } else { 4 }
    in_full: Text = "Munro ({who}@example.com)"
    for text in told + rows {
      expect text.contains(in_full) and not text.replace(in_full, "").contains("Munro")
    }
  })
}
