// A week that's held, as its doctor or a manager sees it.
import calls
import icons { Icon }
import widgets/dialog
import ../../share/unlocking { Worth }
import ../../src/releasing { Effect, Holding }
import ../../src/sheet { DayChoice, ManagedBooking, OwnBooking }
import ./cover_forms { ChangeDayForm }
import ./reserve_forms { ChangeHardWeekForm }
import ./week_sheet { finish }

pub view OwnWeek(own: OwnBooking) {
  held = own.held

  // The top of the sheet gives the other reason, which is a late first day.
  if held.worth.why_idle() is some(why) and why is :used_up(_) {
    <p class="alert">{why.explain(held.holding.week)}</p>
  }
  <p>
    if held.has_ended { "You worked this week." } else { "You hold this week." }
  </p>
  <Pairing effect={held.holding.effect}/>
  if own.why_kept is some(reason) {
    if not held.has_ended { <p class="muted">{reason}</p> }
  } else {
    <GiveBackButton holding={held.holding}/>
  }
  if own.new_pair is some(choice) {
    <details>
      <summary>"Pair {choice.popular.days()} with another hard week"</summary>
      <ChangeHardWeekForm popular={choice.popular} options={choice.hard_options}/>
    </details>
  }
}

pub view ManagedWeek(managed: ManagedBooking) {
  (held, doctor) = (managed.held, managed.name_and_address)

  <p>
    if managed.is_missable {
      "{doctor} held this week. It counts as worked, unless you mark it as missed."
    } else if held.has_ended {
      "{doctor} worked this week."
    } else {
      "{doctor} holds this week."
    }
  </p>
  <Pairing effect={held.holding.effect}/>
  if not held.has_ended { <ReleaseButton holding={held.holding} doctor={doctor}/> }
  if managed.is_missable { <MissedButton holding={held.holding} doctor={doctor}/> }
  if held.worth.why_idle() is some(:used_up(popular)) {
    <p class="alert">
      "It unlocks nothing for them, since it has already earned them {popular.dates()}."
    </p>
  }
  if managed.day_choice is some(choice) { <ChangeDay choice={choice} worth={held.worth}/> }
}

view ChangeDay(choice: DayChoice, worth: Worth) {
  if not choice.other_first_days.is_empty() {
    <hr/>
    <ChangeDayForm arrival={choice.arrival} days={choice.other_first_days} worth={worth}/>
  }
  if choice.limit is some(limit) {
    <p class="alert warning">
      "The first day can't be after Thursday while this week supports {limit.popular.dates()}. "
      if limit.can_release_popular {
        "For a later day, release that week first, or release this one and book it again."
      } else {
        "For a later day, release this week and book it again."
      }
      if limit.is_doctor_disabled { " To book the same doctor, first enable them under People." }
    </p>
  }
}

view Pairing(effect: Effect) {
  match effect {
    :releases(popular) | :excuses(popular) => <p class="pairing popular">
      <Icon name={icons.link}/>"It supports the popular week {popular.dates()}."
    </p>
    :spares(hard) => <p class="pairing hard">
      <Icon name={icons.link}/>"It was earned by the hard week {hard.dates()}."
    </p>
    :nothing => {}
  }
}

view GiveBackButton(holding: Holding) {
  live decision = calls.deciding_on(holding)

  <button
    class="danger"
    on.click={
      dates = holding.week.dates()
      (warning, accept, outcome) = match holding.effect {
        :releases(popular) => (
          "You'll lose your popular week, {popular.dates()}, as well. Other doctors can then take both.",
          "Give back both weeks",
          "You've given back {dates} and {popular.dates()}.",
        )
        :spares(hard) => (
          "You'll keep your hard week, {hard.dates()}, which can unlock another popular week.",
          "Give it back",
          "You've given back {dates}.",
        )
        else => ("Another doctor can then take it.", "Give it back", "You've given back {dates}.")
      }

      if await dialog.confirm(
        "Give back {dates}?",
        detail: warning,
        accept: accept,
        decline: "Keep it",
        is_destructive: true,
      ) {
        await Server.releasing.give_back(@decision.seen)
        finish(outcome)
      }
    }
  >
    "Give back this week"
  </button>
}

view ReleaseButton(holding: Holding, doctor: Str) {
  live decision = calls.deciding_on(holding)

  <button
    class="danger"
    on.click={
      question = "Release {doctor} from {holding.week.dates()}?"
      warning = release_warning(holding.effect)
      if await dialog.confirm(question, detail: warning, accept: "Release", is_destructive: true) {
        await Server.releasing.release(@decision.seen)
        finish("{holding.week.dates()} has been released.")
      }
    }
  >
    "Release this week"
  </button>
}

view MissedButton(holding: Holding, doctor: Str) {
  live decision = calls.deciding_on(holding)

  <button
    class="danger"
    on.click={
      question = "Did {doctor} miss {holding.week.dates()}?"
      warning = "{missed_warning(holding.effect)} This can't be undone."
      if await dialog.confirm(
        question,
        detail: warning,
        accept: "Mark it as missed",
        is_destructive: true,
      ) {
        await Server.releasing.mark_missed(@decision.seen)
        finish("{holding.week.dates()} has been marked as missed.")
      }
    }
  >
    "Mark as missed"
  </button>
}

fn missed_warning(effect: Effect) -> Text {
  if effect is :nothing {
    return "It will no longer count as worked, or unlock a popular week."
  }

  release_warning(effect)
}

fn release_warning(effect: Effect) -> Text {
  match effect {
    :releases(popular) => "They'll lose their popular week, {popular.dates()}, as well."
    :excuses(popular) =>
      "Their popular week, {popular.dates()}, has begun, so it will stand with no hard week."
    :spares(hard) =>
      "They'll keep their hard week, {hard.dates()}, which can unlock another popular week."
    :nothing => "Islanders will see that this week has no doctor."
  }
}
