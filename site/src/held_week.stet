// A week that's held, as its doctor or a manager sees it.
import calls
import icons { Icon }
import widgets/dialog
import ../../src/board { HeldWeek }
import ../../src/releasing { Effect, Holding }
import ../../src/reserving { HardChoice }
import ./reserve_forms { ChangeHardWeekForm }
import ./week_sheet { finish }

pub view OwnWeek(held: HeldWeek, options: List<HardChoice>) {
  <p>
    if held.has_ended { "You worked this week." } else { "You hold this week." }
  </p>
  <Pairing effect={held.holding.effect}/>
  if held.why_kept is some(reason) {
    if not held.has_ended { <p class="muted">{reason}</p> }
  } else {
    <GiveBackButton holding={held.holding}/>
  }
  if held.movable is some(popular) {
    <details>
      <summary>"Pair {popular.days()} with another hard week"</summary>
      <ChangeHardWeekForm popular={popular} options={options}/>
    </details>
  }
}

pub view DoctorsWeek(held: HeldWeek, doctor: Str) {
  <p>
    if held.is_missable {
      "{doctor} held this week. It counts as worked, unless you mark it as missed."
    } else if held.has_ended {
      "{doctor} worked this week."
    } else {
      "{doctor} holds this week."
    }
  </p>
  <Pairing effect={held.holding.effect}/>
  if not held.has_ended { <ReleaseButton holding={held.holding} doctor={doctor}/> }
  if held.is_missable { <MissedButton holding={held.holding} doctor={doctor}/> }
}

view Pairing(effect: Effect) {
  match effect {
    :releases(popular) | :excuses(popular) => <p class="pairing popular">
      <Icon name={icons.link}/>"It supports the popular week {popular.dates()}."
    </p>
    :spares(hard) => <p class="pairing hard">
      <Icon name={icons.link}/>"It was earned by the hard week {hard.dates()}."
    </p>
    :nothing => {}
  }
}

view GiveBackButton(holding: Holding) {
  live decision = calls.deciding_on(holding)

  <button
    class="danger"
    on.click={
      dates = holding.week.dates()
      (warning, accept, outcome) = match holding.effect {
        :releases(popular) => (
          "You'll lose your popular week, {popular.dates()}, as well. Other doctors can then take both.",
          "Give back both weeks",
          "You've given back {dates} and {popular.dates()}.",
        )
        :spares(hard) => (
          "You'll keep your hard week, {hard.dates()}, which can unlock another popular week.",
          "Give it back",
          "You've given back {dates}.",
        )
        else => ("Another doctor can then take it.", "Give it back", "You've given back {dates}.")
      }

      if await dialog.confirm(
        "Give back {dates}?",
        detail: warning,
        accept: accept,
        decline: "Keep it",
        is_destructive: true,
      ) {
        await Server.releasing.give_back(@decision.seen)
        finish(outcome)
      }
    }
  >
    "Give back this week"
  </button>
}

view ReleaseButton(holding: Holding, doctor: Str) {
  live decision = calls.deciding_on(holding)

  <button
    class="danger"
    on.click={
      question = "Release {doctor} from {holding.week.dates()}?"
      warning = release_warning(holding.effect)
      if await dialog.confirm(question, detail: warning, accept: "Release", is_destructive: true) {
        await Server.releasing.release(@decision.seen)
        finish("{holding.week.dates()} has been released.")
      }
    }
  >
    "Release this week"
  </button>
}

view MissedButton(holding: Holding, doctor: Str) {
  live decision = calls.deciding_on(holding)

  <button
    class="danger"
    on.click={
      question = "Did {doctor} miss {holding.week.dates()}?"
      warning = "{missed_warning(holding.effect)} This can't be undone."
      if await dialog.confirm(
        question,
        detail: warning,
        accept: "Mark it as missed",
        is_destructive: true,
      ) {
        await Server.releasing.mark_missed(@decision.seen)
        finish("{holding.week.dates()} has been marked as missed.")
      }
    }
  >
    "Mark as missed"
  </button>
}

fn missed_warning(effect: Effect) -> Text {
  if effect is :nothing {
    return "It will no longer count as worked, or unlock a popular week."
  }

  release_warning(effect)
}

fn release_warning(effect: Effect) -> Text {
  match effect {
    :releases(popular) => "They'll lose their popular week, {popular.dates()}, as well."
    :excuses(popular) =>
      "Their popular week, {popular.dates()}, has begun, so it will stand with no hard week."
    :spares(hard) =>
      "They'll keep their hard week, {hard.dates()}, which can unlock another popular week."
    :nothing => "Islanders will see that this week has no doctor."
  }
}
