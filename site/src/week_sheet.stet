// One week, in a sheet beside the calendar or My weeks, with what the person can do about it.
import icons { Icon }
import locale
import router
import widgets/dialog
import widgets/toasts
import ../../share/unlocking { Worth }
import ../../share/weeks { Week, long_date }
import ../../src/board { HeldWeek, ListedWeek, WeekDetails }
import ../../src/cover { Arrival }
import ../../src/posting { Marking }
import ../../src/reserving { Offer }
import ./cover_forms { AnswerForm, BookForm, CallButton, ChangeDayForm, OpenCall }
import ./held_week { DoctorsWeek, OwnWeek }
import ./marks { KindBadge }
import ./reserve_forms { ReserveButton, ReservePopularForm }
import ./week_editor { WeekEditor }

pub view WeekSheet(details: WeekDetails) {
  live listed = details.listed

  <title>{@listed.week.dates()}</title>
  <dialog.Sheet side={:right} aria-label={@listed.week.dates()} on.close={close_sheet()}>
    <div class="stack">
      <header>
        <div>
          <KindBadge kind={@listed.kind}/>
          <h2>{@listed.week.dates()}</h2>
        </div>
        <button class="ghost icon" aria-label="Close" on.click={close_sheet()}>
          <Icon name={icons.x}/>
        </button>
      </header>
      <FirstDay listed={@listed}/>
      if details.is_manager {
        <ForManager details={details}/>
      } else {
        <ForDoctor details={details}/>
      }
    </div>
  </dialog.Sheet>
}

view FirstDay(listed: ListedWeek) {
  day = listed.first_day else return
  worth_to_anyone = Worth { kind: listed.kind, first_day: day }

  <p class="alert first-day">
    "A stand-in's week, from {long_date(day)}."
    if worth_to_anyone.why_idle() is some(:starts_late) {
      " That's after Thursday, so it unlocks nothing."
    }
  </p>
}

fn close_sheet() {
  if router.segments().first() == "my-weeks" {
    router.return_to("/my-weeks")
  } else {
    router.return_to("/weeks")
  }
}

// Says what has been done, and goes back to the screen behind.
pub fn finish(outcome: Str) {
  toasts.show(outcome, kind: :success)
  close_sheet()
}

fn offer_of(listed: ListedWeek) -> Offer {
  Offer { week: listed.week, kind: listed.kind, note: listed.note }
}

view ForDoctor(details: WeekDetails) {
  live listed = details.listed
  live offer = offer_of(@listed)

  if not @listed.note.is_empty() { <p class="alert note">{@listed.note}</p> }
  if not details.first_days.is_empty() {
    <AnswerForm offer={@offer} first_days={details.first_days}/>
    if @listed.standing is :unstaffed { return }
    <hr/>
    <h3>"Or reserve it in the usual way"</h3>
  }
  if @listed.standing is :locked and not details.spare.is_empty() {
    <p class="alert warning">{why_locked(details.spare)}</p>
  }
  match @listed.standing {
    :open => <ReserveButton offer={@offer} worth={details.worth_to_viewer}/>
    :locked | :unlocked => <ReservePopularForm offer={@offer} options={details.hard_options}/>
    :unstaffed => <p>"It's too late to reserve this week."</p>
    :taken => <p>"{@listed.doctor else "Another doctor"} holds this week."</p>
    :mine => if details.held is some(held) {
      // `FirstDay` has already given the other reason.
      if held.worth_to_holder.why_idle() is some(why) and why is :used_up(_) {
        <p class="alert">{why.explain(@listed.week)}</p>
      }
      <OwnWeek held={held} options={details.hard_options}/>
    }
  }
}

fn why_locked(too_late: [Week]) -> Text {
  dates = locale.list(too_late.map(week => week.dates()))
  if too_late.size == 1 {
    return "Your hard week, {dates}, is too late to unlock this one."
  }

  "Your hard weeks, {dates}, are too late to unlock this one."
}

view ForManager(details: WeekDetails) {
  live listed = details.listed
  live marking = Marking { kind: @listed.kind, note: @listed.note }

  if details.held is some(held) {
    <DoctorsWeek held={held} doctor={details.holder else ""}/>
    if held.worth_to_holder.why_idle() is some(:used_up(popular)) {
      <p class="alert">
        "It unlocks nothing for them, since it has already earned them {popular.dates()}."
      </p>
    }
    if not held.has_ended { <ChangeDay details={details} held={held}/> }
  } else {
    <p>"No doctor holds this week."</p>
  }
  if not details.first_days.is_empty() {
    if @listed.has_call {
      <OpenCall week={@listed.week}/>
    } else {
      <CallButton week={@listed.week} kind={@listed.kind}/>
    }
    <hr/>
    <BookForm offer={offer_of(@listed)} first_days={details.first_days}/>
  }
  <hr/>
  <WeekEditor week={@listed.week} marking={@marking} is_held={details.held is not none}/>
}

view ChangeDay(details: WeekDetails, held: HeldWeek) {
  first_day = details.listed.first_day else return
  holding = held.holding

  if not details.other_days.is_empty() {
    <hr/>
    <ChangeDayForm
      arrival={Arrival { week: holding.week, doctor_id: holding.doctor_id, first_day }}
      days={details.other_days}
      worth={held.worth_to_holder}
    />
  }
  if holding.effect is :releases(popular) | :excuses(popular) {
    <p class="alert warning">
      "The first day can't be after Thursday while this week supports {popular.dates()}. "
      if held.releasable is not none {
        "For a later day, release that week first, or release this one and book it again."
      } else {
        "For a later day, release this week and book it again."
      }
      if details.is_holder_disabled { " To book the same doctor, first enable them under People." }
    </p>
  }
}
