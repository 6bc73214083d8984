// One week, in a sheet beside the calendar or My weeks, with what the person can do about it.
import icons { Icon }
import locale
import router
import widgets/dialog
import widgets/toasts
import ../../share/unlocking { Worth }
import ../../share/weeks { Week, long_date }
import ../../src/board { ListedWeek }
import ../../src/posting { Marking }
import ../../src/reserving { Offer }
import ../../src/sheet { CoverChoice, DoctorsChoices, ManagersChoices, Reserving, WeekDetails }
import ./cover_forms { AnswerForm, BookForm, CallButton, OpenCall }
import ./held_week { ManagedWeek, OwnWeek }
import ./marks { KindBadge }
import ./reserve_forms { ReserveButton, ReservePopularForm }
import ./week_editor { WeekEditor }

pub view WeekSheet(details: WeekDetails) {
  live listed = details.listed

  <title>{@listed.week.dates()}</title>
  <dialog.Sheet side={:right} aria-label={@listed.week.dates()} on.close={close_sheet()}>
    <div class="stack">
      <header>
        <div>
          <KindBadge kind={@listed.kind}/>
          <h2>{@listed.week.dates()}</h2>
        </div>
        <button class="ghost icon" aria-label="Close" on.click={close_sheet()}>
          <Icon name={icons.x}/>
        </button>
      </header>
      <FirstDay listed={@listed}/>
      match details.choices {
        :doctor(choices) => <ForDoctor listed={@listed} choices={choices}/>
        :manager(choices) => <ForManager listed={@listed} choices={choices}/>
      }
    </div>
  </dialog.Sheet>
}

view FirstDay(listed: ListedWeek) {
  day = listed.first_day else return
  worth_to_anyone = Worth { kind: listed.kind, first_day: day }

  <p class="alert first-day">
    "A stand-in's week, from {long_date(day)}."
    if worth_to_anyone.why_idle() is some(:starts_late) {
      " That's after Thursday, so it unlocks nothing."
    }
  </p>
}

fn close_sheet() {
  if router.segments().first() == "my-weeks" {
    router.return_to("/my-weeks")
  } else {
    router.return_to("/weeks")
  }
}

// Says what has been done, and goes back to the screen behind.
pub fn finish(outcome: Str) {
  toasts.show(outcome, kind: :success)
  close_sheet()
}

fn offer_of(listed: ListedWeek) -> Offer {
  Offer { week: listed.week, kind: listed.kind, note: listed.note }
}

view ForDoctor(listed: ListedWeek, choices: DoctorsChoices) {
  if not listed.note.is_empty() { <p class="alert note">{listed.note}</p> }
  match choices {
    :free(cover, reserving) => <FreeWeek
      offer={offer_of(listed)}
      cover={cover}
      reserving={reserving}
    />
    :own(own) => <OwnWeek own={own}/>
    :taken => <p>"{listed.doctor else "Another doctor"} holds this week."</p>
  }
}

view FreeWeek(offer: Offer, cover: CoverChoice?, reserving: Reserving) {
  if cover is some(choice) {
    <AnswerForm offer={offer} first_days={choice.first_days}/>
    if reserving is :too_late { return }
    <hr/>
    <h3>"Or reserve it in the usual way"</h3>
  }
  match reserving {
    :too_late => <p>"It's too late to reserve this week."</p>
    :alone(worth) => <ReserveButton offer={offer} worth={worth}/>
    :paired(choice, too_late) => {
      if not too_late.is_empty() { <p class="alert warning">{why_locked(too_late)}</p> }
      <ReservePopularForm offer={offer} options={choice.hard_options}/>
    }
  }
}

fn why_locked(too_late: [Week]) -> Text {
  dates = locale.list(too_late.map(week => week.dates()))
  if too_late.size == 1 {
    return "Your hard week, {dates}, is too late to unlock this one."
  }

  "Your hard weeks, {dates}, are too late to unlock this one."
}

view ForManager(listed: ListedWeek, choices: ManagersChoices) {
  live marking = Marking { kind: listed.kind, note: listed.note }

  match choices {
    :held(managed) => <ManagedWeek managed={managed}/>
    :free(_) => <p>"No doctor holds this week."</p>
  }
  if choices is :free(some(cover)) {
    if listed.has_call {
      <OpenCall week={listed.week}/>
    } else {
      <CallButton week={listed.week} kind={listed.kind}/>
    }
    <hr/>
    <BookForm offer={offer_of(listed)} first_days={cover.first_days}/>
  }
  <hr/>
  <WeekEditor week={listed.week} marking={@marking} is_held={choices is :held(_)}/>
}
