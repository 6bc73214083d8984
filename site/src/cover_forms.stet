// Giving a week a stand-in, by a call for cover or by a booking, and changing their first day.
import calls
import text_search
import time { Date }
import widgets/combobox { Option, SearchableSelect }
import widgets/dialog
import ../../share/unlocking { Worth }
import ../../share/weeks { Kind, Week, long_date }
import ../../src/cover { Arrival }
import ../../src/reserving { Offer }
import ./week_sheet { finish }

const needs_no_hard_week = "This popular week will need no hard week from its stand-in."

pub view CallButton(week: Week, kind: Kind) {
  live decision = calls.deciding_on(kind)

  <button
    on.click={
      var detail: Text =
        "Each doctor who hasn't held it before is emailed, and the first to answer gets it."
      if kind is :popular { detail.add(" {needs_no_hard_week}") }
      if await dialog.confirm(
        "Call for cover for {week.dates()}?",
        detail: detail,
        accept: "Send the call",
      ) {
        await Server.cover.call(week, @decision.seen)
        finish("You've called for cover for {week.dates()}.")
      }
    }
  >
    "Call for cover"
  </button>
}

pub view OpenCall(week: Week) {
  <p class="alert warning">"A call for cover is open. Changing the mark ends it."</p>
  <button
    on.click={
      await Server.cover.cancel(week)
      finish("The call for {week.dates()} has been cancelled.")
    }
  >
    "Cancel the call"
  </button>
}

pub view AnswerForm(offer: Offer, first_days: List<Date>) {
  live decision = calls.deciding_on(offer)

  // A doctor who has used a week up has held it, and so can't answer for it.
  live worth = Worth { kind: offer.kind }

  <form
    on.submit={
      await Server.cover.answer(@decision.seen, form)
      finish("You're the stand-in for {offer.week.dates()}.")
    }
  >
    <h3>"Can you stand in?"</h3>
    <p>
      "The practice has called for cover, and the first doctor to answer gets the week."
      if offer.kind is :popular { " As its stand-in, you need no hard week." }
    </p>
    <ThursdayRule worth={@worth}/>
    <FirstDayField days={first_days} worth={@worth}/>
    <button class="primary">"Stand in"</button>
  </form>
}

pub view BookForm(offer: Offer, first_days: List<Date>) {
  live decision = calls.deciding_on(offer)
  live candidates = Server.cover.candidates(offer.week)
  var search = ""
  var typed = ""

  live chosen = @candidates?.first_where(it => it.label == @typed)
  live worth = Worth { kind: offer.kind, used_for: @chosen?.used_for }
  live is_same_for_all = @candidates?.all(it => it.used_for is none) == true

  live matches = @candidates.map(all => {
    all
      .filter(it => text_search.contains(it.label, @search))
      .map(it => Option { value: it.id, label: it.label })
  })

  fn book(doctor_id: Text, first_day: Date) {
    candidate = @candidates?.first_where(it => it.id == doctor_id)
    (doctor, dates) = (candidate?.label else "this doctor", offer.week.dates())
    worth_to_them = Worth { kind: offer.kind, used_for: candidate?.used_for }
    if await dialog.confirm(
      "Book {doctor} for {dates}?",
      detail: booking_warning(worth_to_them, first_day),
      accept: "Book",
    ) {
      await Server.cover.book(@decision.seen, doctor_id, first_day, worth_to_them.is_used_up())
      finish("{doctor} is booked for {dates}.")
    }
  }

  // allow(unchecked-edit): its fields start blank, and it only fills a week that has no doctor.
  <form on.submit={await book(form)}>
    <h3>"Book a stand-in"</h3>
    <p class="muted">"For a doctor who has agreed by phone."</p>
    <div class="doctor">
      <label for="stand-in">"Doctor"</label>
      <SearchableSelect
        id="stand-in"
        name="doctor_id"
        options={@matches}
        no_options="No doctor has that name or address."
        on.search={
          @search = value
          @typed = value
        }
        on.change={@typed = value}
        required
      />
    </div>
    if @worth.why_idle() is some(:used_up(popular)) {
      <p class="alert warning">{unlocks_nothing(popular)}</p>
    }
    if @chosen is not none or @is_same_for_all { <ThursdayRule worth={@worth}/> }
    <FirstDayField days={first_days} worth={@worth}/>
    <button>"Book this doctor"</button>
  </form>
}

fn unlocks_nothing(used_for: Week) -> Text {
  "The week will unlock nothing, since it has already earned them {used_for.dates()}."
}

fn booking_warning(worth: Worth, first_day: Date) -> Text {
  start: Text = "Their first day is {long_date(first_day)}."
  match worth.starting(first_day).why_idle() {
    some(:used_up(popular)) => "{start} {unlocks_nothing(popular)}"
    some(:starts_late) => "{start} That's after Thursday, so the week will unlock nothing."
    none if worth.unlocks() => "{start} The week will unlock a popular one."
    none if worth.kind == some(:popular) => "{start} {needs_no_hard_week}"
    none => start
  }
}

pub view ChangeDayForm(arrival: Arrival, days: List<Date>, worth: Worth) {
  live decision = calls.deciding_on(arrival)

  fn change(first_day: Date) {
    await Server.cover.change_first_day(@decision.seen, first_day)
    finish("The first day is now {long_date(first_day)}.")
  }

  // allow(unchecked-edit): its field starts blank, and `change` sends the day that was seen.
  <form on.submit={await change(form)}>
    <h3>"Change the first day"</h3>
    <p class="muted">
      "The stand-in keeps the week and is emailed, and islanders see the new day."
    </p>
    <ThursdayRule worth={worth}/>
    <FirstDayField days={days} worth={worth}/>
    <button>"Change the day"</button>
  </form>
}

view ThursdayRule(worth: Worth) {
  if not worth.depends_on_first_day() { return }
  <p>
    "If the first day is Thursday or earlier, this week unlocks a popular one. Otherwise it unlocks nothing."
  </p>
}

// No day is chosen to begin with, since islanders are told that a doctor is here from then.
view FirstDayField(days: List<Date>, worth: Worth) {
  <div>
    <label>
      "First day"
      <select name="first_day" required>
        <option value="">"Choose a day"</option>
        for day in days key day {
          <option value="{day}">
            {long_date(day)}
            if worth.starting(day).why_idle() is not none { " (unlocks nothing)" }
          </option>
        }
      </select>
    </label>
  </div>
}
