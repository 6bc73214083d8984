// Giving a week a stand-in.
import calls
import text_search
import time { Date }
import widgets/combobox { Option, SearchableSelect }
import widgets/dialog
import ../../share/seasons { is_long_enough }
import ../../share/weeks { Kind, long_date }
import ../../src/cover
import ../../src/reserving { Offer }
import ./week_sheet { finish }

const needs_no_hard_week = "This popular week will need no hard week from its stand-in."

pub view BookForm(offer: Offer, first_days: List<Date>) {
  live decision = calls.deciding_on(offer)
  live candidates = Server.cover.candidates()
  var search = ""

  live matches = @candidates.map(all => {
    all
      .filter(it => text_search.contains(it.label, @search))
      .map(it => Option { value: it.id, label: it.label })
  })

  fn book(doctor_id: Text, first_day: Date) {
    doctor = @candidates?.first_where(it => it.id == doctor_id)?.label else "this doctor"
    dates = offer.week.dates()
    if await dialog.confirm(
      "Book {doctor} for {dates}?",
      detail: booking_warning(offer.kind, first_day),
      accept: "Book",
    ) {
      await Server.cover.book(@decision.seen, doctor_id, first_day)
      finish("{doctor} is booked for {dates}.")
    }
  }

  <form on.submit={await book(form)}>
    <h3>"Book a stand-in"</h3>
    <p class="muted">"For a doctor who has agreed by phone."</p>
    <div>
      <label for="stand-in">"Doctor"</label>
      <SearchableSelect
        id="stand-in"
        name="doctor_id"
        options={@matches}
        no_options="No doctor has that name or address."
        on.search={@search = value}
        required
      />
    </div>
    <FirstDayField kind={offer.kind} days={first_days}/>
    <button>"Book this doctor"</button>
  </form>
}

fn booking_warning(kind: Kind, first_day: Date) -> Text {
  start: Text = "Their first day is {long_date(first_day)}."
  match kind {
    :popular => "{start} {needs_no_hard_week}"
    :hard if is_long_enough(first_day) => "{start} The week will unlock a popular one."
    :hard => "{start} That's after Thursday, so the week will unlock nothing."
    :ordinary => start
  }
}

// No day is chosen to begin with, since islanders are told that a doctor is here from then.
view FirstDayField(kind: Kind, days: List<Date>) {
  if kind is :hard {
    <p>
      "If the first day is Thursday or earlier, this week unlocks a popular one. Otherwise it unlocks nothing."
    </p>
  }
  <div>
    <label>
      "First day"
      <select name="first_day" required>
        <option value="">"Choose a day"</option>
        for day in days key day {
          <option value="{day}">
            {long_date(day)}
            if kind is :hard and not is_long_enough(day) { " (unlocks nothing)" }
          </option>
        }
      </select>
    </label>
  </div>
}
