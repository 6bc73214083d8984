// Reserving a week, and choosing the hard week that goes with a popular one.
import calls
import ../../share/time_limits { pairing_limit, weeks_to_pay }
import ../../share/unlocking { Worth }
import ../../share/weeks { Week }
import ../../src/reserving { HardChoice, Offer }
import ./week_sheet { finish }

pub view ReserveButton(offer: Offer, worth: Worth) {
  live decision = calls.deciding_on(offer)

  <p>
    if worth.why_idle() is some(:used_up(popular)) {
      "You can take this week again, but it will unlock nothing for you, since it has already earned you {popular.dates()}."
    } else if worth.unlocks() {
      "The island finds this week hard to fill. Taking it unlocks one popular week of your choice, from up to {weeks_to_pay} weeks before it or any time after."
    } else {
      "Any doctor can take this week. It doesn't need a hard week, or unlock a popular one."
    }
  </p>
  <button
    class="primary"
    on.click={
      await Server.reserving.reserve(@decision.seen, worth.is_used_up())
      finish(
        if worth.unlocks() {
          "{offer.week.dates()} is yours, and it unlocks a popular week."
        } else {
          "{offer.week.dates()} is yours."
        }
      )
    }
  >
    "Reserve this week"
  </button>
}

pub view ReservePopularForm(offer: Offer, options: List<HardChoice>) {
  live decision = calls.deciding_on(offer)

  // A week that the doctor doesn't hold yet is never chosen for them.
  var chosen: HardChoice? = options.first_where(option => not option.is_new)
  live hard = still_offered(@chosen, options)

  <form
    on.submit={
      choice = @hard else return
      await Server.reserving.reserve_popular(@decision.seen, choice)
      finish("{offer.week.dates()} is yours, paired with {choice.week.dates()}.")
    }
  >
    <p>"A popular week is paired with a hard-to-fill one, and you work both."</p>
    <HardWeekPicker options={options} chosen={edit @chosen}/>
    <button class="primary" disabled={@hard is none}>
      if @hard?.is_new == some(false) { "Reserve this week" } else { "Reserve both weeks" }
    </button>
  </form>
}

pub view ChangeHardWeekForm(popular: Week, options: List<HardChoice>) {
  var chosen: HardChoice? = none
  live hard = still_offered(@chosen, options)

  <form
    on.submit={
      choice = @hard else return
      await Server.reserving.change_hard_week(popular, choice)
      finish("{popular.dates()} is now paired with {choice.week.dates()}.")
    }
  >
    <p>"You'll keep its present hard week too, until you give that back."</p>
    <HardWeekPicker options={options} chosen={edit @chosen}/>
    <button class="primary" disabled={@hard is none}>"Change the pair"</button>
  </form>
}

// Someone else may take a week after it has been chosen. If the manager changes the note of one
// that's to be reserved, the doctor has to choose it again.
fn still_offered(chosen: HardChoice?, options: [HardChoice]) -> HardChoice? {
  wanted = try chosen
  offered = try options.first_where(it => it.week == wanted.week and it.is_new == wanted.is_new)
  if offered.is_new and offered.note != wanted.note { none } else { offered }
}

view HardWeekPicker(options: List<HardChoice>, edit chosen: HardChoice?) {
  <p class="muted">{pairing_limit}</p>
  if options.is_empty() {
    <p class="empty">
      "No hard-to-fill week that could be paired with it is open just now. The manager may post more."
    </p>
  }
  <div class="options">
    for is_new in [false, true] if options.any(option => option.is_new == is_new) {
      <fieldset>
        <legend>
          if is_new { "Reserve a hard week too" } else { "Use a hard week that you hold" }
        </legend>
        for option in options if option.is_new == is_new {
          <label class="hard">
            <input
              type="radio"
              name="hard"
              checked={still_offered(@chosen, options) == option}
              on.change={@chosen = option}
            />
            <span>
              {option.week.dates()}
              if not option.note.is_empty() { <small>{option.note}</small> }
            </span>
          </label>
        }
      </fieldset>
    }
  </div>
  if @chosen is some(gone) and still_offered(gone, options) is none {
    <p class="alert warning" role="alert">
      if options.any(option => option.week == gone.week and option.is_new == gone.is_new) {
        "The note for {gone.week.dates()} has changed. Please look again."
      } else {
        "{gone.week.dates()} is no longer available."
      }
    </p>
  }
}
