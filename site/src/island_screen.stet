// The first screen, where islanders see which weeks have a doctor.
import icons { Icon }
import time { Date }
import ../../share/weeks { long_date, weekday_name }
import ../../src/island { PublicWeek }
import ../../src/practice
import ./layout { Shell }
import ./months { by_month }
import ./seascape { Seascape }

view IslandScreen() at "/" in Shell {
  live calendar = await Server.island.calendar()
  live details = await Server.practice.public_details()
  live island: Text = if @details.island.is_blank() { "the island" } else { @details.island }
  live covered = @calendar.count(shown => shown.has_doctor)

  <title>"Is there a doctor on {@island}?"</title>
  <main class="flow">
    <ThisWeek island={@island} calendar={@calendar}/>
    <WhoToCall surgery={@details.phone}/>
    <header>
      <hgroup>
        <h2>"The weeks ahead"</h2>
        <p>"A doctor is booked for {@covered} of {@calendar.size.with_noun("week", "weeks")}."</p>
      </hgroup>
    </header>
    <div class="months">
      for month in by_month(@calendar, shown => shown.week) {
        <section aria-label={month.title}>
          <h3>{month.title}</h3>
          for shown in month.rows {
            <WeekLine shown={shown} is_now={shown == @calendar.first()}/>
          }
        </section>
      }
    </div>
  </main>
}

view ThisWeek(island: Str, calendar: List<PublicWeek>) {
  now = calendar.first() else return

  <div class="hero">
    <Seascape is_lit={is_here(now)}/>
    <hgroup>
      <p>"This week, {now.week.dates()}"</p>
      <h1>
        if is_here(now) {
          "There's a doctor on {island}"
        } else if now.has_doctor {
          "No visiting doctor on {island} just now"
        } else {
          "No visiting doctor on {island} this week"
        }
      </h1>
      <p class="outlook">{outlook(calendar)}</p>
    </hgroup>
  </div>
}

fn is_here(this_week: PublicWeek) -> Bool { this_week.has_doctor and this_week.arrives is none }

// The day that a stand-in arrives, if the week is without a doctor until then.
fn late_start(shown: PublicWeek) -> Date? {
  if shown.arrives == shown.week.monday() { none } else { shown.arrives }
}

// Says how long the present cover lasts, and when the next doctor comes after it.
fn outlook(calendar: [PublicWeek]) -> Text {
  if calendar.first()?.arrives is some(day) { return "A doctor arrives on {long_date(day)}." }

  gap = calendar.find_where(shown => not shown.has_doctor or late_start(shown) is not none)
    else calendar.size
  arrival: Text = match calendar[gap..].first_where(shown => shown.has_doctor)?.arrives {
    some(day) => "The next visit begins on {long_date(day)}."
    none => "The next visit hasn't been booked yet."
  }

  last_covered = calendar[..gap].last() else return arrival
  "There's cover until {long_date(last_covered.week.sunday())}. {arrival}"
}

view WhoToCall(surgery: Str) {
  <p class="urgent">
    <Icon name={icons.phone}/>
    <span>
      if not surgery.is_blank() { "The surgery is on " <PhoneLink number={surgery}/> ". " }
      "For urgent advice when the surgery is closed, call NHS 24 on " <PhoneLink number="111"/> ". "
      "In an emergency, call " <PhoneLink number="999"/> "."
    </span>
  </p>
}

view PhoneLink(number: Str) { <a href="tel:{number.replace(" ", "")}">{number}</a> }

view WeekLine(shown: PublicWeek, is_now: Bool) {
  <p class="week" class.covered={shown.has_doctor}>
    <span class="days">{shown.week.days()}</span>
    <span class="cover">
      if shown.has_doctor {
        <Icon name={icons.stethoscope}/>
        if late_start(shown) is some(day) {
          "Doctor from {weekday_name(day)}"
        } else if is_now {
          "Doctor here"
        } else {
          "Doctor coming"
        }
      } else {
        if is_now { "No doctor" } else { "No doctor yet" }
      }
    </span>
  </p>
}
