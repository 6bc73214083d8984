// A doctor's own weeks, and how they're paired.
import browser
import icons { Icon }
import time { Date }
import ../../share/weeks { Kind, Week, long_date }
import ../../src/sheet
import ../../src/stays { Pair, Stay }
import ./calendar_file { calendar_file }
import ./layout { Shell }
import ./marks { KindBadge, KindIcon }
import ./week_sheet { WeekSheet }

view MyWeeksLayout(children: view()) in Shell {
  live mine = await Server.stays.mine()

  <title>"My weeks"</title>
  <main class="flow">
    <header>
      <hgroup>
        <h1>"My weeks"</h1>
        <p>"{@mine.coming.size} to come, {@mine.worked.size} worked"</p>
      </hgroup>
      if not @mine.coming.is_empty() {
        <button on.click={download(@mine.coming)}>
          <Icon name={icons.calendar_plus}/>"Add to my diary"
        </button>
      }
    </header>
    <div class="columns">
      <section class="wide">
        <h2>"On the island"</h2>
        if @mine.coming.is_empty() {
          <p class="empty">"You have no weeks to come." <a href="/weeks">"Choose your weeks"</a></p>
        }
        <ul class="list coming">
          for stay in @mine.coming {
            <StayRow stay={stay} is_now={stay.week == @mine.this_week}/>
          }
        </ul>
        if not @mine.worked.is_empty() {
          <details>
            <summary>"Weeks that you've worked"</summary>
            <ul class="list worked">
              for stay in @mine.worked.reversed() {
                <li>
                  <div>
                    {stay.week.dates()}
                    if stay.first_day is some(day) {
                      <small>"You stood in from {long_date(day)}."</small>
                    }
                  </div>
                  <KindBadge kind={stay.kind}/>
                </li>
              }
            </ul>
          </details>
        }
      </section>
      <section>
        <h2>"Your pairs"</h2>
        if @mine.pairs.is_empty() and @mine.idle.is_empty() {
          <p class="muted">
            "Each hard-to-fill week that you take will show here, beside the popular week that it earns."
          </p>
        }
        for pair in @mine.pairs { <PairRow pair={pair}/> }
        for idle in @mine.idle {
          <p class="alert idle">
            {idle.why.explain(idle.week, has_ended: idle.week < @mine.this_week)}
          </p>
        }
        if @mine.cottage_notes is some(notes) and not notes.is_blank() {
          <div class="card cottage">
            <h2><Icon name={icons.house}/>"The cottage"</h2>
            <p>{notes}</p>
          </div>
        }
      </section>
    </div>
  </main>
  children()
}

view MyWeeksScreen() at "/my-weeks" in MyWeeksLayout {}

view MyWeekScreen(day: Date) at "/my-weeks/{day}" in MyWeeksLayout {
  live details = await Server.sheet.details(day)

  <WeekSheet details={@details}/>
}

fn download(stays: [Stay]) {
  text = calendar_file(stays, Clock.now())
  Files.download(File([text], "island-weeks.ics"))
}

view StayRow(stay: Stay, is_now: Bool) {
  <li>
    <div>
      <a href="/my-weeks/{stay.week.monday()}">{stay.week.dates()}</a>
      if stay.first_day is some(day) { <small>"You stand in from {long_date(day)}."</small> }
      if stay.follows is some(name) { <small>"You take over from {name}."</small> }
      if stay.hands_over_to is some(name) {
        <small>
          "You hand over to {name}"
          if stay.next_starts is some(day) { ", who starts on {long_date(day)}" }
          "."
        </small>
      }
      if not stay.note.is_empty() { <small>{stay.note}</small> }
    </div>
    if is_now { <span class="badge primary">"This week"</span> }
    <KindBadge kind={stay.kind}/>
  </li>
}

view PairRow(pair: Pair) {
  <div class="pair">
    <Ticket week={pair.hard} kind={:hard}/>
    <Icon name={if pair.popular is none { icons.key_round } else { icons.link }}/>
    if pair.popular is some(popular) {
      <Ticket week={popular} kind={:popular}/>
    } else {
      <a class="ticket popular unspent" href="/weeks">
        <small><KindIcon kind={:popular}/>"Unlocked"</small>
        <strong>"Choose a week"</strong>
      </a>
    }
  </div>
}

view Ticket(week: Week, kind: Kind) {
  <a class="ticket {kind.name}" href="/my-weeks/{week.monday()}">
    <small><KindIcon kind={kind}/>{kind.label}</small>
    <strong>{week.dates()}</strong>
  </a>
}
