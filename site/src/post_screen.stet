// Where a manager posts a run of weeks. Each comes with a mark to suit its season.
import router
import time { Date }
import widgets/toasts
import ../../share/weeks { Kind, Week, long_date }
import ../../src/posting { NewWeek, Unposted }
import ./layout { Shell }
import ./marks { KindPicker }

view PostScreen() at "/post" in Shell {
  live unposted = await Server.posting.unposted()

  // To begin with, it offers the next half year. This week is left out, since it can't be reserved.
  var first: Date? = @unposted.later.first()?.monday()
  var last: Date? = @unposted.later[..min(26, @unposted.later.size)].last()?.sunday()
  var marks = Map<Week, Kind>()

  live new_weeks = all_of(@unposted)
    .filter(week => is_between(week, @first, @last))
    .map(week => NewWeek { week, kind: @marks.get(week) else suggested_kind(week) })
  live how_many = @new_weeks.size.with_noun("week", "weeks")

  // The page keeps what's in fields by itself, but not the marks.
  task protect_marks {
    run while not @marks.is_empty()

    await router.ask_before_leaving("Leave without posting the weeks that you've marked?")
  }

  <title>"Post weeks"</title>
  <main class="flow post">
    <hgroup>
      <h1>"Post weeks"</h1>
      <p>"Weeks run from Monday to Sunday. Any that are already posted are left as they are."</p>
    </hgroup>
    <form
      on.submit={
        posted = @how_many
        await Server.posting.post(@new_weeks)
        toasts.show("Posted {posted}.", kind: :success)
        router.push("/weeks")
      }
    >
      <div class="columns">
        <label>"From" <input type="date" value={edit @first} required/></label>
        <label>"Until" <input type="date" value={edit @last} required/></label>
      </div>
      if @unposted.this_week is some(week) {
        <p class="muted">
          "To post this week for a stand-in, start from {long_date(week.monday())}."
        </p>
      }
      if @new_weeks.is_empty() {
        <p class="empty">"Choose dates in the next three years that haven't been posted yet."</p>
      }
      <ul class="list">
        for new in @new_weeks {
          <li>
            <div>{new.week.dates()}</div>
            <KindPicker
              label={new.week.dates()}
              chosen={new.kind}
              on.choose={@marks[new.week] = value}
            />
          </li>
        }
      </ul>
      <footer>
        <Tally new_weeks={@new_weeks}/>
        <button type="button" class="ghost" on.click={router.push("/weeks")}>"Cancel"</button>
        <button class="primary" disabled={@new_weeks.is_empty()}>"Post {@how_many}"</button>
      </footer>
    </form>
  </main>
}

fn suggested_kind(week: Week) -> Kind {
  match week.monday().month {
    6..=8 => :popular
    11..=12 | 1..=2 => :hard
    else => :ordinary
  }
}

fn all_of(unposted: Unposted) -> List<Week> {
  this_week = unposted.this_week else return unposted.later
  [this_week] + unposted.later
}

// Whether any day of the week is between the two dates.
fn is_between(week: Week, first: Date?, last: Date?) -> Bool {
  first is some(from)
    and last is some(until)
    and from <= until
    and from <= week.sunday()
    and week.monday() <= until
}

view Tally(new_weeks: List<NewWeek>) {
  live counts = Kind.all.map(kind => {
    "{new_weeks.count(new => new.kind == kind)} {kind.label.lower_ascii()}"
  })

  <p class="muted" role="status">{@counts.join(", ")}</p>
}
