// What's above the calendar: any calls for cover, and a doctor's unlocked choices or a manager's
// figures.
import icons { Icon }
import locale
import ../../share/time_limits { pairing_limit }
import ../../share/weeks { Kind }
import ../../src/board { Board, ListedWeek }
import ./board_screen { is_unfilled }
import ./marks { KindBadge, KindIcon }

pub view OpenCalls(board: Board) {
  live called = board.weeks.filter(listed => listed.has_call)

  if @called.is_empty() { return }
  <div class="card calls" role="region" aria-label="Calls for cover">
    <h2><Icon name={icons.megaphone}/>"Cover needed"</h2>
    <ul class="list">
      for listed in @called {
        <li>
          <div><strong>{listed.week.dates()}</strong> <KindBadge kind={listed.kind}/></div>
          <a
            class="button"
            href="/weeks/{listed.week.monday()}"
            aria-label="See the call for {listed.week.dates()}"
          >
            "See the call"
          </a>
        </li>
      }
    </ul>
  </div>
}

pub view Unlocks(board: Board) {
  live count = board.spare.size
  live choices = board.weeks.count(listed => listed.standing is :unlocked)
  live has_locked = board.weeks.any(listed => listed.standing is :locked)

  <div class="unlocks {if @count > 0 { "popular" } else { "hard" }}" role="status">
    <div class="equation" aria-hidden="true">
      <KindIcon kind={:hard}/>
      <Icon name={if @count > 0 { icons.key_round } else { icons.lock }}/>
      <KindIcon kind={:popular}/>
    </div>
    <div>
      if @count == 0 and not board.spent.is_empty() {
        <h2>
          if board.spent.size == 1 {
            "Your hard week is in use"
          } else {
            "Your hard weeks are in use"
          }
        </h2>
        <p>"Each hard week earns one popular week, so another would unlock one more."</p>
      } else if @count == 0 {
        <h2>"Take a hard-to-fill week to unlock a popular one"</h2>
        <p>"Each hard week earns one popular week. Ordinary weeks are open to everyone."</p>
      } else {
        <h2>"You've unlocked {@count.with_noun("popular week", "popular weeks")}"</h2>
        <p>
          "Earned by {locale.list(board.spare.map(week => week.dates()))}. "
          match @choices {
            0 if @has_locked => "That's too late for those that are open, but this doesn't expire."
            1 if @has_locked => "There's one to choose."
            0 => "None is open just now, but this doesn't expire."
            1 => "One is still open."
            else => "There are {@choices} to choose from."
          }
        </p>
        if @has_locked { <p>"Some weeks stay locked. {pairing_limit}"</p> }
      }
      for idle in board.idle { <p>{idle.why.explain(idle.week)}</p> }
    </div>
  </div>
}

pub view Figures(weeks: List<ListedWeek>) {
  live filled = weeks.count(listed => listed.doctor is not none)

  <dl class="stats">
    <div>
      <dt>"Weeks with a doctor"</dt>
      <dd>"{@filled} of {weeks.size}"</dd>
      <dd>
        if weeks.first_where(is_unfilled) is some(gap) {
          "Next to fill: {gap.week.dates()}"
        } else {
          "Nothing left to fill"
        }
      </dd>
    </div>
    for kind in Kind.all {
      <KindFigures kind={kind} weeks={weeks.filter(it => it.kind == kind)}/>
    }
  </dl>
}

view KindFigures(kind: Kind, weeks: List<ListedWeek>) {
  <div>
    <dt><KindIcon kind={kind}/>{kind.label}</dt>
    <dd>"{weeks.count(listed => listed.doctor is not none)} of {weeks.size}"</dd>
    <dd>"{weeks.count(is_unfilled)} open"</dd>
  </div>
}
