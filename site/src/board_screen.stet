// The posted weeks, month by month, for doctors and managers.
import icons { Icon }
import time { Date }
import ../../share/weeks { Kind, weekday_name }
import ../../src/board { ListedWeek }
import ../../src/sheet
import ./board_summary { Figures, OpenCalls, Unlocks }
import ./layout { Shell }
import ./marks { KindIcon }
import ./months { by_month }
import ./week_sheet { WeekSheet }

// This is a layout, so that it stays in place behind a week's sheet.
view BoardLayout(children: view()) in Shell {
  live board = await Server.board.upcoming()
  var only_kind: Kind? = none
  var only_open = false

  live shown = narrowed(@board.weeks, @board.is_manager, @only_kind, @only_open)
  live missable = narrowed(@board.missable, @board.is_manager, @only_kind, @only_open)

  <title>"Weeks"</title>
  <main class="flow">
    <header>
      <hgroup>
        <h1>
          if @board.is_manager { "The weeks ahead" } else { "Choose your weeks" }
        </h1>
        <p>"Monday to Sunday, in the post and its cottage."</p>
      </hgroup>
      if @board.is_manager {
        <a class="button primary" href="/post"><Icon name={icons.plus}/>"Post weeks"</a>
      }
    </header>
    if @board.weeks.is_empty() and @board.missable.is_empty() {
      <p class="empty">"No weeks have been posted yet."</p>
    } else {
      <OpenCalls board={@board}/>
      if @board.is_manager { <Figures weeks={@board.weeks}/> } else { <Unlocks board={@board}/> }
      <Filters only_kind={edit @only_kind} only_open={edit @only_open}/>
      if @shown.is_empty() and @missable.is_empty() {
        <p class="empty">"There are no weeks like that just now."</p>
      }
    }
    <div class="months">
      if not @missable.is_empty() {
        <section aria-label="Recent hard weeks">
          <h2>"Recent hard weeks"</h2>
          for listed in @missable { <Tile listed={listed}/> }
          <small class="muted">
            "If a doctor didn't come, open their week and mark it as missed."
          </small>
        </section>
      }
      for month in by_month(@shown, listed => listed.week) {
        <section aria-label={month.title}>
          <h2>{month.title}</h2>
          for listed in month.rows { <Tile listed={listed}/> }
        </section>
      }
    </div>
  </main>
  children()
}

view BoardScreen() at "/weeks" in BoardLayout {}

view WeekScreen(day: Date) at "/weeks/{day}" in BoardLayout {
  live details = await Server.sheet.details(day)

  <WeekSheet details={@details}/>
}

// A manager can fill any listed week that has no doctor, even this one.
pub fn is_unfilled(listed: ListedWeek) -> Bool { listed.doctor is none }

fn passes_only_open(listed: ListedWeek, is_manager: Bool) -> Bool {
  if is_manager { return is_unfilled(listed) }
  listed.has_call or listed.standing is :open | :locked | :unlocked
}

fn narrowed(
  weeks: [ListedWeek],
  is_manager: Bool,
  only_kind: Kind?,
  only_open: Bool,
) -> List<ListedWeek> {
  weeks.filter(listed => {
    (only_kind is none or only_kind == listed.kind)
      and (not only_open or passes_only_open(listed, is_manager))
  })
}

// The buttons are also the key to the icons and colours.
view Filters(edit only_kind: Kind?, edit only_open: Bool) {
  <div class="row filters">
    <div class="segmented" role="group" aria-label="Kind of week">
      <button aria-pressed={@only_kind is none} on.click={@only_kind = none}>"All"</button>
      for kind in Kind.all {
        <button aria-pressed={@only_kind == kind} on.click={@only_kind = kind}>
          <KindIcon kind={kind}/>{kind.label}
        </button>
      }
    </div>
    <label class="end">
      <input type="checkbox" role="switch" checked={edit @only_open}/>"Only open weeks"
    </label>
  </div>
}

view Tile(listed: ListedWeek) {
  live status = status_of(listed)

  <a
    class="tile {listed.kind.name} is-{if listed.has_call { "called" } else { listed.standing.name }}"
    href="/weeks/{listed.week.monday()}"
    aria-label="{listed.week.dates()}, {listed.kind.label}, {@status}"
  >
    <KindIcon kind={listed.kind}/>
    <span class="days">{listed.week.days()}</span>
    <span class="standing">
      match listed.standing {
        _ if listed.has_call => <Icon name={icons.megaphone}/>
        :locked => <Icon name={icons.lock}/>
        :unlocked => <Icon name={icons.key_round}/>
        :mine => <Icon name={icons.check}/>
        else => {}
      }
      <span>{@status}</span>
    </span>
    if listed.first_day is some(day) { <small>"From {weekday_name(day)}"</small> }
    if not listed.note.is_empty() { <small>{listed.note}</small> }
  </a>
}

fn status_of(listed: ListedWeek) -> Text {
  if listed.has_call { return "Cover needed" }
  match listed.standing {
    :open => "Open"
    :locked => "Locked"
    :unlocked => "Unlocked"
    :unstaffed => "No doctor"
    :mine => "Yours"
    :taken => listed.doctor else "Taken"
  }
}
