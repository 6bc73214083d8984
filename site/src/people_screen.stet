// The managers' list of accounts, with what each doctor holds and has unlocked.
import calls
import icons { Icon }
import extra/data_table { DataTable }
import widgets/dialog
import widgets/menus
import widgets/toasts
import ../../share/weeks { Week }
import ../../src/people { Departure, Person }
import ./layout { Field, Shell }

view PeopleScreen() at "/people" in Shell {
  live everyone = await Server.people.list()
  var is_inviting = false

  live columns = [
    data_table.column("name", "Name", cell_class: "wrap", also_shows: ["email"]),
    data_table.column("role", "Role"),
    data_table.column("to_come", "Weeks to come"),
    data_table.column("worked", "Weeks worked"),
    data_table.column("unlocked", "Popular weeks unlocked"),
    data_table.actions_column("Actions"),
  ]
  live table = data_table.table(@everyone, person => person.id, @columns, default_sort: "name")

  <title>"People"</title>
  <main class="flow">
    <header>
      <hgroup>
        <h1>"People"</h1>
        <p>"Only those you invite can see the doctors' calendar or reserve a week."</p>
      </hgroup>
      <button class="primary" on.click={@is_inviting = true}>
        <Icon name={icons.user_plus}/>"Invite someone"
      </button>
    </header>
    <DataTable table={@table} label="People">
      view cell(person, field) {
        match field {
          "name" => <div>
            <strong>{person.name}</strong><br/><small class="muted">{person.email}</small>
          </div>
          "role" => <RoleBadge person={person}/>
          "actions" => if person.may_change { <PersonMenu person={person}/> }
          else => if person.role is :doctor { "{@table.cell_text(person, field)}" } else { "–" }
        }
      }
    </DataTable>
  </main>
  if @is_inviting { <InviteDialog on.close={@is_inviting = false}/> }
}

view RoleBadge(person: Person) {
  <span class="row">
    if person.role is :doctor { "Doctor" } else { "Manager" }
    if person.is_disabled {
      <span class="badge danger">"Disabled"</span>
    } else if person.is_invited {
      <span class="badge warning">"Invited"</span>
    }
  </span>
}

view PersonMenu(person: Person) {
  live decision = calls.deciding_on(person.departure)

  <menus.Menu class="ghost icon" aria-label="Change {person.name}">
    view label() { <Icon name={icons.ellipsis}/> }
    if person.is_invited {
      <menus.MenuItem on.click={await invite_again(person)}>"Invite again"</menus.MenuItem>
      <menus.MenuItem on.click={await Server.people.withdraw(person.id)}>
        "Withdraw invitation"
      </menus.MenuItem>
    } else if person.is_disabled {
      <menus.MenuItem on.click={await Server.people.enable(person.id)}>"Enable"</menus.MenuItem>
    } else {
      if person.role is :doctor {
        <menus.MenuItem on.click={await promote(person)}>"Make a manager"</menus.MenuItem>
      } else {
        <menus.MenuItem on.click={await Server.people.set_role(person.id, :doctor)}>
          "Make a doctor"
        </menus.MenuItem>
      }
      <menus.MenuItem
        on.click={
          warning = disabling_warning(person.departure)
          if await dialog.confirm(
            "Disable {person.name}?",
            detail: warning,
            accept: "Disable",
            is_destructive: true,
          ) {
            await Server.people.disable(@decision.seen)
          }
        }
      >
        "Disable"
      </menus.MenuItem>
    }
  </menus.Menu>
}

fn invite_again(person: Person) {
  await Server.people.invite_again(person.id)
  toasts.show("A new link is on its way to {person.email}.", kind: :success)
}

fn promote(person: Person) {
  detail = "A manager can demote or disable any other, including you, and can't reserve weeks."
  if await dialog.confirm(
    "Make {person.name} a manager?",
    detail: detail,
    accept: "Make a manager",
  ) {
    await Server.people.set_role(person.id, :manager)
  }
}

fn disabling_warning(departure: Departure) -> Text {
  var warning: Text = if departure.weeks.is_empty() {
    "They won't be able to sign in."
  } else {
    "They won't be able to sign in, and these weeks will be released: {dates_of(departure.weeks)}."
  }

  if not departure.excused.is_empty() {
    warning.add(
      " They'll no longer owe a hard week for {dates_of(departure.excused)}, even if you enable them again."
    )
  }

  if departure.kept is some(week) {
    warning.add(
      " They'll keep this week, {week.dates()}, and islanders are told of a doctor until you release it."
    )
  }

  warning
}

fn dates_of(weeks: [Week]) -> Text { weeks.map(week => week.dates()).join(", ") }

view InviteDialog(on.close) {
  <dialog.Dialog aria-label="Invite someone" on.close={on.close()}>
    <h2>"Invite someone"</h2>
    <form
      on.submit={
        await Server.people.invite(form)
        toasts.show("The invitation is on its way.", kind: :success)
        await on.close()
      }
    >
      <p class="muted">"They'll get an email with a link to choose their password."</p>
      <Field label="Their name" name="name" required autocomplete="off"/>
      <Field label="Their email" name="email" type="email" required autocomplete="off"/>
      <label>
        "Their role"
        <select name="role">
          <option value="doctor">"Visiting doctor"</option>
          <option value="manager">"Practice manager"</option>
        </select>
      </label>
      <footer>
        <button type="button" on.click={on.close()}>"Cancel"</button>
        <button class="primary">"Invite"</button>
      </footer>
    </form>
  </dialog.Dialog>
}
