// A manager's form for one week's mark and note.
import calls
import editing { Draft }
import widgets/dialog
import ../../share/weeks { Week }
import ../../src/posting { Marking }
import ./marks { KindPicker }
import ./week_sheet { finish }

pub view WeekEditor(week: Week, marking: Marking, is_held: Bool) {
  var draft = Draft.of(marking)

  // If a doctor takes the week meanwhile, a mark that was picked for it no longer applies.
  task keep_held_mark {
    restart on is_held

    if is_held { @draft.kind.set(marking.kind) }
  }

  <form
    edits={edit @draft}
    key={week}
    on.submit={
      await Server.posting.update(week, form)
      finish("{week.dates()} has been saved.")
    }
  >
    if is_held {
      <p class="muted">"A week keeps its mark while it's held."</p>
    } else {
      <KindPicker
        label="Mark"
        chosen={@draft.kind.value() else marking.kind}
        on.choose={@draft.kind.set(value)}
      />
    }
    <label>
      "Note for doctors"
      <textarea
        value={edit @draft.note}
        placeholder="Such as a regatta, or a ferry's refit"
      ></textarea>
    </label>
    <footer>
      if not is_held { <WithdrawButton week={week} marking={marking}/> }
      <button class="primary">"Save"</button>
    </footer>
  </form>
}

view WithdrawButton(week: Week, marking: Marking) {
  live decision = calls.deciding_on(marking)

  <button
    type="button"
    class="ghost"
    on.click={
      detail = "Doctors won't be able to reserve it. You can post it again later."
      if await dialog.confirm("Withdraw {week.dates()}?", detail: detail, accept: "Withdraw") {
        await Server.posting.withdraw(week, @decision.seen)
        finish("{week.dates()} has been withdrawn.")
      }
    }
  >
    "Withdraw this week"
  </button>
}
