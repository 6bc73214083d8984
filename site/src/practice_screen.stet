// Where a manager names the island, and tells doctors about the cottage.
import editing { Draft }
import widgets/toasts
import ../../src/practice
import ./layout { Field, FormLayout }

view PracticeScreen() at "/practice" in FormLayout {
  live details = await Server.practice.details()
  var draft = Draft.of(@details)

  <title>"The practice"</title>
  <h1>"The practice"</h1>
  <form
    edits={edit @draft}
    key={1}
    on.submit={
      await Server.practice.update(form)
      toasts.show("The practice's details have been saved.", kind: :success)
    }
  >
    <h2>"For everyone"</h2>
    <Field label="Island's name" value={edit @draft.public.island}/>
    <Field label="Surgery's phone number" type="tel" value={edit @draft.public.phone}/>
    <h2>"For doctors with a week to come"</h2>
    <div>
      <label>
        "Cottage and travel notes"
        <textarea
          rows="8"
          data-never-store=""
          placeholder="Which ferry to take, where the keys are, and how to work the stove"
          value={edit @draft.cottage_notes}
        ></textarea>
      </label>
    </div>
    <button class="primary">"Save"</button>
  </form>
}
