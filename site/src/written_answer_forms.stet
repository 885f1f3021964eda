// How the clerk records a written answer, and corrects or removes it.
import calls
import editing { Draft }
import widgets/dialog
import ../../src/written_answers { WrittenAnswerFields }
import ./layout { Field, FormButtons, FormDialog }

pub view WrittenAnswerForm(number: Int) {
  <form key={number} on.submit={await Server.written_answers.add(number, form)}>
    <div><label>"Answer" <textarea name="text" rows="5" required></textarea></label></div>

    // The server fills in today, since this page may have been open overnight.
    <div>
      <label>
        "Received on"
        <input name="received_on" type="date"/>
        <small>"Leave this blank if it came today."</small>
      </label>
    </div>
    <footer><button class="primary">"Record the answer"</button></footer>
  </form>
}

pub view WrittenAnswerButtons(number: Int, fields: WrittenAnswerFields) {
  live decision = calls.deciding_on(fields)
  var is_editing = false

  action remove() {
    skip if running

    if await dialog.confirm(
      "Remove the answer to W{number}?",
      "Its text is deleted, and this page will say that it was removed. The question keeps its due date.",
      accept: "Remove it",
      is_destructive: true,
    ) {
      await Server.written_answers.remove(number, @decision.seen)
    }
  }

  <footer class="row">
    <button class="ghost small end" on.click={@is_editing = true}>"Correct"</button>
    <button class="ghost small" on.click={remove()}>"Remove"</button>
  </footer>
  if @is_editing {
    <WrittenAnswerEditor number={number} fields={fields} on.close={@is_editing = false}/>
  }
}

view WrittenAnswerEditor(number: Int, fields: WrittenAnswerFields, on.close) {
  var draft = Draft.of(fields)

  <FormDialog title="Correct the answer to W{number}" on.close={on.close()}>
    <form
      edits={edit @draft}
      key={number}
      on.submit={
        await Server.written_answers.correct(number, form)
        on.close()
      }
    >
      <div>
        <label>"Answer" <textarea value={edit @draft.text} rows="6" required></textarea></label>
      </div>
      <Field label="Received on" type="date" value={edit @draft.received_on} required/>
      <p class="muted">"It's on the record, so this page will say that it was corrected."</p>
      <FormButtons submit="Save" on.cancel={on.close()}/>
    </form>
  </FormDialog>
}
