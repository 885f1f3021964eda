// The forms in which a member writes a question.
import editing { Draft }
import widgets/toasts
import ../../src/ministers { ListedMinister }
import ../../src/model { Wording }
import ../../src/questions { Version }
import ./layout { Field, FormButtons, FormDialog }

pub view NewQuestionForm(ministers: [ListedMinister], on.close) {
  var draft = Draft<Wording>.blank()

  <FormDialog title="Your question" on.close={on.close()}>
    <form
      edits={edit @draft}
      key={0}
      on.submit={
        await Server.questions.submit(form)
        toasts.show("Your question is in the pool.", kind: :success)
        on.close()
      }
    >
      <WordingFields wording={edit @draft} ministers={ministers}/>
      <label>
        <input type="checkbox" name="in_writing"/>
        "Ask for a written answer"
      </label>
      <FormButtons submit="Submit" on.cancel={on.close()}/>
    </form>
  </FormDialog>
}

pub view QuestionEditor(version: Version, ministers: [ListedMinister], on.close) {
  var draft = Draft.of(version.wording)

  <FormDialog title="Reword your question" on.close={on.close()}>
    <form
      edits={edit @draft}
      key={version.serial}
      on.submit={
        await Server.questions.reword(version.serial, form)
        on.close()
      }
    >
      <WordingFields wording={edit @draft} ministers={ministers}/>
      <p class="muted">"It keeps its rank and its wait."</p>
      <FormButtons submit="Save" on.cancel={on.close()}/>
    </form>
  </FormDialog>
}

view WordingFields(edit wording: Draft<Wording>, ministers: [ListedMinister]) {
  live chosen = @wording.minister_id.value()

  <div>
    <label>
      "To"
      <select value={edit @wording.minister_id} required>
        <option value="">"Choose a minister"</option>
        for minister in ministers if not minister.is_retired or minister.id == @chosen {
          <option value={minister.id}>{minister.post.office}</option>
        }
      </select>
    </label>
  </div>
  <Field label="Subject" value={edit @wording.subject} required autocomplete="off"/>
  <div>
    <label>"Question" <textarea value={edit @wording.text} rows="5" required></textarea></label>
  </div>
}
