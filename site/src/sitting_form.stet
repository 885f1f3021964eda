// The forms in which the clerk sets up a sitting, and changes it.
import editing { Draft }
import router
import ../../src/ministers { ListedMinister }
import ../../src/model { Plan }
import ../../src/sittings { ListedSitting }
import ./layout { Field, FormButtons, FormDialog }

pub view NewSittingForm(ministers: [ListedMinister]) {
  var draft = Draft<Plan>.blank()

  <form
    class="card"
    edits={edit @draft}
    key={0}
    on.submit={
      id = await Server.sittings.add(form)
      form.reset()
      router.push("/sittings/{id}")
    }
  >
    <h2>"Set up a sitting"</h2>
    <PlanFields plan={edit @draft} ministers={ministers}/>
    <footer><button class="primary">"Set it up"</button></footer>
  </form>
}

pub view SittingEditor(sitting: ListedSitting, ministers: [ListedMinister], on.close) {
  var draft = Draft.of(sitting.plan)

  <FormDialog title="Change the sitting" on.close={on.close()}>
    <form
      edits={edit @draft}
      key={sitting.id}
      on.submit={
        await Server.sittings.update(sitting.id, form)
        on.close()
      }
    >
      <PlanFields plan={edit @draft} ministers={ministers}/>
      <FormButtons submit="Save" on.cancel={on.close()}/>
    </form>
  </FormDialog>
}

view PlanFields(edit plan: Draft<Plan>, ministers: [ListedMinister]) {
  live chosen = @plan.minister_ids.value() else []

  <Field label="Date" type="date" value={edit @plan.date} required/>
  <Field label="Places" type="number" value={edit @plan.places} required/>
  <fieldset>
    <legend>"Ministers attending"</legend>
    for minister in ministers if not minister.is_retired or @chosen.has(minister.id) {
      <label>
        <input type="checkbox" value={minister.id} checked={edit @plan.minister_ids}/>
        {minister.post.office}
      </label>
    }
  </fieldset>
}
