// The offices that questions can be put to.
import editing { Draft }
import ../../src/ministers { ListedMinister }
import ./layout { Field, FormButtons, FormDialog, Shell }

view MinistersScreen() at "/ministers" in Shell {
  live all = await Server.ministers.list()

  <title>"Ministers"</title>
  <hgroup>
    <h1>"Ministers"</h1>
    <p>"Questions are put to an office, so they carry over when its holder changes."</p>
  </hgroup>
  <div class="columns">
    <div class="wide">
      if @all.is_empty() {
        <p class="empty">"Add the first minister, and members can begin."</p>
      }
      <ul class="list">
        for minister in @all { <MinisterRow minister={minister}/> }
      </ul>
    </div>
    <form
      class="card"
      on.submit={
        await Server.ministers.add(form)
        form.reset()
      }
    >
      <h2>"Add a minister"</h2>
      <Field label="Office" name="office" placeholder="Minister for Health" required/>
      <Field label="Held by" name="holder" required autocomplete="off"/>
      <footer><button class="primary">"Add"</button></footer>
    </form>
  </div>
}

view MinisterRow(minister: ListedMinister) {
  live office = minister.post.office
  live verb = if minister.is_retired { "Restore" } else { "Retire" }
  var is_editing = false

  <li>
    <div class.muted={minister.is_retired}>
      <strong>{@office}</strong>
      <small>{minister.post.holder}</small>
    </div>
    if minister.is_retired { <span class="badge">"Retired"</span> }
    <button class="ghost small" aria-label="Edit {@office}" on.click={@is_editing = true}>
      "Edit"
    </button>
    <button
      class="ghost small"
      aria-label="{@verb} {@office}"
      on.click={await Server.ministers.set_retired(minister.id, not minister.is_retired)}
    >
      {@verb}
    </button>
    if @is_editing {
      <MinisterEditor minister={minister} on.close={@is_editing = false}/>
    }
  </li>
}

view MinisterEditor(minister: ListedMinister, on.close) {
  var draft = Draft.of(minister.post)

  <FormDialog title="Edit a minister" on.close={on.close()}>
    <form
      edits={edit @draft}
      key={minister.id}
      on.submit={
        await Server.ministers.update(minister.id, form)
        on.close()
      }
    >
      <Field label="Title of the office" value={edit @draft.office} required/>
      <Field label="Its holder" value={edit @draft.holder} required/>
      <p class="muted">"Papers that are already published keep the old names."</p>
      <FormButtons submit="Save" on.cancel={on.close()}/>
    </form>
  </FormDialog>
}
