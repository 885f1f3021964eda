// How the clerk keeps a question off the paper, as when it's out of order, and lets it back.
import calls
import widgets/toasts
import ../../src/model { Entry }
import ../../src/pool { Holdable, Ruling }
import ./layout { FormButtons, FormDialog }

// A question has a `ruling` if it's held already.
pub view HoldButtons(entry: Entry, ruling: Ruling? = none, is_reworded: Bool = false) {
  if ruling is some(held) { <ReleaseButton ruling={held}/> }
  <HoldButton question={Holdable { entry, reason: ruling?.reason, is_reworded }}/>
}

view HoldButton(question: Holdable) {
  live subject = question.entry.printed.subject
  var is_open = false

  if question.reason is none or question.is_reworded {
    <button class="ghost small" aria-label="Hold {@subject}" on.click={@is_open = true}>
      if question.reason is none { "Hold back" } else { "Hold again" }
    </button>
  }

  // This stays open if the question is held from another window, so that the clerk is told.
  if @is_open {
    <HoldDialog question={question} on.close={@is_open = false}/>
  }
}

view HoldDialog(question: Holdable, on.close) {
  live entry = question.entry
  live decision = calls.deciding_on(question)

  <FormDialog title="Hold back “{@entry.printed.subject}”" on.close={on.close()}>
    <form
      key={@entry.question_id}
      on.submit={
        await Server.pool.hold(@decision.seen, form)
        toasts.show("It's held until you release it from the pool.")
        on.close()
      }
    >
      <p class="wording">{@entry.printed.text}</p>
      if question.reason is some(reason) { <p class="danger">"Held: {reason}"</p> }
      <div>
        <label>
          "Reason"
          <textarea name="reason" rows="3" required autofocus></textarea>
          <small>"{@entry.printed.member.name} will see this, and nobody else."</small>
        </label>
      </div>
      <FormButtons submit="Hold it" on.cancel={on.close()}/>
    </form>
  </FormDialog>
}

view ReleaseButton(ruling: Ruling) {
  live decision = calls.deciding_on(ruling)

  <button
    class="ghost small"
    aria-label="Release {ruling.wording.subject}"
    on.click={await Server.pool.release(@decision.seen)}
  >
    "Release"
  </button>
}
