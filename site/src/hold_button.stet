// How the clerk keeps a question off the paper, as when it's out of order, and lets it back.
import calls
import widgets/toasts
import ../../src/model { Entry }
import ../../src/pool { Ruling }
import ./layout { FormButtons, FormDialog }

pub view HoldButton(entry: Entry, is_held: Bool = false) {
  var is_open = false

  <button class="ghost small" aria-label="Hold {entry.printed.subject}" on.click={@is_open = true}>
    if is_held { "Hold again" } else { "Hold back" }
  </button>
  if @is_open { <HoldDialog entry={entry} on.close={@is_open = false}/> }
}

view HoldDialog(entry: Entry, on.close) {
  live decision = calls.deciding_on(entry)

  <FormDialog title="Hold back “{entry.printed.subject}”" on.close={on.close()}>
    <form
      key={entry.question_id}
      on.submit={
        await Server.pool.hold(@decision.seen, form)
        toasts.show("It's held until you release it from the pool.")
        on.close()
      }
    >
      <p class="wording">{entry.printed.text}</p>
      <div>
        <label>
          "Reason"
          <textarea name="reason" rows="3" required autofocus></textarea>
          <small>"{entry.printed.member.name} will see this, and nobody else."</small>
        </label>
      </div>
      <FormButtons submit="Hold it" on.cancel={on.close()}/>
    </form>
  </FormDialog>
}

pub view ReleaseButton(ruling: Ruling) {
  live decision = calls.deciding_on(ruling)

  <button
    class="ghost small"
    aria-label="Release {ruling.wording.subject}"
    on.click={await Server.pool.release(@decision.seen)}
  >
    "Release"
  </button>
}
