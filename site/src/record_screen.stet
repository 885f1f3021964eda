// Where the clerk records a sitting's answers, and closes it.
import calls
import editing { Draft }
import locale
import widgets/dialog
import ../../src/model { AnswerText, Place }
import ../../src/proceedings { Minutes }
import ./entry { EntryRow, tally }
import ./layout { FormButtons, FormDialog, Shell }

view RecordScreen(number: Int) at "/sittings/record/{number}" in Shell {
  live minutes = await Server.proceedings.minutes(number)
  live paper = @minutes.paper
  live is_open = @paper.stage is :open

  <title>"Answers for paper {number}"</title>
  <header class="paper">
    <hgroup>
      <h1>"Answers for paper {number}"</h1>
      <p>"{locale.date(@paper.date, :full)} · {tally(@paper.entries.map(it => it.outcome))}"</p>
    </hgroup>
    <a class="button ghost" href="/papers/{number}">"See the paper"</a>
    if @is_open {
      <CloseButton minutes={@minutes}/>
    } else if @paper.is_latest {
      <button on.click={await Server.proceedings.reopen(number)}>"Reopen"</button>
    }
  </header>
  if not @is_open {
    <p class="alert paper">
      "This sitting is closed. If you correct an answer, the paper will say so."
    </p>
  } else if @minutes.is_early {
    <p class="alert paper">"Answers can be recorded from the day of the sitting."</p>
  } else if @minutes.calls_off {
    <p class="alert paper">"This sitting was called off. With an answer, it will count as held."</p>
  }
  <ol class="sheet paper entries">
    for entry in @paper.entries {
      <EntryRow entry={entry} id="q{entry.place.number}">
        if entry.answer is some(answer) {
          <AnswerButtons
            place={entry.place}
            text={answer.text}
            is_open={@is_open}
            is_on_record={@minutes.on_record.has(entry.place)}
          />
        } else if @minutes.answerable.has(entry.place) {
          <AnswerForm place={entry.place} was_withdrawn={entry.outcome is :withdrawn}/>
        }
      </EntryRow>
    }
  </ol>
}

view CloseButton(minutes: Minutes) {
  live decision = calls.deciding_on(minutes.unanswered)
  live label = if minutes.calls_off { "Call off the sitting" } else { "Close the sitting" }

  action close() {
    skip if running

    calls_off = minutes.calls_off  // The dialog doesn't follow a change.
    if await dialog.confirm("{@label}?", consequence(minutes.unanswered), accept: "Yes, go ahead") {
      await Server.proceedings.close(minutes.paper.number, @decision.seen, calls_off)
    }
  }

  <button class.primary={not minutes.calls_off} on.click={close()}>{@label}</button>
}

fn consequence(unanswered: [Int]) -> Text {
  numbers = locale.list(unanswered.map(number => "{number}"))
  match unanswered.size {
    0 => "No question is left unanswered."
    1 => "Question {numbers} will be marked as not reached, and return to the pool at no cost to its member."
    else => "Questions {numbers} will be marked as not reached, and return to the pool at no cost to their members."
  }
}

view AnswerForm(place: Place, was_withdrawn: Bool) {
  <form
    class="answer-form"
    key={place}
    on.submit={await Server.proceedings.add_answer(place, form)}
  >
    if was_withdrawn {
      <p class="byline">"If it was asked before it was withdrawn, record its answer."</p>
    }
    <div>
      <textarea
        name="text"
        aria-label="Answer to question {place.number}"
        placeholder="What the minister said"
        rows="2"
        required
      ></textarea>
    </div>
    <button aria-label="Record answer {place.number}">"Record"</button>
  </form>
}

view AnswerButtons(place: Place, text: AnswerText, is_open: Bool, is_on_record: Bool) {
  live decision = calls.deciding_on(text)
  var is_editing = false

  action remove() {
    skip if running

    var detail = "Its text is deleted, and the member gets their turn back."
    if is_on_record {
      detail += " It's on the record, so the paper will say that it was removed."
    }

    if await dialog.confirm(
      "Remove answer {place.number}?",
      detail,
      accept: "Remove it",
      is_destructive: true,
    ) {
      await Server.proceedings.remove_answer(place, @decision.seen)
    }
  }

  <footer class="row">
    <button
      class="ghost small end"
      aria-label="Correct answer {place.number}"
      on.click={@is_editing = true}
    >
      "Correct"
    </button>
    if is_open {
      <button class="ghost small" aria-label="Remove answer {place.number}" on.click={remove()}>
        "Remove"
      </button>
    }
  </footer>
  if @is_editing {
    <AnswerEditor
      place={place}
      text={text}
      is_on_record={is_on_record}
      on.close={@is_editing = false}
    />
  }
}

view AnswerEditor(place: Place, text: AnswerText, is_on_record: Bool, on.close) {
  var draft = Draft.of(text)

  <FormDialog title="Correct the answer to question {place.number}" on.close={on.close()}>
    <form
      edits={edit @draft}
      key={place}
      on.submit={
        await Server.proceedings.correct_answer(place, form)
        on.close()
      }
    >
      <div><label>"Answer" <textarea value={edit @draft} rows="6" required></textarea></label></div>
      if is_on_record {
        <p class="muted">"It's on the record, so the paper will say that it was corrected."</p>
      }
      <FormButtons submit="Save" on.cancel={on.close()}/>
    </form>
  </FormDialog>
}
