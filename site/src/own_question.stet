// One of a member's own questions, with what they can do to it.
import calls
import locale
import widgets/dialog
import ../../src/ministers { ListedMinister }
import ../../src/questions { OwnQuestion, Version }
import ../../src/record { Standing }
import ./also_asked { AlsoAskedNote }
import ./parts { PlaceLink, WrittenLink }
import ./question_form { QuestionEditor }
import ./written_entry { ProgressBadge }

pub view OwnQuestionCard(own: OwnQuestion, ministers: [ListedMinister]) {
  live subject = own.version.wording.subject
  var is_editing = false

  <article class="question">
    <h3>{@subject}</h3>
    <p class="byline">"To the {own.office} · submitted {locale.moment_date(own.submitted_at)}"</p>
    <p class="wording">{own.version.wording.text}</p>
    if own.version.standing is :waiting { <Obstacle own={own}/> }
    <AlsoAskedNote also_asked={own.also_asked}/>
    <footer class="row">
      <StandingLine own={own}/>
      <RequestButton own={own}/>
      if own.may_reword {
        <button class="ghost small" aria-label="Reword {@subject}" on.click={@is_editing = true}>
          "Reword"
        </button>
      }
      if may_withdraw(own) { <WithdrawButton version={own.version}/> }
    </footer>
    if @is_editing {
      <QuestionEditor version={own.version} ministers={ministers} on.close={@is_editing = false}/>
    }
  </article>
}

// Says why a waiting question won't be listed, and what the member can do about it.
view Obstacle(own: OwnQuestion) {
  if own.hold_reason is some(reason) {
    <div class="alert warning">
      <div>
        <p><b>"Held by the clerk: "</b>{reason}</p>
        if own.awaits_clerk {
          <p>"You've reworded it, and it's waiting for the clerk to look again."</p>
        } else if own.may_reword {
          <p>"If you reword it, the clerk will look again."</p>
        }
      </div>
    </div>
  } else if own.is_office_retired {
    <p class="alert warning">
      "That office has been retired. "
      if own.may_reword {
        "Reword this to put it to another minister."
      } else {
        "Withdraw this, and ask another minister."
      }
    </p>
  } else if own.in_writing {
    <p class="byline">
      "It's waiting for the clerk to send it, and won't be listed for a sitting."
    </p>
  }
}

// What has become of the question, with a link to where it was last published.
view StandingLine(own: OwnQuestion) {
  <p class="row standing">
    match own.version.standing {
      :waiting => if own.last_place is not none { <span class="badge warning">"Not reached"</span> }
      :listed(_) => <span class="badge primary">"Published"</span>
      :answered(_) => <span class="badge success">"Answered"</span>
      :sent(_) => if own.sent_as is some(sent) { <ProgressBadge progress={sent.progress}/> }
      :withdrawn => <span class="badge">"Withdrawn"</span>
    }
    if own.sent_as is some(sent) {
      <WrittenLink number={sent.number}/>
      if sent.progress is not :withdrawn { <span>"due on {locale.date(sent.due_on)}"</span> }
    } else if own.last_place is some(place) {
      <PlaceLink place={place}/>
    }
    if has_request(own) { <span class="badge primary">"Asked in writing"</span> }
  </p>
}

// ## Asking in writing

// Whether it's asked for in writing, and may yet be sent.
fn has_request(own: OwnQuestion) -> Bool {
  own.in_writing and own.version.standing is :waiting | :listed(_)
}

view RequestButton(own: OwnQuestion) {
  live subject = own.version.wording.subject

  if has_request(own) {
    <button
      class="ghost small"
      aria-label="Take back the request for {@subject}"
      on.click={await Server.questions.set_in_writing(own.version.serial, false)}
    >
      "Take back the request"
    </button>
  } else if own.version.standing is :waiting {
    <button
      class="ghost small"
      aria-label="Ask in writing for {@subject}"
      on.click={await Server.questions.set_in_writing(own.version.serial, true)}
    >
      "Ask in writing"
    </button>
  }
}

// ## Withdrawing

fn may_withdraw(own: OwnQuestion) -> Bool {
  own.version.standing is :waiting | :listed(_)
    or own.sent_as?.progress is some(:awaited | :overdue)
}

view WithdrawButton(version: Version) {
  live subject = version.wording.subject
  live decision = calls.deciding_on(version)

  action withdraw() {
    skip if running

    if await dialog.confirm(
      "Withdraw “{@subject}”?",
      warning(version.standing),
      accept: "Withdraw it",
      is_destructive: true,
    ) {
      await Server.questions.withdraw(@decision.seen)
    }
  }

  <button class="ghost small" aria-label="Withdraw {@subject}" on.click={withdraw()}>
    "Withdraw"
  </button>
}

table warning(standing: Standing) -> Str {
  :listed(_) => "It will stay on the paper, marked as withdrawn, and costs you no turn. This can't be undone."
  :sent(_)   => "It will stay public, marked as withdrawn, and won't be answered. This can't be undone."
  else       => "This can't be undone."
}
