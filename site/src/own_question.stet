// One of a member's own questions, with what they can do to it.
import calls
import locale
import widgets/dialog
import ../../src/ministers { ListedMinister }
import ../../src/questions { OwnQuestion }
import ./question_form { QuestionEditor }

pub view OwnQuestionCard(own: OwnQuestion, ministers: [ListedMinister]) {
  live version = own.version
  live subject = own.version.wording.subject
  live decision = calls.deciding_on(own.version)
  var is_editing = false

  action withdraw() {
    skip if running

    detail = "This can't be undone."
    if await dialog.confirm(
      "Withdraw “{@subject}”?",
      detail,
      accept: "Withdraw it",
      is_destructive: true,
    ) {
      await Server.questions.withdraw(@decision.seen)
    }
  }

  <article class="question">
    <h3>{@subject}</h3>
    <p class="byline">"To the {own.office} · submitted {locale.moment_date(own.submitted_at)}"</p>
    <p class="wording">{@version.wording.text}</p>
    <footer class="row">
      if @version.is_withdrawn {
        <span class="badge">"Withdrawn"</span>
      } else {
        <button
          class="ghost small end"
          aria-label="Reword {@subject}"
          on.click={@is_editing = true}
        >
          "Reword"
        </button>
        <button class="ghost small" aria-label="Withdraw {@subject}" on.click={withdraw()}>
          "Withdraw"
        </button>
      }
    </footer>
    if @is_editing {
      <QuestionEditor version={@version} ministers={ministers} on.close={@is_editing = false}/>
    }
  </article>
}
