// A question that was sent for a written answer, with what became of it.
import locale
import ../../src/written { Progress, ShownWritten, ShownWrittenAnswer }
import ./answer { AnswerBlock, RemovalNote }
import ./parts { PlaceLink, QuestionBody }

// `children` goes at the end, as for the clerk's buttons.
pub view WrittenRow(written: ShownWritten, children: view()) {
  <li class.withdrawn={written.progress is :withdrawn}>
    <span class="numeral">"W{written.number}"</span>
    <QuestionBody printed={written.printed}>
      if written.carried_from is some(place) {
        <p class="byline">"Not reached on " <PlaceLink place={place}/></p>
      }
      <p class="row result">
        <ProgressBadge progress={written.progress}/>
        <span class="byline">
          "Sent on {locale.date(written.sent_on)} · "
          if written.withdrawn_on is some(day) {
            "withdrawn by the member on {locale.date(day)}"
          } else {
            "due on {locale.date(written.due_on)}"
          }
        </span>
      </p>
      if written.answer is some(answer) {
        <AnswerBlock
          holder={answer.holder}
          text={answer.text}
          corrected_on={answer.corrected_on}
          arrival={arrival_of(answer)}
        />
      }
      <RemovalNote removed_on={written.answer_removed_on}/>
      children()
    </QuestionBody>
  </li>
}

fn arrival_of(answer: ShownWrittenAnswer) -> Text {
  received = " · received on {locale.date(answer.received_on)}"
  if answer.days_late > 0 { "{received}, {lateness(answer.days_late)}" } else { received }
}

pub view ProgressBadge(progress: Progress) {
  <span
    class="badge"
    class.hue-1={progress is :awaited}
    class.danger={progress is :overdue}
    class.success={progress is :answered}
  >
    {words(progress)}
  </span>
}

pub table words(progress: Progress) -> Str {
  :awaited   => "Awaited"
  :overdue   => "Overdue"
  :answered  => "Answered"
  :withdrawn => "Withdrawn"
}

pub fn lateness(days_late: Int) -> Text { "{days_late.with_noun("day", "days")} late" }
