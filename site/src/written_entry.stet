// A question that was sent for a written answer, with what became of it.
import locale
import ../../src/written { ShownWritten }
import ./parts { PlaceLink, QuestionBody }

// `children` goes at the end, as for the clerk's buttons.
pub view WrittenRow(written: ShownWritten, children: view()) {
  <li>
    <span class="numeral">"W{written.number}"</span>
    <QuestionBody printed={written.printed}>
      <p class="byline dates">
        "Sent on {locale.date(written.sent_on)} · due on {locale.date(written.due_on)}"
      </p>
      if written.carried_from is some(place) {
        <p class="byline">"Not reached on " <PlaceLink place={place}/></p>
      }
      children()
    </QuestionBody>
  </li>
}
