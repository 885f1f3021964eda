// A question on a published paper, with what became of it.
import locale
import ../../src/papers { ShownEntry }
import ../../src/record { Outcome }
import ./answer { AnswerBlock, RemovalNote }
import ./parts { PlaceLink, PrintedQuestion, WrittenLink }

// `children` goes at the end, as for the clerk's buttons.
pub view EntryRow(entry: ShownEntry, children: view(), ...li) {
  <li class.withdrawn={entry.outcome is :withdrawn} ...>
    <PrintedQuestion number={entry.place.number} printed={entry.printed}>
      if entry.carried_from is some(place) {
        <p class="byline">"Carried forward from " <PlaceLink place={place}/></p>
      }
      <Result entry={entry}/>
      <RemovalNote removed_on={entry.answer_removed_on}/>
      children()
    </PrintedQuestion>
  </li>
}

view Result(entry: ShownEntry) {
  if entry.answer is some(answer) {
    <AnswerBlock holder={answer.holder} text={answer.text} corrected_on={answer.corrected_on}/>
  } else if entry.outcome is :not_reached {
    <p class="row result">
      <span class="badge warning">"Not reached"</span>
      if entry.carried_to is some(place) {
        <span class="byline">"Carried forward to " <PlaceLink place={place}/></span>
      } else if entry.sent_as is some(number) {
        <span class="byline">"Sent for a written answer as " <WrittenLink number={number}/></span>
      } else if entry.withdrawn_on is none {
        <span class="byline">"Returned to the pool"</span>
      }
      if entry.withdrawn_on is some(day) {
        <span class="byline">"Withdrawn later, on {locale.date(day)}"</span>
      }
    </p>
  } else if entry.withdrawn_on is some(day) {
    <p class="row result">
      <span class="badge">"Withdrawn"</span>
      <span class="byline">"By the member, on {locale.date(day)}"</span>
    </p>
  } else if entry.answer_removed_on is not none {
    // This usually goes without saying, but not once there has been an answer.
    <p class="row result"><span class="badge">"To be asked"</span></p>
  }
}

// Such as "3 answered · 1 not reached".
pub fn tally(outcomes: [Outcome]) -> Text {
  order: List<Outcome> = [:answered, :to_be_asked, :not_reached, :withdrawn]
  present = order.filter(outcome => outcomes.has(outcome))
  present.map(outcome => "{outcomes.count(it => it == outcome)} {words(outcome)}").join(" · ")
}

table words(outcome: Outcome) -> Str {
  :to_be_asked => "to be asked"
  :answered    => "answered"
  :withdrawn   => "withdrawn"
  :not_reached => "not reached"
}
