// An answer and its marks, which look the same on a paper and on a written question.
import locale
import time
import ./answer_words { AnswerWords }

// `arrival` follows the word "answered", as in " · received on Mar 4, 2027".
pub view AnswerBlock(holder: Str, text: Str, corrected_on: time.Date?, arrival: Str = "") {
  <div class="answer">
    <p class="byline">
      <b>{holder}</b>
      " answered{arrival}"
      if corrected_on is some(day) { " (corrected on {locale.date(day)})" }
    </p>
    <AnswerWords text={text}/>
  </div>
}

pub view RemovalNote(removed_on: time.Date?) {
  if removed_on is some(day) {
    <p class="byline removal">"An answer was removed on {locale.date(day)}"</p>
  }
}
