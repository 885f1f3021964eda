// Small pieces that several screens draw.
import locale
import time
import ../../src/model { Entry, Place, Post, Printed }

// A leaf from a calendar. The date is always written beside it, so a screen reader skips this.
pub view DateTile(date: time.Date) {
  <span class="date-tile" aria-hidden="true">
    <span>{locale.date(date, :short_month)}</span>
    <b>"{date.day}"</b>
  </span>
}

// A row of a paper. `children` goes under the question.
pub view PrintedQuestion(number: Int, printed: Printed, children: view()) {
  <span class="numeral">"{number}"</span>
  <QuestionBody printed={printed}>children()</QuestionBody>
}

pub view QuestionBody(printed: Printed, children: view()) {
  <article class="question">
    <h3>{printed.subject}</h3>
    <p class="byline">
      <b>{printed.member.name}</b>
      if not printed.member.constituency.is_blank() { " ({printed.member.constituency})" }
      " to the {printed.minister.office}"
    </p>
    <p class="wording">{printed.text}</p>
    children()
  </article>
}

pub view PlaceLink(place: Place) {
  <a href="/papers/{place.paper}#q{place.number}">"paper {place.paper}, question {place.number}"</a>
}

pub view WrittenLink(number: Int) { <a href="/written/{number}">"W{number}"</a> }

// What a table knows an unpublished question's row by.
pub fn id_of(entry: Entry) -> Text {
  (member_id, serial) = entry.question_id
  "{member_id}-{serial}"
}

pub fn offices(attending: [Post]) -> Text { attending.map(post => Text(post.office)).join(", ") }
