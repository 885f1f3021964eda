// What the scenes share: a legislature to play in, and short ways to act in it.
import calls { Edit, Seen }
import test_tabs { css, open_tab }
import time
import server/scenarios { TestClient, anonymous, wait }
import ./callers { signed_in }
import ./ministers
import ./model { AnswerText, Entry, Name, Office, Place, Places, Plan, Post, Subject, Wording }
import ./papers { ShownEntry }
import ./pool { Holdable }
import ./proceedings
import ./proposals
import ./questions { OwnQuestion }
import ./record { Outcome }
import ./requests
import ./sittings
import ./written { ShownWritten }
import ./written_answers { WrittenAnswerFields }

// ## Days

pub fn march(day: Int) -> time.Date { time.Date.of(2027, 3, day) else panic("not in March") }

pub fn wait_until_march(day: Int) {
  wait(24h * (Int(march(day).day_number()) - time.date(Clock.now()).day_number()))
}

// ## Ministers

pub const health = 1
pub const transport = 2

// Adds the two ministers, and returns the clerk.
pub fn open_chamber() -> TestClient {
  clerk = signed_in("clerk")
  clerk.send(Server.ministers.add(Post { office: "Minister for Health", holder: "Hal" }))
  clerk.send(Server.ministers.add(Post { office: "Minister for Transport", holder: "Tess" }))
  clerk
}

// Gives an office a new name, a new holder or both.
pub fn change_minister(clerk: TestClient, id: Int, office: Office? = none, holder: Name? = none) {
  saved = copy clerk.send(Server.ministers.list())[id - 1].post
  new = Post { office: office else saved.office, holder: holder else saved.holder }
  _ = clerk.send(Server.ministers.update(id, Edit.of(saved, new)))
}

// ## Questions

pub fn wording(subject: Subject, to: Int = health) -> Wording {
  Wording { minister_id: to, subject, text: "What about {subject}?" }
}

pub fn ask(member: TestClient, subject: Subject, to: Int = health) {
  member.send(Server.questions.submit(wording(subject, to)))
}

pub fn own(member: TestClient, subject: Str) -> OwnQuestion {
  desk = member.send(Server.questions.desk())
  all = desk.listed + desk.sent + desk.waiting + desk.finished
  copy (all.first_where(it => it.version.wording.subject == subject) else panic("not theirs"))
}

// The subjects of the member's waiting questions, in their order.
pub fn waiting(member: TestClient) -> List<Text> {
  member.send(Server.questions.desk()).waiting.map(it => Text(it.version.wording.subject))
}

pub fn reword(member: TestClient, subject: Str, new: Wording) {
  saved = own(member, subject).version
  _ = member.send(Server.questions.reword(saved.serial, Edit.of(saved.wording, new)))
}

pub fn withdraw(member: TestClient, subject: Str) {
  member.send(Server.questions.withdraw(Seen.of(own(member, subject).version)))
}

// The question at that position in the pool, as the clerk who is about to hold it sees it.
pub fn holdable(clerk: TestClient, at: Size = 0) -> Seen<Holdable> {
  pooled = copy clerk.send(Server.pool.list())[at]
  is_reworded = pooled.status is :held_reworded
  Seen.of(Holdable { entry: pooled.entry, reason: pooled.ruling?.reason, is_reworded })
}

// ## Sittings and papers

// Sets up a sitting, and returns its id. A scene begins on day 1.
pub fn set_up(
  clerk: TestClient,
  day: Int = 1,
  places: Places = 3,
  attending: [Int] = [health, transport],
) -> Int {
  clerk.send(Server.sittings.add(Plan { date: march(day), places, minister_ids: attending }))
}

// The subjects on the list that's proposed for a sitting.
pub fn proposed(clerk: TestClient, sitting: Int) -> List<Text> {
  clerk.send(Server.proposals.show(sitting)).draft.entries.map(it => Text(it.printed.subject))
}

pub fn publish(clerk: TestClient, sitting: Int) {
  draft = clerk.send(Server.proposals.show(sitting)).draft
  _ = clerk.send(Server.proposals.publish(sitting, Seen.of(draft)))
}

pub fn answer(clerk: TestClient, paper: Int, number: Int, text: AnswerText = "Yes.") {
  clerk.send(Server.proceedings.add_answer(Place { paper, number }, text))
}

fn answer_at(paper: Int, number: Int) -> AnswerText {
  read_entry(paper, number).answer?.text else panic("it has no answer")
}

pub fn correct_answer(clerk: TestClient, paper: Int, number: Int, text: AnswerText) {
  change = Edit.of(answer_at(paper, number), text)
  _ = clerk.send(Server.proceedings.correct_answer(Place { paper, number }, change))
}

pub fn remove_answer(clerk: TestClient, paper: Int, number: Int) {
  seen = Seen.of(answer_at(paper, number))
  clerk.send(Server.proceedings.remove_answer(Place { paper, number }, seen))
}

pub fn close_paper(clerk: TestClient, paper: Int) {
  unreached = clerk.send(Server.papers.one(paper)).entries.filter(it => it.outcome is :to_be_asked)
  clerk.send(Server.proceedings.close(paper, Seen.of(unreached.map(it => it.place.number))))
}

pub fn reopen_paper(clerk: TestClient, paper: Int) { clerk.send(Server.proceedings.reopen(paper)) }

pub fn turns_of(member: TestClient) -> Int { member.send(Server.questions.desk()).turns }

// ## Written questions

pub fn ask_in_writing(member: TestClient, subject: Subject, to: Int = health) {
  member.send(Server.questions.submit(wording(subject, to), true))
}

pub fn set_in_writing(member: TestClient, subject: Str, in_writing: Bool = true) {
  member.send(Server.questions.set_in_writing(own(member, subject).version.serial, in_writing))
}

// A request, as the clerk who is about to send it sees it.
pub fn request(clerk: TestClient, subject: Str) -> Seen<Entry> {
  all = clerk.send(Server.requests.list()).map(it => it.entry)
  Seen.of(all.first_where(it => it.printed.subject == subject) else panic("it isn't requested"))
}

// Returns its W number.
pub fn send_request(clerk: TestClient, subject: Str) -> Int {
  clerk.send(Server.requests.send(request(clerk, subject)))
}

pub fn answer_in_writing(clerk: TestClient, number: Int, text: AnswerText, on: time.Date? = none) {
  clerk.send(Server.written_answers.add(number, text, on))
}

pub fn written_fields(number: Int) -> WrittenAnswerFields {
  shown = read_written(number).answer else panic("it has no answer")
  WrittenAnswerFields { text: shown.text, received_on: shown.received_on }
}

pub fn correct_written(clerk: TestClient, number: Int, text: AnswerText, on: time.Date) {
  change = Edit.of(written_fields(number), WrittenAnswerFields { text, received_on: on })
  _ = clerk.send(Server.written_answers.correct(number, change))
}

pub fn remove_written(clerk: TestClient, number: Int) {
  clerk.send(Server.written_answers.remove(number, Seen.of(written_fields(number))))
}

// ## What a visitor reads

// The subjects on a paper, as a visitor sees them.
pub fn published(number: Int) -> List<Text> {
  anonymous().send(Server.papers.one(number)).entries.map(it => Text(it.printed.subject))
}

pub fn outcomes(number: Int) -> List<Outcome> {
  anonymous().send(Server.papers.one(number)).entries.map(it => it.outcome)
}

pub fn read_entry(paper: Int, number: Int) -> ShownEntry {
  copy anonymous().send(Server.papers.one(paper)).entries[number - 1]
}

pub fn read_written(number: Int) -> ShownWritten { anonymous().send(Server.written.one(number)) }

// This closes its tab, which would otherwise go on listening for changes through a long wait.
pub fn visitor_reads(address: Str, selector: Str) -> List<Text> {
  tab = open_tab(address, browser: "visitor")
  texts = tab.texts(css(selector))
  tab.close()
  texts
}
