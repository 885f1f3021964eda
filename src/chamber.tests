// What the scenes share: a legislature to play in, and short ways to act in it.
import server/scenarios { TestClient }
import ./account { signed_in }
import ./ministers
import ./model { Post, Subject, Wording }
import ./questions { OwnQuestion }

pub const health = 1
pub const transport = 2

// Adds the two ministers, and returns the clerk.
pub fn open_chamber() -> TestClient {
  clerk = signed_in("clerk")
  clerk.send(Server.ministers.add(Post { office: "Minister for Health", holder: "Hal" }))
  clerk.send(Server.ministers.add(Post { office: "Minister for Transport", holder: "Tess" }))
  clerk
}

pub fn wording(subject: Subject, to: Int = health) -> Wording {
  Wording { minister_id: to, subject, text: "What about {subject}?" }
}

pub fn ask(member: TestClient, subject: Subject, to: Int = health) {
  member.send(Server.questions.submit(wording(subject, to)))
}

// The subjects of the member's waiting questions, in their order.
pub fn waiting(member: TestClient) -> List<Text> {
  member.send(Server.questions.desk()).waiting.map(it => Text(it.version.wording.subject))
}

pub fn own(member: TestClient, subject: Str) -> OwnQuestion {
  desk = member.send(Server.questions.desk())
  all = desk.waiting + desk.finished
  copy (all.first_where(it => it.version.wording.subject == subject) else panic("not theirs"))
}
