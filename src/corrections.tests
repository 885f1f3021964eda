// What a paper says once an answer that's on the record has been changed or removed.
import calls { Edit, Seen }
import test_tabs { css, open_tab }
import server/scenarios { TestClient, anonymous, wait }
import ./account { joined }
import ./chamber { ask, close_paper, open_chamber, publish, set_up }
import ./main { play }
import ./model { AnswerText, Place }
import ./papers { ShownEntry }
import ./proceedings

with scenarios

const first = Place { paper: 1, number: 1 }
const second = Place { paper: 1, number: 2 }

// Publishes Ann's question and then Ben's for 3 March, and waits for that day. Returns the clerk
// and Ben.
fn begin_sitting() -> (TestClient, TestClient) {
  (clerk, ann, ben) = (open_chamber(), joined("ann"), joined("ben"))
  ask(ann, "Beds")
  ask(ben, "Wards")
  publish(clerk, set_up(clerk, day: 3))
  wait(48h)
  (clerk, ben)
}

fn entry(place: Place) -> ShownEntry {
  copy anonymous().send(Server.papers.one(place.paper)).entries[place.number - 1]
}

fn words_at(place: Place) -> AnswerText { entry(place).answer?.text else panic("it has no answer") }

fn record_answer(clerk: TestClient, place: Place, text: AnswerText) {
  clerk.send(Server.proceedings.add_answer(place, text))
}

fn correct(clerk: TestClient, place: Place, text: AnswerText) {
  _ = clerk.send(Server.proceedings.correct_answer(place, Edit.of(words_at(place), text)))
}

fn remove(clerk: TestClient, place: Place) {
  clerk.send(Server.proceedings.remove_answer(place, Seen.of(words_at(place))))
}

fn reopen_paper(clerk: TestClient) { clerk.send(Server.proceedings.reopen(1)) }

// The answers that a visitor reads at that address, each under its byline.
fn answers_at(address: Str) -> List<Text> {
  open_tab(address, browser: "visitor").texts(css(".answer p"))
}

test "an answer that's corrected on a reopened paper is marked at once, wherever it's shown"
    with test_tabs {
  play(() => {
    (clerk, _) = begin_sitting()
    record_answer(clerk, first, "Yse")
    correct(clerk, first, "Yes")
    close_paper(clerk, 1)
    expect answers_at("/") == ["Hal answered", "Yes"]

    wait(24h)
    reopen_paper(clerk)
    correct(clerk, first, "Yes")
    expect answers_at("/") == ["Hal answered", "Yes"]

    correct(clerk, first, "No")
    marked: List<Text> = ["Hal answered (corrected on Mar 4, 2027)", "No"]
    expect answers_at("/") == marked
    close_paper(clerk, 1)
    for address in ["/", "/papers/1", "/papers?search=beds"] {
      expect answers_at(address) == marked
    }
  })
}

test "removing an answer and recording it again doesn't shed its mark" with test_tabs {
  play(() => {
    (clerk, _) = begin_sitting()
    record_answer(clerk, second, "Ten")
    close_paper(clerk, 1)
    wait(24h)
    correct(clerk, second, "Twelve")

    wait(24h)
    reopen_paper(clerk)
    remove(clerk, second)

    wait(24h)
    record_answer(clerk, second, "Twelve")
    expect answers_at("/") == ["Hal answered (corrected on Mar 6, 2027)", "Twelve"]
  })
}
