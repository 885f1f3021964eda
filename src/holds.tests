// A hold lasts until the clerk ends it, whatever its member does.
import calls { Edit, Seen }
import server/scenarios { TestClient, wait }
import ./account { joined }
import ./chamber { ask, health, open_chamber, own, proposed, set_up, transport, wording }
import ./main { play }
import ./model { Reason, Wording }
import ./pool { PoolQuestion }
import ./questions

with scenarios

// Ann submits "Doctor" and then Ben submits "Beds", and the clerk holds Ann's. Returns the clerk,
// Ann and Ben.
fn hold_doctor() -> (TestClient, TestClient, TestClient) {
  (clerk, ann, ben) = (open_chamber(), joined("ann"), joined("ben"))
  ask(ann, "Doctor")
  wait(1m)
  ask(ben, "Beds")
  hold_for(clerk, "Names a person")
  (clerk, ann, ben)
}

// Ann's first question, as the clerk sees it.
fn pooled(clerk: TestClient) -> PoolQuestion { copy clerk.send(Server.pool.list())[0] }

fn hold_for(clerk: TestClient, reason: Reason) {
  clerk.send(Server.pool.hold(Seen.of(pooled(clerk).entry), reason))
}

fn reword_to(ann: TestClient, new: Wording) {
  all = ann.send(Server.questions.desk()).waiting
  saved = all.first_where(it => it.version.serial == 1)?.version.wording else panic("not waiting")
  _ = ann.send(Server.questions.reword(1, Edit.of(saved, new)))
}

const spaced = Wording { minister_id: health, subject: "Doctor", text: "What about Doctor? " }

test "a held question stays off the list when its text, its subject or its minister is changed" {
  play(() => {
    (clerk, ann, _) = hold_doctor()
    new = each(
      spaced,
      Wording { ..wording("Doctor"), subject: "Dr" },
      wording("Doctor", to: transport),
    )
    reword_to(ann, new)
    expect proposed(clerk, set_up(clerk)) == ["Beds"]
    expect own(ann, new.subject).hold_reason == "Names a person"
  })
}
