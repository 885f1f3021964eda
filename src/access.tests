import calls { Edit }
import server/access_test { Customer }
import server/scenarios { TestClient, anonymous }
import server/two_worlds
import ./account { joined, signed_in }
import ./chamber { ask, open_chamber, set_up, wording }
import ./main { play }
import ./model { Profile }
import ./people { invited }
import ./questions

with scenarios

// This fails if a member can see or change what's another's, or use what's only for the clerk. It
// finds each export by itself.
test "each route keeps users apart" {
  set_time_limit(5m)
  access_test.run(play_in_chamber, set_up_users, [
    :shared("/_calls/reset/*"),
    :shared("/_calls/papers/*"),
    :shared("/_calls/archive/*"),
    :shared("/_calls/turns/list"),
    :shared_reply("/_calls/sittings/list"),
  ])
}

// This plays a scene twice, changing only a secret, and fails if any route then sends an outsider
// something different.
test "only the clerk can tell what a member's email address is" {
  set_time_limit(5m)
  two_worlds.run(play, worlds => {
    (clerk, bo, ann) = (open_chamber(), joined("bo"), Profile { name: "Ann" })
    _ = worlds.secretly_either(
      owner: clerk,
      outsiders: [bo, anonymous()],
      () => clerk.post_call(Server.people.invite(ann, "ann@example.com", :member)),
      () => clerk.post_call(Server.people.invite(ann, "amy@example.com", :member)),
    )

    use_own_desk(bo)
  })
}

test "nobody but the clerk can tell that a member has submitted a question" {
  set_time_limit(5m)
  two_worlds.run(play, worlds => {
    (_, ann, bo) = (open_chamber(), joined("ann"), joined("bo"))
    _ = worlds.secretly(owner: ann, outsiders: [bo, anonymous()], () => {
      ann.post_call(Server.questions.submit(wording("Beds")))
    })

    use_own_desk(bo)
  })
}

// Makes the calls whose arguments two_worlds can't make up.
fn use_own_desk(member: TestClient) {
  ask(member, "Nurses")
  member.send(Server.questions.move(1, none))
}

fn play_in_chamber(scene: fn()) {
  play(() => {
    _ = open_chamber()
    scene()
  })
}

// This is called for each of two members, on one server.
fn set_up_users(name: Str) -> Customer {
  (member, signed_out, clerk) = (joined(name), joined("old-{name}"), signed_in("clerk"))
  expect signed_out.post("/_calls/sign_out", "").status() == 204
  ask(member, "Beds")
  _ = member.send(Server.questions.reword(1, Edit.of(wording("Beds"), wording("Wards"))))
  (leaver, leaver_id) = invited("left-{name}")
  ask(leaver, "Nurses")
  _ = set_up(clerk)
  Customer {
    people: [member],
    staff: [copy clerk],
    staff_only: [
      "/_calls/people/*",
      "/_calls/ministers/*",
      "/_calls/pool/*",
      "/_calls/proceedings/*",
      "/_calls/proposals/*",
      "/_calls/sittings/* except /_calls/sittings/list",
    ],
    refused: [(signed_out, "/_calls/account/my_email")],
    leavers: [(leaver, clerk.new_call(Server.people.set_left(leaver_id, true)))],
  }
}
