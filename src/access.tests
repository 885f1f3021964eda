import calls { Edit, Seen }
import test_tabs { css, open_tab }
import server/access_test { Customer }
import server/scenarios { TestClient, anonymous, wait }
import server/two_worlds
import ./callers { invited, joined, signed_in }
import ./chamber {
  answer, answer_in_writing, ask, ask_in_writing, close_paper, holdable, open_chamber, own, publish,
  send_request, set_up, transport, withdraw, wording,
}
import ./main { play }
import ./model { Profile, Reason }
import ./pool { Ruling }
import ./people
import ./questions

with scenarios

// This fails if a member can see or change what's another's, or use what's only for the clerk. It
// finds each export by itself.
test "each route keeps users apart" {
  set_time_limit(5m)
  access_test.run(play_in_chamber, set_up_users, [
    :shared("/_calls/reset/*"),
    :shared("/_calls/papers/*"),
    :shared("/_calls/archive/*"),
    :shared("/_calls/turns/list"),
    :shared("/_calls/written/*"),
    :shared_reply("/_calls/sittings/list"),
  ])
}

// This plays a scene twice, changing only a secret, and fails if any route then sends an outsider
// something different.
test "only the clerk can tell what a member's email address is" {
  set_time_limit(5m)
  two_worlds.run(play, worlds => {
    (clerk, bo, ann) = (open_chamber(), joined("bo"), Profile { name: "Ann" })
    _ = worlds.secretly_either(
      owner: clerk,
      outsiders: [bo, anonymous()],
      () => clerk.post_call(Server.people.invite(ann, "ann@example.com", :member)),
      () => clerk.post_call(Server.people.invite(ann, "amy@example.com", :member)),
    )

    use_own_desk(bo)
  })
}

test "nobody but the clerk can tell that a member has submitted a question" {
  set_time_limit(5m)
  two_worlds.run(play, worlds => {
    (_, ann, bo) = (open_chamber(), joined("ann"), joined("bo"))
    _ = worlds.secretly(owner: ann, outsiders: [bo, anonymous()], () => {
      ann.post_call(Server.questions.submit(wording("Beds")))
    })

    use_own_desk(bo)
  })
}

test "nobody but the clerk can tell what's in a question that missed the paper, or why it's held" {
  set_time_limit(5m)
  two_worlds.run(play, worlds => {
    (clerk, ann, bo) = (open_chamber(), joined("ann"), joined("bo"))
    ask(ann, "Beds")
    _ = worlds.secretly_either(
      owner: ann,
      outsiders: [bo, anonymous()],
      () => ann.post_call(Server.questions.submit(wording("Fraud"))),
      () => ann.post_call(Server.questions.submit(wording("Ferries", to: transport))),
    )

    publish(clerk, set_up(clerk, places: 1))
    answer(clerk, 1, 1)
    entry = copy clerk.send(Server.pool.list())[0].entry
    reason = Reason.of("{entry.printed.subject} is before the courts.") else never
    clerk.send(Server.pool.hold(holdable(clerk), reason))
    use_own_desk(bo)
  })
}

type Secret =
  | ranking
  | rewording
  | withdrawal
  | hold
  | held_rewording
  | release
  | reason
  | request
  | carried_request
  | taking_back

// Both members have been on a paper, so each public screen has something that a secret could
// change.
test "nobody but the clerk can tell how a waiting question is ranked, reworded, asked, withdrawn or held" {
  set_time_limit(5m)
  secret = each(Secret.all)
  two_worlds.run(play, worlds => {
    (clerk, ann, bo) = (open_chamber(), joined("ann"), joined("bo"))
    for subject in ["Beds", "Fraud", "Libel"] { ask(ann, subject) }
    ask(bo, "Wards")
    publish(clerk, set_up(clerk, places: 2))
    answer(clerk, 1, 2)
    close_paper(clerk, 1)
    _ = set_up(clerk, day: 9)

    fraud = own(ann, "Fraud").version
    entry = copy clerk.send(Server.pool.list())[1].entry
    ruling = Ruling {
      question_id: entry.question_id,
      wording: fraud.wording,
      reason: "It's before the courts.",
    }

    unheld = holdable(clerk, 1)
    holding = Server.pool.hold(unheld, ruling.reason)
    if secret is :held_rewording | :release { clerk.send(holding) }
    if secret is :taking_back { ann.send(Server.questions.set_in_writing(1, true)) }

    outsiders = [copy bo, anonymous()]
    reply = if secret is :reason {
      worlds.secretly_either(
        owner: ann,
        outsiders: outsiders,
        () => clerk.post_call(holding),
        () => clerk.post_call(Server.pool.hold(unheld, "It's rude.")),
      )
    } else {
      worlds.secretly(owner: ann, outsiders: outsiders, () => match secret {
        :ranking => ann.post_call(Server.questions.move(3, 1))
        :rewording | :held_rewording => ann.post_call(
          Server.questions.reword(2, Edit.of(fraud.wording, wording("Ferries", to: transport)))
        )
        :withdrawal => ann.post_call(Server.questions.withdraw(Seen.of(fraud)))
        :request => ann.post_call(Server.questions.set_in_writing(2, true))
        :carried_request => ann.post_call(Server.questions.set_in_writing(1, true))
        :taking_back => ann.post_call(Server.questions.set_in_writing(1, false))
        :hold | :reason => clerk.post_call(holding)
        :release => clerk.post_call(Server.pool.release(Seen.of(ruling)))
      })
    }

    expect reply.status() == 200

    // Bo's question has the same serial as Ann's.
    ask(bo, "Nurses")
    ask(bo, "Doctors")
    bo.send(Server.questions.move(3, 2))
    _ = bo.send(Server.questions.reword(2, Edit.of(wording("Nurses"), wording("Fraud"))))
    withdraw(bo, "Fraud")
  })
}

// Ann's "Beds" is carried and her "Wards" is unpublished, and Bo has a copy of each.
test "a member's matches don't show that another's question is waiting, held or asked in writing" {
  set_time_limit(5m)
  secret = each(MatchSecret.all)
  two_worlds.run(play, worlds => {
    (clerk, ann, bo) = (open_chamber(), joined("ann"), joined("bo"))
    for subject in ["Beds", "Wards"] { ask(ann, subject) }
    publish(clerk, set_up(clerk, places: 1))
    close_paper(clerk, 1)
    for subject in ["Nurses", "Beds", "Wards"] { ask(bo, subject) }

    holding = Server.pool.hold(holdable(clerk, if secret is :hold { 1 } else { 0 }), "It's rude.")
    reply = worlds.secretly(owner: ann, outsiders: [bo, anonymous()], () => match secret {
      :repeat => ann.post_call(Server.questions.submit(wording("Beds")))
      :request => ann.post_call(Server.questions.set_in_writing(1, true))
      :hold | :carried_hold | :withdrawn_hold => clerk.post_call(holding)
    })

    expect reply.status() == 200
    if secret is :withdrawn_hold { withdraw(ann, "Beds") }
    expect (own(bo, "Beds").also_asked is none) == (secret is :withdrawn_hold)
    use_own_desk(bo)
  })
}

type MatchSecret = repeat | request | hold | carried_hold | withdrawn_hold

test "a sent question doesn't show how many others its member has, or that they've asked for more" {
  set_time_limit(5m)
  two_worlds.run(play, worlds => {
    (clerk, ann, bo) = (open_chamber(), joined("ann"), joined("bo"))
    _ = worlds.secretly(owner: ann, outsiders: [bo, anonymous()], () => {
      ann.post_call(Server.questions.submit(wording("Fraud"), true))
    })

    ask_in_writing(ann, "Beds")
    answer_in_writing(clerk, send_request(clerk, "Beds"), "Six")
    use_own_desk(bo)
  })
}

test "an open page is sent nothing when another member's questions change" with test_tabs {
  play(() => {
    (clerk, ann, bo) = (open_chamber(), joined("ann"), joined("bo"))
    tabs = [bo.open_tab("/questions"), open_tab("/", browser: "visitor")]
    wait(3s)
    received = tabs.map(tab => tab.received_text())
    for subject in ["Beds", "Fraud"] { ask(ann, subject) }
    withdraw(ann, "Fraud")
    for in_writing in [true, false] { ann.send(Server.questions.set_in_writing(1, in_writing)) }
    clerk.send(Server.pool.hold(holdable(clerk), "Too long."))
    _ = ann.send(
      Server.questions.reword(1, Edit.of(wording("Beds"), wording("Beds", to: transport)))
    )
    clerk.send(Server.pool.release(Seen.of(clerk.send(Server.pool.list())[0].ruling else never)))
    wait(5s)
    expect tabs.map(tab => tab.received_text()) == received

    // Both were listening: Bo's screen hears of a sitting, and the visitor's of a paper.
    _ = set_up(clerk, day: 9)
    publish(clerk, set_up(clerk))
    wait(5s)
    expect tabs[0].received_text().contains("2027-03-09")
    expect tabs[1].received_text().contains("Beds")
  })
}

test "an open page stops being sent the pool when its clerk is made a member" with test_tabs {
  play(() => {
    (clerk, ann, (bo, bo_id)) = (open_chamber(), joined("ann"), invited("bo", :clerk))
    ask(ann, "Beds")
    tab = bo.open_tab("/pool")
    expect tab.is_visible("Beds")
    clerk.send(Server.people.set_role(bo_id, :member))
    ask(ann, "Fraud")
    wait(40s)
    expect not tab.is_visible("Beds") and not tab.received_text().contains("Fraud")
  })
}

test "a member or a visitor who opens the clerk's screens is told why they can't" with test_tabs {
  play(() => {
    (_, path) = (
      open_chamber(),
      each("/sittings", "/sittings/1", "/sittings/record/1", "/pool", "/pool/requests", "/people"),
    )
    expect joined("ann").open_tab(path).texts(css("h1"))
      == ["You don't have permission to do that."]
    expect open_tab(path, browser: "visitor").is_visible("Forgot your password?")
  })
}

// Makes the calls whose arguments two_worlds can't make up.
fn use_own_desk(member: TestClient) {
  ask(member, "Nurses")
  member.send(Server.questions.move(1, none))
}

fn play_in_chamber(scene: fn()) {
  play(() => {
    _ = open_chamber()
    scene()
  })
}

// This is called for each of two members, on one server.
fn set_up_users(name: Str) -> Customer {
  (member, signed_out, clerk) = (joined(name), joined("old-{name}"), signed_in("clerk"))
  expect signed_out.post("/_calls/sign_out", "").status() == 204
  ask(member, "Beds")
  _ = member.send(Server.questions.reword(1, Edit.of(wording("Beds"), wording("Wards"))))
  ask(member, "Doctors")
  member.send(Server.questions.move(2, 1))
  member.send(Server.questions.set_in_writing(2, true))
  (leaver, leaver_id) = invited("left-{name}", :clerk)
  _ = set_up(clerk)
  ask_in_writing(member, "Nurses")
  answer_in_writing(clerk, send_request(clerk, "Nurses"), "Six")
  Customer {
    people: [member],
    staff: [copy clerk],
    staff_only: [
      "/_calls/people/*",
      "/_calls/ministers/*",
      "/_calls/pool/*",
      "/_calls/proceedings/*",
      "/_calls/proposals/*",
      "/_calls/requests/*",
      "/_calls/written_answers/*",
      "/_calls/sittings/* except /_calls/sittings/list",
    ],
    refused: [(signed_out, "/_calls/account/my_email")],
    leavers: [(leaver, clerk.new_call(Server.people.set_left(leaver_id, true)))],
  }
}
