import test_tabs { css }
import server/scenarios { anonymous, checkpoint, kill, start, wait }
import ./callers { id_of, invited, mailed_code, signed_in }
import ./main { play }
import ./reset

test "the clerk invites a member, changes their name and role, and marks them as having left"
    with scenarios, test_tabs {
  play(() => {
    (office, since) = (signed_in("clerk").open_tab("/people"), checkpoint())
    office.type("Their name", "Ann")
    office.type("Their constituency", "North Voe")
    office.type("Their email", "ann@example.com")
    office.click("Invite")
    expect office.is_visible("North Voe · ann@example.com") and office.is_visible("Invited")
    anonymous().send(Server.reset.set_password(mailed_code("ann", since), "a-password"))

    ann = signed_in("ann")
    office.click("Manage Ann")
    office.click("Edit name")
    office.type("Name", "Anne")
    office.click("Save")
    expect office.texts(css("main li strong")) == ["Anne", "Clerk"]

    office.click("Manage Anne")
    office.click("Make a clerk")
    office.click("Make them a clerk")
    expect ann.send(Server.people.list()).size == 2
    office.click("Manage Anne")
    office.click("Make a member")
    expect ann.send(Server.people.list()) fails e and e.kind is :forbidden
    office.click("Manage Anne")
    office.click("Mark as having left")
    expect ann.send(Server.people.list()) fails e and e.kind is :signed_out
  })
}

test "the clerk sends an invitation again, and then cancels it" with scenarios, test_tabs {
  play(() => {
    clerk = signed_in("clerk")
    clerk.send(Server.people.invite(Profile { name: "Ann" }, "ann@example.com", :member))
    wait(192h)
    (office, since) = (clerk.open_tab("/people"), checkpoint())
    office.click("Manage Ann")
    office.click("Send the invitation again")
    code = mailed_code("ann", since)
    office.click("Manage Ann")
    office.click("Cancel the invitation")
    expect anonymous().send(Server.reset.set_password(code, "a-password")) fails _
    expect office.texts(css("main li strong")) == ["Clerk"]
  })
}

test "an invitation can't be canceled once it has been accepted" with scenarios {
  play(() => {
    (clerk, (_, ann_id)) = (signed_in("clerk"), invited("ann"))
    expect clerk.send(Server.people.cancel_invitation(ann_id)) fails e and e.code == "in_use"
    expect clerk.send(Server.people.list()).size == 2
  })
}

test "a clerk can remove another, even the first, but not themselves" with scenarios {
  play(() => {
    ((ann, ann_id), first) = (invited("ann", :clerk), signed_in("clerk"))
    ann.send(Server.people.set_left(id_of(ann, "clerk"), true))
    expect first.send(Server.people.list()) fails e and e.kind is :signed_out
    expect ann.send(Server.people.set_left(ann_id, true)) fails e and e.kind is :forbidden
    expect ann.send(Server.people.set_role(ann_id, :member)) fails e and e.kind is :forbidden
  })
}

test "an address that has an account can't be invited again" with scenarios {
  play(() => {
    (clerk, _) = (signed_in("clerk"), invited("ann"))
    expect clerk.send(
      Server.people.invite(Profile { name: "Mal" }, "ann@example.com", :clerk)
    ) fails e and e.message == "That name or email address already has an account."
    expect clerk.send(Server.people.list()).map(it => it.role) == [:clerk, :member]
  })
}

// The proofs settle a tie between two members by their ids.
test "members' ids are in the order that they were invited, through a restart" with scenarios {
  play(() => {
    early = ["zed", "max", "amy"].map(name => invited(name).1)
    kill()
    start([])
    ids = early + ["yan", "bo"].map(name => invited(name).1)
    expect ids == ids.sorted()
  })
}
