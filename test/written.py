#!/usr/bin/env python3
"""Sends 5,000 of the longest written questions through the built server, gives them the longest
answers, and checks that reading them stays quick."""
from served import SHIP, Client, in_parallel, invite, running_server, timed

MEMBERS, WRITTEN = 10, 5_000


def ask_and_send(clerk, members, each):
    """Has each member ask that many, half of them to each office. Returns their W numbers."""
    def ask(member):
        for at in range(each):
            wording = {"minister_id": 1 + at % 2, "subject": SHIP * 80, "text": SHIP * 1000}
            member.call("questions/submit", wording=wording, in_writing=True)

    in_parallel(ask, members)
    requests = timed(clerk, "requests/list")
    return in_parallel(lambda request: clerk.call("requests/send", seen=request["entry"]), requests)


def listed(client, minister_ids=(), kinds=(), page=1):
    return timed(client, "written/list", minister_ids=minister_ids, kinds=kinds, page=page)


with running_server():
    clerk, visitor = Client("clerk@example.com"), Client()
    for office in "Health", "Transport":
        clerk.call("ministers/add", post={"office": "Minister for " + office, "holder": "Hal"})
    members = [invite(clerk, number) for number in range(1, MEMBERS + 1)]

    # Sends that overlap still take each number once.
    numbers = ask_and_send(clerk, members, 300) + ask_and_send(clerk, members, 200)
    assert sorted(numbers) == list(range(1, WRITTEN + 1))
    assert listed(visitor)["total"] == WRITTEN
    assert len(timed(members[0], "questions/desk")["sent"]) == WRITTEN // MEMBERS
    assert timed(clerk, "pool/list") == []

    in_parallel(lambda n: clerk.call("written_answers/add", number=n, text=SHIP * 5000), numbers)
    assert listed(visitor)["rows"][0]["number"] == WRITTEN
    last_page = listed(visitor, page=WRITTEN // 25)
    assert [row["number"] for row in last_page["rows"]] == list(range(25, 0, -1))
    assert listed(visitor, minister_ids=[2], kinds=["answered"])["total"] == WRITTEN // 2

    answer = timed(visitor, "written/one", number=WRITTEN)["answer"]
    was = {"text": answer["text"], "received_on": answer["received_on"]}
    now = dict(was, text=SHIP * 4990 + " Lifeboats")
    timed(clerk, "written_answers/correct", number=WRITTEN, change={"was": was, "now": now})
    assert timed(visitor, "archive/search", text="lifeboats", page=1)["total"] == 1
    assert timed(visitor, "archive/search", text="minister", page=1)["total"] == WRITTEN
    timed(clerk, "written_answers/remove", number=WRITTEN, seen=now)
