#!/usr/bin/env python3
"""Fills the built server with five years of sittings, and then with all the questions that it will
take, and checks that its largest calls stay quick."""
from served import SHIP, Client, invite, running_server, set_up, timed

MEMBERS, PAPERS, PLACES = 10, 100, 12


def hold_sitting(clerk, members):
    for at in range(PLACES + 1):
        wording = {"minister_id": 1, "subject": "Ferries", "text": "Why late? " * 100}
        members[at % MEMBERS].call("questions/submit", wording=wording)
    sitting = set_up(clerk, PLACES)
    draft = clerk.call("proposals/show", id=sitting)["draft"]
    paper = clerk.call("proposals/publish", id=sitting, seen=draft)
    for number in range(1, PLACES - 1):
        place = {"paper": paper, "number": number}
        clerk.call("proceedings/add_answer", place=place, text="Weather. " * 555)
    clerk.call("proceedings/close", number=paper, unreached=[PLACES - 1, PLACES])


def flood(member):
    """Submits the largest question there can be, until that's refused. Returns how many were taken."""
    wording = {"minister_id": 1, "subject": SHIP * 80, "text": SHIP * 1000}
    for taken in range(30_000):
        status, body = member.post("questions/submit", wording=wording)
        if status != 200:
            assert status == 400, (status, body)
            return taken
    return 30_000


def reword_all(member):
    """Changes one character of each question that can be reworded. Returns how many there were."""
    own = [it["version"] for it in member.call("questions/desk")["waiting"] if it["may_reword"]]
    for version in own:
        was = version["wording"]
        now = dict(was, text=was["text"][:-1] + "!")
        member.call("questions/reword", serial=version["serial"], change={"was": was, "now": now})
    return len(own)


with running_server():
    clerk, visitor = Client("clerk@example.com"), Client()
    clerk.call("ministers/add", post={"office": "Minister for Transport", "holder": "Tess"})
    members = [invite(clerk, number) for number in range(1, MEMBERS + 1)]
    for _ in range(PAPERS):
        hold_sitting(clerk, members)

    # Three members ask twice as much as the rest, but the turns come out even.
    turns = [row["turns"] for row in timed(visitor, "turns/list")]
    assert turns == [PAPERS * (PLACES - 2) // MEMBERS] * MEMBERS, turns
    assert len(timed(visitor, "archive/summaries")) == PAPERS
    assert timed(visitor, "archive/search", text="ferries", page=1)["total"] == PAPERS * PLACES
    assert len(timed(clerk, "pool/list")) == PAPERS * 3
    sitting = set_up(clerk, 60)
    draft = timed(clerk, "proposals/show", id=sitting)["draft"]
    assert len(draft["entries"]) == 60
    assert timed(clerk, "proposals/publish", id=sitting, seen=draft) == PAPERS + 1
    waiting = timed(members[0], "questions/desk")["waiting"]
    timed(members[0], "questions/move", serial=waiting[0]["version"]["serial"], before=None)

    # However much is submitted, the clerk can read the pool and publish a paper.
    clerk.call("proceedings/close", number=PAPERS + 1, unreached=list(range(1, 61)))
    pooled = PAPERS * 3
    for flooders in members[:1], members[1:]:
        pooled += sum(flood(member) for member in flooders)
        assert len(timed(clerk, "pool/list")) == pooled
    assert pooled >= MEMBERS * 300
    sitting = set_up(clerk, 60)
    draft = timed(clerk, "proposals/show", id=sitting)["draft"]
    assert timed(clerk, "proposals/publish", id=sitting, seen=draft) == PAPERS + 2

    # The fullest paper is reopened, with the longest answers.
    places = [{"paper": PAPERS + 2, "number": number} for number in range(1, 61)]
    for place in places:
        clerk.call("proceedings/add_answer", place=place, text=SHIP * 5000)
    timed(clerk, "proceedings/close", number=PAPERS + 2, unreached=[])
    timed(clerk, "proceedings/reopen", number=PAPERS + 2)
    timed(clerk, "proceedings/remove_answer", place=places[-1], seen=SHIP * 5000)
    assert len(timed(clerk, "proceedings/minutes", number=PAPERS + 2)["on_record"]) == 60
    clerk.call("proceedings/close", number=PAPERS + 2, unreached=[60])

    # Every question is held, and each that can be is reworded. The clerk can still publish.
    for question in clerk.call("pool/list"):
        clerk.call("pool/hold", seen={"entry": question["entry"]}, reason=SHIP * 500)
    reworded = sum(reword_all(member) for member in members)
    assert reworded >= MEMBERS * 300 - 60
    assert len(timed(clerk, "pool/list")) == pooled - 59
    sitting = set_up(clerk, 60)
    waiting = timed(clerk, "proposals/show", id=sitting)["reworded"]
    assert len(waiting) == reworded
    timed(clerk, "pool/release", seen=waiting[0]["ruling"])
    draft = clerk.call("proposals/show", id=sitting)["draft"]
    assert draft["entries"] == [waiting[0]["entry"]]
    assert timed(clerk, "proposals/publish", id=sitting, seen=draft) == PAPERS + 3
