#!/usr/bin/env python3
"""Fills the built server with 400 papers and 5,000 written questions, all as long as can be, and
checks that the screens which point out repeats stay quick and count every one."""
import os
from served import SHIP, Client, in_parallel, invite, running_server, set_up, timed

MEMBERS, PAPERS, WRITTEN, WAITING = 30, 400, 5_000, 3_000
PLACES = int(os.environ.get("PLACES", 3))  # slow/repeats.sh fills all 60
PUBLISHED = PAPERS * PLACES + WRITTEN


def submit(members, numbers, in_writing=False):
    """They all share a subject, and each has a text of its own."""
    def ask(number):
        wording = {"minister_id": 1, "subject": SHIP * 80, "text": SHIP * 995 + f"{number:05}"}
        members[number % MEMBERS].call("questions/submit", wording=wording, in_writing=in_writing)

    in_parallel(ask, numbers)


def hold_sitting(clerk):
    sitting = set_up(clerk, PLACES)
    draft = clerk.call("proposals/show", id=sitting)["draft"]
    paper = clerk.call("proposals/publish", id=sitting, seen=draft)
    places = [{"paper": paper, "number": number} for number in range(1, PLACES + 1)]
    in_parallel(lambda place: clerk.call("proceedings/add_answer", place=place, text="No."), places)
    clerk.call("proceedings/close", number=paper, unreached=[])


def check(marks, count, matches):
    assert len(marks) == count
    assert all(len(mark["matches"]) == 3 and mark["more"] == matches - 3 for mark in marks)


with running_server():
    clerk = Client("clerk@example.com")
    clerk.call("ministers/add", post={"office": "Minister for Transport", "holder": "Tess"})
    members = [invite(clerk, number) for number in range(1, MEMBERS + 1)]
    for paper in range(PAPERS):
        submit(members, range(paper * PLACES, (paper + 1) * PLACES))
        hold_sitting(clerk)
    for first in PUBLISHED - WRITTEN, PUBLISHED - WRITTEN // 2:
        submit(members, range(first, first + WRITTEN // 2), in_writing=True)
        requests = clerk.call("requests/list")
        in_parallel(lambda request: clerk.call("requests/send", seen=request["entry"]), requests)

    # Each waiting question repeats the text of a published one too.
    submit(members, range(WAITING // 2))
    submit(members, range(PUBLISHED - WAITING // 2, PUBLISHED), in_writing=True)

# A start builds the indexes afresh, as it does for an earlier release's data.
with running_server():
    clerk, member = Client("clerk@example.com"), Client("member1@example.com")
    others = PUBLISHED + WAITING - 1
    check([it["also_asked"] for it in timed(clerk, "pool/list")], WAITING, others)
    check([it["also_asked"] for it in timed(clerk, "requests/list")], WAITING // 2, others)
    check(timed(clerk, "proposals/show", id=set_up(clerk, 60))["also_asked"], 60, others)
    own = WAITING // MEMBERS
    desk = timed(member, "questions/desk")
    check([it["also_asked"] for it in desk["waiting"]], own, PUBLISHED + own - 1)
