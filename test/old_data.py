#!/usr/bin/env python3
"""Starts the built server on a data folder that the release with saved/0004 wrote.

In it, Hope replaced Hal after paper 1 was published for 8 January 2027. Its "Beds" and "Ferries",
which has a soft hyphen, were answered, and "Nurses" wasn't reached. The next day the paper was
reopened, "Nurses" was withdrawn, and it was closed again. The pool has a held "Doctor", a copy of
that with zero-width spaces, and a plain "Ferries"."""
import os, subprocess
from served import Client, running_server

subprocess.run(["tar", "-xzf", os.path.join(os.path.dirname(__file__), "old_data.tar.gz")], check=True)


def entry(number):
    return Client().call("papers/one", number=1)["entries"][number - 1]


with running_server():
    clerk = Client("clerk@example.com")

    # An old answer keeps the name that it showed, even when its words are corrected.
    assert entry(1)["answer"]["holder"] == "Hal"
    change = {"was": "Yes.", "now": "No."}
    clerk.call("proceedings/correct_answer", place={"paper": 1, "number": 1}, change=change)
    assert (entry(1)["answer"]["holder"], entry(1)["answer"]["text"]) == ("Hal", "No.")

    # That release showed this as withdrawn from the sitting.
    assert (entry(3)["outcome"], entry(3)["withdrawn_on"]) == ("not_reached", "2027-01-09")

    # Invisible characters hide no match, whether it's waiting, held or on a paper.
    marks = [it["also_asked"]["matches"] for it in clerk.call("pool/list")]
    assert [[(it["subject"], it["is_held"]) for it in mark] for mark in marks] == [
        [("Doctor\u200b", False)],
        [("Doctor", True)],
        [("Fer\u00adries", False)],
    ]
