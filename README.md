# The Members' Question Paper

A small legislature's question list. Members submit questions to ministers and rank their own. The clerk sets up each sitting, publishes the list that the app proposes, and records the answers. Unreached questions return to the pool at no cost, and anyone can read and search the published papers. NOTES.md has the rules, and the questions that are open.

## Starting it

    ADMIN_EMAIL=clerk@example.com ADMIN_PASSWORD=a-long-password stet run --watch

Open http://127.0.0.1:8081, sign in as that clerk, add the ministers and invite the members. Invitations go by mail, which `stet run` prints. Set up a sitting for today to try a paper from start to finish. With no settings the server starts too, but nobody can sign in. `stet run --watch` and the tests need Node 22.15 or later.

    stet prove --thorough
    stet test --thorough --scripts    # The scripts need Chromium and Python 3.
    stet accept                       # after a change to the saved types

## What's proved
**The sharing of places** (src/allocation.stet), for any eligible questions, turns and waits that it's given:
- No member is two places ahead of one who has a question left, so nobody gets a second while another has none.
- Each place goes to the member with fewest places so far, then fewest turns, then the longest wait, and to their highest-ranked question.
- Every place that can be filled is, and no question is lost or listed twice.

Finding the eligible questions, counting turns and working out waits are only tested. So each new paper is also checked as it's saved (src/fairness.stet), and refused unless it's full, even between members, and drawn from the eligible questions.

**For every mutation** (`State.rules` in src/state.stet):
- A published paper's list, wording and names never change. A question's number is its position in that list, and that the page shows it so is only tested.
- Only its member can submit, reword, rank or withdraw a question, and nobody can delete one. That the "withdrawn" mark on a paper is theirs too is checked on every change.
- Only a clerk changes the ministers or the sittings, holds a question, publishes or closes a paper, or records an answer.
- A paper is closed before the next is published. Answers are only added or removed while their paper is open, and each is charged to the member who asked.

Closing a sitting is proved to change no question and no answer. That a turn is then counted just for each answer, and that unreached questions come back, is tested.

**Privacy.** The compiler checks that a query or a mutation can only read an unpublished question through `access.open`, which is proved to let in just its member and the clerk. That counts, ids and refusals give nothing away is only tested, by playing scenes with and without a secret. Timing isn't covered: an open page is told when anything has changed.

## What's only tested
Everything else, including dates, stale screens, lost replies, races, crashes, search and all of the page. src/session.tests compares runs of ten sittings with a clerk's working by hand, and test/years.py puts 100 papers through the built server.

## Finding your way
- src/ is the server. Start with model.stet and state.stet. record.stet works out turns and where a question stands, and access.stet says who may see what.
- site/src/ is the page, with a file for each screen. It uses Stet's look, data tables, sortable list, dialogs, menus and toasts. Ministers are chosen with a plain select and checkboxes, and not the combobox, since there are only a few.
- A clerk can make another clerk, as for a handover. Each sees every question, and can demote or remove the other.

## Putting it online
Stet's pages are experimental.

For a hosting service, run `stet release --verify --target x86_64-linux-gnu` and then `stet deploy docker`, which adds a Dockerfile and out/backup. Ship everything in out/, and give it these settings. `stet doc DEPLOY BACKUPS` has the rest.
- HOST=0.0.0.0 serves other machines, and PORT is 8080 by default. HOSTS lists the names that people call it by, separated by commas, such as notes.example.com or a router's nas.lan or nas.fritz.box. The server refuses any other, apart from an address or a local name such as localhost.
- STET_BEHIND_PROXY=https says that a proxy in front of it handles TLS. With no proxy, as on a local network, set it to `none`. Passwords and cookies then travel unencrypted.
- DATA is the folder that it saves in, which has to be on a disk that lasts. After the first start, set DATA_THERE=1, so that it won't start empty if that disk is missing. Back it up with `out/backup --from FOLDER --to NEW_FOLDER`, and never with cp.
- ADMIN_EMAIL and ADMIN_PASSWORD add the clerk. Use an address that's yours, since its mail can reset the password. If no clerk can sign in, a new address adds another.
- TZ is the island's time zone, such as Atlantic/Faroe, which decides when a sitting's day begins and ends. The machine needs that zone's file.
- SMTP is the mail relay's HOST:PORT, or `log` to print the mail, and SMTP_LOGIN is user:password@HOST if it needs a login. MAIL_FROM is the sender's address, and SITE_URL is where a mail's links lead.
