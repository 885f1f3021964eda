# The Members' Question Paper

A small legislature's question list. Members submit questions to ministers and rank their own. The clerk sets up each sitting, publishes the list that the app proposes, and records the answers. Unreached questions return to the pool at no cost, and anyone can read and search the published papers. A member can ask for a written answer instead: the clerk sends the question from the pool's list of requests, it gets a W number and is due in 14 days, and anyone can see which offices are late. NOTES.md has the rules, and any question that's open.

The clerk can hold a question back, and it stays held even if it's reworded. A waiting question that has the same office as another, and the same subject or text, is marked "Also asked" for the clerk. Its member sees that too, if the other is their own or has been published. That's only advice, so a copy of a held question is marked but isn't held, and **one that's put in other words isn't marked at all.** The clerk still has to read each list before publishing it.

## Starting it

    ADMIN_EMAIL=clerk@example.com ADMIN_PASSWORD=a-long-password stet run --watch

Open http://127.0.0.1:8081, sign in as that clerk, add the ministers and invite the members. Invitations go by mail, which `stet run` prints. Set up a sitting for today to try a paper from start to finish. With no settings the server starts too, but nobody can sign in. `stet run --watch` and the tests need Node 22.15 or later.

    stet prove --thorough
    stet test --thorough --scripts    # The scripts need Chromium and Python 3.
    slow/repeats.sh                   # the largest test of matches, which takes about four minutes
    stet accept                       # after a change to the saved types

## What's proved
src/brief.stet says what "waiting", "turn", "eligible", "sent", "match" and "fair" mean, from the saved rows alone. The proofs take Stet's store and sign-in on trust, and say nothing of a call that panics.

**Every paper that's saved is fair,** whichever mutation saves it:
- It has only eligible questions, each once, and leaves no place empty while one waits. So a question that was answered, withdrawn or sent is never listed again, and one that's asked for in writing isn't listed and sets no wait.
- No member is two places ahead of one who has an eligible question left, so nobody gets a second while another has none.
- Each place goes to the member with fewest places so far, then fewest turns, then the longest wait, then the lowest id, and to their highest-ranked eligible question.
- Each entry prints its own question's words, member and minister, and the heading names just the ministers who attend.

`publish` saves just the list that the clerk saw, with that sitting's places and ministers, or nothing. That a sitting can be published when it should be, that ids are in the order of invitation, and that the list of people follows their accounts, are only tested.

**A question that wasn't reached costs no turn, and comes back.** A member's turns are the number of answers in the chamber that are charged to them, and an answer is only charged to the member who asked, and never for a question that was withdrawn before its sitting's day. Closing a sitting changes nobody's turns and no question, and puts every question that isn't answered, withdrawn or sent back in the pool.

**For every mutation** (`State.rules` in src/state.stet, which are also checked as each change is saved):
- A published paper's list, wording and names never change. The server sends each entry under its published number, with its own answer, withdrawal, and mark of a correction or a removal. It calls one not reached just if it has no answer, and either it has been sent, or its paper is closed and any withdrawal is recorded as coming after the sitting ended. That a withdrawal's time is recorded rightly, and that the page shows all this, are only tested.
- Only its member can submit, reword, rank or withdraw a question, ask for it in writing or take that back, and nobody can delete one.
- No question is added that takes its member past 300 that have been neither on a paper nor sent, and `submit` refuses none below that for want of room. The claims share that number with the code, so that it's 300 is only tested.
- A question is put to a minister who's on the list, and no minister is ever removed. That nobody who has asked a question is removed isn't proved, but is checked on every change.
- A question's wait never moves, and its rank only changes while it's in the pool. It's never reworded once it has been published or sent, withdrawn once it's answered, or revived once it's withdrawn.
- A published question is marked as withdrawn on its last paper just if it is. Only its member makes that mark, and nobody removes it. A withdrawal that's accepted has withdrawn the question.
- Only a clerk changes the ministers or the sittings, publishes or closes a paper, or records an answer.
- Only a clerk holds a question, changes the reason or ends the hold. A hold is saved as reworded just when its question is, and stays so until a clerk rules again.
- A paper is closed before the next is published, and answers are only added or removed while their paper is open.
- An answer goes on the record when its paper is closed with it, and stays there. From then on its words never change without a mark of a correction, and it's never removed without a note. One or the other is there for good, and an answer that isn't on the record gets neither. That the mark has the day of the change is proved of recording, correcting and removing an answer. For any other mutation it's checked on every change, to within a day or so.

**For written questions,** also for every mutation:
- A request is only made with a new question or in the pool, and is never taken back once it's sent.
- Only a clerk sends a question, and only a request that's in the pool, isn't held, and whose member serves and office isn't retired.
- W numbers run from 1 with no gaps, and no question has two. A sent question has its own words, member and minister, is due 14 days after the day it's sent, and none of that ever changes.
- A sent question is never put on another paper or given an answer in the chamber. No change that sends a question or touches a written answer changes anyone's turns.
- Only a clerk records, corrects or removes a written answer. It's never dated before its question was sent, and it names whoever held the office when it was recorded.
- Its words and its day never change without a mark of a correction, and it's never removed without a note. One or the other is there for good, and a first answer has neither.
- A sent question is marked as withdrawn just when its member withdraws it, and for good. It can't be withdrawn while it has an answer, or answered once it's withdrawn.

`send` succeeds just if the question may be sent and is as the clerk saw it, and dates it today. Recording an answer saves what the clerk gave, and removing one removes only what they saw. Neither recording nor correcting takes a day after today, and all three date any mark today. For any other mutation a mark's day is checked on every change, to within a day or so. The function that shows a written question gives its own words, dates, answer and marks. It calls one overdue just if its due date has passed and it's neither answered nor withdrawn. The days late, the day of a withdrawal, the links to and from a paper, the list of requests, the list of written questions with its filters and counts, and a member's view of their own are only tested.

Three of these proofs rest on the rows being in order to begin with, which is proved of a new server and kept by every mutation. That questions come back needs the earlier papers to be closed, and a start checks that of another release's rows. The proofs about withdrawn marks need the older marks to match their questions, and the one about W numbers needs the older numbers to be in order. A start checks neither.

**A release ends just the hold that the clerk saw.** `release` ends it if the wording and the reason that it's sent still stand. Otherwise it changes nothing, and is refused if the question is held. That the page sends what it showed is only tested, and nothing stops another mutation of the clerk's from ending a hold, though none does. Likewise, `hold` only succeeds if the question's hold, or its having none, is what the clerk saw. The reworded questions that are found for a proposal are just those that would be eligible if released. That the pool, the proposal and a member's desk show them is only tested.

**"Also asked" is true, and is only advice.**
- Each match that the server sends for the pool, a proposal, the requests or a member's waiting questions really is one. It's another question to the same office, with the same subject or text, and isn't withdrawn unless it was answered or is held. It has its own subject, member and link, and is only called held if it is. A mark lists from one to three.
- A waiting copy of a held question is always in the clerk's pool, and is marked there and wherever else it's listed for them.
- Only the queries for those four screens look for matches, and a query can change nothing. The compiler checks that.

The first of those rests on each paper and written question having its question's own words, office and withdrawal, and on no two offices sharing a name. That's proved of a new server and kept by every mutation, but a start doesn't check it of another release's rows. That a walk of the papers' index finds only what's in it is checked on every call. The claims share `topics.plain` with the code, so that it ignores just capitals and extra spaces is only tested. So are that every other match is found, where each stands, their order, the count of the rest and that the page shows them.

**Privacy** (src/privacy.stet). No reply or refusal that a visitor or a member gets from the papers, the written questions, the archive, the turns, the sittings, `account.me` or their own desk and its matches depends on anyone else's questions, requests or holds, apart from what has been published. The same goes for submitting, rewording, ranking, withdrawing, and asking in writing or taking that back. Doing any of those to an unpublished question, asking in writing for a carried one, or holding or releasing one, changes nothing that another member or a visitor can read. The compiler also checks that an export can only look inside a question through `access.open`, which is proved to let in just its member and the clerk.

That proof covers only the exports that the file lists. The others, which are for accounts or for the clerk, and any that's added later, are left to src/access.tests. That an open page is sent nothing when someone else's question changes is only tested. How long a reply takes isn't covered, and nor is what a paper's order implies (NOTES.md, under Privacy).

## What's only tested
Everything else, including dates, the ranks that a move gives, the figures on the page of turns and the clerk's reasons, stale screens, lost replies, crashes, search and all of the page. Apart from submitting, releasing or sending a question, that a valid change is accepted is only tested too.
- src/rules.tests breaks each rule on purpose, and tries every short list on a few small pools, to see that only the fair one is taken.
- src/session.tests compares runs of ten sittings, with and without written questions, with a clerk's working by hand.
- src/corrections.tests does the same for the marks, over drawn runs of answers, closings and reopenings.
- src/repeats_by_hand.tests does the same for "Also asked", as the clerk and each member see it.
- src/races.tests plays each race with its calls arriving in every order. It also simulates them arriving at once, which tries only a sample of the server's task orders.
- src/access.tests plays scenes with and without a secret question, ranking, rewording, request, withdrawal or hold, and compares what every route sends an outsider.
- test/years.py puts 100 papers through the built server, and then has ten members submit all that it will take, and reword it all once it's held.
- test/written.py sends 5,000 of the longest written questions through it, several at a time, and gives each the longest answer. The page of them then takes under 10 ms, and a search, which reads every word, about 0.6 s.
- test/repeats.py gives it 400 papers, 5,000 written questions and 3,000 waiting ones, all of the longest and all matching, and slow/repeats.sh fills all 60 places on each paper too. The pool then takes about 1 s, a proposal or the requests 0.6 s, and a member's questions 0.2 s. With as many published, but 300 waiting and a match or so for each, none takes much over 0.1 s.

## Finding your way
- src/ is the server. Start with model.stet and state.stet. record.stet works out turns and where a question stands, allowance.stet limits a member's questions, and access.stet says who may see what. Written questions are sent in requests.stet, answered in written_answers.stet and read in written.stet. repeats.stet finds matches, by the topics of topics.stet. brief.stet, privacy.stet, proposal_proofs.stet and repeat_proofs.stet are only for proofs.
- site/src/ is the page, with a file for each screen. It uses Stet's look, data tables, sortable list, dialogs, menus and toasts. Ministers are chosen with a plain select and checkboxes, and not the combobox, since there are only a few.
- A clerk can make another clerk, as for a handover. Each sees every question, and can demote or remove the other.

## Putting it online
Stet's pages are experimental.

For a hosting service, run `stet release --verify --target x86_64-linux-gnu` and then `stet deploy docker`, which adds a Dockerfile and out/backup. Ship everything in out/, and give it these settings. `stet doc DEPLOY BACKUPS` has the rest.
- HOST=0.0.0.0 serves other machines, and PORT is 8080 by default. HOSTS lists the names that people call it by, separated by commas, such as notes.example.com or a router's nas.lan or nas.fritz.box. The server refuses any other, apart from an address or a local name such as localhost.
- STET_BEHIND_PROXY=https says that a proxy in front of it handles TLS. With no proxy, as on a local network, set it to `none`. Passwords and cookies then travel unencrypted.
- DATA is the folder that it saves in, which has to be on a disk that lasts. After the first start, set DATA_THERE=1, so that it won't start empty if that disk is missing. Back it up with `out/backup --from FOLDER --to NEW_FOLDER`, and never with cp. Do that before an upgrade too, since an earlier release may refuse what a later one has saved.
- ADMIN_EMAIL and ADMIN_PASSWORD add the clerk. Use an address that's yours, since its mail can reset the password. A start with a new address adds another clerk, as is needed if none can sign in.
- TZ is the island's time zone, such as Atlantic/Faroe, which decides when a sitting's day begins and ends. The machine needs that zone's file.
- SMTP is the mail relay's HOST:PORT, or `log` to print the mail, and SMTP_LOGIN is user:password@HOST if it needs a login. MAIL_FROM is the sender's address, and SITE_URL is where a mail's links lead.
