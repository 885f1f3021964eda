# The Members' Question Paper

A small legislature's question list. Members submit questions to ministers and rank their own. The clerk sets up each sitting, publishes the list that the app proposes, and records the answers. Unreached questions return to the pool at no cost, and anyone can read and search the published papers. A member can ask for a written answer instead: the clerk sends the question from the pool's list of requests, it gets a W number and is due in 14 days, and anyone can see which offices are late. NOTES.md has the rules, and any question that's open.

The clerk can hold a question back, and it stays held even if it's reworded. A waiting question that has the same office as another, and the same subject or text, is marked "Also asked" for the clerk. Its member sees that too, if the other is their own or has been published. That's only advice, so a copy of a held question is marked but isn't held, and **one that's put in other words isn't marked at all.** The clerk still has to read each list before publishing it.

An answer is credited to whoever holds the office when it's recorded, and not on the day of the sitting. So **record a sitting's answers before entering a later change of holder.**

## Starting it

    ADMIN_EMAIL=clerk@example.com ADMIN_PASSWORD=a-long-password stet run --watch

Open http://127.0.0.1:8081, sign in as that clerk, add the ministers and invite the members. Invitations go by mail, which `stet run` prints. Set up a sitting for today to try a paper from start to finish. With no settings the server starts too, but nobody can sign in. `stet run --watch` and the tests need Node 22.15 or later.

    stet prove --thorough
    stet test --thorough --scripts    # The scripts need Chromium and Python 3.
    slow/repeats.sh                   # the largest test of matches, which takes about four minutes
    stet accept                       # after a change to the saved types

## What's proved
A rule about what's saved holds for every action, even one that's added later, unless it names one, such as Publish. Most of them are in `State.rules` in src/state.stet, and those are also checked as each change is saved. src/brief.stet says exactly what words such as "waiting" and "fair" mean.

The proofs share these gaps:
- **They cover the server, and not the page.** That the page shows what it's sent, and that a button sends back what was on the screen, are only tested.
- They take Stet's store and sign-in on trust. That the list of people follows their accounts, and so who counts as a serving member, is only tested.
- They say nothing of a call that panics or runs out of memory.
- They mostly say what can't happen. That a valid action goes through is proved of submitting, releasing and sending a question, and is only tested of the rest.
- Some need the saved data to be in order already. That's proved of a new server and kept by every change. Of an earlier release's data, a start checks only that the earlier papers are closed. The rules about withdrawn marks, W numbers and true matches take the rest on trust.

**Every paper that's published is fair.** A question is *eligible* if it's waiting, isn't held or asked for in writing, its minister attends and its member still serves.
- A paper has only eligible questions, each once, and leaves no place empty while one waits. So a question that's answered, withdrawn or sent isn't listed again.
- No member is two places ahead of one who has an eligible question left, so nobody gets a second while another has none.
- Each place goes to the member with fewest places so far, then fewest turns, then the oldest eligible question, then the lowest id. That ids are in the order of invitation is only tested.
- It goes to their highest-ranked eligible question. That moving a question gives the ranks that its member meant is only tested.
- Each entry prints its own question's words, member and minister, and the heading names just the ministers who attend.
- Publish saves just the list that the clerk saw, with that sitting's places and ministers, or nothing.

**A question that wasn't reached costs no turn, and comes back.**
- A turn is an answer in the chamber, and is only charged to the member who asked.
- A question that was withdrawn before its sitting's day costs no turn. That a withdrawal is dated rightly is only tested. One that's withdrawn on the day or later can still be recorded as answered, and then costs a turn.
- Closing a sitting changes nobody's turns and no question. It puts every question that isn't answered, withdrawn or sent back in the pool.

**A question belongs to its member.**
- Only they can submit, reword, rank or withdraw it, ask for it in writing or take that back. Nobody can delete it.
- Its wait never moves, and its rank only changes while it's in the pool.
- It can't be reworded once it has been published or sent, withdrawn while it has an answer, or revived once it's withdrawn.
- A published question is recorded as withdrawn on its last paper just when its member withdraws it, and for good. The page doesn't show that if the question was answered anyway.
- A member can't go past their limit of unpublished questions, and isn't refused for want of room below it. A withdrawn one counts until it's a year old. That the limit is 300 is only tested.
- It's put to a minister who's on the list, and no minister is ever removed. That its member is never removed isn't proved, but is checked on every change.

**Only a clerk ends a hold.**
- Only a clerk holds a question, changes the reason or ends the hold. If its member rewords it, it stays held, and is marked as reworded until a clerk rules again.
- Release ends a hold just if the wording and the reason are those that the clerk saw. It's the only action that ends one today, and this wouldn't cover a new one.
- Hold is refused if the question's hold has changed since the clerk looked. That it's also refused if the wording has changed is only tested.
- The reworded questions that are found for a proposal are just those that would be eligible if released.

**A published paper never changes, and nor does an answer on the record without a mark.**
- Only a clerk changes the ministers or the sittings, publishes or closes a paper, or records an answer.
- A paper's list, numbers, wording and names never change. When a paper is read, each entry has its own answer and marks.
- An entry is "Not reached" just if it has no answer, and either it was still on the paper when the sitting ended or it has been sent for a written answer. So on a closed paper, one that was withdrawn after the sitting's day is never "Withdrawn".
- Once a closed paper's day has passed, Reopen and then Close leave its answers, their names and marks, which entries are "Not reached" and whether it was called off just as they were (src/reopening_proofs.stet). That assumes that a called-off paper has no answer, and that Close has cleared any call-off that an earlier Reopen set aside. That a visitor is then sent the very same replies, and what happens if something is done in between, are only tested.
- If Close is told what its button said, it calls a sitting off just if the button said so.
- A paper is closed before the next is published. Answers are only added or removed while their paper is open.
- An answer names whoever held the office when it was recorded, and keeps that name until it's removed. One that an earlier release saved with no name is read with the name that its paper printed.
- An answer goes on the record when its paper is closed with it. From then on, changing or removing it leaves a mark, for good. An answer that isn't on the record gets no mark.
- Recording, correcting and removing an answer give any mark that day's date. For any new action the date isn't proved, but is checked on every change, to within a day or so. The same goes for written answers.

**Written questions keep their numbers, and cost no turn.**
- A request is only made with a new question or in the pool, and can't be taken back once it's sent.
- Only a clerk sends a question, and only a request that's in the pool, isn't held, and whose member serves and office isn't retired. Send takes any such request that's still as the clerk saw it, and dates it today.
- W numbers run from 1 with no gaps, and no question has two.
- A sent question has its own words, member and minister, and is due 14 days after the day it's sent. None of that ever changes.
- It's never put on another paper or answered in the chamber. Sending it and answering it change nobody's turns.
- Only a clerk records, corrects or removes its answer. Recording saves what they gave, and removing removes only what they saw.
- The answer names whoever held the office when it was recorded. It's never dated before the question was sent, and can't be recorded or corrected with a day after today.
- Changing the answer's words or its day, or removing it, leaves a mark, for good. A first answer has none.
- A sent question is marked as withdrawn just when its member withdraws it, and for good. It's never both withdrawn and answered.
- It's shown with its own words, dates, answer and marks, and is overdue just if its due date has passed and it's neither answered nor withdrawn.

The days late, the day of a withdrawal, the links to and from a paper, the list of requests, the list of written questions with its filters and counts, and a member's view of their own are only tested.

**What's shown as "Also asked" is a match.**
- Each match is another question to the same office, with the same subject or text, and isn't withdrawn unless it was answered or is held. It has its own subject, member and link. A mark lists from one to three.
- A waiting question that matches a held one is always in the clerk's pool, and is marked wherever it's listed for them. That the mark lists the held one, and calls it held, is only tested.
- **That compares only the held question's present words and office.** If its member changes those and submits the first ones afresh, there's no mark. Nor is there if the subject and the text each differ by any punctuation, or by a control or blank character that Unicode doesn't call default-ignorable (NOTES.md).
- The compiler checks that only the pool, a proposal, the requests and My questions use the code that finds matches, and reading those changes nothing.

That "the same" ignores just capitals, extra spaces and Unicode's default-ignorable characters is only tested. So are that every other match is found, where each stands, their order and the count of the rest. That the papers' index gives only what's in it is checked on every call.

**Members and visitors can't see anyone else's unpublished questions** (src/privacy.stet).
- What they get from the papers, the written questions, the archive, the turns, the sittings and My questions, with its matches, doesn't depend on anyone else's questions, requests or holds, apart from what has been published. That includes refusals.
- Nor does the reply to submitting, rewording, ranking or withdrawing a question, or to asking in writing or taking that back.
- Doing any of those to an unpublished question changes nothing that another member or a visitor can read. Nor does asking in writing for a carried question, or holding or releasing one.
- The compiler checks that a call can only look inside a question through one function, which lets in just its member and a clerk.

Apart from that last check, the privacy proofs cover only the calls that src/privacy.stet lists. The rest, which are for accounts or for the clerk, and any that's added later, are left to src/access.tests. That an open page is sent nothing when someone else's question changes is only tested. How long a reply takes isn't covered, and nor is what a paper's order implies (NOTES.md, under Privacy).

## What's only tested
Everything else, including dates, the figures on the page of turns and the clerk's reasons, stale screens, lost replies, crashes, search and all of the page.
- src/rules.tests breaks each rule on purpose, and tries every short list on a few small pools, to see that only the fair one is taken.
- src/session.tests compares runs of ten sittings, with and without written questions, with a clerk's working by hand.
- src/corrections.tests does the same for the marks, over drawn runs of answers, closings and reopenings.
- src/reopening.tests does the same for whether a sitting was held, and checks that a visitor's replies don't change when it's reopened and closed.
- src/repeats_by_hand.tests does the same for "Also asked" and the order of its matches, as the clerk and each member see it.
- src/topics.tests tries every character there is, to see that matching ignores just the default-ignorable ones.
- src/tables.tests measures tables of up to 30 columns in an answer, in Chromium, at a desk's and a phone's width and with the print styles. A paper of 60 answers, each a table of 800 figures, opens in about 2.5 s. If each is 5,000 tabs and line breaks, that's 15 s.
- src/races.tests plays each race with its calls arriving in every order. It also simulates them arriving at once, which tries only a sample of the server's task orders.
- src/access.tests plays scenes with and without a secret question, ranking, rewording, request, withdrawal or hold, and compares what every route sends an outsider.
- test/old_data.py starts the built server on a small data folder that an earlier release wrote.
- test/years.py puts 100 papers through the built server, and then has ten members submit all that it will take, and reword it all once it's held.
- test/written.py sends 5,000 of the longest written questions through it, several at a time, and gives each the longest answer. The page of them then takes under 10 ms, and a search, which reads every word, about 0.6 s.
- test/repeats.py gives it 400 papers, 5,000 written questions and 3,000 waiting ones, all of the longest and all matching, and slow/repeats.sh fills all 60 places on each paper too. The pool then takes about 1.2 s, a proposal or the requests 0.7 s, and a member's questions 0.2 s. With as many published, but 300 waiting and a match or so for each, none takes much over 0.1 s.

## Finding your way
- src/ is the server. Start with model.stet and state.stet. record.stet works out turns and where a question stands, allowance.stet limits a member's questions, and access.stet says who may see what. Written questions are sent in requests.stet, answered in written_answers.stet and read in written.stet. repeats.stet finds matches, by the topics of topics.stet. brief.stet, privacy.stet, reopening_proofs.stet, proposal_proofs.stet and repeat_proofs.stet are only for proofs.
- site/src/ is the page, with a file for each screen. It uses Stet's look, data tables, sortable list, dialogs, menus and toasts. Ministers are chosen with a plain select and checkboxes, and not the combobox, since there are only a few. A table in an answer is a plain one, and not a data table, since its rows have no fixed fields or headings, and a data table that's too wide loses columns in print.
- A clerk can make another clerk, as for a handover. Each sees every question, and can demote or remove the other.

## Putting it online
Stet's pages are experimental.

For a hosting service, run `stet release --verify --target x86_64-linux-gnu` and then `stet deploy docker`, which adds a Dockerfile and out/backup. Ship everything in out/, and give it these settings. `stet doc DEPLOY BACKUPS` has the rest.
- HOST=0.0.0.0 serves other machines, and PORT is 8080 by default. HOSTS lists the names that people call it by, separated by commas, such as notes.example.com or a router's nas.lan or nas.fritz.box. The server refuses any other, apart from an address or a local name such as localhost.
- STET_BEHIND_PROXY=https says that a proxy in front of it handles TLS. With no proxy, as on a local network, set it to `none`. Passwords and cookies then travel unencrypted.
- DATA is the folder that it saves in, which has to be on a disk that lasts. After the first start, set DATA_THERE=1, so that it won't start empty if that disk is missing. Back it up with `out/backup --from FOLDER --to NEW_FOLDER`, and never with cp. Do that before an upgrade too, since an earlier release may refuse what a later one has saved.
- ADMIN_EMAIL and ADMIN_PASSWORD add the clerk. Use an address that's yours, since its mail can reset the password. A start with a new address adds another clerk, as is needed if none can sign in.
- TZ is the island's time zone, such as Atlantic/Faroe, which decides when a sitting's day begins and ends. The machine needs that zone's file.
- SMTP is the mail relay's HOST:PORT, or `log` to print the mail, and SMTP_LOGIN is user:password@HOST if it needs a login. MAIL_FROM is the sender's address, and SITE_URL is where a mail's links lead.
