# The Members' Question Paper

This web app shares a small legislature's question time fairly. Members submit questions to ministers and rank their own. For each sitting the app proposes a list, which the clerk publishes as a numbered *paper*. The clerk then records the answers. Each answer costs its member a *turn*, and members with fewer turns go first. A question that isn't reached costs nothing, and returns to the *pool* of waiting questions. Anyone can read and search the papers.

A member can ask for a written answer instead. The clerk then sends the question, which gets a W number and is due in 14 days. The clerk can also *hold* a question back, giving a reason, and is warned by "Also asked" when a waiting question repeats another. NOTES.md has the full rules.

## A first sitting
Start an empty server from this folder. It saves in data/, so move that aside first if you have one.

    ADMIN_EMAIL=clerk@example.com ADMIN_PASSWORD=a-long-password stet run

1. Open http://127.0.0.1:8080, press **Member sign-in**, and sign in with that address and password.
2. Press **Add the ministers**. Enter the office "Minister for Health", held by "Hal", and press **Add**.
3. Go to **Sittings** and press **People**. Enter the name "Ann" and the email ann@example.com, and press **Invite**. The server prints her invitation instead of mailing it.
4. Open the printed link in a private window. Enter "another-password", press **Set password** and **Sign in with it**, and sign in as Ann.
5. Press **Ask a question**. Choose the minister, give the subject "Beds" and any question, and press **Submit**. Do the same for "Wards".
6. Back in the clerk's window, go to **Sittings**. Enter today's date and 2 places, tick the minister, and press **Set it up**. The app proposes "Beds" and then "Wards". Press **Publish** and **Publish it**.
7. Press **Record answers**. Type an answer under "Beds", and press **Record**. Then press **Close the sitting** and **Yes, go ahead**.

**Latest** now shows paper 1 with "1 answered · 1 not reached", and **Turns** gives Ann one turn. **Pool** has "Wards" as "Carried forward", ready for the next sitting.

## Limits
- A member can have 300 unpublished questions, and a withdrawn one counts until it's a year old. A sitting can have 60 places. A subject can have 80 characters, a question 1,000, an answer 5,000, a hold's reason 500 and a name 100. A search can have 20 words.
- **"Also asked" is only advice, so read each list before publishing it.** It misses a question that's put in other words. It also misses one whose subject and text both differ from the original's, if only by punctuation, a control character or the blank Braille cell, U+2800. It compares only a held question's present words and office, so its member can change those and submit the first ones again unnoticed.
- An answer is credited to whoever holds the office when it's recorded. So **record a sitting's answers before entering a later change of holder.**
- A question that's withdrawn on its sitting's day, or later, costs a turn if the clerk then records its answer, though the dialog says that it won't. The paper then no longer shows the withdrawal.
- A member who's made a clerk is said to have left, in the pool and among the requests. "Also asked" calls a match "Waiting" though its member has left.
- A name under Turns only searches for its letters, so "Ann" finds "Planning" too.
- Inviting an address that's already invited replaces that person, with no warning, if they haven't accepted yet. An address can't be changed, and a new account has no turns.
- My questions has no pages, so it takes seconds to open for a member who has asked thousands. A paper whose 60 answers are all large tables takes about 2.5 s, or 15 s if they're nothing but tabs and line breaks.
- After the server is killed, a data file that's cut short still starts, without its latest changes. So **check the latest paper and W number after moving the data.**

## What's proved
The prover checks these for every input. A rule about what's saved holds for every action, even one that's added later, unless it names one, such as Publish. src/brief.stet defines words such as "waiting" and "fair".

**Every published paper is fair.** It has only eligible questions, each once, and leaves no place empty while one waits. Nobody gets a second place while another with an eligible question has none. Each place goes to the member with fewest places, then fewest turns, then the longest wait, then the lowest id, and to their highest-ranked eligible question. Publish saves just the list that the clerk saw, or nothing. It's only tested that ids follow the order of invitation, and that moving a question gives the ranks that were meant.

**Only an answer in the chamber costs a turn,** and only to the member who asked. Closing a sitting returns each question that isn't answered, withdrawn or sent to the pool. A question that's withdrawn before its sitting's day costs no turn, but dating the withdrawal is only tested.

**A question belongs to its member.** Nobody else can change it, and nobody can delete it. Its wait never moves, its wording is fixed once it's published, and withdrawing it is final. A member can't pass their limit of unpublished questions, but that it's 300 is only tested. That its member is never removed isn't proved, but is checked on every change.

**Only a clerk makes or ends a hold,** and a rewording leaves it in place. Release ends a hold only if the wording and the reason are those that the clerk saw, but that wouldn't cover a new way to end one. Hold is refused if the hold has changed since they looked. That it's refused if the wording has changed is only tested.

**A published paper's numbers, wording and names never change.** An answer names whoever held the office when it was recorded, unless an earlier release saved it with no name. Once its paper has been closed with it, changing or removing it leaves a mark for good. Today's actions give the mark the right date, for written answers too, but a new action's date would only be checked as it's saved, to within a day or so.

**Reopening a closed paper after its day and closing it again** leaves its answers, its unreached questions and any call-off as they were. That assumes that a called-off paper has no answer, and that no earlier call-off is still set aside. It's only tested that a visitor then gets the very same replies, and what happens if something is done in between.

**Written questions are numbered from W1 with no gaps.** A sent question never changes, is due in 14 days, and is never then listed or answered in the chamber. Changing or removing its answer leaves a mark. It's overdue just if its due date has passed and it's neither answered nor withdrawn. The days late, the day of a withdrawal, the links to and from papers, a member's view of their own, and the lists of requests and written questions, with their filters and counts, are only tested.

**Whatever "Also asked" shows is a match,** and a waiting copy of a held question always has that warning for the clerk. It's only tested that the warning lists the held one and calls it held, that every other match is found, and that their labels, order and count are right. So is which differences in typing are ignored. That the papers' index gives only what's in it is checked on every call.

**Members and visitors can't see anyone else's unpublished questions.** What they read, and the replies to their own actions, don't depend on another member's unpublished questions, requests or holds. That covers the calls that src/privacy.stet lists. The rest, which are for accounts or the clerk, and any that's added later, are only tested, and so is that an open page is sent nothing when another's question changes. Neither covers how long a reply takes, or what a paper's order implies (see Privacy in NOTES.md).

All of the proofs share these gaps:
- They cover the server, and not the page. It's only tested that the page shows what it's sent, and that a button sends back what was on the screen.
- They trust Stet's store and sign-in. That the list of people follows their accounts, and so who counts as a serving member, is only tested.
- They say nothing of a call that panics or runs out of memory.
- They mostly say what can't happen. That a valid action goes through is proved only of submitting, releasing and sending a question.
- Some need the saved data to be in order already. That's proved of a new server, and every change keeps it so. For an earlier release's data, a start checks only that the earlier papers are closed, and the rest is trusted.

## What's only tested
Everything else is only tested, including the whole page, search, dates, the figures under Turns and the reasons for a list's order. Most tests run the real page and server together, some with stale screens, lost replies or crashes. Others break each rule on purpose, or compare random runs with a clerk's working by hand. Races are played with their calls in every order, but only a sample of the server's own task orders is tried.

The scripts in test/ open an earlier release's data, and fill the built server with years of questions. With 400 full papers, 5,000 written questions and 3,000 waiting ones that all match, the pool takes from 0.4 to 1.2 s, depending on the machine.

## Working on it
The tests and `stet run --watch`, which follows your edits at http://127.0.0.1:8081, need Node 22.15 or later. The scripts also need Chromium and Python 3.

    stet prove --thorough
    stet test --thorough --scripts
    slow/repeats.sh    # the largest test, which takes about four minutes
    stet accept        # after a change to the saved types

The server is in src/, where model.stet and state.stet are the place to start. AGENTS.md says where the rest is. The page is in site/src/, with a file for each screen, and uses Stet's own parts with two exceptions. Ministers are too few to need the combobox. A table in an answer isn't a data table, since it has no fixed headings, and a wide one would lose columns in print.

## Putting it online
Stet's pages are experimental.

For a hosting service, run `stet release --verify --target x86_64-linux-gnu` and then `stet deploy docker`, which adds a Dockerfile and out/backup. Ship everything in out/, and give it these settings. `stet doc DEPLOY BACKUPS` has the rest.
- HOST=0.0.0.0 serves other machines, and PORT is 8080 by default. HOSTS lists the names that people call it by, separated by commas, such as notes.example.com or a router's nas.lan or nas.fritz.box. The server refuses any other, apart from an address or a local name such as localhost.
- STET_BEHIND_PROXY=https says that a proxy in front of it handles TLS. With no proxy, as on a local network, set it to `none`. Passwords and cookies then travel unencrypted.
- DATA is the folder that it saves in, which has to be on a disk that lasts. After the first start, set DATA_THERE=1, so that it won't start empty if that disk is missing. Back it up with `out/backup --from FOLDER --to NEW_FOLDER`, and never with cp. Do that before an upgrade too, since an earlier release may refuse what a later one has saved.
- ADMIN_EMAIL and ADMIN_PASSWORD add the clerk. Use an address that's yours, since its mail can reset the password. A start with a new address adds another clerk, as is needed if none can sign in.
- TZ is the island's time zone, such as Atlantic/Faroe, which decides when a sitting's day begins and ends. The machine needs that zone's file.
- SMTP is the mail relay's HOST:PORT, or `log` to print the mail, and SMTP_LOGIN is user:password@HOST if it needs a login. MAIL_FROM is the sender's address, and SITE_URL is where a mail's links lead.
