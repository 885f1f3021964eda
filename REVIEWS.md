# Reviews

## 2027-01-09, at b9aad26
Two small bugs, both in "Also asked". I found no lost data, leak, unfair paper or crash.

### What I tried
- Five random runs of 2,400 actions on the built server, half of them from six callers at once, with
  kills, restarts and changes of day. The marks agreed with a model of my own, for the clerk and for
  each member. No call got a 500, and no published entry changed.
- 400 papers of 60, 5,000 answered written questions and nearly 9,000 waiting, in English, in Greek
  and in four-byte characters. Publishing, the archive, the turns, search and the four screens with
  marks each replied within 1.4 s. That's the server's time, and not the browser's.
- A visitor and a member asking for the clerk's lists, extreme numbers and dates, odd text, 1,200
  people, and a start with a member's address as ADMIN_EMAIL.
- On the page: lost replies, reloads, dialogs left open while the question moved on, a screen left
  open overnight, searches with symbols, and pictures at desktop and phone widths.
- I didn't try an earlier release's data.

### Bugs
1. **An invisible character hides a copy of a held question.**
   - Input: Ann submits "Doctor", with the text "Is Dr Lee qualified?", and the clerk holds it. She
     submits both again to the same office, with a zero-width space (U+200B) at the end of each. A
     soft hyphen (U+00AD) inside a word of each does the same. Either can come with pasted text.
   - Right answer: the copy is marked, with "Doctor" as held. A waiting copy of a held question is
     always marked for the clerk, and extra spaces are ignored. The two read exactly alike, and the
     app itself takes U+200B for a space when it refuses a subject as blank.
   - What it did: the pool has the copy as "Waiting", and neither question has a mark.
2. **A request on a reopened paper loses its mark under My questions.**
   - Input: Ann's "BEDS" is sent as W1. Her "Beds" isn't reached on paper 1, which is closed, and she
     asks for it in writing. The clerk reopens paper 1.
   - Right answer: it's still marked for her. NOTES.md says that a waiting question is marked on the
     four screens, and "So is a request that's waiting for a reopened paper to close".
   - What it did: her mark goes when the paper is reopened, though the clerk's requests still show
     it. If only the requests were meant, it's NOTES.md that needs mending.

### For the owner to decide
I saw each of these. They may be deliberate, but each could hurt someone.
1. **A member can bring back a held question, word for word, with no trace of the hold.** This is
   NOTES.md's open question, and it's wider than it says there. Ann changes only the minister of her
   held "Doctor", withdraws it, and submits the same subject and text to the first minister. It's
   proposed as number 1 with no mark, and the held one is no longer in the pool. Should a hold
   remember the words and the office that it was made for?
2. **A space before the question mark, or a curly apostrophe for a straight one, makes a text
   different.** So "Staff", with the text "Is Dr Lee qualified ?", isn't marked as a copy of the held
   "Doctor". Should punctuation, and the spaces around it, be ignored?
3. **A match is called "Waiting" even when it can't be asked.** Ann's "Beds" isn't reached, and she
   leaves. Ben's "Beds" is marked with hers as "Waiting", for him and for the clerk. He may withdraw
   his, and then nobody asks it. NOTES.md has him told the same if hers is held, for privacy, but her
   leaving is public. Should the mark say that she has left?
4. **An answer in the chamber can be credited to the wrong person, for good.** A paper for 5 March is
   published on 1 March, and Hope then replaces Hal. The answer that's recorded on 5 March shows as
   "Hal answered". Should it name whoever holds the office when it's recorded, as a written one does?
5. **Withdraw promises that it "costs you no turn", and it can.** Ann withdraws on the sitting's day,
   and the clerk then records an answer, as NOTES.md allows. She has 1 turn, and the paper no longer
   says that she withdrew. Should the dialog warn her, and should the paper keep the mark?

## 2027-01-09, at e4981f9
Two small bugs, both in what's said to have happened. I found no leak, unfair paper or crash. The code
is the same as at the review above, so I looked where that didn't.

### What I tried
- Upgrades: 15 random runs that began on one of four earlier releases, and went straight to this one
  or through each in turn, some after a kill. No paper, answer, mark, hold, rank or turn changed, and
  the pool's counts of matches agreed with my own.
- Chromium, with 400 papers of 20, 5,000 written questions, 600 waiting and 12 members. The four
  screens with marks, the archive, search, the turns and the written questions each opened in 1.2 s or less.
- A real mouse and keyboard: ranking, typing in a table's dialog, saving the same words, closing with
  answers half typed, half a date, filters on offices with punctuation, links to an entry, and printing.
- Accounts: repeated invitations, a handover with restarts, a demotion and a leaving under an open
  screen, Back after signing out, and mail that's down. A visitor's and a member's reply headers didn't
  change with another's questions.
- The data file cut short, damaged or missing, two servers on one folder, and a misspelled TZ.
- I didn't try a backup or the Dockerfile, since this machine lacks the tool that `stet deploy` needs.

### Bugs
1. **Reopening a paper lets a later withdrawal erase "Not reached".**
   - Input: Ann's "Beds" isn't reached on paper 1, for 1 March, which is closed that day. On 8 March
     the clerk reopens it, as to record another answer that was missed. Ann withdraws "Beds", and the
     clerk closes it again.
   - Right answer: "Not reached" and "Withdrawn later", as it is if she withdraws just after that
     second closing. README.md says that an entry with no answer is "Not reached" if "it was still on
     the paper when the sitting ended", and this one was, for a week more.
   - What it did: the entry went from "Not reached" to "Withdrawn", struck through, and her "Not
     reached" under Turns is 0. No turn changes. `brief.stood_to_the_end` allows this, so if it's
     meant, it's README.md that needs mending.
2. **A member who's made a clerk is said to have left.**
   - Input: Ann submits "Beds" for a written answer, and the clerk makes her a clerk.
   - Right answer: the reason given is that she's a clerk. NOTES.md has Send say why it's refused, and
     tells that apart from leaving. The cure differs too: "Make a member", and not "Reinstate".
   - What it did: the pool says "Member has left" and the request says "Its member has left.", while
     People shows her as a clerk who hasn't left.

### For the owner to decide
I saw each of these.
1. **One press of Reopen can turn a called-off sitting into one that was held.** Paper 1, for 5 March,
   is called off on 2 March. On 8 March the clerk presses Reopen, which asks nothing, and can then only
   choose "Close the sitting". The paper and the archive stop saying that it was called off, for good.
   Should the clerk be able to say that a sitting didn't happen, on its day or later?
2. **A member's address can't be changed, and a new one starts their turns again.** Ann has 1 turn and
   loses her mailbox, so the clerk marks her as having left and invites her new address. She has 0
   turns, Turns lists her twice, and her waiting questions are stranded. Should the clerk be able to
   move an account to a new address?
3. **A table that's pasted into an answer loses its columns.** Under the headings Year, Beds and
   Waiting, a row of 2025, an empty cell and 12 is shown as "2025 12", which reads as 12 beds. The tabs
   are saved, but aren't shown. Should they be?
4. **A name under Turns links to a search for its letters, and not to that member's questions.** "Ann"
   finds Ben's "Planning". Once "Ben" is changed to "Ben Isbister", his link finds none of his earlier
   questions. Should it go by the member?
5. **Inviting an address that's already invited replaces that person, with no warning.** The clerk
   invites Cy as a member and then Di as a clerk, both at office@example.com. Cy is gone from People,
   and the first link stops working. Should a different name or role be refused?
6. **My questions draws every earlier question at once.** With 1,100 of a member's own it opens in
   about 1 s, or 2.6 s with the processor slowed four times, as for a phone. If all 5,000 written
   questions are one member's, that's 4.5 s and 16 s. Should "Earlier" have pages?
7. **A data file that's cut short is only refused if the server had stopped cleanly.** After a kill I cut
   it in half, as a bad copy might. The server started with both published papers gone, even with
   DATA_THERE=1, and said so only by one line in its log about incomplete bytes. That's Stet's store, and
   README.md warns against cp. Should it also say to check the latest paper and W number after a move?
