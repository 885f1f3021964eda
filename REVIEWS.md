# Reviews

## 2027-01-09, at b9aad26
Two small bugs, both in "Also asked". I found no lost data, leak, unfair paper or crash.

### What I tried
- Five random runs of 2,400 actions on the built server, half of them from six callers at once, with
  kills, restarts and changes of day. The marks agreed with a model of my own, for the clerk and for
  each member. No call got a 500, and no published entry changed.
- 400 papers of 60, 5,000 answered written questions and nearly 9,000 waiting, in English, in Greek
  and in four-byte characters. Publishing, the archive, the turns, search and the four screens with
  marks each replied within 1.4 s. That's the server's time, and not the browser's.
- A visitor and a member asking for the clerk's lists, extreme numbers and dates, odd text, 1,200
  people, and a start with a member's address as ADMIN_EMAIL.
- On the page: lost replies, reloads, dialogs left open while the question moved on, a screen left
  open overnight, searches with symbols, and pictures at desktop and phone widths.
- I didn't try an earlier release's data.

### Bugs
1. **An invisible character hides a copy of a held question.**
   - Input: Ann submits "Doctor", with the text "Is Dr Lee qualified?", and the clerk holds it. She
     submits both again to the same office, with a zero-width space (U+200B) at the end of each. A
     soft hyphen (U+00AD) inside a word of each does the same. Either can come with pasted text.
   - Right answer: the copy is marked, with "Doctor" as held. A waiting copy of a held question is
     always marked for the clerk, and extra spaces are ignored. The two read exactly alike, and the
     app itself takes U+200B for a space when it refuses a subject as blank.
   - What it did: the pool has the copy as "Waiting", and neither question has a mark.
2. **A request on a reopened paper loses its mark under My questions.**
   - Input: Ann's "BEDS" is sent as W1. Her "Beds" isn't reached on paper 1, which is closed, and she
     asks for it in writing. The clerk reopens paper 1.
   - Right answer: it's still marked for her. NOTES.md says that a waiting question is marked on the
     four screens, and "So is a request that's waiting for a reopened paper to close".
   - What it did: her mark goes when the paper is reopened, though the clerk's requests still show
     it. If only the requests were meant, it's NOTES.md that needs mending.

### For the owner to decide
I saw each of these. They may be deliberate, but each could hurt someone.
1. **A member can bring back a held question, word for word, with no trace of the hold.** This is
   NOTES.md's open question, and it's wider than it says there. Ann changes only the minister of her
   held "Doctor", withdraws it, and submits the same subject and text to the first minister. It's
   proposed as number 1 with no mark, and the held one is no longer in the pool. Should a hold
   remember the words and the office that it was made for?
2. **A space before the question mark, or a curly apostrophe for a straight one, makes a text
   different.** So "Staff", with the text "Is Dr Lee qualified ?", isn't marked as a copy of the held
   "Doctor". Should punctuation, and the spaces around it, be ignored?
3. **A match is called "Waiting" even when it can't be asked.** Ann's "Beds" isn't reached, and she
   leaves. Ben's "Beds" is marked with hers as "Waiting", for him and for the clerk. He may withdraw
   his, and then nobody asks it. NOTES.md has him told the same if hers is held, for privacy, but her
   leaving is public. Should the mark say that she has left?
4. **An answer in the chamber can be credited to the wrong person, for good.** A paper for 5 March is
   published on 1 March, and Hope then replaces Hal. The answer that's recorded on 5 March shows as
   "Hal answered". Should it name whoever holds the office when it's recorded, as a written one does?
5. **Withdraw promises that it "costs you no turn", and it can.** Ann withdraws on the sitting's day,
   and the clerk then records an answer, as NOTES.md allows. She has 1 turn, and the paper no longer
   says that she withdrew. Should the dialog warn her, and should the paper keep the mark?
