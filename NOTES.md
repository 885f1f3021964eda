# Notes

No question about the spec is open. README.md has the limits.

## Rules that must always hold
### Who may see and do what
- **A visitor** reads and searches the published papers, the written questions, their answers, and
  each member's turns.
- **A member** also sees the coming sittings. Only they can submit, reword, rank or withdraw their own
  questions, ask for one to be answered in writing, or take that back.
- **The clerk** sees every waiting question, and asks none. Only a clerk keeps the lists of people and
  ministers, sets up sittings, holds or releases a question, publishes, closes or reopens a paper,
  sends a written question or records an answer.
- The clerk publishes, sends, holds or releases exactly what they were looking at, or nothing.

### Fairness
- No member gets a second place while another with an eligible question has none. The same goes for
  a third place, and so on.
- In each round, members who've had fewer turns go first, and then those who've waited longer.
- A member's places go to their eligible questions in the order that they ranked them.
- No place is left empty while an eligible question waits, and no paper has more questions than places.
- Only an answer in the chamber costs a turn. A question that wasn't reached returns to the pool with
  its rank and its wait.
- Nobody's question is lost, and one that was answered, withdrawn or sent is never listed again.

### Privacy
- Nobody but its member and the clerk can see an unpublished question, or tell how many there are.
  Nor can they tell that a question is held or reworded, or why, or that it's asked for in writing
  until it's sent.
- What follows from a fair paper is accepted. Of two members with the same turns, the first has the
  older eligible question, which may not be on the paper. An empty place shows that no eligible
  question was left, so a reader can infer a hold or a request if one that wasn't reached doesn't
  come back.
- "Also asked" tells a member only of their own questions and of published ones. It shows, orders
  and counts another member's by the public record alone. So one that wasn't reached is just
  "Waiting", even if it's held, and one that's withdrawn unanswered doesn't count, even if it's held.

### A question
- A member can have up to 300 unpublished questions, so that nobody can add so many that the clerk
  can't work. One that's withdrawn counts until it's a year old. Sending a question publishes it.
- Its wait begins when it's submitted, and never moves. Its rank only changes while it's in the pool.
- Once it has been published it can't be reworded, even if it's carried forward.
- Withdrawing it is final, and can't be done while it has an answer. If it has been published, its
  text stays public, and its last paper and any W number are marked as withdrawn.

### The record
- A paper prints each question's own words, member and minister, and names just the ministers who
  attend. Once it's published, its numbers, wording and names never change.
- Once the next paper is published, which questions were answered on the one before is settled.
- An answer that's *on the record* is never changed or removed without a mark, which stays for good. A
  spoken answer is on the record once its paper has been closed with it, reopened or not, and a written
  one at once.
- The name on an answer only changes if the answer is removed and another is recorded.
- Once its day has passed, reopening a paper and closing it again doesn't by itself change anything
  that a visitor reads.

### Written questions
- A question is only sent if its member has asked for that, and is never then answered in the chamber.
- W numbers are one series, from W1. None is skipped or reused, and no question has two.
- A sent question's words, names and due date never change.

### Also asked
- A match changes no list, turn, wait or number, and nothing is refused or held because of one.
- Whatever is shown as a match really is one.
- A waiting copy of a held question is always marked for the clerk, whatever invisible characters
  either has.

## Other rules
### People and offices
- Nobody joins by themselves. The clerk invites each person, as a member or as a clerk.
- There can be more than one clerk, as for a handover. A member who's made a clerk sees everyone's
  questions, and can be made a member again.
- Someone who has left can't sign in. Their turns and questions are kept, in case they return.
- Questions are put to an office, so they stay when its holder changes. A retired office takes no new
  questions or sittings, and can't be retired while it's down to attend one.

### Sittings and papers
- A question is *eligible* for a sitting if it's waiting, its minister attends, the clerk isn't
  holding it, and its member still serves and hasn't asked for it in writing.
- A member's wait is the time since they submitted their oldest eligible question, however it's
  ranked. So one old question, ranked last, keeps them first among those with the same turns.
- Turns are counted over all the papers and don't start again. So a new member goes first in each
  round until they've caught up.
- Every day, such as a sitting's or a due date, is that of the server's time zone.
- A sitting has at least one place and one minister, and can't be set for a day that has passed.
- The clerk can't rearrange a proposal. They can change the places and the ministers, or hold a
  question, and the list is then proposed afresh. So a hold can give one member's place to another's
  second question, and the paper doesn't say so.
- Papers are published in the order of their sittings, no later than the day itself, and never empty.
  One is open at a time, so the clerk closes it before publishing the next.
- Numbers belong to a paper, and start at 1. A carried question keeps its number on the old paper,
  gets another on the new one, and each links to the other.
- A search finds the published questions that have all of its words. Written ones come among the
  papers by the day they were sent, ahead of a paper for the same day.

### Calling off and reopening
- Closing a sitting before its day calls it off. The button says whether it will, and is refused if
  that has changed since the clerk pressed it.
- The clerk can reopen the latest paper. If it was called off, reopening it on or before its day
  reinstates the sitting. Any later, it's called off again when it's closed, unless it then has an
  answer, in which case it was held.

### Holds
- A hold has a reason, which the question's member sees.
- A held question whose subject, text or minister is changed stays held, with its reason, rank and
  wait. Its member sees that it's waiting for the clerk to look again, and the pool shows "Held,
  reworded", even if it's changed back. Saving the same wording isn't a rewording.
- The clerk can release a reworded question, or hold it again, which makes it plain "Held". They can
  also do so on a sitting's proposal, which lists those that would be eligible for it if released.
  Those don't stop it being published.
- A release or a hold is refused, and says why, if the wording or the hold's reason has changed since
  the clerk looked. So is a hold if the question has since been held, released or marked as reworded.
  Releasing a question that isn't held changes nothing.

### Withdrawals
- Nobody else gets a withdrawn question's place, and a member may give up any number of places. Its
  answer can only be recorded if it was withdrawn on or after the sitting's day. That's so that nobody
  saves a turn by withdrawing a question that they've asked.
- A paper shows it as "Withdrawn", unless the paper is closed and the withdrawal came after the
  sitting's day, or after the sitting ended or was called off. It's then "Not reached" and "Withdrawn
  later", and counts so under Turns. A call-off doesn't count if the sitting is reinstated or held
  after all.
- A sent question that's withdrawn is no longer due, and can't be answered.

### Answers, spoken and written
- A spoken answer is recorded while its paper is open, from the day of the sitting. It can be
  corrected at any time, and removed while its paper is open, which gives the turn back.
- A search finds an answer by the name that it's credited to. One that an earlier release saved with
  no name has the paper's.
- A mark gives the day of the latest change, and is shown wherever the question is. It's "corrected
  on" if the words or a written answer's day are changed. It's "An answer was removed on", without the
  old words, after a removal, even if the question is then withdrawn or carried forward. Any answer
  that's recorded in its place is on the record at once, and is "corrected on" its own day.
- There's no mark for saving the same words, or for an answer that isn't on the record yet, even on a
  reopened paper. In an earlier release's data, the answers on closed papers are on the record, and so
  is any that's already marked.
- Two or more consecutive lines that have tabs are shown as a table, with each cell in its own column,
  even if it's empty. A lone line with a tab, such as a numbered paragraph, is prose. A table that's
  too wide scrolls sideways on a screen, and in print is made to fit, in smaller type if need be.

### Written questions
- A member asks for a written answer when submitting a question or while it's in the pool, even if
  it's carried or held, and can take that back until it's sent. Meanwhile it stays in the pool with
  its rank and its wait.
- The clerk sees the requests, oldest question first. One on a reopened paper waits, and is left out
  while the question has an answer there.
- Sending is refused, and says why, if the question is held or on an open paper, its member has left
  or been made a clerk, its office is retired, or its words or names aren't those that the clerk saw.
- Sending mails nobody. The question leaves the pool, and is printed with its words, member and
  minister as they stand. If it was carried, its last entry stays "Not reached", and each links to the
  other, even if the paper is reopened or the question is withdrawn.
- It stays due if its member leaves or its office is retired, and is owed again, by its original due
  date, if its answer is removed.
- An answer was received today, unless the clerk gives an earlier day, back to the day that the
  question was sent. If that's after the due date, it shows how many days late it was.
- The page of written questions has the highest number first. Each is just one of awaited, overdue,
  answered and withdrawn, so to see all that are still owed, choose both awaited and overdue.
  "Awaited" and "Answered" have colors that are easy to tell apart.
- That page counts the overdue questions of each office, under its present name, however the list is
  narrowed. A retired office is left out if it was never sent one.

### Also asked
- Two different questions *match* if they're to the same office and have the same subject or the same
  text, ignoring capitals and extra spaces. An office stays the same when its name or holder changes.
- A line break counts as a space. Accents count, but not how an accent was typed.
- A character is *invisible* if Unicode calls it default-ignorable, as it does a zero-width space or a
  soft hyphen. Matching ignores it wherever it is, but the words are saved as they were typed.
- A withdrawn question doesn't count, unless it was answered or the clerk was holding it. If the clerk
  releases it afterward, from a screen that still showed it, it stops counting.
- A waiting question that has a match is marked "Also asked" in the pool, on a proposal and its list
  of reworded questions, among the requests and under My questions. A request that's waiting for a
  reopened paper to close is marked only among the requests.
- "Also asked" gives each match's subject, its member's present name and where it stands. It links to
  its W number if it was sent, or else to its latest place on a paper.
- It lists three at most, and says how many more there are. Held ones come first, then the others
  that are still to be asked or sent, oldest first, and then the rest: written ones and then those on
  papers, each from the latest back. To a member, all of another's are among the rest. So, to
  anyone, is a held question that has since been answered.
