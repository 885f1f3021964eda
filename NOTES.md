# Notes

## Open question
**Should matching also ignore the few characters that can look blank, but that Unicode doesn't call
default-ignorable?** Those are the control characters and the blank Braille cell, U+2800. They count
today, so a copy of a held question that has one in both its subject and its text gets no mark.

## Rules that must always hold
### Who may see and do what
- **A visitor** reads and searches the published papers, the written questions, their answers, and
  each member's turns.
- **A member** also sees the coming sittings, and submits, rewords, ranks and withdraws their own
  questions, or asks for them to be answered in writing.
- **The clerk** sees every waiting question, keeps the lists of people and ministers, sets up
  sittings, holds questions back, publishes papers, sends written questions and records answers. The
  clerk asks no questions.

### Fairness
- No member gets a second place while another with an eligible question has none. The same goes for
  a third place, and so on.
- In each round, members who've had fewer turns go first, and then those who've waited longer.
- A member's places go to their eligible questions in the order that they ranked them.
- No place is left empty while an eligible question waits, and no paper has more questions than places.
- Only a question that's answered in the chamber costs a turn. One that wasn't reached costs none,
  and returns to the pool with its rank and its wait.
- Nobody's question is lost, and one that was answered, withdrawn or sent is never listed again.

### Privacy
- Members can't see each other's unpublished questions, or how many there are. Nor can visitors.
- Nobody but its member and the clerk can tell that a question is held or reworded, or why.
  Nor can they tell that it's asked for in writing, until it's sent.
- What follows from a fair paper is accepted. Of two members with the same turns, the first has the
  older eligible question, which may not be on the paper. An empty place shows that no eligible
  question was left, so a reader can infer a hold or a request if one that wasn't reached doesn't
  come back. The owner has accepted that hint.
- "Also asked" tells a member only of their own questions and of published ones. It shows, orders
  and counts another member's by the public record alone. So one that wasn't reached is just
  "Waiting", even if it's held, and one that's withdrawn unanswered doesn't count, even if it's held.
- Only its member can submit, reword, rank or withdraw a question, ask for it in writing or take that
  back.

### A question
- A member can have up to 300 unpublished questions, so that nobody can add so many that the clerk
  can't work. One that's withdrawn counts until it's a year old. Sending a question publishes it.
- Its wait begins when it's submitted, and never moves. Its rank only changes while it's in the pool.
- Once it has been published it can't be reworded, even if it's carried forward.
- Withdrawing it is final, and can't be done once its answer is recorded. If it has been published,
  its last paper is marked to say so.
- Only the clerk ends or replaces a hold, and only for the wording and the hold that they saw.

### The record
- A paper prints each question's own words, member and minister, and names just the ministers who
  attend.
- A published paper never changes: not its numbers, its wording or its names, even when a question is
  withdrawn.
- The clerk publishes exactly the list that they were looking at, or nothing.
- Only the clerk publishes a paper, records an answer or closes a sitting.
- Once the next paper is published, which questions were answered on the one before is settled.
- An answer on the record is never changed or removed without its paper saying so, for good. An
  answer is *on the record* once its paper has been closed with that answer on it, reopened or not.
- Once its day has passed, reopening a paper and closing it again doesn't by itself change anything
  that a visitor reads.
- The name on an answer only changes if the answer is removed and another is recorded.

### Written questions
- Only the clerk sends a question or records its written answer. They send exactly what they were
  looking at, and only if its member has asked for that.
- A sent question is never listed again or answered in the chamber, and no written answer changes
  anyone's turns.
- W numbers are one series, from W1. None is skipped or reused, and no question has two.
- A sent question's words, names and due date never change.
- A written answer is on the record at once, and is never changed or removed without a mark.

### Questions that were also asked
- A match changes no list, turn, wait or number, and nothing is refused or held because of one.
- Whatever is shown as a match really is one.
- A waiting copy of a held question is always marked for the clerk, whatever invisible characters
  either has.

## Other rules
- A question is *eligible* for a sitting if it's waiting, its minister attends, the clerk isn't
  holding it, and its member still serves and hasn't asked for it in writing.
- Nobody joins by themselves. The clerk invites each person, as a member or as a clerk.
- There can be more than one clerk, as for a handover. A member who's made a clerk sees everyone's
  questions, and can be made a member again.
- A member's wait is the time since they submitted their oldest eligible question, however it's
  ranked. So one old question, ranked last, keeps them first among those with the same turns.
- Turns are counted over all the papers and don't start again, for now. So a new member goes first
  in each round until they've caught up.
- If two members tie on both turns and wait, the one who was invited first goes first.
- A sitting's day is that of the server's time zone.
- A sitting has 1 to 60 places and at least one minister, and can't be set for a day that has passed.
- The clerk can't rearrange a proposal. They can change the places and the ministers, or hold a
  question back with a reason that its member sees, and the list is then proposed afresh. So a hold
  can give one member's place to another's second question, and the paper doesn't say so.
- Numbers belong to a paper, and start at 1. A carried question keeps its number on the old paper,
  gets another on the new one, and each links to the other.
- Papers are published in the order of their sittings, no later than the day itself, and never empty.
- One paper is open at a time. The clerk closes it before publishing the next, so that turns are up
  to date and unreached questions can be carried forward.
- Answers are recorded from the day of the sitting. Closing a sitting before its day calls it off.
- An answer, spoken or written, is credited to whoever holds the office when it's recorded, and a
  search for that name finds it. A correction keeps the name, and an answer that's recorded after a
  removal is credited afresh. One that an earlier release saved with no name has the paper's.
- In any answer, two or more consecutive lines that have tabs are shown as a table, with each cell in
  its own column, even if it's empty. A lone line with a tab, such as a numbered paragraph, is prose.
- A table that's too wide scrolls sideways on a screen. In print it's made to fit, in smaller type if
  it has many columns.
- The clerk can reopen the latest paper. An answer can be corrected at any time, and removed while
  its paper is open. One that isn't on the record yet, even on a reopened paper, gets no mark.
- Changing the words of an answer on the record shows "corrected on" that day, at once. Saving the
  same words changes nothing.
- Removing one gives the turn back. Its entry shows its outcome and "An answer was removed on" that
  day, but not the old words. That stays even if the question is withdrawn or carried forward.
- An answer that's recorded there again replaces the note with "corrected on" its own day, whatever
  its words, and is on the record at once.
- A mark gives the day of the latest change, and is shown wherever the entry is.
- In data from an earlier release, the answers on closed papers are on the record, and so is any
  that's already marked.
- Reopening a called-off paper on or before its day reinstates it. If it's reopened later, it's still
  called off when it's closed, unless it then has an answer, in which case it was held.
- The button that closes a paper says whether that calls it off. It's refused if that has changed
  since the clerk pressed it, as when an answer is recorded elsewhere or the sitting's day comes.
- If a sitting is called off, and then reinstated or held after all, a question that was withdrawn
  before its day is shown as withdrawn, and not as not reached.
- A held question whose subject, text or minister is changed stays held, with its reason, rank and
  wait. Its member sees that it's waiting for the clerk to look again, and the pool shows "Held,
  reworded", even if it's changed back. Saving the same wording isn't a rewording.
- The clerk can release a reworded question, or hold it again with a reason, which makes it plain
  "Held".
- A sitting's proposal lists the reworded questions that would be eligible for it if released, and
  the clerk can release or hold each there. They don't stop it being published.
- A release is refused, and says why, if the question's wording or the hold's reason isn't what the
  clerk was looking at. Releasing a question that isn't held changes nothing.
- A hold is refused, and says why, if the question's wording or its hold has changed since the clerk
  looked. That includes its being held, released, held again or marked as reworded.
- A member can withdraw a question until its answer is recorded. Nobody else gets its place. If it's
  withdrawn on or after the sitting's day the clerk can still record that it was answered, so that
  nobody saves a turn by withdrawing a question that they've asked.
- On a closed paper, an unanswered question that was withdrawn after the sitting's day is "Not
  reached" and "Withdrawn later", and counts so under Turns. While the paper is open it's "Withdrawn".
- A withdrawal costs no turn, however often a member takes a place and gives it up. If the question
  was published, its text stays public and is marked as withdrawn.
- Someone who has left can't sign in. Their turns and questions are kept, in case they return.
- A search finds the published questions that have all of its words, of which there can be 20.
  Written ones come among the papers by the day they were sent, ahead of a paper for the same day.
- Questions are put to an office, so they stay when its holder changes. A retired office takes no new
  questions or sittings, and can't be retired while it's down to attend one.

### Written answers
- A member asks for a written answer when submitting a question or while it's in the pool, even if
  it's carried or held, and can take that back until it's sent. Meanwhile it stays in the pool with
  its rank and its wait, and doesn't set its member's wait.
- The clerk sees the requests, oldest question first. One on a reopened paper waits, and is left out
  while the question has an answer there.
- Sending is refused, and says why, if the question is held or on an open paper, its member has left
  or been made a clerk, its office is retired, or its words or names aren't those that the clerk saw.
- Sending mails nobody. The question leaves the pool, and is printed with its words, member and
  minister as they stand.
- It's due 14 days after the day that it's sent, in the server's time zone, and overdue from the day
  after that. It stays due if its member leaves or its office is retired.
- If it was carried, its last entry stays "Not reached", and each links to the other. That's so even
  if the paper is reopened or the question is withdrawn.
- An answer has up to 5,000 characters. It was received today, unless the clerk gives an earlier day,
  back to the day that it was sent. If that's after the due date, it shows how many days late it was.
- Correcting its words or its day, removing it and recording another leave the same marks as on a
  paper. After a removal the question is awaited again, with its original due date.
- A member can withdraw a sent question while it has no answer. It stays public, and is marked as
  withdrawn, as is its last entry. It's no longer due, and can't be answered.
- The page of written questions has the highest number first. Each is just one of awaited, overdue,
  answered and withdrawn, so to see all that are still owed, choose both awaited and overdue.
- That page counts the overdue questions of each office, under its present name, however the list is
  narrowed. A retired office is left out if it was never sent one.
- "Awaited" and "Answered" have colors that are easy to tell apart.

### Also asked
- Two different questions *match* if they're to the same office and have the same subject or the same
  text, ignoring capitals and extra spaces. An office stays the same when its name or holder changes.
- A line break counts as a space. Accents and punctuation count, but not how an accent was typed.
- A character is *invisible* if Unicode calls it default-ignorable, as it does a zero-width space or a
  soft hyphen. Matching ignores it wherever it is, but the words are saved as they were typed.
- A held question matches only by its present words and office.
- A withdrawn question doesn't count, unless it was answered or the clerk was holding it. If the clerk
  releases it afterward, from a screen that still showed it, it stops counting.
- A waiting question that has a match is marked "Also asked" in the pool, on a proposal and its list
  of reworded questions, among the requests and under My questions. A request that's waiting for a
  reopened paper to close is marked only among the requests. No paper has the mark.
- The mark gives each match's subject, its member's present name and where it stands. It links to its
  W number if it was sent, or else to its latest place on a paper.
- It lists three at most, and says how many more there are. Held ones come first, then the others
  that are still to be asked or sent, oldest first, and then the rest: written ones and then those on
  papers, each from the latest back. To a member, all of another's are among the rest. So, to
  anyone, is a held question that has since been answered.
