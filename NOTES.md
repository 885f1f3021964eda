# Notes

## Open questions
The brief leaves these open. Each says what the app does until the owner decides otherwise.

1. **Whose wait is a "longer wait"?** The member's: the time since they submitted their oldest
   eligible question. So putting a new question first doesn't cost them their place. It also
   lets a member keep one old question ranked last, and so go first among those with the same turns
   at every sitting. The alternative is the wait of the question that would be listed.
2. **Do turns ever start again from zero,** as after an election? No. They're counted over all the
   papers, so a new member goes first in each round until they've caught up.
3. **Does a carried question keep its number?** Numbers belong to a paper, and start at 1. The
   question keeps its number on the old paper, gets another on the new one, and each links to the
   other.
4. **May the clerk rearrange the proposal?** No. The clerk can change the places and the ministers,
   or hold a question back with a reason that its member sees, and the list is then proposed afresh.
   So a hold can give one member's place to another's second question, and the paper doesn't say so.
5. **Does a withdrawn question's text stay public?** Yes, if it was published. It's marked withdrawn.
6. **May a paper's order hint at unpublished questions?** It does, a little. Of two members with the
   same turns, the first has the older eligible question, which may not be on the paper. And a
   paper with an empty place shows that no eligible question was left. Both follow from the rules of
   fairness, so they're accepted. The alternative in question 1 would end the first.
7. **How many unpublished questions may a member have?** 300, and one that's withdrawn counts until
   it's a year old. The brief has no limit, but without one a member can submit so many that no
   paper can be published again.
8. **Should withdrawing a published question cost anything?** It costs no turn, and its place stays
   empty. So a member who has fewest turns can take a place at every sitting and withdraw it, and if
   there's only one place then nobody else is ever heard. The alternative is to charge a turn.
11. **May there be more than one clerk?** Yes, for a handover, though the brief has one. A member
    who's made a clerk sees everyone's questions, and can be made a member again.

## Rules that must always hold
### Who may see and do what
- **A visitor** reads and searches the published papers, their answers, and each member's turns.
- **A member** also sees the coming sittings, and submits, rewords, ranks and withdraws their own
  questions.
- **The clerk** sees every waiting question, keeps the lists of people and ministers, sets up
  sittings, holds questions back, publishes papers and records answers. The clerk asks no questions.

### Fairness
- No member gets a second place while another with an eligible question has none. The same goes for
  a third place, and so on.
- In each round, members who've had fewer turns go first, and then those who've waited longer.
- A member's places go to their eligible questions in the order that they ranked them.
- No place is left empty while an eligible question waits, and no paper has more questions than places.
- Only an answered question costs a turn. One that wasn't reached costs none, and returns to the pool
  with its rank and its wait.
- Nobody's question is lost, and one that was answered or withdrawn is never listed again.

### Privacy
- Members can't see each other's unpublished questions, or how many there are. Nor can visitors.
- Nobody but its member and the clerk can tell that a question is held or reworded, or why.
- Only its member can submit, reword, rank or withdraw a question.

### A question
- No member can add so many that the clerk can't work (open question 7).
- Its wait begins when it's submitted, and never moves. Its rank only changes while it's in the pool.
- Once it has been published it can't be reworded, even if it's carried forward.
- Withdrawing it is final, and can't be done once its answer is recorded. If it has been published,
  its last paper is marked to say so.
- Only the clerk ends a hold, and only for the wording and reason that they saw.

### The record
- A paper prints each question's own words, member and minister, and names just the ministers who
  attend.
- A published paper never changes: not its numbers, its wording or its names, even when a question is
  withdrawn.
- The clerk publishes exactly the list that they were looking at, or nothing.
- Only the clerk publishes a paper, records an answer or closes a sitting.
- Once the next paper is published, which questions were answered on the one before is settled.
- An answer on the record is never changed or removed without its paper saying so, for good. An
  answer is *on the record* once its paper has been closed with that answer on it, reopened or not.

## Other rules
- A question is *eligible* for a sitting if it's waiting, its minister attends, the clerk isn't
  holding it, and its member still serves.
- Nobody joins by themselves. The clerk invites each person, as a member or as a clerk.
- If two members tie on both turns and wait, the one who was invited first goes first.
- A sitting's day is that of the server's time zone.
- A sitting has 1 to 60 places and at least one minister, and can't be set for a day that has passed.
- Papers are published in the order of their sittings, no later than the day itself, and never empty.
- One paper is open at a time. The clerk closes it before publishing the next, so that turns are up
  to date and unreached questions can be carried forward.
- Answers are recorded from the day of the sitting. Closing a sitting before its day calls it off.
- The clerk can reopen the latest paper. An answer can be corrected at any time, and removed while
  its paper is open. One that isn't on the record yet, even on a reopened paper, gets no mark.
- Changing the words of an answer on the record shows "corrected on" that day, at once. Saving the
  same words changes nothing.
- Removing one gives the turn back. Its entry shows its outcome and "An answer was removed on" that
  day, but not the old words. That stays even if the question is withdrawn or carried forward.
- An answer that's recorded there again replaces the note with "corrected on" its own day, whatever
  its words, and is on the record at once.
- A mark gives the day of the latest change, and is shown wherever the entry is.
- In data from an earlier release, the answers on closed papers are on the record, and so is any
  that's already marked.
- If a sitting is called off and then reinstated by reopening it, a question that was withdrawn
  before its day is shown as withdrawn, and not as not reached.
- A held question whose subject, text or minister is changed stays held, with its reason, rank and
  wait. Its member sees that it's waiting for the clerk to look again, and the pool shows "Held,
  reworded", even if it's changed back. Saving the same wording isn't a rewording.
- The clerk can release a reworded question, or hold it again with a reason, which makes it plain
  "Held".
- A sitting's proposal lists the reworded questions that would be eligible for it if released, and
  the clerk can release or hold each there. They don't stop it being published.
- A release is refused, and says why, if the question's wording or the hold's reason isn't what the
  clerk was looking at. Releasing a question that isn't held changes nothing.
- A member can withdraw a question until its answer is recorded. Nobody else gets its place. If it's
  withdrawn on or after the sitting's day the clerk can still record that it was answered, so that
  nobody saves a turn by withdrawing a question that they've asked.
- Someone who has left can't sign in. Their turns and questions are kept, in case they return.
- A search finds the published questions that have all of its words, of which there can be 20.
- Questions are put to an office, so they stay when its holder changes. A retired office takes no new
  questions or sittings, and can't be retired while it's down to attend one.
