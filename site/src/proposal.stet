// The list that's proposed for a sitting, and the reasons for its order.
import locale
import ../../src/proposals { Proposal, Reworded, Share }
import ./also_asked { AlsoAskedNote }
import ./hold_buttons { HoldButtons }
import ./parts { PrintedQuestion, QuestionBody }

pub view ProposedList(proposal: Proposal) {
  live entries = proposal.draft.entries
  live left = proposal.shares.sum(share => share.eligible - share.places)

  <div class="columns">
    <div class="wide sheet">
      <hgroup>
        <h2>"Proposed list"</h2>
        <p>
          "{@entries.size} of {proposal.draft.plan.places.with_noun("place", "places")} filled · "
          "{@left.with_noun("eligible question", "eligible questions")} left waiting"
        </p>
      </hgroup>
      if @entries.is_empty() {
        <p class="empty">"No questions are waiting for these ministers."</p>
      }
      <ol class="entries">
        for at, entry in @entries key entry.question_id {
          <li>
            <PrintedQuestion number={at + 1} printed={entry.printed}>
              <AlsoAskedNote also_asked={proposal.also_asked[at]}/>
              <footer class="row">
                <span class="end"><HoldButtons entry={entry}/></span>
              </footer>
            </PrintedQuestion>
          </li>
        }
      </ol>
    </div>
    <Shares shares={proposal.shares}/>
  </div>
}

pub view RewordedList(reworded: [Reworded]) {
  <div class="stack" id="reworded">
    <hgroup>
      <h2>"Held, reworded"</h2>
      <p>
        "Each would be eligible for this sitting if you released it. You can publish without them."
      </p>
    </hgroup>
    <ul class="cards">
      for held in reworded key held.entry.question_id {
        <li class="card">
          <QuestionBody printed={held.entry.printed}>
            <AlsoAskedNote also_asked={held.also_asked}/>
            <footer class="row">
              <p class="standing danger">"Held: {held.ruling.reason}"</p>
              <HoldButtons entry={held.entry} ruling={held.ruling} is_reworded/>
            </footer>
          </QuestionBody>
        </li>
      }
    </ul>
  </div>
}

view Shares(shares: [Share]) {
  <aside class="stack">
    <hgroup>
      <h2>"Why this order"</h2>
      <p>
        "Members line up by fewest turns, then longest wait. Each gets one place before anyone gets another."
      </p>
    </hgroup>
    <ol class="list" id="shares">
      for share in shares {
        since = locale.moment_date(share.priority.waiting_since, :month_and_day)
        <li>
          <div>
            <strong>{share.member.name}</strong>
            <small>
              "{share.priority.turns.with_noun("turn", "turns")} · waiting since {since}"
            </small>
          </div>
          <span class="badge" class.primary={share.places > 0} title="Eligible questions listed">
            "{share.places} of {share.eligible}"
          </span>
        </li>
      }
    </ol>
  </aside>
}
