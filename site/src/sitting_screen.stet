// One sitting, as the clerk prepares it.
import calls
import locale
import router
import widgets/dialog
import ../../src/ministers
import ../../src/proposals { Proposal }
import ../../src/sittings { ListedSitting }
import ./layout { Shell }
import ./parts { offices }
import ./proposal { ProposedList, RewordedList }
import ./sitting_form { SittingEditor }

view SittingScreen(id: Int) at "/sittings/{id}" in Shell {
  live all_ministers = await Server.ministers.list()
  live proposal = await Server.proposals.show(id)
  live sitting = @proposal.sitting
  var is_editing = false

  <title>"Sitting of {locale.date(@sitting.plan.date)}"</title>
  <header>
    <hgroup>
      <h1>{locale.date(@sitting.plan.date, :full)}</h1>
      <p>"{@sitting.plan.places.with_noun("place", "places")} · {offices(@sitting.attending)}"</p>
    </hgroup>
    <DeleteButton sitting={@sitting}/>
    <button on.click={@is_editing = true}>"Change"</button>
    <PublishButton proposal={@proposal}/>
  </header>
  if @proposal.obstacle is some(reason) { <p class="alert warning">{reason}</p> }
  if not @proposal.reworded.is_empty() { <RewordedList reworded={@proposal.reworded}/> }
  <ProposedList proposal={@proposal}/>
  if @is_editing {
    <SittingEditor sitting={@sitting} ministers={@all_ministers} on.close={@is_editing = false}/>
  }
}

view PublishButton(proposal: Proposal) {
  live decision = calls.deciding_on(proposal.draft)

  action publish() {
    skip if running

    count = proposal.draft.entries.size.with_noun("question", "questions")
    detail = "Anyone will be able to read its {count}. Their numbers and wording can't be changed afterward."
    if await dialog.confirm("Publish this paper?", detail, accept: "Publish it") {
      number = await Server.proposals.publish(proposal.sitting.id, @decision.seen)
      router.replace("/papers/{number}")
    }
  }

  <button class="primary" disabled={proposal.obstacle is not none} on.click={publish()}>
    "Publish"
  </button>
}

view DeleteButton(sitting: ListedSitting) {
  live decision = calls.deciding_on(sitting.plan)

  action delete() {
    skip if running

    detail = "Every question stays in the pool."
    if await dialog.confirm(
      "Delete this sitting?",
      detail,
      accept: "Delete it",
      is_destructive: true,
    ) {
      await Server.sittings.delete(sitting.id, @decision.seen)
      router.replace("/sittings")
    }
  }

  <button class="ghost" on.click={delete()}>"Delete"</button>
}
