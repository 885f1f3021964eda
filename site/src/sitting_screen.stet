// One sitting, as the clerk prepares it.
import calls
import locale
import router
import widgets/dialog
import ../../src/ministers
import ../../src/proposals
import ../../src/sittings { ListedSitting }
import ./layout { Shell }
import ./parts { offices }
import ./proposal { ProposedList }
import ./sitting_form { SittingEditor }

view SittingScreen(id: Int) at "/sittings/{id}" in Shell {
  live all_ministers = await Server.ministers.list()
  live proposal = await Server.proposals.show(id)
  live sitting = @proposal.sitting
  var is_editing = false

  <title>"Sitting of {locale.date(@sitting.plan.date)}"</title>
  <header>
    <hgroup>
      <h1>{locale.date(@sitting.plan.date, :full)}</h1>
      <p>"{@sitting.plan.places.with_noun("place", "places")} · {offices(@sitting.attending)}"</p>
    </hgroup>
    <DeleteButton sitting={@sitting}/>
    <button on.click={@is_editing = true}>"Change"</button>
  </header>
  <ProposedList proposal={@proposal}/>
  if @is_editing {
    <SittingEditor sitting={@sitting} ministers={@all_ministers} on.close={@is_editing = false}/>
  }
}

view DeleteButton(sitting: ListedSitting) {
  live decision = calls.deciding_on(sitting.plan)

  action delete() {
    skip if running

    detail = "Every question stays in the pool."
    if await dialog.confirm(
      "Delete this sitting?",
      detail,
      accept: "Delete it",
      is_destructive: true,
    ) {
      await Server.sittings.delete(sitting.id, @decision.seen)
      router.replace("/sittings")
    }
  }

  <button class="ghost" on.click={delete()}>"Delete"</button>
}
