// The clerk's first screen, with the sittings that are still to have a paper.
import locale
import ../../src/ministers
import ../../src/papers { ShownPaper }
import ../../src/sittings
import ./entry { tally }
import ./layout { Shell }
import ./parts { DateTile, offices }
import ./sitting_form { NewSittingForm }

view SittingsScreen() at "/sittings" in Shell {
  live all_ministers = await Server.ministers.list()
  live coming = await Server.sittings.list()
  live latest = await Server.papers.latest()

  <title>"Sittings"</title>
  <header>
    <hgroup>
      <h1>"Sittings"</h1>
      <p>"Set one up, look over the list that's proposed for it, and publish."</p>
    </hgroup>
    <a class="button ghost" href="/ministers">"Ministers"</a>
    <a class="button ghost" href="/people">"People"</a>
  </header>
  <div class="columns">
    <div class="wide stack">
      if @latest is some(paper) and paper.stage is :open { <OpenPaper paper={paper}/> }
      <h2>"Coming up"</h2>
      if @coming.is_empty() { <p class="empty">"No sittings are set up."</p> }
      <ul class="list" id="coming">
        for sitting in @coming {
          <li>
            <DateTile date={sitting.plan.date}/>
            <div>
              <a href="/sittings/{sitting.id}">{locale.date(sitting.plan.date, :full)}</a>
              <small>
                "{sitting.plan.places.with_noun("place", "places")} · {offices(sitting.attending)}"
              </small>
            </div>
            if sitting.has_passed { <span class="badge warning">"The day has passed"</span> }
          </li>
        }
      </ul>
    </div>
    if @all_ministers.all(minister => minister.is_retired) {
      <div class="card stack">
        <h2>"Before the first sitting"</h2>
        <p><a href="/ministers">"Add the ministers"</a> " who answer questions."</p>
        <p><a href="/people">"Invite the members"</a> " who ask them."</p>
      </div>
    } else {
      <NewSittingForm ministers={@all_ministers}/>
    }
  </div>
}

view OpenPaper(paper: ShownPaper) {
  <div class="card row open-paper">
    <DateTile date={paper.date}/>
    <hgroup>
      <h2>"Paper No. {paper.number} is open"</h2>
      <p>"{locale.date(paper.date, :full)} · {tally(paper.entries.map(it => it.outcome))}"</p>
    </hgroup>
    <a class="button end" href="/sittings/record/{paper.number}">"Record answers"</a>
  </div>
}
