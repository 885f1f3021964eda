// A published paper, as anyone can read it.
import icons { Icon }
import locale
import ../../src/account
import ../../src/papers { ShownPaper }
import ./entry { EntryRow, tally }
import ./layout { Shell }

view LatestScreen() at "/" in Shell {
  live latest = await Server.papers.latest()

  if @latest is some(paper) {
    <PaperView paper={paper}/>
  } else {
    <div class="sheet paper">
      <hgroup class="masthead">
        <Icon name={icons.landmark}/>
        <h1>"The Members' Question Paper"</h1>
        <p>"The questions that members put to ministers at each sitting, and the answers given."</p>
      </hgroup>
      <p class="empty">"No paper has been published yet."</p>
    </div>
  }
}

view PaperScreen(number: Int) at "/papers/{number}" in Shell {
  live paper = await Server.papers.one(number)

  <title>"Question Paper No. {number}"</title>
  <PaperView paper={@paper}/>
}

view PaperView(paper: ShownPaper) {
  live me = Server.account.me()

  <nav class="row paper" aria-label="Papers">
    if paper.number > 1 {
      <a class="button ghost" href="/papers/{paper.number - 1}">
        <Icon name={icons.arrow_left}/>"No. {paper.number - 1}"
      </a>
    }
    if not paper.is_latest {
      <a class="button ghost" href="/papers/{paper.number + 1}">
        "No. {paper.number + 1}"<Icon name={icons.arrow_right}/>
      </a>
    }
    <button class="ghost end" on.click={Window.print()}><Icon name={icons.printer}/>"Print"</button>
    if @me is some(some(me)) and me.role is :clerk {
      <a class="button" href="/sittings/record/{paper.number}">"Record answers"</a>
    }
  </nav>
  <div class="sheet paper">
    <hgroup class="masthead">
      <Icon name={icons.landmark}/>
      <p class="eyebrow">"Members' Question Paper No. {paper.number}"</p>
      <h1>{locale.date(paper.date, :full)}</h1>
      <p id="tally">
        if paper.stage is :called_off { "This sitting was called off · " }
        {tally(paper.entries.map(entry => entry.outcome))}
      </p>
    </hgroup>
    <ul class="attending" aria-label="Ministers attending">
      for post in paper.attending key post.office {
        <li><b>{post.holder}</b><small>{post.office}</small></li>
      }
    </ul>
    <ol class="entries">
      for entry in paper.entries { <EntryRow entry={entry} id="q{entry.place.number}"/> }
    </ol>
    <p class="byline colophon">
      "Published by the clerk on {locale.moment_date(paper.published_at, :long)}"
    </p>
  </div>
}
