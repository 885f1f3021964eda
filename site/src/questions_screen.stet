// A member's own questions.
import icons { Icon }
import locale
import extra/sortable { Move, Place, Sortable }
import ../../src/ministers { ListedMinister }
import ../../src/questions { OwnQuestion }
import ../../src/sittings { ListedSitting }
import ./layout { Shell }
import ./own_question { OwnQuestionCard }
import ./parts { DateTile, offices }
import ./question_form { NewQuestionForm }

view QuestionsScreen() at "/questions" in Shell {
  live desk = await Server.questions.desk()
  live sittings = await Server.sittings.list()
  live has_ministers = @desk.ministers.any(minister => not minister.is_retired)
  var is_asking = false

  <title>"My questions"</title>
  <header>
    <hgroup>
      <h1>"My questions"</h1>
      <p>"Only you and the clerk can see a question until it's published."</p>
    </hgroup>
    <button class="primary" disabled={not @has_ministers} on.click={@is_asking = true}>
      <Icon name={icons.plus}/>"Ask a question"
    </button>
  </header>
  if @is_asking {
    <NewQuestionForm ministers={@desk.ministers} on.close={@is_asking = false}/>
  }
  if not @has_ministers {
    <p class="alert">"You can ask questions once the clerk has added the ministers."</p>
  }
  <div class="columns">
    <div class="wide stack own-questions">
      <Unranked id="listed" title="On the paper" all={@desk.listed}/>
      <Unranked id="sent" title="Sent for a written answer" all={@desk.sent}/>
      <h2>"Waiting"</h2>
      <Ranking waiting={@desk.waiting} ministers={@desk.ministers}/>
      <Unranked id="finished" title="Earlier" all={@desk.finished}/>
    </div>
    <aside class="stack">
      <div class="card">
        <h2>"You've had {@desk.turns.with_noun("turn", "turns")}"</h2>
        <p class="muted">
          "Members with fewer go first, and only an answer in the chamber counts. "
          <a href="/turns">"See everyone's"</a>
        </p>
      </div>
      <ComingSittings coming={@sittings.filter(sitting => not sitting.has_passed)}/>
    </aside>
  </div>
}

view Unranked(title: Str, all: [OwnQuestion], ...ul) {
  if not all.is_empty() {
    <h2>{title}</h2>
    <ul class="cards" ...>
      for own in all key own.version.serial {
        <li class="card"><OwnQuestionCard own={own} ministers={[]}/></li>
      }
    </ul>
  }
}

view ComingSittings(coming: [ListedSitting]) {
  <h2>"Coming sittings"</h2>
  if coming.is_empty() {
    <p class="muted">"None is set up yet. Your questions will wait for one."</p>
  }
  <ul class="list" id="coming">
    for sitting in coming {
      <li>
        <DateTile date={sitting.plan.date}/>
        <div>
          {locale.date(sitting.plan.date, :full)}
          <small>
            "{sitting.plan.places.with_noun("place", "places")} · {offices(sitting.attending)}"
          </small>
        </div>
      </li>
    }
  </ul>
}

view Ranking(waiting: [OwnQuestion], ministers: [ListedMinister]) {
  // A move shows at once, and goes back by itself if the server refuses it.
  live ranked =
    with_moves(waiting, Server.questions.move.pending.map(it => (it.args.serial, it.args.before)))

  if waiting.is_empty() {
    <p class="empty">"You have no questions waiting."</p>
  } else {
    <p class="muted">
      "Drag them into the order that you'd like them asked. Your place at a sitting goes to the highest one whose minister is there."
    </p>
    <Sortable
      id={own => own.version.serial}
      class="ranking"
      items={@ranked}
      name={own => Text(own.version.wording.subject)}
      label="Your order"
      by_handle_only
      on.move={Server.questions.move(value.id, value.before)}
    >
      view row(own) {
        <span class="numeral">"{(@ranked.find(own) else 0) + 1}"</span>
        <OwnQuestionCard own={own} ministers={ministers}/>
      }
    </Sortable>
  }
}

fn with_moves(waiting: [OwnQuestion], moves: [(Int, Int?)]) -> List<OwnQuestion> {
  var ranked: List<OwnQuestion> = copy waiting
  last = Place { list: 0, index: waiting.size }
  for (id, before) in moves {
    Move { id, before, from: last, to: last }.apply(edit ranked, own => own.version.serial)
  }

  ranked
}
