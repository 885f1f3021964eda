// The note on a waiting question that matches others.
import ../../src/repeats { AlsoAsked, MatchLabel }
import ./parts { PlaceLink, WrittenLink }

pub view AlsoAskedNote(also_asked: AlsoAsked?) {
  found = also_asked else return

  <div class="also-asked">
    <b>"Also asked"</b>
    <ul>
      for at, other in found.matches key at {
        <li>
          "“{other.subject}” · {other.member} · "
          <span class.danger={other.is_held}>{words(other.stand, other.is_held)}</span>
          if other.link is some(link) {
            " · "
            match link {
              :written(number) => <WrittenLink number={number}/>
              :on_paper(place) => <PlaceLink place={place}/>
            }
          }
        </li>
      }
    </ul>
    if found.more > 0 {
      <span class="muted">"and {found.more.with_commas()} more"</span>
    }
  </div>
}

table words(stand: MatchLabel, is_held: Bool) -> Str {
  :waiting   | false => "Waiting"
  :waiting   | true  => "Held"
  :listed    | false => "On the paper"
  :listed    | true  => "Held and on the paper"
  :withdrawn | _     => "Held and withdrawn"
  :answered  | _     => "Answered"
  :awaited   | _     => "Awaited"
  :overdue   | _     => "Overdue"
}
