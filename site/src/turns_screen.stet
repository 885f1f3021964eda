// Each member's turns, so that anyone can see that the time is being shared fairly.
import fields
import locale
import time
import extra/data_table { column }
import ../../src/turns { MemberTurns }
import ./layout { Shell }

data Row {
  at: Size,
  name: Text,
  note: Text,
  turns: Int,
  places: Int,
  not_reached: Int,
  last_turn: time.Date?,
}

Row is fields.Fields

fn row_for(at: Size, counted: MemberTurns) -> Row {
  MemberTurns { member, is_serving, turns: taken, places, not_reached, last_turn } = counted
  note = if is_serving { Text(member.constituency) } else { "No longer a member" }
  Row { at, name: member.name, note, turns: taken, places, not_reached, last_turn }
}

view TurnsScreen() at "/turns" in Shell {
  live members = await Server.turns.list()
  live rows = List.filled_by(@members.size, at => row_for(at, @members[at]))
  live most = max(1, @rows.map(row => row.turns).max() else 0)
  live columns = [
    column("name", "Member"),
    column("turns", "Turns"),
    column("places", "Places on papers"),
    column("not_reached", "Not reached"),
    column("last_turn", "Last turn"),
  ]
  live table = data_table.table(@rows, row => "{row.at}", @columns, default_sort: "name")

  <title>"Turns"</title>
  <hgroup><h1>"Turns"</h1><p>"How question time has been shared among the members."</p></hgroup>
  <ol class="columns principles">
    <li>
      <b>"One each, first."</b>
      " No member gets a second place while another with an eligible question has none."
    </li>
    <li>
      <b>"Fewer turns go first."</b>
      " Between members with the same number, the one who has waited longer does."
    </li>
    <li>
      <b>"Only a spoken answer costs a turn."</b>
      " A question that isn't reached returns to the pool, and keeps its wait."
    </li>
  </ol>
  <data_table.Table table={@table} label="Members' turns" empty="There are no members yet.">
    view cell(row, field) {
      match field {
        "name" => <span class="named">
          <a href="/papers?search={row.name}">{row.name}</a><small>{row.note}</small>
        </span>
        "turns" => <span class="gauge">
          <span class="wide-only"><i style.width="{row.turns * 100 / @most}%"></i></span>
          <b>"{row.turns}"</b>
        </span>
        "last_turn" => if row.last_turn is some(day) { "{locale.date(day)}" }
        else => "{@table.cell_text(row, field)}"
      }
    }
  </data_table.Table>
  if @table.page_count > 1 { <data_table.Footer table={@table}/> }
}
