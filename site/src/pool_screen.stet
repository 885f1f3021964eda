// Every waiting question, for the clerk to read through.
import fields
import locale
import extra/data_table { DataTable, column }
import ../../src/pool { PoolLabel, PoolQuestion }
import ./also_asked { AlsoAskedNote }
import ./hold_buttons { HoldButtons }
import ./layout { Shell }
import ./parts { id_of }

data Row {
  at: Size,
  subject: Text,
  text: Text,
  member: Text,
  choice: Int,
  office: Text,
  submitted_at: Moment,
  status: Text,
}

Row is fields.Fields

fn row_for(at: Size, question: PoolQuestion) -> Row {
  printed = question.entry.printed
  Row {
    at,
    subject: printed.subject,
    text: printed.text,
    member: printed.member.name,
    choice: question.choice,
    office: printed.minister.office,
    submitted_at: question.submitted_at,
    status: words(question.status),
  }
}

table words(status: PoolLabel) -> Str {
  :waiting        => "Waiting"
  :carried        => "Carried forward"
  :in_writing     => "Asked in writing"
  :held           => "Held"
  :held_reworded  => "Held, reworded"
  :member_left    => "Member has left"
  :office_retired => "Office retired"
}

view PoolScreen() at "/pool" in Shell {
  live waiting = await Server.pool.list()
  live rows = List.filled_by(@waiting.size, at => row_for(at, @waiting[at]))
  live columns = [
    column("subject", "Question", cell_class: "wrap", also_shows: ["text"]),
    column("member", "Member", filter: true),
    column("choice", "Rank"),
    column("office", "To", filter: true, cell_class: "wrap"),
    column("submitted_at", "Submitted"),
    column("status", "Status", filter: true),
    data_table.actions_column("Hold or release", width: 110),
  ]
  live table = data_table.table(
    @rows,
    row => id_of(@waiting[row.at].entry),
    @columns,
    default_sort: "submitted_at",
  )

  <title>"The pool"</title>
  <header>
    <hgroup>
      <h1>"The pool"</h1>
      <p>"Questions that are waiting for a place. Each member sees only their own."</p>
    </hgroup>
    <a class="button" href="/pool/requests">"Requests for written answers"</a>
  </header>
  <DataTable table={@table} label="Waiting questions" empty="No questions are waiting.">
    view cell(row, field) {
      question = @waiting.get(row.at) else return
      match field {
        "subject" => <QuestionCell question={question}/>
        "submitted_at" => "{locale.moment_date(row.submitted_at)}"
        "status" => <span
          class="badge"
          class.warning={question.status is :carried}
          class.danger={question.status is :held | :held_reworded}
        >
          {row.status}
        </span>
        "actions" => <Action question={question}/>
        else => "{@table.cell_text(row, field)}"
      }
    }
  </DataTable>
}

view QuestionCell(question: PoolQuestion) {
  <div class="question pooled">
    <strong>{question.entry.printed.subject}</strong>
    <p>{question.entry.printed.text}</p>
    if question.ruling is some(ruling) { <p class="danger">"Held: {ruling.reason}"</p> }
    <AlsoAskedNote also_asked={question.also_asked}/>
  </div>
}

view Action(question: PoolQuestion) {
  <div class="pool-actions">
    <HoldButtons
      entry={question.entry}
      ruling={question.ruling}
      is_reworded={question.status is :held_reworded}
    />
  </div>
}
