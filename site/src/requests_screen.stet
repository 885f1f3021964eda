// The requests for written answers, which the clerk reads and sends.
import calls
import fields
import locale
import router
import extra/data_table { column }
import widgets/dialog
import ../../src/requests { Request }
import ./also_asked { AlsoAskedNote }
import ./layout { Shell }
import ./parts { id_of }

data Row { at: Size, subject: Text, member: Text, office: Text, submitted_at: Moment }

Row is fields.Fields

fn row_for(at: Size, request: Request) -> Row {
  printed = request.entry.printed
  Row {
    at,
    subject: printed.subject,
    member: printed.member.name,
    office: printed.minister.office,
    submitted_at: request.submitted_at,
  }
}

view RequestsScreen() at "/pool/requests" in Shell {
  live all = await Server.requests.list()
  live rows = List.filled_by(@all.size, at => row_for(at, @all[at]))
  live columns = [
    column("subject", "Question", cell_class: "wrap"),
    column("member", "Member"),
    column("office", "To", cell_class: "wrap"),
    column("submitted_at", "Submitted"),
    data_table.actions_column("Send", width: 90),
  ]
  live table = data_table.table(
    @rows,
    row => id_of(@all[row.at].entry),
    @columns,
    default_sort: "submitted_at",
  )

  <title>"Requests for written answers"</title>
  <hgroup>
    <h1>"Requests for written answers"</h1>
    <p>"Sending one publishes it. It mails nobody, so give the ministry its address."</p>
  </hgroup>
  <data_table.Table table={@table} label="Requests" empty="No requests are waiting.">
    view cell(row, field) {
      request = @all.get(row.at) else return
      match field {
        "subject" => <div class="question pooled">
          <strong>{row.subject}</strong>
          <p>{request.entry.printed.text}</p>
          if request.obstacle is some(reason) { <p class="danger">{reason}</p> }
          <AlsoAskedNote also_asked={request.also_asked}/>
        </div>
        "submitted_at" => "{locale.moment_date(row.submitted_at)}"
        "actions" => <SendButton request={request}/>
        else => "{@table.cell_text(row, field)}"
      }
    }
  </data_table.Table>
  if @table.page_count > 1 { <data_table.Footer table={@table}/> }
}

view SendButton(request: Request) {
  live decision = calls.deciding_on(request.entry)
  live subject = request.entry.printed.subject

  action send() {
    skip if running

    detail =
      "Anyone will be able to read it. Its number, wording and due date can't be changed afterward."
    if await dialog.confirm("Send “{@subject}”?", detail, accept: "Send it") {
      number = await Server.requests.send(@decision.seen)
      router.push("/written/{number}")
    }
  }

  <button
    class="small"
    aria-label="Send {@subject}"
    disabled={request.obstacle is not none}
    on.click={send()}
  >
    "Send"
  </button>
}
