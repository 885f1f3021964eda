// Every written question, and how many each office has overdue.
import fields
import locale
import time
import extra/data_table { FilterOption, Query, column }
import extra/data_table/pagination { Pagination }
import ../../src/account
import ../../src/written { OfficeTally, Progress, WrittenSummary }
import ./layout { Shell }
import ./written_entry { ProgressBadge, lateness, words }

data Row {
  number: Int,
  subject: Text,
  member: Text,
  office: Text,
  due_on: time.Date,
  progress: Progress,
  days_late: Int,
}

Row is fields.Fields

fn row_for(summary: WrittenSummary) -> Row {
  WrittenSummary { number, subject, member, office, due_on, progress, days_late } = summary
  Row { number, subject, member, office, due_on, progress, days_late }
}

fn chosen_offices(filter: Text) -> List<Int> {
  Query { filter }.filter_values("office").filter_map(id => id.to_int())
}

fn chosen_kinds(filter: Text) -> List<Progress> {
  Query { filter }.filter_values("progress").filter_map(name => Progress.from_name(name))
}

view WrittenListScreen(edit filter: Text = "", edit page: Int = 1) at "/written" in Shell {
  live listing = await Server.written.list(chosen_offices(@filter), chosen_kinds(@filter), @page)
  live me = Server.account.me()
  live query = Query { filter: @filter, page: @page, page_size: 25 }  // as the server pages it
  live offices = @listing.offices.map(it => FilterOption { value: "{it.id}", label: it.office })
  live kinds = Progress.all.map(it => FilterOption { value: it.name, label: words(it) })
  live columns = [
    column("number", "No.", sortable: false, numeric: false),
    column("subject", "Question", sortable: false, cell_class: "wrap"),
    column("member", "Member", sortable: false),
    column(
      "office",
      "Office",
      sortable: false,
      filter: true,
      options: @offices,
      cell_class: "wrap",
    ),
    column("due_on", "Due", sortable: false),
    column("progress", "Status", sortable: false, filter: true, options: @kinds),
  ]
  live table = data_table.table(
    @listing.rows.map(row_for),
    row => "{row.number}",
    @columns,
    @query,
    server_total: @listing.total,
    on.query: (@filter, @page) = (value.filter, value.page),
  )

  <title>"Written questions"</title>
  <header>
    <hgroup>
      <h1>"Written questions"</h1>
      <p>"Each is due 14 days after it's sent. A written answer costs its member no turn."</p>
    </hgroup>
    if @me is some(some(me)) and me.role is :clerk {
      <a class="button" href="/pool/requests">"Requests"</a>
    }
  </header>
  <OverdueCounts offices={@listing.offices}/>
  <div class="row">
    <data_table.Filter table={@table} field="office"/>
    <data_table.Filter table={@table} field="progress"/>
  </div>
  <data_table.Table table={@table} label="Written questions" empty="No question has been sent yet.">
    view cell(row, field) {
      match field {
        "number" => <a class="row-link" href="/written/{row.number}">"W{row.number}"</a>
        "due_on" => if row.progress is not :withdrawn { "{locale.date(row.due_on)}" }
        "progress" => <span class="row result">
          <ProgressBadge progress={row.progress}/>
          if row.days_late > 0 { <small>{lateness(row.days_late)}</small> }
        </span>
        else => "{@table.cell_text(row, field)}"
      }
    }
  </data_table.Table>
  if @table.page_count > 1 {
    <Pagination page={@table.page_number} page_count={@table.page_count} on.change={@page = value}/>
  }
}

view OverdueCounts(offices: [OfficeTally]) {
  <dl class="stats" aria-label="Overdue answers">
    for tally in offices {
      <div>
        <dt>{tally.office}</dt>
        <dd class.danger={tally.overdue > 0}>"{tally.overdue.with_commas()} overdue"</dd>
      </div>
    }
  </dl>
}
