// Every published paper, and a search of the published questions and their answers.
import fields
import locale
import router
import time
import extra/data_table { column }
import extra/data_table/pagination { Pagination }
import ../../src/archive { Found, PaperSummary }
import ./entry { EntryRow, tally }
import ./layout { Shell }
import ./parts { offices }
import ./written_entry { WrittenRow }

view ArchiveScreen(search: Text = "", page: u16 = 1) at "/papers" in Shell {
  live summaries = await Server.archive.summaries()
  live found = await Server.archive.search(search, page)

  <title>"Archive"</title>
  <hgroup><h1>"Archive"</h1><p>"Every paper that has been published."</p></hgroup>
  <form class="row search" role="search" key={search} on.submit={look_for(form)}>
    <input
      type="search"
      name="words"
      value={search}
      aria-label="Words to search for"
      placeholder="A subject, a member, a minister or words from an answer"
    />
    <button class="primary">"Search"</button>
    if not search.is_blank() { <a class="button ghost" href="/papers">"All papers"</a> }
  </form>
  if search.is_blank() {
    <PaperTable summaries={@summaries}/>
  } else {
    <Matches found={@found}/>
    if @found.page_count > 1 {
      <Pagination
        page={page}
        page_count={@found.page_count}
        on.change={router.push("/papers?search={search}&page={value}")}
      />
    }
  }
}

fn look_for(words: Text) { router.push("/papers?search={words}") }

view Matches(found: Found) {
  if found.total == 0 {
    <p class="empty">"No published question has all of those words."</p>
  } else {
    <p role="status" class="muted">
      "{found.total.with_noun("question", "questions")}, newest first"
    </p>
    <ol class="sheet entries">
      for at, found_one in found.matches key at {
        match found_one {
          :on_paper(date, entry) => <EntryRow entry={entry}>
            <p class="byline source">
              <a href="/papers/{entry.place.paper}#q{entry.place.number}">
                "Paper No. {entry.place.paper}"
              </a>
              " · {locale.date(date, :long)}"
            </p>
          </EntryRow>
          :written(question) => <WrittenRow written={question}>
            <p class="byline source">
              <a href="/written/{question.number}">"Written question W{question.number}"</a>
            </p>
          </WrittenRow>
        }
      }
    </ol>
  }
}

data Row { number: Int, date: time.Date, ministers: Text, result: Text }

Row is fields.Fields

fn row_for(summary: PaperSummary) -> Row {
  Row {
    number: summary.number,
    date: summary.date,
    ministers: offices(summary.attending),
    result: if summary.stage is :called_off { "Called off" } else { tally(summary.outcomes) },
  }
}

view PaperTable(summaries: [PaperSummary]) {
  live columns = [
    column("number", "Paper", numeric: false),
    column("date", "Sitting"),
    column("ministers", "Ministers", sortable: false, cell_class: "wrap"),
    column("result", "Questions", sortable: false),
  ]
  live table = data_table.table(
    summaries.map(row_for),
    row => "{row.number}",
    @columns,
    default_sort: "-number",
  )

  <data_table.Table table={@table} label="Papers" empty="No paper has been published yet.">
    view cell(row, field) {
      match field {
        "number" => <a class="row-link" href="/papers/{row.number}">"No. {row.number}"</a>
        "date" => "{locale.date(row.date, :full)}"
        else => "{@table.cell_text(row, field)}"
      }
    }
  </data_table.Table>
  if @table.page_count > 1 { <data_table.Footer table={@table}/> }
}
