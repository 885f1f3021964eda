// An answer's words, in which a table that was pasted keeps its columns.

type Block = prose(Text) | rows(List<List<Text>>)

pub view AnswerWords(text: Str) {
  for at, block in blocks(text) key at {
    match block {
      :prose(words) => <p class="wording">{words}</p>
      :rows(rows) => <PastedTable rows={rows}/>
    }
  }
}

// A short row isn't filled out, or one wide row above many short ones could make millions of cells.
view PastedTable(rows: [List<Text>]) {
  <div class="pasted">
    <table style.--columns="{rows.map(row => row.size).max() else 0}">
      <tbody>
        for row_at, row in rows key row_at {
          <tr>
            for at, cell in row key at { <td>{cell}</td> }
          </tr>
        }
      </tbody>
    </table>
  </div>
}

// Two or more lines in a row that have tabs are a table. One by itself has nothing to line up with.
fn blocks(text: Str) -> List<Block> {
  lines = text.split('\n').list()
  var found = List<Block>(), prose = "", rows = List<List<Text>>()
  for at, line in lines {
    goes_on = lines.get(at + 1)?.has('\t') == true
    if line.has('\t') and (goes_on or not rows.is_empty()) {
      if not prose.is_empty() { found.push(:prose(replace(edit prose, ""))) }
      rows.push(line.split('\t').list().map(cell => Text(cell)))
      if not goes_on { found.push(:rows(replace(edit rows, []))) }
    } else {
      prose.add(if at + 1 < lines.size { "{line}\n" } else { line })
    }
  }

  if not prose.is_empty() { found.push(:prose(prose)) }
  found
}

test blocks {
  "\nOne\n\nTwo \n"       => [:prose("\nOne\n\nTwo \n")]
  "1.\tOne\nTwo\n\tThree" => [:prose("1.\tOne\nTwo\n\tThree")]
  "\ta\nb\t\t\n"          => [:rows([["", "a"], ["b", "", ""]])]
  "One\na\tb\n\t\n\nTwo"  => [:prose("One\n"), :rows([["a", "b"], ["", ""]]), :prose("\nTwo")]
  "\t\n\t\n\n\t\n\t"      => [:rows([["", ""], ["", ""]]), :prose("\n"), :rows([["", ""], ["", ""]])]
}
