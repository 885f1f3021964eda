// A table that's pasted into an answer keeps its columns. These measure the page, so they run in
// Chromium.
import random
import test_tabs { BrowserTab, css, open_tab }
import server/scenarios { TestClient }
import ./callers { joined }
import ./chamber {
  ask, ask_in_writing, close_paper, correct_answer, open_chamber, publish, send_request, set_up,
}
import ./main { play }
import ./model { AnswerText }

with scenarios, test_tabs

// Enters the same answer on the page for paper 1, which is then closed, and for W1. Returns the
// clerk.
fn answer_both(text: Str) -> TestClient {
  (clerk, ann) = (open_chamber(), joined("ann"))
  ask(ann, "Beds")
  ask_in_writing(ann, "Wards")
  publish(clerk, set_up(clerk))
  _ = send_request(clerk, "Wards")
  office = clerk.open_tab("/sittings/record/1")
  office.paste("Answer to question 1", text)
  office.click("Record answer 1")
  office.visit("/written/1")
  office.paste("Answer", text)
  office.click("Record the answer")
  office.close()
  close_paper(clerk, 1)
  clerk
}

fn is_under(tab: BrowserTab, figure: Str, heading: Str) -> Bool {
  (cells, headings) =
    (tab.bounding_boxes(css("td", text: figure)), tab.bounding_boxes(css("td", text: heading)))
  cells.map(it => it.x) == headings.map(it => it.x) and cells[0].y > headings[0].y
}

// A width and whether it's printed: a desk, a phone and a sheet of paper.
const media: List<(Int, Bool)> = [(1_200, false), (390, false), (700, true)]

const figures =
  "The figures follow.\nYear\tBeds\tWaiting\n2024, to the end of September\t210\t9\n2025\t\t12"

test "each figure stays under its heading, wherever its answer is shown" {
  set_time_limit(2m)
  play(() => {
    clerk = answer_both(figures)
    tab = clerk.open_tab("/")
    for address in ["/papers/1", "/written/1", "/papers?search=210", "/sittings/record/1"] {
      tab.visit(address)
      shown = if address.contains("search") { 2 } else { 1 }
      for (width, is_printing) in media {
        tab.resize(width, 800)
        tab.set_printing(is_printing)
        expect tab.texts(css(".answer p.wording")) == List.filled(shown, "The figures follow.")
        expect is_under(tab, "210", "Beds")
        expect is_under(tab, "9", "Waiting") and is_under(tab, "12", "Waiting")
        expect tab.texts(css("tr:last-child td:nth-child(2)")) == List.filled(shown, "")
        expect not tab.overflows_horizontally(css("html, .answer div"))
      }

      tab.set_printing(false)
    }
  })
}

test "a table keeps an empty first cell, and gets no mark if its correction is saved untouched" {
  set_time_limit(2m)
  play(() => {
    (text, heading) = each((figures, "Beds"), ("\t2024\t2025\nBeds\t210\t212", "2024"))
    office = answer_both(text).open_tab("/")
    for (address, button) in [
      ("/sittings/record/1", "Correct answer 1"),
      ("/written/1", "Correct"),
    ] {
      office.visit(address)
      office.click(button)
      expect office.value("Answer") == text
      office.click("Save")
      expect office.count(css("dialog")) == 0 and not office.has_text(css(".answer"), "corrected")
      expect is_under(office, "210", heading)
    }
  })
}

// The last is written from right to left, and has a mark that reverses whatever follows it.
const kinds_of_cell: List<Text> = [
  "",
  "",
  "7",
  "1,234,567",
  "Beds that were open on the last day of the quarter, in all of the wards",
  "Llanfairpwllgwyngyllgogerychwyrndrobwllllantysiliogogogoch",
  "מיטות \u{202e}12",
]

test "whatever a table's shape, each cell is in its own row and column, and none is cut off in print" {
  set_time_limit(2m)
  var rng = random.new(each(0..2))
  play(() => {
    (clerk, tab) = (answer_both("None"), open_tab("/", browser: "visitor"))
    for columns in [2, 3, 6, 12, 30] {
      // The rows under the headings may stop short.
      rows = List.filled_by(4, row => {
        size = if row == 0 { columns } else { 2 + rng.below(columns - 1) }
        List.filled_by(size, _ => kinds_of_cell[rng.below(kinds_of_cell.size)])
      })

      lines = rows.map(row => row.join("\t")).join(if columns == 3 { "\r\n" } else { "\n" })
      correct_answer(clerk, 1, 1, AnswerText.of("Before\n{lines}\nAfter") else never)
      tab.reload()
      expect tab.texts(css(".answer p.wording")) == ["Before", "After"]
      for (width, is_printing) in media {
        tab.resize(width, 800)
        tab.set_printing(is_printing)
        expect_grid(tab, rows)
        expect not tab.overflows_horizontally(
          css(if is_printing { "html, .answer, .pasted, table" } else { "html" })
        )
      }

      tab.set_printing(false)
    }
  })
}

fn expect_grid(tab: BrowserTab, rows: [List<Text>]) {
  expect not tab.overflows_horizontally(css("td"))
  headings = tab.bounding_boxes(css("tr:first-child td"))
  for at in 1..headings.size { expect headings[at].x > headings[at - 1].x }
  var above = -1.0
  for at, row in rows {
    target = css("tr:nth-child({at + 1}) td")
    expect tab.texts(target) == row
    cells = tab.bounding_boxes(target)
    expect cells.map(it => (it.x, it.width)) == headings[..row.size].map(it => (it.x, it.width))
    expect cells.all(it => it.y == cells[0].y) and cells[0].y > above
    above = cells[0].y
  }
}

test "a long cell doesn't squeeze a figure onto two lines" {
  set_time_limit(2m)
  play(() => {
    tab = answer_both("a\tb\nc\t1,234,567\n{"Long words ".repeat(100)}\td").open_tab("/")
    for (width, is_printing) in media {
      tab.resize(width, 800)
      tab.set_printing(is_printing)
      expect tab.bounding_box(css("td", text: "1,234,567")).height
        < tab.bounding_box(css("td", text: "b")).height * 1.2
    }
  })
}
