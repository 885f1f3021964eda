// A table that's pasted into an answer keeps its columns. These measure the page, so they run in
// Chromium.
import test_tabs { BrowserTab, css, open_tab }
import server/scenarios { TestClient }
import ./account { joined }
import ./chamber { ask, ask_in_writing, close_paper, open_chamber, publish, send_request, set_up }
import ./main { play }

with scenarios, test_tabs

// Enters the same answer on the page for paper 1, which is then closed, and for W1. Returns the
// clerk.
fn answer_both(text: Str) -> TestClient {
  (clerk, ann) = (open_chamber(), joined("ann"))
  ask(ann, "Beds")
  ask_in_writing(ann, "Wards")
  publish(clerk, set_up(clerk))
  _ = send_request(clerk, "Wards")
  office = clerk.open_tab("/sittings/record/1")
  office.paste("Answer to question 1", text)
  office.click("Record answer 1")
  office.visit("/written/1")
  office.paste("Answer", text)
  office.click("Record the answer")
  office.close()
  close_paper(clerk, 1)
  clerk
}

fn is_under(tab: BrowserTab, figure: Str, heading: Str) -> Bool {
  (cells, headings) =
    (tab.bounding_boxes(css("td", text: figure)), tab.bounding_boxes(css("td", text: heading)))
  cells.map(it => it.x) == headings.map(it => it.x) and cells[0].y > headings[0].y
}

const figures =
  "The figures follow.\nYear\tBeds\tWaiting\n2024, to the end of September\t210\t9\n2025\t\t12"

test "each figure stays under its heading, wherever its answer is shown" {
  set_time_limit(2m)
  play(() => {
    clerk = answer_both(figures)
    tab = clerk.open_tab("/")
    for address in ["/papers/1", "/written/1", "/papers?search=210", "/sittings/record/1"] {
      tab.visit(address)
      shown = if address.contains("search") { 2 } else { 1 }
      for (width, is_printing) in [(1_200, false), (390, false), (700, true)] {
        tab.resize(width, 800)
        tab.set_printing(is_printing)
        expect tab.texts(css(".answer p.wording")) == List.filled(shown, "The figures follow.")
        expect is_under(tab, "210", "Beds")
        expect is_under(tab, "9", "Waiting") and is_under(tab, "12", "Waiting")
        expect tab.texts(css("tr:last-child td:nth-child(2)")) == List.filled(shown, "")
        expect not tab.overflows_horizontally(css("html, .answer div"))
      }

      tab.set_printing(false)
    }
  })
}

test "a table keeps an empty first cell, and gets no mark if its correction is saved untouched" {
  set_time_limit(2m)
  play(() => {
    (text, heading) = each((figures, "Beds"), ("\t2024\t2025\nBeds\t210\t212", "2024"))
    office = answer_both(text).open_tab("/")
    for (address, button) in [
      ("/sittings/record/1", "Correct answer 1"),
      ("/written/1", "Correct"),
    ] {
      office.visit(address)
      office.click(button)
      expect office.value("Answer") == text
      office.click("Save")
      expect office.count(css("dialog")) == 0 and not office.has_text(css(".answer"), "corrected")
      expect is_under(office, "210", heading)
    }
  })
}
