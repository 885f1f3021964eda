import calls { Edit }
import test_tabs { css, open_tab }
import server/scenarios { anonymous, wait }
import ./callers { id_of, invited, joined, signed_in }
import ./chamber {
  answer, answer_in_writing, ask, ask_in_writing, change_minister, close_paper, health,
  open_chamber, publish, remove_answer, reopen_paper, send_request, set_in_writing, set_up,
  transport, visitor_reads, wait_until_march, withdraw,
}
import ./main { play }
import ./model { Profile }
import ./people

with scenarios, test_tabs

// Paper 1 has Beds (answered), Ferries (not reached) and Nurses (answered). Paper 2, which is still
// open, has Ferries (answered), Wards (withdrawn) and Buses. Cy has asked nothing, and Di has left.
fn hold_two_sittings() {
  (clerk, ann, bo, _) = (open_chamber(), joined("ann"), joined("bo"), joined("cy"))
  clerk.send(Server.people.set_left(invited("di").1, true))
  for subject in ["Beds", "Nurses", "Wards", "Secrets"] { ask(ann, subject) }
  ask(bo, "Ferries", to: transport)
  publish(clerk, set_up(clerk))
  answer(clerk, 1, 1)
  answer(clerk, 1, 3, "The café is hiring.")
  close_paper(clerk, 1)

  wait(24h)
  ask(bo, "Buses", to: transport)
  publish(clerk, set_up(clerk, day: 2))
  answer(clerk, 2, 1)
  withdraw(ann, "Wards")
}

test "the archive lists each paper, and finds only what has been published" {
  play(() => {
    hold_two_sittings()
    tab = open_tab("/papers", browser: "visitor")
    expect tab.texts(css("tbody a")) == ["No. 2", "No. 1"]
    expect tab.texts(css("tbody td:last-child"))
      == ["1 answered · 1 to be asked · 1 withdrawn", "2 answered · 1 not reached"]

    searches: List<(Str, List<Text>)> = [
      ("ferries", ["Ferries", "Ferries"]),
      ("CAFE ann", ["Nurses"]),
      ("transport", ["Ferries", "Buses", "Ferries"]),
      ("secrets", []),
    ]
    for (words, subjects) in searches {
      tab.type("Words to search for", words)
      tab.click("Search")
      expect tab.texts(css(".entries h3")) == subjects
    }

    expect tab.is_visible("No published question has all of those words.")
  })
}

test "any kind of space separates the words of a search" {
  play(() => {
    hold_two_sittings()
    space = each(" ", "\t", "\u{a0}", "\u{2009}", "\u{202f}", "\u{3000}")
    found = anonymous().send(Server.archive.search("hiring{space}nurses", 1))
    expect found.matches is [:on_paper(_, entry)] and entry.printed.subject == "Nurses"
    expect anonymous().send(Server.archive.search(space, 1)).total == 0
  })
}

test "the second page of a search starts where the first one ends" {
  play(() => {
    (clerk, ann) = (open_chamber(), joined("ann"))
    for _ in 0..22 { ask(ann, "Beds") }
    publish(clerk, set_up(clerk, places: 22))
    tab = open_tab("/papers?search=beds", browser: "visitor")
    expect tab.is_visible("22 questions, newest first") and tab.count(css(".numeral")) == 20
    tab.click(css("main nav button", text: "2"))
    expect tab.texts(css(".numeral")) == ["21", "22"]
    expect anonymous().send(Server.archive.search("a ".repeat(21), 1)) fails e
      and e.kind is :invalid
  })
}

test "the table of turns counts answers, places and unreached questions" {
  play(() => {
    hold_two_sittings()
    clerk = signed_in("clerk")
    clerk.send(Server.people.set_left(id_of(clerk, "bo"), true))
    tab = open_tab("/turns", browser: "visitor")
    expect tab.texts(css("tbody small")) == ["", "No longer a member", ""]
    expect tab.texts(css("tbody a")) == ["ann", "bo", "cy"]
    expect tab.texts(css(".gauge b")) == ["2", "1", "0"]
    expect tab.attribute(css("tr:nth-child(2) .gauge i"), "style")?.contains("50%") == true
    expect tab.texts(css("tbody td:nth-child(3)")) == ["3", "3", "0"]
    expect tab.texts(css("tbody td:nth-child(4)")) == ["0", "1", "0"]
    expect tab.texts(css("tbody td:nth-child(5)")) == ["Mar 1, 2027", "Mar 2, 2027", ""]
  })
}

test "a search finds written questions and their answers, among the papers by their days" {
  play(() => {
    (clerk, ann) = (open_chamber(), joined("ann"))
    for subject in ["Wards", "Nurses", "Doctors", "Secrets"] { ask_in_writing(ann, subject) }
    ask(ann, "Beds")
    _ = send_request(clerk, "Wards")
    publish(clerk, set_up(clerk, day: 2))
    wait_until_march(2)
    close_paper(clerk, 1)
    _ = send_request(clerk, "Nurses")
    publish(clerk, set_up(clerk, day: 3))
    wait_until_march(4)
    close_paper(clerk, 2)
    set_in_writing(ann, "Beds")
    change_minister(clerk, health, holder: "Hope")
    expect send_request(clerk, "Beds") == 3
    answer_in_writing(clerk, 1, "Twelve, with the café.")

    searches: List<(Str, List<Text>)> = [
      (
        "about",
        [
          "Written question W3",
          "Paper No. 2",
          "Written question W2",
          "Paper No. 1",
          "Written question W1",
        ],
      ),
      ("hope", ["Written question W3", "Written question W1"]),
      ("secrets", []),
      ("TWELVE cafe wards", ["Written question W1"]),
    ]
    tab = open_tab("/papers", browser: "visitor")
    for (words, sources) in searches {
      tab.type("Words to search for", words)
      tab.click("Search")
      expect tab.texts(css(".source a")) == sources
    }

    expect tab.texts(css(".answer .wording")) == ["Twelve, with the café."]
    tab.click("Written question W1")
    expect tab.address() == "/written/1"
  })
}

fn subjects_found(words: Str) -> List<Text> {
  visitor_reads("/papers?search={words}", ".entries h3")
}

test "a paper and a search go by the constituency that was printed, and Turns by the present one" {
  play(() => {
    (clerk, (ann, ann_id)) = (open_chamber(), invited("ann"))
    north = Profile { name: "Ann", constituency: "North Isles" }
    south = Profile { name: "Ann", constituency: "South Isles" }
    _ = clerk.send(Server.people.update(ann_id, Edit.of(Profile { name: "ann" }, north)))
    ask(ann, "Beds")
    publish(clerk, set_up(clerk))
    _ = clerk.send(Server.people.update(ann_id, Edit.of(north, south)))

    expect visitor_reads("/papers/1", ".question > .byline")
      == ["Ann (North Isles) to the Minister for Health"]
    expect subjects_found("north") == ["Beds"] and subjects_found("south").is_empty()
    expect visitor_reads("/turns", "tbody small") == ["South Isles"]
  })
}

test "a search finds an answer by the name that it's credited to, until it's removed" {
  play(() => {
    (clerk, ann) = (open_chamber(), joined("ann"))
    ask(ann, "Beds")
    publish(clerk, set_up(clerk))
    change_minister(clerk, health, holder: "Hope")
    answer(clerk, 1, 1)
    close_paper(clerk, 1)
    expect subjects_found("hope+hal") == ["Beds"]

    reopen_paper(clerk, 1)
    remove_answer(clerk, 1, 1)
    expect subjects_found("hope").is_empty() and subjects_found("hal") == ["Beds"]
    expect visitor_reads("/papers?search=hal", ".removal")
      == ["An answer was removed on Mar 1, 2027"]
  })
}
