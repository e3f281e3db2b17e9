// Finding a signal by its name, in the book and in a briefing's editor.
import test_tabs { BrowserTab, css }
import server/scenarios
import ./boat { head_of_full_book, id_in_use, jaws, new_diver, new_guide, propose, propose_edit, retire_as }
import ./main { play }

with scenarios, test_tabs

fn found_in_book(tab: BrowserTab, typed: Str) -> List<Text> {
  tab.type("Search by name", typed)
  tab.texts(css(".signal-card h3"))
}

fn offered(editor: BrowserTab, typed: Str) -> List<Text> {
  editor.type("Creatures to look for", typed)
  editor.texts(css("[role=option]"))
}

test "the book's search ignores spacing and punctuation, as well as capitals and accents" {
  play(() => {
    _ = head_of_full_book()
    tab = new_diver("dina").open_tab("/")
    expect found_in_book(tab, "Ears wont clear") == ["Ears won't clear"]
    expect found_in_book(tab, "Somethings wrong") == ["Something's wrong"]
    expect found_in_book(tab, "Lion fish") == ["Lionfish"]
    expect found_in_book(tab, "reefshark") == ["Reef shark"]
    for typed in ["RAY", "ráy"] {
      expect found_in_book(tab, typed) == ["Blue-spotted ray", "Giant moray", "Manta ray"]
    }

    expect found_in_book(tab, "-").size == 24
    expect found_in_book(tab, "+") == []
  })
}

test "a briefing's editor searches in the same way, but only among the creatures" {
  play(() => {
    _ = head_of_full_book()
    editor = new_guide("gus").open_tab("/briefings/new")
    expect offered(editor, "blue spotted") == ["Blue-spotted ray"]
    expect offered(editor, "Lion fish") == ["Lionfish"]
    expect offered(editor, "Ears wont clear") == []
    expect offered(editor, "-").size == 14
  })
}

fn taken(name: Str) -> Text {
  "A signal called “{name}” is already in use, proposed or retired. Edit that one instead."
}

test "a refusal gives the other signal's name as it's saved" {
  play(() => {
    (_, gus) = (head_of_full_book(), new_guide("gus"))
    expect propose(gus, "Blue spotted ray", jaws) fails e and e.message == taken("Blue-spotted ray")
  })
}

test "a refusal gives the name that was matched, and the one in use if both were" {
  play(() => {
    (head, gus) = (head_of_full_book(), new_guide("gus"))
    propose_edit(gus, id_in_use(gus, "Lionfish"), "Lion-fish", jaws)
    expect propose(gus, "Lion-fish", jaws) fails e and e.message == taken("Lionfish")

    octopus = id_in_use(gus, "Octopus")
    propose_edit(gus, octopus, "Reef octopus", jaws)
    if each(false, true) { retire_as(head, octopus) }
    expect propose(gus, "reef-octopus", jaws) fails e and e.message == taken("Reef octopus")
    expect propose(gus, "OCTOPUS!", jaws) fails e and e.message == taken("Octopus")
  })
}
