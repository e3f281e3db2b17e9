// Finding a signal by its name, in the book and in a briefing's editor.
import test_tabs { BrowserTab, css }
import server/scenarios
import ./boat { head_of_full_book, new_diver, new_guide }
import ./main { play }

with scenarios, test_tabs

fn found_in_book(tab: BrowserTab, typed: Str) -> List<Text> {
  tab.type("Search by name", typed)
  tab.texts(css(".signal-card h3"))
}

fn offered(editor: BrowserTab, typed: Str) -> List<Text> {
  editor.type("Creatures to look for", typed)
  editor.texts(css("[role=option]"))
}

test "the book's search ignores spacing and punctuation, as well as capitals and accents" {
  play(() => {
    _ = head_of_full_book()
    tab = new_diver("dina").open_tab("/")
    expect found_in_book(tab, "Ears wont clear") == ["Ears won't clear"]
    expect found_in_book(tab, "Somethings wrong") == ["Something's wrong"]
    expect found_in_book(tab, "Lion fish") == ["Lionfish"]
    expect found_in_book(tab, "reefshark") == ["Reef shark"]
    for typed in ["RAY", "ráy"] {
      expect found_in_book(tab, typed) == ["Blue-spotted ray", "Giant moray", "Manta ray"]
    }

    expect found_in_book(tab, "-").size == 24
    expect found_in_book(tab, "+") == []
  })
}

test "a briefing's editor searches in the same way, but only among the creatures" {
  play(() => {
    _ = head_of_full_book()
    editor = new_guide("gus").open_tab("/briefings/new")
    expect offered(editor, "blue spotted") == ["Blue-spotted ray"]
    expect offered(editor, "Lion fish") == ["Lionfish"]
    expect offered(editor, "Ears wont clear") == []
    expect offered(editor, "-").size == 14
  })
}
