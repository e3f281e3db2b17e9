// A retired signal's page, and a proposal to bring one back.
import test_tabs { BrowserTab, css }
import server/scenarios { TestClient }
import ../share/gesture { Gesture }
import ../share/signal { Version }
import ./boat {
  editing, entry_for, fin, head_guide, head_of_full_book, id_in_use, jaws, new_diver, new_guide,
  propose, propose_edit, put_in_use, retire_as, withdraw_as,
}
import ./main { play }

with scenarios, test_tabs

fn changes(tab: BrowserTab) -> List<Text> { tab.texts(css(".changes li")) }

test "a signal that was retired while an edit waited leads with the version last in use" {
  play(() => {
    (head, gus) = (head_of_full_book(), new_guide("gus"))
    id = id_in_use(gus, "Octopus")
    gesture = Gesture(:claw, :tap, :side, :unused)
    _ = gus.send(editing(gus, id, Version {
      name: "Reef octopus",
      gesture,
      tip: "A beard of arms.",
    }))

    retire_as(head, id)
    tab = gus.open_tab("/signals/{id}")
    expect tab.texts(css("h1, hgroup .badge")) == ["Octopus", "Retired"]
      and tab.title() == "Octopus"
    expect tab.texts(css(".portrait :is(dd, blockquote)"))
      == ["Claw", "Fingers wiggle", "At the mouth", "Not used", "A beard of arms."]
    expect tab.name_of(css(".portrait .by-night")) == "Claw, fingers wiggle, at the mouth."
    expect tab.texts(css("section:has(.proposal) :is(h2, h3)")) == ["Sent back", "Reef octopus"]
    expect changes(tab) == [
      "Name: Octopus → Reef octopus",
      "Movement: Fingers wiggle → Taps",
      "Place: At the mouth → Out to the side",
    ]
    tab.click("Edit")
    expect tab.value("Name") == "Reef octopus" and tab.is_checked("Taps")
    expect new_diver("dina").open_tab("/signals/{id}").is_visible("That signal isn't in the book.")
  })
}

test "once its proposal is withdrawn, a retired signal holds only the name that it had in use" {
  play(() => {
    (head, gus) = (head_of_full_book(), new_guide("gus"))
    id = id_in_use(gus, "Octopus")
    propose_edit(gus, id, "Reef octopus", jaws)
    retire_as(head, id)
    withdraw_as(gus, id)
    tab = gus.open_tab("/signals/{id}")
    expect tab.texts(css("h1, hgroup .badge")) == ["Octopus", "Retired"]
    expect tab.count(css(".proposal")) == 0
    expect tab.texts(css(".history p"))[0] == "gus withdrew the proposal"
    expect propose(gus, "Octo-pus", jaws) fails e and e.message.contains("“Octopus” is already")
    expect propose(gus, "Reef octopus", jaws) succeeds
  })
}

test "a proposal to bring a signal back lists what it changes, and has its own look-alikes" {
  play(() => {
    (head, gus) = (head_of_full_book(), new_guide("gus"))
    id = id_in_use(gus, "Turtle")
    retire_as(head, id)
    var hooked = entry_for(gus, id).latest.version
    hooked.gesture.shape = :hook
    _ = gus.send(editing(gus, id, hooked))
    tab = head.open_tab("/review")
    for address in ["/review", "/signals/{id}"] {
      tab.visit(address)
      expect tab.is_visible("This would bring a retired signal back.")
      expect changes(tab) == ["Hand shape: Thumb and pinkie → Hooked finger"]
      expect tab.texts(css(".proposal-check b")) == ["Turn around", "Spinner dolphin"]
    }

    expect tab.texts(css(".features dd"))[0] == "Thumb and pinkie"
    expect tab.texts(css(".pair h4")) == ["Turtle", "Turn around"]
  })
}

test "any proposal lists the same changes once its signal is retired" (drawn: Version) {
  set_time_limit(120s)
  play(() => {
    head = head_guide()
    id = put_in_use(head, "Shark", fin)
    _ = head.send(editing(head, id, Version { ..drawn, name: "Reef shark" }))
    tab = head.open_tab("/signals/{id}")
    while_in_use = changes(tab)
    expect while_in_use.first() == "Name: Shark → Reef shark"
    retire_as(head, id)
    for address in ["/signals/{id}", "/review"] {
      tab.visit(address)
      expect changes(tab) == while_in_use
    }
  })
}
