import test_tabs { BrowserTab, css, open_tab }
import server/scenarios { anonymous, wait }
import ../share/gesture { Gesture }
import ./boat {
  fin, fist_on_chest, head_guide, head_of_full_book, jaws, new_diver, propose, propose_edit,
  put_in_use,
}
import ./main { play }
import ./sign_ins { join_by_form }

with scenarios

test "the book opens once a visitor has joined, and a sign-out closes every tab" with test_tabs {
  play(() => {
    expect anonymous().send(Server.book.in_use()) fails e and e.kind is :signed_out
    tab = open_tab("/")
    join_by_form(tab, "dina")
    expect tab.is_visible("No signals have been approved yet.")
    open_tab("/").click("Sign out")
    expect tab.is_visible("Sign in") and not tab.is_visible("No signals have been approved yet.")
  })
}

fn names_shown(tab: BrowserTab) -> List<Text> { tab.texts(css(".signal-card h3")) }

test "the book has the versions in use, by kind and then by name" with test_tabs {
  play(() => {
    head = head_guide()
    shark = put_in_use(head, "Shark", fin)
    _ = (put_in_use(head, "moray", jaws), put_in_use(head, "Stop", fist_on_chest, :safety))
    _ = propose(head, "Turtle", jaws)
    propose_edit(head, shark, "Reef shark", jaws)
    tab = new_diver("dina").open_tab("/")
    expect tab.texts(css("h2, h3")) == ["Safety", "Stop", "Creatures", "moray", "Shark"]
    expect tab.is_visible("3 signals in use on this boat")
    expect tab.is_visible("Flat hand, held still, at the forehead.")
  })
}

test "at night a drawing has a torch, and no trace of the second hand" with test_tabs {
  play(() => {
    head = head_guide()
    _ = put_in_use(head, "Lionfish", Gesture(:spread, :wiggle, :chest, :crossed))
    tab = head.open_tab("/")
    expect tab.is_visible(
      "Spread fingers, fingers wiggle, on the chest. Second hand: crossed at the wrists."
    )
    expect tab.count(css(".second-hand")) == 1 and tab.count(css(".torch")) == 0
    expect tab.attribute(css(".first-hand"), "transform") == "translate(124 192)"
    tab.click("At night")
    expect tab.is_visible("Spread fingers, fingers wiggle, on the chest.")
    expect tab.count(css(".second-hand")) == 0 and tab.count(css(".torch")) == 1
    expect tab.attribute(css(".moves-wiggle > g"), "transform") == "rotate(0)"
    expect names_shown(tab) == ["Lionfish"]
  })
}

test "a signal can be looked up by its name, or by any of the features that were seen"
    with test_tabs {
  play(() => {
    tab = head_of_full_book().open_tab("/")
    tab.type("Search by name", "RAY ")
    expect names_shown(tab) == ["Blue-spotted ray", "Giant moray", "Manta ray"]
    tab.type("Search by name", "")
    tab.type("Hand shape", "Fist")
    expect names_shown(tab) == ["Danger that way", "Low on air", "Hammerhead", "Napoleon wrasse"]
    tab.type("Movement", "Taps")
    expect names_shown(tab) == ["Napoleon wrasse"]
    tab.type("Place", "At the ear")
    expect tab.is_visible("No signal in use is like that.")
  })
}

// ## Look-alikes

test "the look-alikes are counted and listed for each light" with test_tabs {
  play(() => {
    head = head_guide()
    tab = new_diver("dina").open_tab("/look-alikes")
    expect tab.is_visible("No two signals look alike in this light.")

    _ = put_in_use(head, "Stop", Gesture { ..fin, place: :in_front }, :safety)
    _ = put_in_use(head, "Shark", Gesture { ..fin, second_hand: :points })
    _ = put_in_use(head, "Moray", jaws)
    _ = put_in_use(head, "Crocodilefish", Gesture { ..jaws, second_hand: :beneath })
    _ = propose(head, "Unapproved", jaws)
    wait(15s)
    expect tab.texts(css(".stats dd")) == ["1", "2", "1"]
    expect tab.texts(css("h2, h3, h4, mark")) == [
      "With a safety signal (1)",
      "Only the place differs",
      "Stop",
      "In front",
      "Shark",
      "At the forehead",
      "Between creatures (1)",
      "Identical",
      "Crocodilefish",
      "Moray",
    ]
    expect tab.count(css(".badge.night")) == 2 and tab.count(css(".torch")) == 4

    tab.click("By day")
    expect tab.texts(css("h2, h3, h4, mark")) == [
      "Between creatures (1)",
      "Only the second hand differs",
      "Crocodilefish",
      "Flat beneath",
      "Moray",
      "Not used",
    ]
    expect tab.count(css(".badge.night")) == 0
  })
}

test "a long list of pairs is shown a part at a time" with test_tabs {
  play(() => {
    head = head_guide()
    for number in 1..=8 { _ = put_in_use(head, "Shark {number}", fin) }
    tab = head.open_tab("/look-alikes")
    expect tab.is_visible("Between creatures (28)") and tab.count(css(".pair")) == 24
    tab.click("Show more")
    expect tab.count(css(".pair")) == 28 and not tab.is_visible("Show more")
  })
}

// ## One signal

test "a signal's page has its features and its look-alikes" with test_tabs {
  play(() => {
    _ = head_of_full_book()
    tab = new_diver("dina").open_tab("/")
    tab.click("Oceanic whitetip")
    expect tab.texts(css(".features dd"))
      == ["Flat hand", "Held still", "On top of the head", "Points at the first"]
    expect tab.texts(css("h4")) == ["Oceanic whitetip", "Stop", "Oceanic whitetip", "Reef shark"]
    tab.back()
    tab.click("Octopus")
    expect tab.is_visible("Nothing in use looks like it, by day or at night.")
  })
}

test "only guides can open a signal that isn't in use" with test_tabs {
  play(() => {
    head = head_guide()
    address = "/signals/{propose(head, "Shark", fin)}"
    expect head.open_tab(address).is_visible("Not in use yet")
    expect new_diver("dina").open_tab(address).is_visible("That signal isn't in the book.")
  })
}

test "a signal is drawn with the hand and the mark that were picked, in both lights"
    with test_tabs {
  play(() => {
    tab = head_guide().open_tab("/propose")
    tab.type("Name", "Dolphin")
    for choice in ["Hooked finger", "Ripples"] { tab.click(choice) }
    fingers = tab.attribute(css("[value=hook] + svg .hand-palm + .hand-finger"), "d")
    mark = tab.attribute(css("[value=ripple] + svg .motion"), "d")
    tab.click("Send for approval")
    expect tab.attribute(css(".portrait .by-day .hand-palm + .hand-finger"), "d") == fingers
    expect tab.attribute(css(".portrait .by-night .hand-palm + .hand-finger"), "d") == fingers
    expect tab.attribute(css(".portrait .by-day .motion"), "d") == mark
    expect tab.attribute(css(".portrait .by-night .motion"), "d") == mark
  })
}
