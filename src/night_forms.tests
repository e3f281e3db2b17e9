// Writing a night form, and how the screens show and compare one.
import test_tabs { BrowserTab, css }
import server/scenarios { kill, start, TestClient, wait }
import ../share/signal { NightForm, Version }
import ./boat {
  approve_as, enter_night_form, entry_for, fin, head_guide, head_of_full_book, id_in_use, jaws,
  mark_as, named, new_diver, new_guide, night_box, night_form, one_jaw, propose_night_form,
  put_in_use, put_night_form_in_use, versions_in_use,
}
import ./main { play }

with scenarios, test_tabs

// ## Look-alikes

// The pairs by day, those at night, and those that are identical at night.
fn pair_counts(reader: TestClient) -> List<Text> {
  reader.open_tab("/look-alikes").texts(css(".stats dd"))
}

// All that the card of a pair says, or nothing if the screen has no such pair.
fn pair_card(tab: BrowserTab, first: Str, second: Str) -> List<Text> {
  for number in 1..=tab.count(css(".pair")) {
    for list in ["section:first-of-type", "section:nth-of-type(2)"] {
      said = tab.texts(css("{list} .pair:nth-child({number}) :is(h3, h4, mark, .badge)"))
      if said.has(first) and said.has(second) { return said }
    }
  }

  []
}

fn head_of_book_with_three_night_forms() -> TestClient {
  head = head_of_full_book()
  put_night_form_in_use(head, "Reef shark", night_form(:two_fingers, :sideways, :forehead))
  put_night_form_in_use(head, "Octopus", night_form(:ring, :wiggle, :mouth))
  put_night_form_in_use(head, "Crocodilefish", night_form(:beak, :open_close, :chest))
  head
}

test "a pair may be alike by day only, at night only, or in a different way in each light" {
  play(() => {
    (_, dina) = (head_of_book_with_three_night_forms(), new_diver("dina"))
    expect pair_counts(dina) == ["4", "10", "0"]
    tab = dina.open_tab("/look-alikes")
    expect pair_card(tab, "Stop", "Reef shark") == []
    expect pair_card(tab, "Anemonefish", "Octopus") == [
      "Only the movement differs",
      "Worse at night",
      "Anemonefish",
      "Taps",
      "Octopus",
      "Night form",
      "Fingers wiggle",
    ]
    expect pair_card(tab, "Crocodilefish", "Giant moray") == [
      "Only the place differs",
      "Crocodilefish",
      "Night form",
      "On the chest",
      "Giant moray",
      "In front",
    ]
    expect tab.count(css("[aria-label='Beak, opens and closes, on the chest.']")) == 1

    tab.click("By day")
    expect pair_card(tab, "Stop", "Reef shark")
      == ["Only the place differs", "Safety", "Stop", "In front", "Reef shark", "At the forehead"]
    expect pair_card(tab, "Anemonefish", "Octopus") == []
    expect pair_card(tab, "Crocodilefish", "Giant moray") == [
      "Only the second hand differs",
      "Crocodilefish",
      "Flat beneath",
      "Giant moray",
      "Not used",
    ]
  })
}

test "a signal's page names the look-alikes of both lights, and says which light" {
  play(() => {
    head = head_of_book_with_three_night_forms()
    expected: List<(Text, List<Text>)> = [
      ("Reef shark", ["Only the place differs by day", "Easy to tell apart at night"]),
      ("Anemonefish", ["Only the movement differs at night", "Easy to tell apart by day"]),
      ("Giant moray", ["Only the place differs at night", "Only the second hand differs by day"]),
      ("Low on air", ["Only the place differs, by day and at night"]),
    ]

    tab = head.open_tab("/")
    for (name, lines) in expected {
      tab.visit("/signals/{id_in_use(head, name)}")
      expect tab.texts(css(".pair:first-child > :is(h3, small)")) == lines
      expect tab.is_visible("Worse at night") == (name == "Anemonefish" or name == "Low on air")
    }
  })
}

test "the review names a night form's look-alikes, even if it's another's that's only proposed" {
  play(() => {
    (head, gus) = (head_of_full_book(), new_guide("gus"))
    for name in ["Crocodilefish", "Octopus"] { _ = propose_night_form(gus, name, one_jaw) }
    tab = head.open_tab("/review")
    expect tab.texts(css(".proposal:first-of-type .proposal-check :is(p, b, small, span)")) == [
      "It could be taken for 2 other signals.",
      "Octopus", "(proposed)", "Identical at night", "Easy to tell apart by day", "Night form",
      "Giant moray", "Only the second hand differs by day", "Easy to tell apart at night",
    ]
    expect tab.texts(css(".proposal:last-of-type .clear")) == ["Nothing looks like it by day."]
  })
}

// ## Showing

test "the book shows a signal, and looks it up, by its form for the chosen light" {
  play(() => {
    _ = head_of_book_with_three_night_forms()
    tab = new_diver("dina").open_tab("/")
    tab.type("Hand shape", "Claw")
    expect tab.texts(css(".signal-card > :not(svg)"))
      == ["Octopus", "Claw, fingers wiggle, at the mouth.", "A beard of arms."]
    tab.click("At night")
    expect tab.is_visible("No signal in use is like that.")
    tab.type("Hand shape", "Finger ring")
    tab.type("Movement", "Fingers wiggle")
    expect tab.texts(css(".signal-card > :not(svg)"))
      == ["Octopus", "Night form", "Finger ring, fingers wiggle, at the mouth."]
    expect tab.name_of(css(".diver")) == "Finger ring, fingers wiggle, at the mouth."
  })
}

test "a signal's page gives both forms" {
  play(() => {
    put_night_form_in_use(head_of_full_book(), "Crocodilefish", one_jaw)
    tab = new_diver("dina").open_tab("/")
    tab.click("Crocodilefish")
    expect tab.texts(css(".portrait :is(h2, dd, blockquote)")) == [
      "By day", "Beak", "Opens and closes", "In front", "Flat beneath",
      "Long jaws, lying on the sand.",
      "Night form", "Beak", "Side to side", "On the chest", "One jaw, sweeping the sand.",
    ]
    expect tab.name_of(css(".portrait .by-night")) == "Beak, side to side, on the chest."
    expect tab.texts(css("figcaption")) == ["By day", "At night Night form"]
  })
}

test "the review and the history show a night form being added, changed and removed" {
  play(() => {
    (head, gus) = (head_of_full_book(), new_guide("gus"))
    (features, tip) = ("Beak, side to side, on the chest.", one_jaw.tip)
    edits: List<(NightForm?, List<Text>, Text)> = [
      (
        one_jaw,
        ["Night form: (none) → {features}", "Night tip: (none) → {tip}"],
        "Night form: {features} {tip}",
      ),
      (
        NightForm { ..one_jaw, tip: "Sweep." },
        ["Night tip: {tip} → Sweep."],
        "Night form: {features} Sweep.",
      ),
      (none, ["Night form: {features} → (none)", "Night tip: Sweep. → (none)"], "No night form"),
    ]

    tab = head.open_tab("/")
    for (night, changes, in_words) in edits {
      id = propose_night_form(gus, "Crocodilefish", night)
      tab.visit("/review")
      expect tab.texts(css(".changes li")) == changes
      expect tab.is_visible(in_words) == (night is not none)
      tab.click("Approve Crocodilefish")
      tab.visit("/signals/{id}")
      expect tab.texts(css(".history small + small"))[..2] == [in_words, in_words]
    }
  })
}

// ## Writing

fn editor_of(guide: TestClient, name: Str) -> BrowserTab {
  guide.open_tab("/signals/{id_in_use(guide, name)}/edit")
}

test "a night form waits for approval, and then sets its signal apart at night" {
  play(() => {
    (head, gus, dina) = (head_of_full_book(), new_guide("gus"), new_diver("dina"))
    (id, before) = (id_in_use(gus, "Crocodilefish"), versions_in_use(dina))
    tab = editor_of(gus, "Crocodilefish")
    enter_night_form(tab, one_jaw)
    expect tab.texts(css(".proposal-check :is(.clear, b, small)")) == [
      "Nothing looks like it at night.",
      "Giant moray",
      "Only the second hand differs by day",
      "Easy to tell apart at night",
    ]
    expect tab.name_of(css(".day-and-night .by-night")) == "Beak, side to side, on the chest."
    tab.click("Send for approval")
    expect versions_in_use(dina) == before and pair_counts(dina) == ["4", "11", "1"]
    expect not dina.open_tab("/signals/{id}").screen().contains("Night form")

    approve_as(head, id)
    expect pair_counts(dina) == ["4", "10", "0"]
    kill()
    start([])
    expect pair_counts(dina) == ["4", "10", "0"]
    tab.reload()
    added = "Night form: Beak, side to side, on the chest. One jaw, sweeping the sand."
    expect tab.texts(css(".history small + small"))
      == [added, added, "No night form", "No night form"]
  })
}

test "a night form starts from the day's gesture, and can be removed" {
  play(() => {
    head = head_of_full_book()
    id = id_in_use(head, "Hammerhead")
    for night in [some(night_form(:fist, :still, :ear)), none] {
      tab = editor_of(head, "Hammerhead")
      for label in [night_box, "Send for approval", "Approve Hammerhead"] { tab.click(label) }
      expect entry_for(head, id).standing is :in_use(version) and version.night == night
      expect pair_counts(head) == ["4", "11", "1"]
    }
  })
}

test "a night tip may have 200 characters, and no more" {
  play(() => {
    head = head_of_full_book()
    tab = editor_of(head, "Crocodilefish")
    enter_night_form(tab, one_jaw)
    tab.type("Night tip (optional)", "é".repeat(201))
    tab.click("Send for approval")
    expect tab.texts(css(".field-error")) == ["Keep the tip to 200 characters."]
    expect tab.is_visible("Nothing looks like it at night.")
    tab.type("Night tip (optional)", "é".repeat(200))
    tab.click("Send for approval")
    expect entry_for(head, id_in_use(head, "Crocodilefish")).latest.version.night?.tip
      == "é".repeat(200)

    size = each(200, 201)
    day = `"gesture":{"shape":"claw","movement":"up","place":"ear","second_hand":"unused"}`
    night = `"shape":"claw","movement":"up","place":"ear"`
    version =
      "\{\"name\":\"Crab\",\"tip\":\"\",{day},\"night\":\{{night},\"tip\":\"{"a".repeat(size)}\"}}"
    reply = head.post("/_calls/proposals/add", "\{\"kind\":\"creature\",\"version\":{version}}")
    expect reply.status() == if size == 200 { 200 } else { 400 }
  })
}

test "a new signal can come with a night form, unless it's for safety" {
  play(() => {
    (head, is_for_safety) = (head_guide(), each(false, true))
    tab = head.open_tab("/propose")
    tab.type("Name", "Cold")
    enter_night_form(tab, one_jaw)
    if is_for_safety { tab.click("Reserve it for safety") }
    expect tab.is_visible(night_box) != is_for_safety
    for label in ["Send for approval", "Approve Cold"] { tab.click(label) }
    expect versions_in_use(head).map(it => it.night)
      == [if is_for_safety { none } else { some(one_jaw) }]
  })
}

test "when the head guide reworks an edit that marking sent back, no night form is offered or kept" {
  play(() => {
    head = head_of_full_book()
    octopus = propose_night_form(new_guide("gus"), "Octopus", one_jaw)
    mark_as(head, octopus)
    tab = head.open_tab("/review")
    tab.click("Rework Octopus")
    expect not tab.is_visible(night_box) and not tab.is_visible("Night form")
    tab.type("Name", "Tangled")
    for label in ["Send for approval", "Approve Tangled"] { tab.click(label) }
    expect entry_for(head, octopus).standing is :in_use(version)
      and version.name == "Tangled"
      and version.night is none
  })
}

test "an unsent night form is dropped if its signal is marked meanwhile, and the rest is kept" {
  play(() => {
    head = head_guide()
    moray = put_in_use(head, "Moray", jaws)
    tab = editor_of(head, "Moray")
    tab.type("Name", "Cramp")
    enter_night_form(tab, one_jaw)
    is_away = each(false, true)
    if is_away { tab.click("Look-alikes") }
    mark_as(head, moray)
    wait(15s)
    if is_away { tab.back() }
    expect not tab.is_visible(night_box) and not tab.is_visible("Night form")
    tab.click("Send for approval")
    expect entry_for(head, moray).latest.version == named("Cramp", jaws)
  })
}

test "the editor suggests changes for each form, and a press changes only that one" {
  play(() => {
    head = head_of_full_book()
    tab = editor_of(head, "Reef shark")
    enter_night_form(tab, NightForm { ..night_form(:flat, :still, :forehead), tip: "A fin." })
    expect tab.texts(css(".suggestions p")) == [
      "Any one of these changes would set its day gesture apart:",
      "Any one of these changes would set its night form apart:",
    ]

    tab.click("Try Rocks at night")
    expect tab.is_visible("Nothing looks like it at night.") and tab.count(css(".suggestions")) == 1
    tab.click("Try Circles")
    expect tab.is_visible("Nothing else looks like it, by day or at night.")
    tab.click("Send for approval")
    sent = entry_for(head, id_in_use(head, "Reef shark")).latest.version
    expect sent.gesture.movement == :circle
    expect sent.night == NightForm { ..night_form(:flat, :rock, :forehead), tip: "A fin." }
  })
}
