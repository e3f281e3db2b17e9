import test_tabs { BrowserTab, css }
import server/scenarios { TestClient, wait }
import ../share/gesture { Gesture }
import ../share/likeness { Light }
import ./boat {
  approve_as, brief, dive_at, fin, fist_on_chest, head_guide, head_of_full_book, id_in_use, jaws,
  mark_as, new_diver, new_guide, pick, propose, propose_edit, put_in_use, retire_as,
}
import ./main { play }

with scenarios

fn deleting(reader: TestClient, id: Str) -> calls.ExportCall<()> {
  Server.briefings.delete(Seen.of(reader.send(Server.briefings.one(id))))
}

test "everyone reads a briefing, but only its author or the head guide changes it" {
  play(() => {
    (gus, dina) = (new_guide("gus"), new_diver("dina"))
    expect brief(dina, dive_at("Elphinstone")) fails e and e.kind is :forbidden
    id = brief(gus, dive_at("Elphinstone"))
    moving = Server.briefings.change(id, Edit.of(dive_at("Elphinstone"), dive_at("Daedalus")))
    for other in [new_guide("mona"), dina] {
      expect not other.send(Server.briefings.one(id)).may_change
      expect other.send(moving) fails e and e.kind is :forbidden
      expect other.send(deleting(other, id)) fails e and e.kind is :forbidden
    }

    allowed = each(copy gus, head_guide())
    outdated = deleting(allowed, id)
    expect allowed.send(moving).site == "Daedalus"
    expect allowed.send(outdated) fails e and e.code == "changed_elsewhere"
    late_edit = Server.briefings.change(id, Edit.of(dive_at("Elphinstone"), dive_at("Brothers")))
    expect allowed.send(late_edit) fails e and e.code == "changed_elsewhere"
    allowed.send(deleting(allowed, id))
    expect gus.send(Server.briefings.one(id)) fails e and e.kind is :not_found
  })
}

test "only creature signals in use can be chosen, and each only once" {
  play(() => {
    head = head_guide()
    (shark, stop) =
      (put_in_use(head, "Shark", fin), put_in_use(head, "Stop", fist_on_chest, :safety))
    for extra in [propose(head, "Moray", jaws), stop, "nothing", copy shark] {
      expect brief(head, dive_at("Elphinstone", [copy shark, extra])) fails e and e.kind is :invalid
    }
  })
}

test "a briefing can still be edited after one of its creatures is retired" {
  play(() => {
    head = head_guide()
    shark = put_in_use(head, "Shark", fin)
    planned = dive_at("Elphinstone", [copy shark])
    id = brief(head, planned)
    retire_as(head, shark)
    after_dark = Dive { ..planned, light: :night }
    expect head.send(Server.briefings.change(id, Edit.of(planned, after_dark))) == after_dark
  })
}

// ## Through the page

test "a sheet has its creatures in order, every safety signal, and the look-alikes among those"
    with test_tabs {
  play(() => {
    head = head_guide()
    _ = put_in_use(head, "Stop", Gesture { ..fin, place: :in_front }, :safety)
    _ = put_in_use(head, "Not chosen", jaws)
    shark = put_in_use(head, "Shark", Gesture { ..fin, second_hand: :points })
    moray = put_in_use(head, "Moray", jaws)
    crocodile = put_in_use(head, "Crocodilefish", Gesture { ..jaws, second_hand: :beneath })
    light = each(Light.day, Light.night)
    id = brief(head, dive_at("Elphinstone", [moray, shark, crocodile], light))
    tab = new_diver("dina").open_tab("/briefings/{id}")
    expect tab.texts(css("h3")) == ["Moray", "Shark", "Crocodilefish", "Stop"]
    expect not tab.is_visible("Delete") and tab.count(css(".alert")) == 0
    notes = tab.texts(css(".pair-notes b, .pair-notes small"))
    if light == :day {
      expect notes == ["Moray / Crocodilefish", "Second hand: not used / flat beneath"]
      expect tab.count(css(".torch")) == 0
    } else {
      expect notes == [
        "Stop / Shark",
        "Place: in front / at the forehead",
        "Moray / Crocodilefish",
        "These are identical on this dive.",
      ]
      expect tab.count(css(".torch")) == 4
    }
  })
}

test "an open sheet follows the head guide's decisions, and ignores what's only proposed"
    with test_tabs {
  play(() => {
    head = head_guide()
    (shark, moray) = (put_in_use(head, "Shark", fin), put_in_use(head, "Moray", jaws))
    tab = new_diver("dina")
      .open_tab("/briefings/{brief(head, dive_at("Daedalus", [copy shark, copy moray]))}")
    propose_edit(head, shark, "Reef shark", fin)
    wait(15s)
    expect tab.texts(css("h3")) == ["Shark", "Moray"]
    approve_as(head, shark)
    mark_as(head, shark)
    retire_as(head, moray)
    wait(15s)
    expect tab.texts(css("h2, h3")) == ["Safety signals", "Reef shark"]
    expect tab.is_visible("This sheet leaves out 1 creature whose signal has been retired.")
  })
}

test "an open sheet follows its briefing into the night, and says when it's deleted"
    with test_tabs {
  play(() => {
    (_, gus) = (head_of_full_book(), new_guide("gus"))
    planned = dive_at("Reef", [id_in_use(gus, "Turtle")])
    id = brief(gus, planned)
    tab = new_diver("dina").open_tab("/briefings/{id}")
    torch = "One hand holds your torch. Signal with the other, and shine the light on it."
    expect not tab.is_visible(torch)
    _ = gus.send(Server.briefings.change(id, Edit.of(planned, Dive { ..planned, light: :night })))
    wait(15s)
    expect tab.is_visible(torch)
    gus.send(deleting(gus, id))
    wait(15s)
    expect tab.is_visible("That briefing has been deleted.")
  })
}

test "a briefing can still be edited after one of its creatures is marked for safety"
    with test_tabs {
  set_time_limit(120s)
  play(() => {
    (head, gus) = (head_of_full_book(), new_guide("gus"))
    (turtle, manta) = (id_in_use(gus, "Turtle"), id_in_use(gus, "Manta ray"))
    id = brief(gus, dive_at("Reef", [copy turtle, copy manta]))
    mark_as(head, manta)
    tab = gus.open_tab("/briefings/{id}/edit")
    tab.type("Notes for the divers (optional)", "Mild current.")
    tab.click("Save the sheet")
    expect tab.texts(css(".dive-notes, .sheet-creatures h3")) == ["Mild current.", "Turtle"]
    safety = tab.texts(css(".sheet-safety h3"))
    expect safety.size == 11 and safety.has("Manta ray")
    expect not tab.screen().contains("retired")
    expect brief(gus, dive_at("Reef", [copy turtle, copy turtle])) fails e
      and e.message == "A creature is listed twice."
  })
}

test "a briefing's site may have 60 characters and its notes 600, and no more" with test_tabs {
  set_time_limit(120s)
  play(() => {
    _ = head_of_full_book()
    tab = new_guide("gus").open_tab("/briefings/new")
    tries: List<(Int, Int, List<Text>)> = [
      (61, 600, ["Name the site, in up to 60 characters."]),
      (60, 601, ["Keep the notes to 600 characters."]),
      (60, 600, []),
    ]

    for (site_size, notes_size, refusals) in tries {
      tab.type("Dive site", "é".repeat(site_size))
      tab.type("Notes for the divers (optional)", "é".repeat(notes_size))
      tab.click("Save the sheet")
      expect tab.texts(css(".field-error")) == refusals
    }

    expect tab.texts(css("h1, .dive-notes")) == ["é".repeat(60), "é".repeat(600)]
  })
}

test "briefings are listed latest first, and one that has passed says so" with test_tabs {
  play(() => {
    gus = new_guide("gus")
    tab = gus.open_tab("/briefings")
    expect tab.is_visible("There are no briefings yet.")
    _ = brief(gus, dive_at("Today", date: "2027-03-01"))
    _ = brief(gus, dive_at("Yesterday", date: "2027-02-28"))
    _ = brief(gus, dive_at("Tonight", light: :night, date: "2027-03-01"))
    wait(15s)
    expect tab.texts(css(".row-link")) == ["Tonight", "Today", "Yesterday"]
    tab.click("Today")
    expect tab.count(css(".alert")) == 0
    tab.back()
    tab.click("Yesterday")
    expect tab.has_text(css(".alert"), "This dive has passed.")
    tab.click("Delete")
    tab.click("Delete it")
    expect tab.texts(css(".row-link")) == ["Tonight", "Today"]
  })
}

test "a guide writes a night briefing, and then reorders it" with test_tabs {
  set_time_limit(120s)  // Reordering needs a layout, so this one runs in Chromium.
  play(() => {
    _ = head_of_full_book()
    expect new_diver("dina")
      .open_tab("/briefings/new")
      .is_visible("That's only for the boat's guides.")
    tab = new_guide("gus").open_tab("/briefings")
    tab.click("New briefing")
    tab.type("Dive site", "Abu Dabbab")
    for creature in ["Octopus", "Giant moray", "Crocodilefish"] { pick(tab, creature) }
    expect tab.count(css(".identical")) == 0
    tab.type("Light", "Night dive")
    expect tab.texts(css(".identical b")) == ["Giant moray / Crocodilefish"]
    tab.click("Save the sheet")
    expect tab.texts(css(".sheet-creatures h3")) == ["Octopus", "Giant moray", "Crocodilefish"]
    expect tab.count(css(".sheet-safety h3")) == 10

    tab.click("Edit")
    for key in ["space", "arrowright", "space"] { tab.press_in("Move Octopus", key) }
    tab.click("Remove: Crocodilefish")
    tab.click("Save the sheet")
    expect tab.texts(css(".sheet-creatures h3")) == ["Giant moray", "Octopus"]
  })
}

test "a guide is told if a creature is retired while they write, or if they choose too many"
    with test_tabs {
  set_time_limit(120s)
  play(() => {
    head = head_guide()
    ids = List.filled_by(31, i => put_in_use(head, "Fish {i + 10}", fin))
    tab = head.open_tab("/briefings/new")
    tab.type("Dive site", "Daedalus")
    for i in 0..31 { pick(tab, "Fish {i + 10}") }
    tab.click("Save the sheet")
    expect tab.has_text(css("form"), "Choose no more than 30 creatures.")

    tab.click("Remove: Fish 40")
    retire_as(head, ids[0])
    wait(15s)
    tab.click("Save the sheet")
    expect tab.has_text(css("form"), "no longer a creature signal in use")
    tab.click("Remove: Fish 10 (retired)")
    tab.click("Save the sheet")
    expect tab.count(css(".sheet-creatures h3")) == 29
  })
}

test "a briefing's creatures are still chosen after a reload" with test_tabs {
  set_time_limit(120s)
  play(() => {
    tab = head_of_full_book().open_tab("/briefings/new")
    for creature in ["Turtle", "Octopus"] { pick(tab, creature) }
    tab.reload()
    expect tab.texts(css(".lineup small")) == ["Turtle", "Octopus"]
  })
}

test "a creature is found even with the space that a phone adds after a word" with test_tabs {
  set_time_limit(120s)
  play(() => {
    tab = head_of_full_book().open_tab("/briefings/new")
    tab.type("Creatures to look for", "Octopus ")
    expect tab.texts(css("[role=option]")) == ["Octopus"]
  })
}

test "a sheet that was left open overnight says that its dive has passed" with test_tabs {
  set_time_limit(120s)
  play(() => {
    head = head_guide()
    tab = head.open_tab("/briefings/{brief(head, dive_at("Reef", date: "2027-03-01"))}")
    tab.hide()
    wait(20h)
    tab.show()
    wait(2m)
    expect tab.has_text(css("main"), "This dive has passed.")
  })
}

test "after midnight, a screen that was left open reads like one that has just been opened"
    with test_tabs {
  set_time_limit(5m)
  play(() => {
    head = head_guide()
    shark = put_in_use(head, "Shark", fin)
    sheets = ["2027-02-28", "2027-03-01", "2027-03-02"].map(date => {
      "/briefings/{brief(head, dive_at("Reef", [copy shark], date: date))}"
    })

    wait(14h + 58m)  // A scene starts at 09:00.
    tab = head.open_tab(each(sheets + ["/briefings", "/signals/{shark}"]))
    wait(4m)
    expect tab.texts(css("main")) == head.open_tab(tab.address()).texts(css("main"))
  })
}
