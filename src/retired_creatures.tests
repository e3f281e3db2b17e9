// What a briefing's sheet and its editor say of creatures whose signals have been retired.
import calls { Edit }
import test_tabs { BrowserTab, css }
import server/scenarios { kill, start, TestClient, wait }
import ../share/dive { Dive }
import ../share/gesture { Gesture }
import ../share/likeness { Light }
import ./boat {
  approve_as, brief, dive_at, head_of_full_book, id_in_use, mark_as, new_diver, new_guide,
  night_form, one_jaw, propose_edit, propose_night_form, put_night_form_in_use, retire_as,
}
import ./briefings
import ./main { play }
import ./people
import ./sign_ins { invited }

with scenarios, test_tabs

const leaves_out_one = "This sheet leaves out 1 creature whose signal has been retired."
const leaves_out_two = "This sheet leaves out 2 creatures whose signals have been retired."
const turtle_by_day = "Thumb and pinkie, circles, in front. Second hand: flat on top."
const crocodilefish_by_day = "Beak, opens and closes, in front. Second hand: flat beneath."
const octopus_in_words = "Claw, fingers wiggle, at the mouth."
const both_by_day: List<Text> = ["Turtle", turtle_by_day, "Crocodilefish", crocodilefish_by_day]
const reef_octopus = Gesture(:claw, :tap, :side, :unused)

// Returns the briefing's id.
fn brief_four(gus: TestClient) -> Text {
  ids = ["Turtle", "Octopus", "Crocodilefish", "Giant moray"].map(name => id_in_use(gus, name))
  brief(gus, dive_at("Elphinstone", ids))
}

// The wait lets each open screen catch up.
fn retire_and_wait(head: TestClient, names: [Str]) {
  for name in names { retire_as(head, id_in_use(head, name)) }
  wait(15s)
}

fn set_light(gus: TestClient, id: Str, light: Light) {
  planned = gus.send(Server.briefings.one(id)).dive
  _ = gus.send(Server.briefings.change(id, Edit.of(planned, Dive { ..planned, light })))
  wait(15s)
}

fn alerts(tab: BrowserTab) -> List<Text> { tab.texts(css(".alert")) }

// All that the list has, so a drawing or a tip would show here.
fn listed(tab: BrowserTab) -> List<Text> { tab.texts(css(".retired-creatures li > *")) }

fn drawn(tab: BrowserTab) -> List<Text> { tab.texts(css(".sheet-creatures h3")) }

fn lineup(editor: BrowserTab) -> List<Text> { editor.texts(css(".lineup small")) }

fn says_nothing_of_retired(tab: BrowserTab) -> Bool {
  alerts(tab).is_empty() and tab.count(css(".retired-creatures")) == 0
}

fn warns_of(tab: BrowserTab, name: Str) -> Bool { tab.texts(css(".pair-notes bdi")).has(name) }

test "an open sheet lists its retired creatures in the briefing's order, and does after a restart" {
  set_time_limit(120s)
  play(() => {
    (head, gus) = (head_of_full_book(), new_guide("gus"))
    tab = gus.open_tab("/briefings/{brief_four(gus)}")
    expect says_nothing_of_retired(tab) and warns_of(tab, "Crocodilefish")
    retire_and_wait(head, ["Crocodilefish", "Turtle"])
    for is_restarted in [false, true] {
      if is_restarted {
        kill()
        start([])
        tab.reload()
      }

      expect alerts(tab) == [leaves_out_two] and listed(tab) == both_by_day
      expect drawn(tab) == ["Octopus", "Giant moray"] and not warns_of(tab, "Crocodilefish")
    }
  })
}

test "at night a retired creature is listed without its second hand, and is the same as no card" {
  set_time_limit(120s)
  play(() => {
    (head, gus) = (head_of_full_book(), new_guide("gus"))
    id = brief_four(gus)
    tab = gus.open_tab("/briefings/{id}")
    retire_and_wait(head, ["Crocodilefish", "Turtle"])
    set_light(gus, id, :night)
    expect listed(tab) == [
      "Turtle",
      "Thumb and pinkie, circles, in front.",
      "Crocodilefish",
      "Beak, opens and closes, in front.",
    ]
    expect drawn(tab) == ["Octopus", "Giant moray"] and tab.count(css(".same-as")) == 0
  })
}

test "at night a retired creature is listed by the night form that it had in use" {
  set_time_limit(120s)
  play(() => {
    (head, gus) = (head_of_full_book(), new_guide("gus"))
    id = brief_four(gus)
    put_night_form_in_use(head, "Crocodilefish", one_jaw)
    _ = propose_night_form(gus, "Crocodilefish", each(none, some(night_form(:claw, :up, :ear))))
    retire_and_wait(head, ["Crocodilefish"])
    tab = gus.open_tab("/briefings/{id}")
    expect listed(tab) == ["Crocodilefish", crocodilefish_by_day]
    set_light(gus, id, :night)
    expect listed(tab) == ["Crocodilefish", "Night form", "Beak, side to side, on the chest."]
  })
}

test "a retired creature is given as it was last in use, until it's approved again" {
  set_time_limit(120s)
  play(() => {
    (head, gus) = (head_of_full_book(), new_guide("gus"))
    (id, octopus) = (brief_four(gus), id_in_use(gus, "Octopus"))
    tab = gus.open_tab("/briefings/{id}")
    editor = gus.open_tab("/briefings/{id}/edit")
    propose_edit(gus, octopus, "Reef octopus", reef_octopus)
    retire_and_wait(head, ["Octopus"])
    expect alerts(tab) == [leaves_out_one] and listed(tab) == ["Octopus", octopus_in_words]
    expect lineup(editor) == ["Turtle", "Octopus (retired)", "Crocodilefish", "Giant moray"]

    propose_edit(gus, octopus, "Reef octopus", reef_octopus)
    wait(15s)
    expect listed(tab) == ["Octopus", octopus_in_words]
    expect lineup(editor) == ["Turtle", "Octopus (retired)", "Crocodilefish", "Giant moray"]

    approve_as(head, octopus)
    wait(15s)
    expect says_nothing_of_retired(tab)
    expect drawn(tab) == ["Turtle", "Reef octopus", "Crocodilefish", "Giant moray"]
    expect lineup(editor) == drawn(tab)

    retire_and_wait(head, ["Reef octopus"])
    expect listed(tab) == ["Reef octopus", "Claw, taps, out to the side."]
  })
}

test "the editor names each retired creature, which may stay or be taken off, but isn't offered" {
  set_time_limit(120s)
  play(() => {
    (head, gus) = (head_of_full_book(), new_guide("gus"))
    tab = gus.open_tab("/briefings/{brief_four(gus)}")
    retire_and_wait(head, ["Crocodilefish", "Turtle"])
    tab.click("Edit")
    expect lineup(tab) == ["Turtle (retired)", "Octopus", "Crocodilefish (retired)", "Giant moray"]
    expect tab.count(css(".lineup .diver")) == 2
    tab.click("Remove: Turtle (retired)")
    tab.click("Save the sheet")
    expect alerts(tab) == [leaves_out_one]
    expect listed(tab) == ["Crocodilefish", crocodilefish_by_day]

    tab.click("Edit")
    tab.type("Creatures to look for", "Lionfish")
    expect tab.texts(css("[role=option]")) == ["Lionfish"]
    for name in ["Turtle", "Crocodilefish"] {
      tab.type("Creatures to look for", name)
      expect tab.count(css("[role=option]")) == 0
    }
  })
}

test "another guide finds the same list, which links to each page and has only what was chosen" {
  set_time_limit(120s)
  play(() => {
    head = head_of_full_book()
    id = brief_four(new_guide("gus"))
    retire_and_wait(head, ["Crocodilefish", "Turtle"])
    tab = new_guide("mona").open_tab("/briefings/{id}")
    expect listed(tab) == both_by_day
    tab.click("Turtle")
    expect tab.texts(css("h1")) == ["Turtle"] and tab.is_visible("Retired")
    tab.back()
    retire_and_wait(head, ["Lionfish", "Stop"])
    expect alerts(tab) == [leaves_out_two] and listed(tab) == both_by_day
  })
}

test "a creature that's marked for safety is only listed once it's retired" {
  set_time_limit(120s)
  play(() => {
    (head, gus) = (head_of_full_book(), new_guide("gus"))
    tab = gus.open_tab("/briefings/{brief_four(gus)}")
    mark_as(head, id_in_use(head, "Octopus"))
    wait(15s)
    expect tab.texts(css(".sheet-safety h3")).has("Octopus") and says_nothing_of_retired(tab)
    retire_and_wait(head, ["Octopus"])
    expect alerts(tab) == [leaves_out_one] and listed(tab) == ["Octopus", octopus_in_words]
    expect not tab.texts(css("h3")).has("Octopus")
  })
}

test "a diver is told how many creatures are left out but not which, even one who was a guide" {
  set_time_limit(120s)
  play(() => {
    (head, (mona, mona_id)) = (head_of_full_book(), invited("mona", :guide))
    address = "/briefings/{brief_four(head)}"
    tabs = [new_diver("dina").open_tab(address), mona.open_tab(address)]
    retire_and_wait(head, ["Crocodilefish", "Turtle"])
    expect listed(tabs[1]) == both_by_day
    head.send(Server.people.set_role(mona_id, :diver))
    wait(15s)
    for tab in tabs {
      expect alerts(tab) == [leaves_out_two] and drawn(tab) == ["Octopus", "Giant moray"]
      expect not both_by_day.any(words => tab.screen().contains(words))
    }
  })
}
