// Divers are handed whatever a guide prints, so paper may only have what a diver could see anyway.
import test_tabs { css }
import server/scenarios { TestClient }
import ../share/likeness { Light }
import ./boat {
  brief, dive_at, fin, fist_on_chest, head_guide, head_of_full_book, id_in_use, jaws, new_diver,
  new_guide, one_jaw, propose, propose_edit, put_in_use, put_night_form_in_use, retire_as,
  send_back_as,
}
import ./main { play }

with scenarios, test_tabs

fn printout(reader: TestClient, briefing: Str) -> Text {
  tab = reader.open_tab("/briefings/{briefing}")
  tab.set_printing(true)
  tab.screen()
}

test "a guide's printout is a diver's, whatever has become of its creatures" {
  set_time_limit(5m)
  play(() => {
    (head, gus, dina) = (head_guide(), new_guide("gus"), new_diver("dina"))
    _ = (propose(gus, "Never approved", jaws), propose(head, "Cramp", fist_on_chest, :safety))

    chosen = List.filled_by(12, at => put_in_use(head, "Shark {at}", fin))
    briefing = brief(gus, dive_at("Reef", copy chosen, each(Light.all)))

    // There's one creature for each mix of these.
    var number = 0
    for is_retired in [false, true] {
      for has_night_form in [false, true] {
        for edit_is in ["absent", "waiting", "sent back"] {
          (id, name) = (chosen[number], "Shark {number}")
          number += 1
          if has_night_form { put_night_form_in_use(head, name, one_jaw) }
          if is_retired { retire_as(head, id) }
          if edit_is != "absent" { propose_edit(gus, id, "Edited {name}", jaws) }
          if edit_is == "sent back" { send_back_as(head, id, "No.") }
        }
      }
    }

    for_divers = printout(dina, briefing)
    expect for_divers.contains("leaves out 6 creatures") and for_divers.contains("Shark 5")
    for guide in [gus, head] { expect printout(guide, briefing) == for_divers }
  })
}

test "a guide's printout counts the retired creatures, and doesn't name or describe them" {
  set_time_limit(120s)
  play(() => {
    (head, gus, light) = (head_of_full_book(), new_guide("gus"), each(Light.all))
    ids = ["Turtle", "Octopus", "Lionfish"].map(name => id_in_use(gus, name))
    address = "/briefings/{brief(gus, dive_at("Elphinstone", copy ids, light))}"
    for id in ids[..2] { retire_as(head, id) }
    second_hand = if light == :day { " Second hand: flat on top." } else { "" }
    retired: List<Text> = [
      "Turtle",
      "Thumb and pinkie, circles, in front.{second_hand}",
      "Octopus",
      "Claw, fingers wiggle, at the mouth.",
    ]

    for tab in [gus.open_tab(address), head.open_tab(address)] {
      expect tab.texts(css(".retired-creatures li > *")) == retired
      tab.set_printing(true)
      expect tab.texts(css(".alert"))
        == ["This sheet leaves out 2 creatures whose signals have been retired."]
      expect tab.texts(css(".sheet-creatures h3")) == ["Lionfish"]
      expect retired.filter(words => tab.screen().contains(words)) == []
    }
  })
}
