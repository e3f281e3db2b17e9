// What a briefing's editor and its sheet say of night forms and identical signals.
import test_tabs { BrowserTab, css }
import server/scenarios { wait }
import ../share/gesture { Gesture }
import ../share/likeness { Light }
import ./boat {
  approve_as, brief, dive_at, fin, head_guide, head_of_full_book, id_in_use, jaws, new_diver,
  new_guide, night_form, one_jaw, pick, propose_night_form, put_in_use, put_night_form_in_use,
}
import ./main { play }

with scenarios, test_tabs

// All that a creature's card says. The first is number 1.
fn creature_card(tab: BrowserTab, number: Int) -> List<Text> {
  tab.texts(css(".sheet-creatures li:nth-child({number}) > :not(svg)"))
}

// The names on the sheet, each followed by its marks.
fn marks(tab: BrowserTab, section: Str = ".sheet-creatures") -> List<Text> {
  tab.texts(css("{section} :is(h3, .same-as, .two-handed, .night-form)"))
}

fn warnings(tab: BrowserTab) -> List<Text> { tab.texts(css(".pair-notes :is(b, small)")) }

test "a night sheet marks what's lost with the second hand, until a night form is approved" {
  set_time_limit(120s)
  play(() => {
    (head, gus) = (head_of_full_book(), new_guide("gus"))
    tab = gus.open_tab("/briefings/new")
    tab.type("Dive site", "Abu Dabbab")
    for name in ["Crocodilefish", "Giant moray", "Hammerhead", "Octopus"] { pick(tab, name) }
    expect tab.count(css(".creatures .alert")) == 0
    tab.type("Light", "Night dive")
    expect tab.texts(css(".creatures .alert"))
      == ["Two-handed by day, with no night form: Crocodilefish, Hammerhead"]
    tab.click("Save the sheet")

    crocodilefish = propose_night_form(gus, "Crocodilefish", one_jaw)
    sheet = new_diver("dina").open_tab(tab.address())
    expect marks(sheet) == [
      "Crocodilefish", "Same as Giant moray", "Two-handed by day", "Giant moray",
      "Same as Crocodilefish", "Hammerhead", "Two-handed by day", "Octopus",
    ]
    expect warnings(sheet).has("Crocodilefish / Giant moray")

    approve_as(head, crocodilefish)
    wait(15s)
    features = "Beak, side to side, on the chest."
    expect creature_card(sheet, 1)
      == ["Crocodilefish", "Night form", features, "One jaw, sweeping the sand."]
    expect sheet.name_of(css(".sheet-creatures li:first-child .diver")) == features
    expect marks(sheet) == [
      "Crocodilefish", "Night form", "Giant moray", "Hammerhead", "Two-handed by day", "Octopus",
    ]
    expect not warnings(sheet).has("Crocodilefish / Giant moray")

    tab.click("Edit")
    expect tab.texts(css(".creatures .alert"))
      == ["Two-handed by day, with no night form: Hammerhead"]
    expect tab.name_of(css(".lineup li:has(.night-form) .diver")) == features
    tab.type("Light", "Day dive")
    tab.click("Save the sheet")
    expect marks(tab) == ["Crocodilefish", "Giant moray", "Hammerhead", "Octopus"]
    expect creature_card(tab, 1) == [
      "Crocodilefish",
      "Beak, opens and closes, in front. Second hand: flat beneath.",
      "Long jaws, lying on the sand.",
    ]
    expect warnings(tab) == [
      "Danger that way / Low on air",
      "Place: out to the side / on the chest",
      "OK / Stop",
      "Hand shape: finger ring / flat hand",
      "Crocodilefish / Giant moray",
      "Second hand: flat beneath / not used",
    ]
  })
}

test "a night form with no tip shows none, even if it repeats the day's gesture" {
  play(() => {
    head = head_of_full_book()
    put_night_form_in_use(head, "Hammerhead", night_form(:fist, :still, :ear))
    id = brief(head, dive_at("Reef", [id_in_use(head, "Hammerhead")], :night))
    expect creature_card(head.open_tab("/briefings/{id}"), 1)
      == ["Hammerhead", "Night form", "Fist, held still, at the ear."]
  })
}

test "a sheet's warnings name the features of the forms that it shows" {
  play(() => {
    head = head_guide()
    ids = [put_in_use(head, "Moray", jaws), put_in_use(head, "Shark", fin)]
    put_night_form_in_use(head, "Moray", night_form(:flat, :still, :chest))
    put_night_form_in_use(head, "Shark", night_form(:flat, :still, :ear))
    tab = head.open_tab("/briefings/{brief(head, dive_at("Reef", ids, :night))}")
    expect warnings(tab) == ["Moray / Shark", "Place: on the chest / at the ear"]
  })
}

test "each identical card names all the others on its sheet, in either light, and in print too" {
  set_time_limit(120s)
  play(() => {
    (head, light) = (head_guide(), each(Light.all))
    ids = ["Shark", "Whitetip", "Tuna"].map(name => put_in_use(head, name, fin))
    put_night_form_in_use(head, "Tuna", one_jaw)
    _ = put_in_use(head, "Not chosen", fin)
    for name in ["Halt", "Stop"] {
      _ = put_in_use(head, name, Gesture { ..jaws, second_hand: :mirrors }, :safety)
    }

    tab = head.open_tab("/briefings/{brief(head, dive_at("Reef", ids, light))}")
    for is_printing in [false, true] {
      tab.set_printing(is_printing)
      expect marks(tab, ".sheet-safety") == ["Halt", "Same as Stop", "Stop", "Same as Halt"]
      if light == :day {
        expect marks(tab) == [
          "Shark",
          "Same as Whitetip, Tuna",
          "Whitetip",
          "Same as Shark, Tuna",
          "Tuna",
          "Same as Shark, Whitetip",
        ]
      } else {
        expect marks(tab)
          == ["Shark", "Same as Whitetip", "Whitetip", "Same as Shark", "Tuna", "Night form"]
      }
    }
  })
}
