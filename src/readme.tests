// The example in README.md, step by step. If this changes, so must that.
import test_tabs { css }
import server/scenarios
import ./boat { head_guide, pick }
import ./main { play }

test "a new boat gets from an empty book to a night briefing's sheet" with scenarios, test_tabs {
  set_time_limit(120s)
  play(() => {
    tab = head_guide().open_tab("/")
    for label in ["Review the starter set", "Approve all 24 that can be", "Approve them"] {
      tab.click(label)
    }

    tab.click("Look-alikes")
    expect tab.texts(css(".stats dd")) == ["4", "11", "1"]
    expect tab.texts(css("[aria-label='Between creatures'] .identical h4"))
      == ["Crocodilefish", "Giant moray"]

    for label in ["Briefings", "New briefing"] { tab.click(label) }
    tab.type("Dive site", "Abu Dabbab")
    tab.type("Light", "Night dive")
    for creature in ["Giant moray", "Crocodilefish", "Octopus"] { pick(tab, creature) }
    tab.click("Save the sheet")
    expect tab.count(css(".sheet-safety h3")) == 10
    expect tab.texts(css(".sheet-creatures :is(h3, .same-as, .two-handed)")) == [
      "Giant moray", "Same as Crocodilefish", "Crocodilefish", "Same as Giant moray",
      "Two-handed by day", "Octopus",
    ]
    expect tab.texts(css(".pair-notes :is(b, small)")) == [
      "Danger that way / Low on air",
      "Place: out to the side / on the chest",
      "OK / Stop",
      "Hand shape: finger ring / flat hand",
      "Giant moray / Crocodilefish",
      "These are identical on this dive.",
    ]
  })
}
