// Describing a signal in a window that has little room.
import test_tabs { BoundingBox, BrowserTab, css }
import server/scenarios
import ./boat { fin, new_guide, night_box, propose }
import ./main { play }

with scenarios, test_tabs

data Screen { width: Int, height: Int }

const choice_count = 67  // 37 by day, and 30 at night

fn open_editor(screen: Screen) -> BrowserTab {
  tab = new_guide("gus").open_tab("/propose")
  tab.click(night_box)
  tab.resize(screen.width, screen.height)
  tab
}

// All that can lie over the lists.
fn covers(tab: BrowserTab) -> List<BoundingBox> {
  tab.bounding_boxes(css(".shell > header, .shell nav, .preview > .day-and-night, .form-error"))
}

fn Screen.shows(self, box: BoundingBox, over: [BoundingBox]) -> Bool {
  box.y >= 0.0 and box.y + box.height <= F64(@height) and not over.any(it => it.overlaps(box))
}

// Scrolls from the top to the last choice, and counts those that were wholly in sight on the way.
fn choices_seen(tab: BrowserTab, screen: Screen) -> Int {
  var seen = Set<Int>()
  tab.scroll_by(css("html"), 0.0, -10000.0)
  for _ in 0..100 {
    over = covers(tab)
    for at, box in tab.bounding_boxes(css(".tile")) {
      if screen.shows(box, over) { seen.add(at) }
    }

    if seen.has(choice_count - 1) { break }
    tab.scroll_by(css("html"), 0.0, 50.0)
  }

  seen.size
}

// Goes through the seven lists by Tab, and back by Shift+Tab, visiting each choice with the arrows.
// Returns what had the focus without being wholly in sight.
fn hidden_with_focus(tab: BrowserTab, screen: Screen) -> List<Text> {
  var keys = List<Text>()
  for size in [12, 10, 8, 7, 0, 0, 12, 10, 8] {
    keys.push("tab")  // The two stops with no choices are the night form's tick and its tip.
    keys.grow_by(size, "arrowdown")
  }

  keys.grow_by(8, "shift+tab")
  var hidden = List<Text>()
  tab.focus("Tip for divers (optional)")
  for key in keys {
    tab.press(key)
    box = tab.bounding_box(css(".tile:has(:focus), :focus:not(.tile *)"))
    if not screen.shows(box, covers(tab)) { hidden.push(tab.name_of(css(":focus"))) }
  }

  hidden
}

test "on a small phone held sideways, each choice can be scrolled into sight and pressed" {
  set_time_limit(5m)
  play(() => {
    screen = each(Screen { width: 740, height: 280 }, Screen { width: 667, height: 320 })
    tab = open_editor(screen)
    expect choices_seen(tab, screen) == choice_count
    for light in ["day", "night"] {
      for (list, choice) in [("shape", "beak"), ("movement", "rock"), ("place", "chest")] {
        tab.click(css("[name={list}-{light}][value={choice}]"))
      }

      expect tab.name_of(css(".day-and-night .by-{light}")) == "Beak, rocks, on the chest."
    }
  })
}

test "on a phone held upright the drawings stay pinned, and the focus is never behind them" {
  set_time_limit(5m)
  play(() => {
    screen = Screen { width: 390, height: 664 }
    tab = open_editor(screen)
    expect hidden_with_focus(tab, screen) == []
    tab.focus(css("[name=place-night]:checked"))
    expect screen.shows(
      tab.bounding_box(css(".day-and-night")),
      tab.bounding_boxes(css(".shell > header")),
    )
  })
}

// Phones both ways up, and the least room that each of the editor's layouts gets.
const screens = [(740, 280), (320, 448), (320, 560), (932, 280), (1280, 800)]

test "in a window of any shape each choice is in sight with the focus, even under a refusal" {
  set_time_limit(10m)
  play(() => {
    shark = propose(new_guide("mona"), "Shark", fin)
    tab = new_guide("gus").open_tab("/signals/{shark}/edit")
    tab.click(night_box)
    (width, height) = each(screens)
    tab.resize(width, height)
    if each(false, true) {
      tab.press_in("Name", "enter")
      expect tab.has_text(css(".form-error"), "Another guide's proposal")
      expect Screen { width, height }.shows(tab.bounding_box(css(".form-error")), [])
    }

    expect hidden_with_focus(tab, Screen { width, height }) == []
  })
}
