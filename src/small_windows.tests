// The screens on a phone, or in any window that has little room.
import calls { Edit }
import test_tabs { BoundingBox, BrowserTab, css }
import server/scenarios
import ../share/dive { Dive }
import ../share/gesture { Gesture }
import ../share/signal { NightForm, Version }
import ./account
import ./boat {
  approve_as, brief, dive_at, editing, fin, head_guide, jaws, new_guide, night_box, propose,
  propose_edit, put_in_use, retire_as, send_back_as,
}
import ./main { play }

with scenarios, test_tabs

// ## Long words

test "a long name in a sheet's warnings fits a phone" {
  set_time_limit(120s)
  play(() => {
    head = head_guide()
    ids = ["W".repeat(40), "Shark"].map(name => put_in_use(head, name, fin))
    tab = head.open_tab("/briefings/{brief(head, dive_at("Reef", ids))}")
    tab.resize(390, 800)
    expect not tab.overflows_horizontally(css("html"))
  })
}

test "every screen fits a phone, with the longest word that each field takes" {
  set_time_limit(5m)
  play(() => {
    head = head_guide()
    _ = head.send(Server.account.rename(Edit.of("Head guide", "W".repeat(100))))
    ids = ["W", "M"].map(letter => put_in_use(head, letter.repeat(40), fin))
    _ = head.send(editing(head, ids[0], Version {
      name: "W".repeat(40),
      gesture: fin,
      tip: "W".repeat(200),
      night: NightForm { shape: :claw, movement: :up, place: :ear, tip: "W".repeat(200) },
    }))

    approve_as(head, ids[0])
    propose_edit(head, ids[0], "O".repeat(40), fin)
    send_back_as(head, ids[0], "W".repeat(300))
    _ = propose(head, "Q".repeat(40), fin, :safety)
    retired = put_in_use(head, "G".repeat(40), jaws, :safety)
    retire_as(head, retired)
    _ = propose(head, "D".repeat(40), jaws)
    sheet = brief(head, Dive { ..dive_at("W".repeat(60), copy ids), notes: "W".repeat(600) })
    at_night = brief(head, dive_at("Reef", copy ids, :night))
    gone = put_in_use(head, "H".repeat(40), Gesture { ..fin, place: :ear })
    with_retired = brief(head, dive_at("Reef", [copy gone]))
    retire_as(head, gone)
    addresses: List<Text> = [
      "/?light=night", "/briefings/{at_night}", "/briefings/{at_night}/edit",
      "/", "/look-alikes", "/signals/{ids[0]}", "/signals/{ids[0]}/edit", "/review", "/briefings",
      "/briefings/{sheet}", "/briefings/{sheet}/edit", "/people", "/account",
      "/briefings/{with_retired}", "/briefings/{with_retired}/edit",
    ]

    tab = head.open_tab("/")
    tab.resize(390, 800)
    var too_wide = List<Text>()
    for address in addresses {
      tab.visit(address)
      if tab.overflows_horizontally(css("html")) { too_wide.push(address) }
    }

    expect too_wide == []
  })
}

// ## The signal editor's choices

data Screen { width: Int, height: Int }

const choice_count = 67  // 37 by day, and 30 at night

fn open_editor(screen: Screen) -> BrowserTab {
  tab = new_guide("gus").open_tab("/propose")
  tab.click(night_box)
  tab.resize(screen.width, screen.height)
  tab
}

// All that can lie over the lists.
fn covers(tab: BrowserTab) -> List<BoundingBox> {
  tab.bounding_boxes(css(".shell > header, .shell nav, .preview > .day-and-night, .form-error"))
}

fn Screen.shows(self, box: BoundingBox, over: [BoundingBox]) -> Bool {
  box.y >= 0.0 and box.y + box.height <= F64(@height) and not over.any(it => it.overlaps(box))
}

// Scrolls from the top to the last choice, and counts those that were wholly in sight on the way.
fn choices_seen(tab: BrowserTab, screen: Screen) -> Int {
  var seen = Set<Int>()
  tab.scroll_by(css("html"), 0.0, -10000.0)
  for _ in 0..100 {
    over = covers(tab)
    for at, box in tab.bounding_boxes(css(".tile")) {
      if screen.shows(box, over) { seen.add(at) }
    }

    if seen.has(choice_count - 1) { break }
    tab.scroll_by(css("html"), 0.0, 50.0)
  }

  seen.size
}

// Goes through the seven lists by Tab, and back by Shift+Tab, visiting each choice with the arrows.
// Returns what had the focus without being wholly in sight.
fn hidden_with_focus(tab: BrowserTab, screen: Screen) -> List<Text> {
  var keys = List<Text>()
  for size in [12, 10, 8, 7, 0, 0, 12, 10, 8] {
    keys.push("tab")  // The two stops with no choices are the night form's tick and its tip.
    keys.grow_by(size, "arrowdown")
  }

  keys.grow_by(8, "shift+tab")
  var hidden = List<Text>()
  tab.focus("Tip for divers (optional)")
  for key in keys {
    tab.press(key)
    box = tab.bounding_box(css(".tile:has(:focus), :focus:not(.tile *)"))
    if not screen.shows(box, covers(tab)) { hidden.push(tab.name_of(css(":focus"))) }
  }

  hidden
}

test "on a small phone held sideways, each choice can be scrolled into sight and pressed" {
  set_time_limit(5m)
  play(() => {
    screen = each(Screen { width: 740, height: 280 }, Screen { width: 667, height: 320 })
    tab = open_editor(screen)
    expect choices_seen(tab, screen) == choice_count
    for light in ["day", "night"] {
      for (list, choice) in [("shape", "beak"), ("movement", "rock"), ("place", "chest")] {
        tab.click(css("[name={list}-{light}][value={choice}]"))
      }

      expect tab.name_of(css(".day-and-night .by-{light}")) == "Beak, rocks, on the chest."
    }
  })
}

test "on a phone held upright the drawings stay pinned, and the focus is never behind them" {
  set_time_limit(5m)
  play(() => {
    screen = Screen { width: 390, height: 664 }
    tab = open_editor(screen)
    expect hidden_with_focus(tab, screen) == []
    tab.focus(css("[name=place-night]:checked"))
    expect screen.shows(
      tab.bounding_box(css(".day-and-night")),
      tab.bounding_boxes(css(".shell > header")),
    )
  })
}

// Phones both ways up, and the least room that each of the editor's layouts gets.
const screens = [(740, 280), (320, 448), (320, 560), (932, 280), (1280, 800)]

test "in a window of any shape each choice is in sight with the focus, even under a refusal" {
  set_time_limit(10m)
  play(() => {
    shark = propose(new_guide("mona"), "Shark", fin)
    tab = new_guide("gus").open_tab("/signals/{shark}/edit")
    tab.click(night_box)
    (width, height) = each(screens)
    tab.resize(width, height)
    if each(false, true) {
      tab.press_in("Name", "enter")
      expect tab.has_text(css(".form-error"), "Another guide's proposal")
      expect Screen { width, height }.shows(tab.bounding_box(css(".form-error")), [])
    }

    expect hidden_with_focus(tab, Screen { width, height }) == []
  })
}
