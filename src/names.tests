// How the screens show the names that people type.
import calls { Edit }
import test_tabs { BrowserTab, css }
import server/scenarios
import ../share/dive { Dive }
import ../share/gesture { Gesture }
import ../share/signal { NightForm, Version }
import ./account
import ./boat {
  approve_as, brief, dive_at, editing, fin, head_guide, jaws, propose, propose_edit, put_in_use,
  retire_as, send_back_as,
}
import ./main { play }

with scenarios, test_tabs

fn are_left_to_right(tab: BrowserTab, selector: Str) -> Bool {
  [first, second] = tab.bounding_boxes(css(selector)) else return false
  first.x < second.x
}

test "two Arabic names stay in the order of the words and the arrow around them" {
  set_time_limit(120s)
  play(() => {
    head = head_guide()
    shark = put_in_use(head, "قرش", fin)
    turtle = put_in_use(head, "سلحفاة", Gesture { ..fin, place: :chest })
    propose_edit(head, shark, "حوت", fin)
    tab = head.open_tab("/review")
    expect are_left_to_right(tab, ".changes del, .changes ins")
    tab.visit("/briefings/{brief(head, dive_at("Reef", [shark, turtle]))}")
    expect are_left_to_right(tab, ".pair-notes b > *")
  })
}

test "a long name in a sheet's warnings fits a phone" {
  set_time_limit(120s)
  play(() => {
    head = head_guide()
    ids = ["W".repeat(40), "Shark"].map(name => put_in_use(head, name, fin))
    tab = head.open_tab("/briefings/{brief(head, dive_at("Reef", ids))}")
    tab.resize(390, 800)
    expect not tab.overflows_horizontally(css("html"))
  })
}

test "every screen fits a phone, with the longest word that each field takes" {
  set_time_limit(5m)
  play(() => {
    head = head_guide()
    _ = head.send(Server.account.rename(Edit.of("Head guide", "W".repeat(100))))
    ids = ["W", "M"].map(letter => put_in_use(head, letter.repeat(40), fin))
    _ = head.send(editing(head, ids[0], Version {
      name: "W".repeat(40),
      gesture: fin,
      tip: "W".repeat(200),
      night: NightForm { shape: :claw, movement: :up, place: :ear, tip: "W".repeat(200) },
    }))

    approve_as(head, ids[0])
    propose_edit(head, ids[0], "O".repeat(40), fin)
    send_back_as(head, ids[0], "W".repeat(300))
    _ = propose(head, "Q".repeat(40), fin, :safety)
    retired = put_in_use(head, "G".repeat(40), jaws, :safety)
    retire_as(head, retired)
    _ = propose(head, "D".repeat(40), jaws)
    sheet = brief(head, Dive { ..dive_at("W".repeat(60), copy ids), notes: "W".repeat(600) })
    at_night = brief(head, dive_at("Reef", copy ids, :night))
    gone = put_in_use(head, "H".repeat(40), Gesture { ..fin, place: :ear })
    with_retired = brief(head, dive_at("Reef", [copy gone]))
    retire_as(head, gone)
    addresses: List<Text> = [
      "/?light=night", "/briefings/{at_night}", "/briefings/{at_night}/edit",
      "/", "/look-alikes", "/signals/{ids[0]}", "/signals/{ids[0]}/edit", "/review", "/briefings",
      "/briefings/{sheet}", "/briefings/{sheet}/edit", "/people", "/account",
      "/briefings/{with_retired}", "/briefings/{with_retired}/edit",
    ]

    tab = head.open_tab("/")
    tab.resize(390, 800)
    var too_wide = List<Text>()
    for address in addresses {
      tab.visit(address)
      if tab.overflows_horizontally(css("html")) { too_wide.push(address) }
    }

    expect too_wide == []
  })
}
