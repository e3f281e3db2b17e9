// A safety signal's old gesture stays reserved until the head guide frees it.
import calls { Seen }
import tasks
import test_tabs { css }
import server/scenarios { kill, start, TestClient, wait }
import ../share/gesture { Gesture, SecondHand }
import ../share/signal { Version }
import ./boat {
  approve_as, approving, approving_everything, brief, dive_at, editing, fin, fist_on_chest, free_as,
  head_guide, head_of_full_book, id_in_use, jaws, new_diver, new_guide, old_gestures, propose,
  propose_edit, put_edit_in_use, put_in_use, retire_as, retiring, seen_by, unmark_as,
  versions_in_use,
}
import ./book
import ./decisions
import ./main { play }

with scenarios

// At night this is the starter set's "Out of air".
const cutthroat = Gesture(:flat, :sideways, :throat, :mirrors)

fn old_names(guide: TestClient) -> List<Text> { old_gestures(guide).map(it => it.version.name) }

// Gives "Out of air" a new gesture, and returns its id.
fn change_out_of_air(head: TestClient) -> Text {
  air = id_in_use(head, "Out of air")
  put_edit_in_use(head, air, "Out of air", fist_on_chest)
  air
}

test "a creature can't take the old “Out of air”, even after a restart, until it's freed" {
  play(() => {
    (head, gus) = (head_of_full_book(), new_guide("gus"))
    air = change_out_of_air(head)
    eel = propose(gus, "Cutthroat eel", cutthroat)
    expect approve_as(head, eel) fails e and e.message.contains("“Out of air”")
    kill()
    start([])
    expect approve_as(head, eel) fails e and e.message.contains("“Out of air”")
    expect old_names(gus) == ["Out of air"]

    (left, dina) = (old_gestures(gus)[0], new_diver("dina"))
    expect free_as(gus, left) fails e and e.message == "Only the head guide can do that."
    expect old_gestures(dina) fails e and e.kind is :forbidden
    expect free_as(dina, left) fails e and e.kind is :forbidden
    free_as(head, left)
    newest = gus.send(Server.book.page(air)).history[0]
    expect newest.deed == :freed and newest.version == left.version
    approve_as(head, eel)
  })
}

test "old gestures add up, each under the name that it had, whatever the second hand does" {
  play(() => {
    head = head_guide()
    stop = put_in_use(head, "Stop", fin, :safety)
    put_edit_in_use(head, stop, "Halt", jaws)
    put_edit_in_use(head, stop, "Wait", fist_on_chest)
    retire_as(head, stop)
    expect old_names(head) == ["Stop", "Halt", "Wait"]
    shark = put_in_use(head, "Shark", cutthroat)
    (name, gesture) = each(("Stop", fin), ("Halt", jaws), ("Wait", fist_on_chest))
    for second_hand in SecondHand.all {
      propose_edit(head, shark, "Shark", Gesture { ..gesture, second_hand })
      expect approve_as(head, shark) fails e and e.message.contains("“{name}”")
    }
  })
}

test "a change to any one of shape, movement and place leaves an old gesture" {
  play(() => {
    head = head_guide()
    changed = each(
      Gesture { ..fin, shape: :claw },
      Gesture { ..fin, movement: :tap },
      Gesture { ..fin, place: :ear },
    )

    stop = put_in_use(head, "Stop", fin, :safety)
    propose_edit(head, stop, "Stop", changed)
    expect old_gestures(head).is_empty()
    head.send(approving_everything(head))
    expect old_gestures(head).map(it => it.version.gesture) == [fin]
  })
}

test "a new tip or second hand, unmarking, and a creature's changes reserve nothing" {
  play(() => {
    head = head_of_full_book()
    air = id_in_use(head, "Low on air")
    gesture = Gesture(:fist, :still, :chest, :points)
    _ = head.send(editing(head, air, Version { name: "Low on air", gesture, tip: "At 50 bar." }))
    approve_as(head, air)
    unmark_as(head, id_in_use(head, "Turn around"))
    retire_as(head, id_in_use(head, "Octopus"))
    put_edit_in_use(head, id_in_use(head, "Turtle"), "Turtle", jaws)
    expect old_gestures(head).is_empty()
  })
}

test "a signal can't become a creature with its own old gesture" {
  play(() => {
    head = head_guide()
    stop = put_in_use(head, "Stop", fin, :safety)
    retire_as(head, stop)
    if each(true, false) {
      put_edit_in_use(head, stop, "Halt", fin)
      expect unmark_as(head, stop) fails e and e.message.contains("“Stop”")
    } else {
      unmark_as(head, stop)
      expect put_edit_in_use(head, stop, "Shark", fin) fails e and e.message.contains("“Stop”")
    }

    expect old_names(head) == ["Stop"]
  })
}

test "a batch can't hand a creature the gesture that a safety signal gives up in it" {
  play(() => {
    head = head_guide()
    stop = put_in_use(head, "Stop", fin, :safety)
    propose_edit(head, stop, "Stop", jaws)
    shown = [stop, propose(head, "Shark", fin)].map(id => seen_by(head, id).value)
    expect head.send(Server.decisions.approve_all(Seen.of(shown))) fails e
      and e.message.contains("an old gesture")
    expect old_gestures(head).is_empty()
  })
}

test "if two signals left the same gesture behind, both must be freed" {
  play(() => {
    (head, gus) = (head_of_full_book(), new_guide("gus"))
    retire_as(head, id_in_use(head, "Stop"))
    halt = put_in_use(head, "Halt", Gesture(:flat, :still, :in_front, :unused), :safety)
    expect unmark_as(head, halt) fails e and e.message.contains("“Stop”")
    retire_as(head, halt)
    expect old_names(head) == ["Stop", "Halt"]
    free_as(head, old_gestures(head)[0])
    flounder = propose(gus, "Flounder", Gesture(:flat, :still, :in_front, :beneath))
    expect approve_as(head, flounder) fails e and e.message.contains("“Halt”")
    free_as(head, old_gestures(head)[0])
    approve_as(head, flounder)
  })
}

test "freeing a gesture twice doesn't free it for a later time that it was left behind" {
  play(() => {
    head = head_guide()
    stop = put_in_use(head, "Stop", fin, :safety)
    for gesture in [jaws, fin, jaws] { put_edit_in_use(head, stop, "Stop", gesture) }
    freeing = Server.decisions.free(old_gestures(head)[0].as_shown())
    simulate(only: [], () => {
      replies = tasks.map_index(2, _ => head.post_call(freeing))
      expect replies.count(reply => reply.status() == 200) == 1
      expect replies.count(reply => reply.contains("already been freed")) == 1
    })

    expect old_gestures(head).map(it => it.version.gesture) == [jaws, fin]
  })
}

test "if a safety signal is retired as its twin is being approved, the creature is still refused" {
  play(() => {
    head = head_guide()
    (stop, shark) = (put_in_use(head, "Stop", fin, :safety), propose(head, "Shark", fin))
    racing = [retiring(head, stop), approving(head, shark)]

    simulate(only: [], () => {
      expect tasks.map_index(2, i => head.post_call(racing[i]).status()) == [200, 400]
    })
  })
}

// ## Through the page

test "the editor and the review say why, and “Approve all” leaves the creature out" with test_tabs {
  play(() => {
    (head, gus) = (head_of_full_book(), new_guide("gus"))
    put_edit_in_use(head, id_in_use(head, "Out of air"), "No air", fist_on_chest)
    why = "It can't be approved. Without the second hand, this is an old gesture of the safety signal “Out of air”. It stays reserved until the head guide frees it."
    deck = gus.open_tab("/propose")
    deck.type("Name", "Cutthroat eel")
    for choice in ["Flat hand", "Side to side", "At the throat", "Mirrors the first"] {
      deck.click(choice)
    }

    expect deck.texts(css(".proposal-check .alert")) == [why]
    expect deck.count(css(".proposal-check li")) == 0  // It's no look-alike.
    deck.click("Send for approval")

    _ = (propose(gus, "Moray", jaws), propose(gus, "Shark", fin))
    office = head.open_tab("/review")
    expect office.texts(css(".alert.danger")) == [why]
      and office.is_disabled("Approve Cutthroat eel")
    for label in ["Approve all 2 that can be", "Approve them"] { office.click(label) }
    expect office.texts(css(".proposal h3")) == ["Cutthroat eel"]
    expect versions_in_use(gus).size == 26
  })
}

test "guides see the reserved gestures, and the head guide frees one after confirming"
    with test_tabs {
  play(() => {
    (head, gus) = (head_of_full_book(), new_guide("gus"))
    expect gus.open_tab("/review").texts(css("h2")) == ["Waiting (0)"]
    air = change_out_of_air(head)
    wait(48h)
    office = head.open_tab("/signals/{id_in_use(head, "Stop")}")
    for label in ["Manage", "Retire"] { office.click(label) }
    expect office.has_text(css("dialog"), "Its gesture stays reserved until you free it.")
    office.click("Retire it")
    _ = propose(gus, "Cutthroat eel", cutthroat)

    deck = gus.open_tab("/review")
    expect deck.texts(css("h2")) == ["Waiting (1)", "Reserved gestures (2)", "Retired (1)"]
    expect deck.texts(css(".old-gestures h3")) == ["Out of air", "Stop"]
    expect deck.attribute(css(".old-gestures li:first-child svg"), "aria-label")
      == "Flat hand, side to side, at the throat."
    dates = deck.texts(css(".old-gestures li .muted"))
    expect dates[0].starts_with("Since Mar 1, 2027") and dates[1].starts_with("Since Mar 3, 2027")
    expect deck.count(css(".old-gestures button")) == 0

    office.visit("/review")
    button = "Free Out of air: Flat hand, side to side, at the throat."
    for label in [button, "Cancel"] { office.click(label) }
    expect office.is_disabled("Approve Cutthroat eel")
    for label in [button, "Free it"] { office.click(label) }
    expect office.texts(css(".old-gestures h3")) == ["Stop"]
    office.click("Approve Cutthroat eel")
    expect office.is_visible("Nothing is waiting for approval.")
    office.visit("/signals/{air}")
    expect office.texts(css(".history p"))[0] == "Head guide freed this old gesture"
    expect office.texts(css(".history small"))[0].ends_with("side to side, at the throat.")
  })
}

test "an old gesture is on no sheet and among no look-alikes" with test_tabs {
  play(() => {
    head = head_guide()
    stop = put_in_use(head, "Stop", fin, :safety)
    put_edit_in_use(head, stop, "Halt", jaws)
    shark = put_in_use(head, "Shark", Gesture { ..fin, movement: :rock })
    sheet = brief(head, dive_at("Reef", [copy shark]))
    tab = each(copy head, new_diver("dina")).open_tab("/")
    addresses: List<Text> = ["/", "/look-alikes", "/signals/{shark}", "/briefings/{sheet}"]
    for address in addresses {
      tab.visit(address)
      expect not tab.screen().contains("Stop") and tab.count(css(".pair, .pair-notes li")) == 0
    }
  })
}

test "the editor suggests a way off an old gesture, and never onto one" with test_tabs {
  play(() => {
    head = head_guide()
    stop = put_in_use(head, "Stop", fin, :safety)
    put_edit_in_use(head, stop, "Stop", Gesture { ..fin, movement: :up })
    retire_as(head, stop)
    tab = head.open_tab("/signals/{propose(head, "Shark", fin)}/edit")
    expect not tab.is_visible("Try Moves up")
    tab.click("Try Moves down")
    expect tab.is_visible("Nothing else looks like it, by day or at night.")
  })
}
