import tasks
import test_tabs { css }
import server/scenarios { becomes_true, wait }
import ../share/gesture { Gesture, SecondHand }
import ../share/signal { Version }
import ./book
import ./boat {
  approve_as, approving, approving_everything, editing, entry_for, fin, fist_on_chest, free_as,
  head_guide, head_of_full_book, id_in_use, jaws, mark_as, marking, named, new_diver, new_guide,
  old_gestures, propose, propose_edit, put_in_use, retire_as, seen_by, send_back_as, unmark_as,
  versions_in_use, withdraw_as,
}
import ./main { play }
import ./proposals

with scenarios

// ## Edits

test "the old version stays in use until an edit is approved" {
  play(() => {
    (head, gus) = (head_guide(), new_guide("gus"))
    shark = put_in_use(head, "Shark", fin)
    propose_edit(each(copy gus, copy head), shark, "Reef shark", jaws)
    expect versions_in_use(gus) == [named("Shark", fin)]
    expect propose(gus, each("Shark", "Reef shark"), fin) fails e and e.message.contains("already")
    approve_as(head, shark)
    expect versions_in_use(gus) == [named("Reef shark", jaws)]
    expect approve_as(head, shark) fails e and e.message == "Nothing is waiting for approval."
    expect propose_edit(gus, shark, "Reef shark", jaws) fails e and e.message.contains("the same")
  })
}

test "an edit that's sent back can't be approved, and any guide may rework it" {
  play(() => {
    (head, gus, mona) = (head_guide(), new_guide("gus"), new_guide("mona"))
    shark = put_in_use(head, "Shark", fin)
    propose_edit(gus, shark, "Shark", jaws)
    send_back_as(head, shark, "That's a moray.")
    expect approve_as(head, shark) fails e and e.message == "Nothing is waiting for approval."
    propose_edit(mona, shark, "Shark", fist_on_chest)
    expect entry_for(head, shark).proposal is some(it)
      and it.author == "mona"
      and it.sent_back is none
    withdraw_as(mona, shark)
    expect versions_in_use(gus) == [named("Shark", fin)]
  })
}

test "no decision is taken on a signal that has changed since the head guide saw it" {
  play(() => {
    (head, gus) = (head_guide(), new_guide("gus"))
    shark = put_in_use(head, "Shark", fin)
    propose_edit(gus, shark, "Shark", jaws)
    seen = seen_by(head, shark)
    propose_edit(gus, shark, "Shark", fist_on_chest)
    for call in every_decision(seen) {
      expect head.send(call) fails e and e.code == "changed_elsewhere"
    }
  })
}

test "only the head guide decides" {
  play(() => {
    (head, gus, dina) = (head_guide(), new_guide("gus"), new_diver("dina"))
    shark = put_in_use(head, "Shark", fin)
    propose_edit(gus, shark, "Shark", jaws)
    for call in every_decision(seen_by(gus, shark)) {
      expect gus.send(call) fails e and e.message == "Only the head guide can do that."
      expect dina.send(call) fails e and e.kind is :forbidden
    }
  })
}

test "a decision with nothing to act on changes neither the signal nor its history" {
  play(() => {
    (head, gus) = (head_of_full_book(), new_guide("gus"))
    (dugong, turtle) = (propose(gus, "Dugong", jaws), id_in_use(gus, "Turtle"))
    send_back_as(head, dugong, "No.")
    pages = [dugong, turtle].map(id => head.send(Server.book.page(id)))
    expect send_back_as(head, dugong, "Still no.") fails e
      and e.message == "That has already been sent back."
    expect retire_as(head, dugong) fails e and e.message == "That signal isn't in use."
    expect withdraw_as(head, turtle) fails e and e.message == "There's no proposal to withdraw."
    expect send_back_as(head, turtle, "No.") fails e
      and e.message == "Nothing is waiting for approval."
    expect unmark_as(head, turtle) succeeds
    expect [dugong, turtle].map(id => head.send(Server.book.page(id))) == pages
  })
}

fn every_decision(seen: Seen<ShownSignal>) -> List<calls.ExportCall<()>> {
  [
    Server.decisions.approve(seen),
    Server.decisions.approve_all(Seen.of([seen.value])),
    Server.decisions.send_back(seen, "No."),
    Server.decisions.set_kind(seen, :safety),
    Server.decisions.retire(seen),
  ]
}

// ## Safety signals

test "a creature can't take a safety signal, whatever its second hand does" {
  play(() => {
    head = head_guide()
    air = propose(head, "Low on air", fist_on_chest, :safety)
    if each(true, false) { approve_as(head, air) }
    stonefish = propose(head, "Stonefish", fin)
    for second_hand in SecondHand.all {
      propose_edit(head, stonefish, "Stonefish", Gesture { ..fist_on_chest, second_hand })
      rivals = head.send(Server.proposals.rivals())
      expect rivals.obstacle(entry_for(head, stonefish).card()) is some(:signal(it))
        and it.id == air
      expect approve_as(head, stonefish) fails e
        and e.message.contains("safety signal “Low on air”")
    }

    propose_edit(head, stonefish, "Stonefish", Gesture { ..fist_on_chest, movement: :still })
    approve_as(head, stonefish)
  })
}

test "a waiting edit to a safety signal reserves both gestures, until it's sent back or withdrawn" {
  play(() => {
    head = head_guide()
    stop = put_in_use(head, "Stop", jaws, :safety)
    propose_edit(head, stop, "Stop", fin)
    (moray, shark) = (propose(head, "Moray", jaws), propose(head, "Shark", fin))
    for creature in [copy moray, copy shark] {
      expect approve_as(head, creature) fails e and e.message.contains("safety signal “Stop”")
    }

    seen = seen_by(head, stop)
    head.send(each(Server.decisions.send_back(seen, "No."), Server.proposals.withdraw(seen)))
    approve_as(head, shark)
    expect approve_as(head, moray) fails e and e.message.contains("safety signal “Stop”")
  })
}

test "a safety signal waits until the creature that it matches is retired, which then can't return" {
  play(() => {
    head = head_guide()
    (shark, stop) = (put_in_use(head, "Shark", fin), put_in_use(head, "Stop", jaws, :safety))
    propose_edit(head, stop, "Stop", Gesture { ..fin, second_hand: :mirrors })
    expect approve_as(head, stop) fails e and e.message.contains("creature signal “Shark”")
    retire_as(head, shark)
    approve_as(head, stop)
    propose_edit(head, shark, "Shark", fin)
    expect approve_as(head, shark) fails e and e.message.contains("safety signal “Stop”")
  })
}

test "a signal can't be marked or unmarked while it has a twin of its own kind" {
  play(() => {
    head = head_guide()
    (kind, other_kind) = each((Kind.creature, Kind.safety), (Kind.safety, Kind.creature))
    (one, twin) = (put_in_use(head, "One", fin, kind), put_in_use(head, "Twin", fin, kind))
    switching = marking(head, one, other_kind)
    expect head.send(switching) fails e and e.message.contains("“Twin”")
    retire_as(head, twin)
    if kind == :safety {
      expect head.send(switching) fails e and e.message.contains("old gesture")
      free_as(head, old_gestures(head)[0])
    }

    head.send(switching)
    expect head.send(Server.book.in_use()).map(card => card.kind) == [other_kind]
  })
}

test "a guide loses their hold on a proposal once its signal is marked for safety" {
  play(() => {
    (head, gus) = (head_guide(), new_guide("gus"))
    boat_above = propose(gus, "Boat above", fin)
    open_editor = editing(gus, boat_above, named("Boat above", jaws))
    mark_as(head, boat_above)
    expect gus.send(open_editor) fails e and e.kind is :forbidden
    expect withdraw_as(gus, boat_above) fails e and e.kind is :forbidden
  })
}

test "if a signal is marked for safety while its twin is being approved, only one of them happens" {
  play(() => {
    head = head_guide()
    (stop, shark) = (put_in_use(head, "Stop", fin), propose(head, "Shark", fin))
    racing = [marking(head, stop), approving(head, shark)]
    simulate(only: [], () => {
      replies = tasks.map_index(2, i => head.post_call(racing[i]))
      expect replies.count(reply => reply.status() == 200) == 1
      expect replies.count(reply => reply.contains("Without the second hand")) == 1
    })
  })
}

test "an approval survives a crash or a failing disk, once it's sent again" {
  play(() => {
    head = head_guide()
    approval = approving(head, propose(head, "Shark", fin))
    same_call = head.with_header("idempotency-key", "approval")
    _ = simulate(() => same_call.post_call(approval))
    same_call.send(approval)
    expect versions_in_use(head) == [named("Shark", fin)]
  })
}

// ## Several at once

test "the starter set waits for approval, and leaves the boat's own signals alone" {
  play(() => {
    (head, gus) = (head_guide(), new_guide("gus"))
    _ = put_in_use(head, "turtle", jaws)
    expect gus.send(Server.proposals.add_starter_set()) fails e and e.kind is :forbidden
    for _ in 0..2 { head.send(Server.proposals.add_starter_set()) }
    expect versions_in_use(gus) == [named("turtle", jaws)]
    head.send(approving_everything(head))
    expect versions_in_use(gus).size == 24 and versions_in_use(gus).has(named("turtle", jaws))
  })
}

test "nothing in a batch is approved if two of its signals clash" {
  play(() => {
    head = head_guide()
    _ = (
      propose(head, "Moray", jaws),
      propose(head, "Shark", fin),
      propose(head, "Stop", fin, :safety),
    )
    expect head.send(approving_everything(head)) fails e and e.message.contains("“Stop”")
    expect versions_in_use(head).is_empty()
  })
}

test "a batch isn't refused for its size, though it carries each version" {
  set_time_limit(120s)
  play(() => {
    version = Version { name: "Shark", gesture: fin, tip: "🦈".repeat(200) }
    batch = List.filled(3000, ShownSignal { stamp: Stamp { id: "gone", revision: 0 }, version })
    expect head_guide().send(Server.decisions.approve_all(Seen.of(batch))) fails e
      and e.message == "That signal isn't in the book."
  })
}

// ## Through the page

test "the head guide reviews the starter set, and approves all but a creature that's blocked"
    with test_tabs {
  play(() => {
    head = head_guide()
    _ = propose(new_guide("gus"), "Stonefish", Gesture(:fist, :still, :chest, :on_top))
    tab = head.open_tab("/")
    tab.click("Review the starter set")
    expect tab.is_visible("Waiting (25)") and tab.texts(css(".waiting-count")) == ["25"]
    expect tab.is_disabled("Approve Stonefish")
    tab.click("Approve all 24 that can be")
    tab.click("Approve them")
    expect tab.texts(css(".proposal h3")) == ["Stonefish"] and versions_in_use(head).size == 24
  })
}

test "an edit is shown with its changes, sent back, reworked and approved" with test_tabs {
  play(() => {
    (head, gus) = (head_guide(), new_guide("gus"))
    propose_edit(gus, put_in_use(head, "Shark", fin), "Reef shark", Gesture {
      ..fin,
      movement: :tap,
    })

    (office, deck) = (head.open_tab("/review"), gus.open_tab("/review"))
    expect office.texts(css(".changes li"))
      == ["Name: Shark → Reef shark", "Movement: Held still → Taps"]
    expect not deck.is_visible("Approve Reef shark")
    office.click("Send back Reef shark")
    office.type("What should change?", "Fins don't tap.")
    office.click("Send it back")
    expect office.texts(css("h2")) == ["Waiting (0)", "Sent back (1)"]
    expect office.count(css(".waiting-count")) == 0

    expect becomes_true(15s, () => deck.is_visible("Sent back: Fins don't tap."))
    deck.click("Rework Reef shark")
    deck.click("Rocks")
    deck.click("Send for approval")
    expect becomes_true(15s, () => office.is_visible("Waiting (1)"))
    office.click("Approve Reef shark")
    expect versions_in_use(gus) == [named("Reef shark", Gesture { ..fin, movement: :rock })]
    wait(15s)
    expect deck.texts(css(".history p")) == [
      "Head guide approved it",
      "gus proposed this",
      "Head guide sent it back: Fins don't tap.",
      "gus proposed this",
      "Head guide approved it",
      "Head guide proposed this",
    ]
  })
}

test "a reason for sending back may have 300 characters, and can't be blank" with test_tabs {
  play(() => {
    head = head_of_full_book()
    dugong = propose(new_guide("gus"), "Dugong", jaws)
    tab = head.open_tab("/review")
    tab.click("Send back Dugong")
    tab.type("What should change?", each("é".repeat(301), " "))
    tab.click("Send it back")
    expect tab.texts(css(".field-error")) == ["Give a reason, in up to 300 characters."]
    tab.type("What should change?", "é".repeat(300))
    tab.click("Send it back")
    expect entry_for(head, dugong).proposal?.sent_back == "é".repeat(300)
  })
}

test "Approve is stopped once if the proposal changed while it was on the screen" with test_tabs {
  play(() => {
    (head, gus) = (head_guide(), new_guide("gus"))
    shark = propose(gus, "Shark", fin)
    tab = head.open_tab("/review")
    propose_edit(gus, shark, "Shark", jaws)
    wait(15s)
    tab.click("Approve Shark")
    expect tab.has_text(css("body"), "has changed since") and versions_in_use(head).is_empty()
    tab.click("Approve Shark")
    expect versions_in_use(head) == [named("Shark", jaws)]
  })
}

test "a decision is stopped if the signal changes while its question is on the screen"
    with test_tabs {
  play(() => {
    (head, gus) = (head_guide(), new_guide("gus"))
    (shark, _) = (put_in_use(head, "Shark", fin), propose(gus, "Moray", jaws))
    propose_edit(gus, shark, "Shark", jaws)
    decisions: List<(Text, List<Text>, Text)> = [
      ("/review", ["Approve all 2 that can be"], "Approve them"),
      ("/review", ["Send back Shark"], "Send it back"),
      ("/review", ["Withdraw Shark"], "Withdraw it"),
      ("/signals/{shark}", ["Manage", "Reserve for safety"], "Reserve it"),
      ("/signals/{shark}", ["Manage", "Retire"], "Retire it"),
    ]

    (address, presses, answer) = decisions[each(0..5)]
    tab = head.open_tab(address)
    for label in presses { tab.click(label) }
    if answer == "Send it back" { tab.type("What should change?", "That's a moray.") }
    propose_edit(gus, shark, "Shark", fist_on_chest)
    undecided = head.send(Server.proposals.open())
    wait(15s)
    tab.click(answer)
    expect tab.has_text(css("body"), "has changed since")
    expect head.send(Server.proposals.open()) == undecided
  })
}

test "a guide withdraws a new signal from its own page" with test_tabs {
  play(() => {
    gus = new_guide("gus")
    tab = gus.open_tab("/signals/{propose(gus, "Shark", fin)}")
    tab.click("Withdraw Shark")
    tab.click("Withdraw it")
    expect tab.address() == "/review" and tab.is_visible("Nothing is waiting for approval.")
  })
}

test "the head guide reserves a signal, releases it and retires it" with test_tabs {
  play(() => {
    head = head_guide()
    address = "/signals/{put_in_use(head, "Shark", fin)}"
    expect not new_guide("gus").open_tab(address).is_visible("Manage")
    tab = head.open_tab(address)
    for label in ["Manage", "Reserve for safety", "Reserve it"] { tab.click(label) }
    expect tab.is_visible("Safety")
    for label in ["Manage", "Make it a creature signal", "Release it"] { tab.click(label) }
    expect not tab.is_visible("Safety")
    for label in ["Manage", "Retire", "Retire it"] { tab.click(label) }
    expect tab.is_visible("Retired") and versions_in_use(head).is_empty()
    expect tab.texts(css(".history p"))[..3] == [
      "Head guide retired it",
      "Head guide made it a creature signal",
      "Head guide reserved it for safety",
    ]
    tab.click("Review")
    expect tab.texts(css("h2, h3")) == ["Waiting (0)", "Retired (1)", "Shark"]
  })
}

test "two proposals that look alike warn of each other before either is approved" with test_tabs {
  play(() => {
    head = head_guide()
    _ = (propose(head, "Moray", jaws), propose(head, "Crocodilefish", jaws))
    tab = head.open_tab("/review")
    expect tab.texts(css(".proposal-check b")) == ["Crocodilefish", "Moray"]

    // Proposed creatures don't hold up a safety signal, though it holds them up.
    _ = propose(head, "Cramp", jaws, :safety)
    wait(15s)
    expect tab.is_disabled("Approve Moray")
    tab.click("Approve Cramp")
    expect versions_in_use(head) == [named("Cramp", jaws)]
  })
}
