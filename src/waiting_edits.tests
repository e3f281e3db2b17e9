// What becomes of a waiting edit when the head guide decides something else about its signal.
import tasks
import test_tabs { css }
import server/scenarios { TestClient }
import ../share/gesture { Gesture }
import ../share/signal { Card, Kind, Version }
import ./boat {
  approve_as, approving_everything, editing, entry_for, fin, head_guide, head_of_full_book,
  id_in_use, jaws, mark_as, marking, named, new_guide, propose, propose_edit, put_in_use, retire_as,
  retiring, send_back_as, versions_in_use,
}
import ./book
import ./main { play }
import ./proposals

with scenarios

const rocking_claw = Gesture(:claw, :rock, :side, :unused)

fn card_of(reader: TestClient, id: Str) -> Card { reader.send(Server.book.page(id)).card }

test "a guide's edit doesn't become a safety signal when its signal is marked" {
  play(() => {
    (head, gus) = (head_of_full_book(), new_guide("gus"))
    shark = id_in_use(head, "Reef shark")
    propose_edit(gus, shark, "Reef shark", rocking_claw)
    mark_as(head, shark)
    expect approve_as(head, shark) fails e and e.message == "Nothing is waiting for approval."
    expect card_of(gus, shark).kind == :safety and card_of(gus, shark).version.gesture == fin
    expect head.send(Server.proposals.waiting_count()) == 0
    expect entry_for(gus, shark).proposal?.sent_back == "Marked for safety."

    expect propose_edit(gus, shark, "Reef shark", rocking_claw) fails e and e.kind is :forbidden
    propose_edit(head, shark, "Reef shark", rocking_claw)
    approve_as(head, shark)
    expect versions_in_use(gus).has(named("Reef shark", rocking_claw))
  })
}

test "a retired signal doesn't come back by an edit that was waiting" {
  play(() => {
    (head, gus, mona) = (head_of_full_book(), new_guide("gus"), new_guide("mona"))
    turtle = id_in_use(head, "Turtle")
    edited = Version { ..card_of(gus, turtle).version, tip: "Paddle slowly." }
    _ = gus.send(editing(gus, turtle, edited))
    retire_as(head, turtle)
    expect approve_as(head, turtle) fails e and e.message == "Nothing is waiting for approval."
    expect entry_for(gus, turtle).proposal?.sent_back == "Retired."

    _ = mona.send(editing(mona, turtle, edited))
    approve_as(head, turtle)
    expect versions_in_use(gus).has(edited)
  })
}

test "a new signal that's marked for safety stays waiting, and is approved as one" {
  play(() => {
    (head, gus) = (head_of_full_book(), new_guide("gus"))
    cold = propose(gus, "Cold", Gesture(:fist, :rock, :chest, :unused))
    mark_as(head, cold)
    approve_as(head, cold)
    expect gus.send(Server.book.in_use()).first_where(card => card.id == cold)?.kind == :safety
  })
}

test "unmarking sends nothing back, and nor does marking a retired signal" {
  play(() => {
    head = head_guide()
    (stop, shark) = (put_in_use(head, "Stop", jaws, :safety), put_in_use(head, "Shark", fin))
    retire_as(head, shark)
    (id, kind) = each((stop, Kind.creature), (shark, Kind.safety))
    propose_edit(head, id, "Crab", rocking_claw)
    head.send(marking(head, id, kind))
    expect approve_as(head, id) succeeds
  })
}

test "an edit that was already sent back keeps its reason" {
  play(() => {
    head = head_guide()
    shark = put_in_use(head, "Shark", fin)
    propose_edit(head, shark, "Shark", jaws)
    send_back_as(head, shark, "That's a moray.")
    head.send(each(marking(head, shark), retiring(head, shark)))
    expect entry_for(head, shark).proposal?.sent_back == "That's a moray."
    expect head.send(Server.book.page(shark)).history.count(it => it.deed is :sent_back(_)) == 1
  })
}

test "if an edit is approved as its signal is marked or retired, only one of them happens" {
  play(() => {
    head = head_guide()
    shark = put_in_use(head, "Shark", fin)
    propose_edit(new_guide("gus"), shark, "Shark", jaws)
    racing = [each(marking(head, shark), retiring(head, shark)), approving_everything(head)]
    simulate(only: [], () => {
      replies = tasks.map_index(2, i => head.post_call(racing[i]))
      expect replies.count(reply => reply.status() == 200) == 1
      expect replies.count(reply => reply.contains("changed_elsewhere")) == 1
    })
  })
}

// ## Through the page

const warning = "Its waiting edit will be sent back."

test "the head guide is told that an edit will be sent back, and the history shows that it was"
    with test_tabs {
  play(() => {
    head = head_guide()
    shark = put_in_use(head, "Shark", fin)
    propose_edit(each(new_guide("gus"), copy head), shark, "Shark", jaws)
    (choice, answer, deed, reason) = each(
      ("Reserve for safety", "Reserve it", "reserved it for safety", "Marked for safety."),
      ("Retire", "Retire it", "retired it", "Retired."),
    )

    tab = head.open_tab("/signals/{shark}")
    for label in ["Manage", choice] { tab.click(label) }
    expect tab.has_text(css("dialog"), warning)
    tab.click(answer)
    expect tab.texts(css(".history p"))[..2]
      == ["Head guide sent it back: {reason}", "Head guide {deed}"]
    tab.click("Review")
    expect tab.texts(css("h2"))[..2] == ["Waiting (0)", "Sent back (1)"]
    expect tab.is_visible("Sent back: {reason}")

    // The same edit can be proposed again, with nothing retyped.
    for label in ["Rework Shark", "Send for approval", "Approve Shark"] { tab.click(label) }
    expect versions_in_use(head) == [named("Shark", jaws)]
  })
}

test "the head guide isn't warned when nothing will be sent back" with test_tabs {
  play(() => {
    head = head_guide()
    (plain, returned) = (put_in_use(head, "Shark", fin), put_in_use(head, "Ray", fin))
    (new, stop) = (propose(head, "Crab", rocking_claw), put_in_use(head, "Stop", jaws, :safety))
    propose_edit(head, returned, "Manta", fin)
    send_back_as(head, returned, "No.")
    propose_edit(head, stop, "Halt", jaws)
    (id, choice) = each(
      (plain, "Retire"),
      (returned, "Reserve for safety"),
      (new, "Reserve for safety"),
      (stop, "Make it a creature signal"),
    )

    tab = head.open_tab("/signals/{id}")
    for label in ["Manage", choice] { tab.click(label) }
    expect tab.count(css("dialog")) == 1 and not tab.has_text(css("dialog"), warning)
  })
}
