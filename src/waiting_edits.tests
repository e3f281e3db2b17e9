// What becomes of a waiting edit when the head guide decides something else about its signal.
import server/scenarios { TestClient }
import ../share/gesture { Gesture }
import ../share/signal { Card, Version }
import ./boat {
  approve_as, editing, entry_for, fin, head_of_full_book, id_in_use, named, new_guide, propose_edit,
  seen_by, versions_in_use,
}
import ./book
import ./decisions
import ./main { play }
import ./proposals

with scenarios

const rocking_claw = Gesture(:claw, :rock, :side, :unused)

fn card_of(reader: TestClient, id: Str) -> Card { reader.send(Server.book.page(id)).card }

test "a guide's edit doesn't become a safety signal when its signal is marked" {
  play(() => {
    (head, gus) = (head_of_full_book(), new_guide("gus"))
    shark = id_in_use(head, "Reef shark")
    propose_edit(gus, shark, "Reef shark", rocking_claw)
    head.send(Server.decisions.set_kind(seen_by(head, shark), :safety))
    expect approve_as(head, shark) fails e and e.message == "Nothing is waiting for approval."
    expect card_of(gus, shark).kind == :safety and card_of(gus, shark).version.gesture == fin
    expect head.send(Server.proposals.waiting_count()) == 0
    expect entry_for(gus, shark).proposal?.sent_back == "Marked for safety."

    expect propose_edit(gus, shark, "Reef shark", rocking_claw) fails e and e.kind is :forbidden
    propose_edit(head, shark, "Reef shark", rocking_claw)
    approve_as(head, shark)
    expect versions_in_use(gus).has(named("Reef shark", rocking_claw))
  })
}

test "a retired signal doesn't come back by an edit that was waiting" {
  play(() => {
    (head, gus, mona) = (head_of_full_book(), new_guide("gus"), new_guide("mona"))
    turtle = id_in_use(head, "Turtle")
    edited = Version { ..card_of(gus, turtle).version, tip: "Paddle slowly." }
    _ = gus.send(editing(gus, turtle, edited))
    head.send(Server.decisions.retire(seen_by(head, turtle)))
    expect approve_as(head, turtle) fails e and e.message == "Nothing is waiting for approval."
    expect entry_for(gus, turtle).proposal?.sent_back == "Retired."

    _ = mona.send(editing(mona, turtle, edited))
    approve_as(head, turtle)
    expect versions_in_use(gus).has(edited)
  })
}
