import tasks
import test_tabs { css }
import server/scenarios { kill, start, wait }
import ../share/gesture { Gesture }
import ./boat {
  editing, entry_for, fin, head_guide, head_of_full_book, id_in_use, jaws, named, new_diver,
  new_guide, propose, propose_edit, put_in_use, seen_by, send_back_as, withdraw_as,
}
import ./main { play }
import ./book

with scenarios

test "a proposal waits outside the book until its author withdraws it" {
  play(() => {
    gus = new_guide("gus")
    shark = propose(gus, " Shark ", fin)
    expect gus.send(Server.book.in_use()).is_empty()
    expect gus.send(Server.proposals.open()).map(it => it.latest.version) == [named("Shark", fin)]
    withdraw_as(gus, shark)
    expect gus.send(Server.proposals.open()).is_empty()
    _ = propose(gus, "Shark", fin)
  })
}

test "a diver can't see, make, change or withdraw a proposal" {
  play(() => {
    (gus, dina) = (new_guide("gus"), new_diver("dina"))
    shark = propose(gus, "Shark", fin)
    expect propose(dina, "Moray", jaws) fails e
      and e.message == "That's only for the boat's guides."
    expect dina.send(Server.proposals.open()) fails e and e.kind is :forbidden
    expect entry_for(dina, shark) fails e and e.kind is :forbidden
    expect dina.send(editing(gus, shark, named("Shark", jaws))) fails e and e.kind is :forbidden
    expect dina.send(Server.proposals.withdraw(seen_by(gus, shark))) fails e
      and e.kind is :forbidden
  })
}

test "a guide can't touch another's waiting proposal, but the head guide can" {
  play(() => {
    (gus, mona) = (new_guide("gus"), new_guide("mona"))
    shark = propose(gus, "Shark", fin)
    expect propose_edit(mona, shark, "Shark", jaws) fails e
      and e.message.contains("Another guide's")
    expect withdraw_as(mona, shark) fails e and e.kind is :forbidden

    as_gus_left_it = seen_by(gus, shark)
    propose_edit(head_guide(), shark, "Shark", jaws)
    expect entry_for(gus, shark).proposal?.author == "Head guide"
    expect head_guide().send(Server.proposals.withdraw(as_gus_left_it)) fails e
      and e.code == "changed_elsewhere"
  })
}

test "an edit from an outdated form doesn't undo a newer one" {
  play(() => {
    (head, gus) = (head_guide(), new_guide("gus"))
    shark = propose(gus, "Shark", fin)
    outdated = editing(head, shark, named("Reef shark", fin))
    propose_edit(gus, shark, "Shark", jaws)
    expect head.send(outdated) fails e and e.code == "changed_elsewhere"
    expect entry_for(head, shark).latest.version == named("Shark", jaws)
  })
}

test "only the head guide adds or changes a safety signal" {
  play(() => {
    gus = new_guide("gus")
    expect propose(gus, "Stop", fin, :safety) fails e and e.kind is :forbidden
    stop = propose(head_guide(), "Stop", fin, :safety)
    expect propose_edit(gus, stop, "Stop", jaws) fails e
      and e.message == "Only the head guide can change a safety signal."
    expect withdraw_as(gus, stop) fails e and e.kind is :forbidden
  })
}

test "of three guides who propose the same creature at once, one succeeds" {
  play(() => {
    guides = ["gus", "mona", "omar"].map(name => new_guide(name))
    simulate(only: [], () => {
      adding = Server.proposals.add(:creature, named("Shark", fin))
      replies = tasks.map_index(guides.size, i => guides[i].post_call(adding))
      expect replies.count(reply => reply.status() == 200) == 1
      expect replies.count(reply => reply.contains("already")) == 2
    })
  })
}

test "a proposal is saved once, even if it's sent again after a restart" {
  play(() => {
    gus = new_guide("gus")
    same_call = gus.with_header("idempotency-key", "k1")
    id = propose(same_call, "Shark", fin)
    kill()
    start([])
    expect propose(same_call, "Shark", fin) == id
    expect gus.send(Server.proposals.open()).size == 1
  })
}

// ## Through the page

test "a guide is warned of look-alikes while choosing, and then proposes a signal" with test_tabs {
  play(() => {
    (_, gus) = (head_of_full_book(), new_guide("gus"))
    tab = gus.open_tab("/")
    tab.click("Propose a signal")
    expect not tab.is_visible("Reserve it for safety")
    expect tab.is_visible("Nothing else looks like it, by day or at night.")
    for choice in ["Fist", "Held still", "On the chest", "Flat on top"] { tab.click(choice) }
    expect tab.has_text(css(".alert.danger"), "the safety signal “Low on air”")
    expect tab.texts(css(".proposal-check b")) == ["Low on air", "Danger that way", "Hammerhead"]
    expect tab.texts(css(".proposal-check small"))[0] == "Identical at night"

    tab.click("Rocks")
    expect tab.is_visible("It could be taken for 1 other signal.")
    tab.type("Name", "turtle")
    tab.click("Send for approval")
    expect tab.has_text(css(".field-error"), "already")
    tab.type("Name", "Stonefish")
    tab.set_network(each(:ok, :lost_reply(1)))
    tab.click("Send for approval")
    wait(45s)
    expect tab.is_visible("Not in use yet")
    expect gus.send(Server.proposals.open()).map(it => it.latest.version)
      == [named("Stonefish", Gesture(:fist, :rock, :chest, :on_top))]
  })
}

test "a signal's name may have 40 characters, and no more" with test_tabs {
  play(() => {
    _ = head_of_full_book()
    tab = new_guide("gus").open_tab("/propose")
    tab.type("Name", "é".repeat(41))
    tab.click("Send for approval")
    expect tab.texts(css(".field-error")) == ["Enter a name of up to 40 characters."]
    tab.type("Name", "é".repeat(40))
    tab.click("Send for approval")
    expect tab.texts(css("h1")) == ["é".repeat(40)]
  })
}

test "the head guide proposes a safety signal, which others have no way to edit" with test_tabs {
  play(() => {
    tab = head_guide().open_tab("/propose")
    tab.type("Name", "Cramp")
    tab.click("Reserve it for safety")
    tab.click("Send for approval")
    expect tab.is_visible("Safety") and tab.is_visible("Edit")
    expect not new_guide("gus").open_tab(tab.address()).is_visible("Edit")
    expect new_diver("dina").open_tab("/propose").is_visible("That's only for the boat's guides.")
  })
}

test "of two guides who edit the same signal, the second is told and keeps their typing"
    with test_tabs {
  play(() => {
    editor = "/signals/{put_in_use(head_guide(), "Shark", fin)}/edit"
    (gus, mona) = (new_guide("gus").open_tab(editor), new_guide("mona").open_tab(editor))
    expect gus.is_checked("At the forehead")
    gus.click("Taps")
    mona.type("Name", "Reef shark")
    gus.click("Send for approval")
    expect gus.texts(css(".features dd"))[1] == "Held still"
    mona.click("Send for approval")
    expect mona.has_text(css(".form-error"), "Another guide's proposal")
    expect mona.value("Name") == "Reef shark"
  })
}

test "a suggestion sets a signal apart with one press" with test_tabs {
  play(() => {
    head = head_of_full_book()
    tab = head.open_tab("/signals/{id_in_use(head, "Reef shark")}/edit")
    expect tab.is_visible("It could be taken for 2 other signals.")
    expect not tab.is_visible("Try Taps")  // That would be one shape away from the Napoleon wrasse.
    tab.click("Try Rocks")
    expect tab.is_checked("Rocks") and tab.count(css(".suggestions")) == 0
    expect tab.is_visible("Nothing else looks like it, by day or at night.")
  })
}

test "the editor offers just the first six suggestions" with test_tabs {
  play(() => {
    shark = id_in_use(head_of_full_book(), "Reef shark")
    expect new_guide("gus").open_tab("/signals/{shark}/edit").texts(css(".suggestions > *")) == [
      "Any one of these changes would set it apart:",
      "Moves up",
      "Moves down",
      "Circles",
      "Rocks",
      "Fingers wiggle",
      "Opens and closes",
    ]
  })
}

test "the editor warns of both versions of a signal that's being edited, and counts it once"
    with test_tabs {
  play(() => {
    head = head_guide()
    (shark, whitetip) = (put_in_use(head, "Shark", fin), propose(head, "Whitetip", fin))
    propose_edit(head, shark, "Reef shark", fin)
    tab = head.open_tab("/signals/{whitetip}/edit")
    expect tab.texts(css(".proposal-check b")) == ["Shark"]

    propose_edit(head, shark, "Reef shark", Gesture { ..fin, movement: :tap })
    wait(15s)
    expect tab.texts(css(".proposal-check b")) == ["Shark", "Reef shark"]
    expect tab.texts(css(".proposal-check .alert")) == ["It could be taken for 1 other signal."]

    send_back_as(head, shark, "Fins don't tap.")
    wait(15s)
    expect tab.texts(css(".proposal-check b")) == ["Shark"]
  })
}

test "a gesture that came from a suggestion is still chosen after a reload" with test_tabs {
  play(() => {
    tab = head_of_full_book().open_tab("/propose")
    for label in ["Flat hand", "Held still", "At the mouth", "Try Moves up"] { tab.click(label) }
    tab.reload()
    expect ["Flat hand", "Moves up", "At the mouth"].all(label => tab.is_checked(label))
  })
}
