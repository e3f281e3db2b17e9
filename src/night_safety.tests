// Night forms are kept apart from safety signals, as day gestures are.
import tasks
import test_tabs { css }
import server/scenarios { TestClient }
import ../share/gesture { Gesture }
import ../share/signal { Version }
import ./boat {
  approve_as, approving, editing, entry_for, fin, fist_on_chest, free_as, head_guide,
  head_of_full_book, id_in_use, jaws, mark_as, marking, named, new_guide, night_form, old_gestures,
  one_jaw, propose, propose_night_form, put_edit_in_use, put_in_use, put_night_form_in_use,
  retire_as, send_back_as,
}
import ./main { play }
import ./proposals

with scenarios

test "both forms must be clear of a safety signal, and “Approve all” leaves out those that aren't"
    with test_tabs {
  play(() => {
    (head, gus) = (head_of_full_book(), new_guide("gus"))
    hammerhead = propose_night_form(gus, "Hammerhead", night_form(:fist, :still, :chest))
    by_night_form = "Its night form is the same as the safety signal “Low on air”. It needs another hand shape, movement or place."
    expect approve_as(head, hammerhead) fails e and e.message == by_night_form

    stonefish = gus.send(Server.proposals.add(:creature, Version {
      ..named("Stonefish", Gesture(:fist, :still, :chest, :on_top)),
      night: night_form(:claw, :down, :chest),
    }))

    by_day_gesture = "Without the second hand, this is the safety signal “Low on air”. It needs another hand shape, movement or place."
    expect approve_as(head, stonefish) fails e and e.message == by_day_gesture

    _ = (propose(gus, "Moray", jaws), propose(gus, "Shark", fin))
    tab = head.open_tab("/review")
    expect tab.texts(css(".alert.danger"))
      == [by_night_form, by_day_gesture].map(why => "It can't be approved. {why}")
    for label in ["Approve all 2 that can be", "Approve them"] { tab.click(label) }
    expect tab.texts(css(".proposal h3")) == ["Hammerhead", "Stonefish"]
  })
}

test "a night form can't take a safety signal that's only waiting" {
  play(() => {
    head = head_of_full_book()
    _ = propose(head, "Cold", one_jaw.gesture(), :safety)
    expect put_night_form_in_use(head, "Crocodilefish", one_jaw) fails e
      and e.message.starts_with("Its night form is the same as the safety signal “Cold”.")
  })
}

test "a night form can't take an old gesture until it's freed" {
  play(() => {
    (head, gus) = (head_of_full_book(), new_guide("gus"))
    air = id_in_use(head, "Out of air")
    put_edit_in_use(head, air, "Out of air", fist_on_chest)
    moray = propose_night_form(gus, "Giant moray", night_form(:flat, :sideways, :throat))
    expect approve_as(head, moray) fails e
      and e.message
        == "Its night form is the same as an old gesture of the safety signal “Out of air”. It stays reserved until the head guide frees it."
    free_as(head, old_gestures(head)[0])
    expect approve_as(head, moray) succeeds
  })
}

const as_night_form = "this is the night form of the creature signal “Crocodilefish”"

test "a safety signal waits until the night form that it matches is out of use" {
  play(() => {
    (head, gus) = (head_of_full_book(), new_guide("gus"))
    put_night_form_in_use(head, "Crocodilefish", one_jaw)
    cold = propose(head, "Cold", Gesture(:beak, :sideways, :chest, :mirrors), :safety)
    expect approve_as(head, cold) fails e and e.message.contains(as_night_form)
    crocodilefish = propose_night_form(gus, "Crocodilefish", none)
    expect approve_as(head, cold) fails e and e.message.contains(as_night_form)
    approve_as(head, crocodilefish)
    expect approve_as(head, cold) succeeds
  })
}

test "a signal can't be marked while it matches either form of another creature" {
  play(() => {
    head = head_guide()
    _ = put_in_use(head, "Crocodilefish", jaws)
    put_night_form_in_use(head, "Crocodilefish", one_jaw)
    (gesture, why) = each(
      (one_jaw.gesture(), as_night_form),
      (jaws, "this is the creature signal “Crocodilefish”"),
    )
    twin = put_in_use(head, "Cold", gesture)
    expect mark_as(head, twin) fails e and e.message.contains(why)
  })
}

test "a refusal says so if both forms are the cause" {
  play(() => {
    head = head_guide()
    shark = Version { ..named("Shark", fin), night: night_form(:flat, :still, :forehead) }
    id = head.send(Server.proposals.add(:creature, shark))
    if each(true, false) {
      approve_as(head, id)
      expect put_in_use(head, "Stop", fin, :safety) fails e
        and e.message.contains("both the creature signal “Shark” and its night form")
    } else {
      _ = put_in_use(head, "Stop", fin, :safety)
      expect approve_as(head, id) fails e and e.message.contains("“Stop”, and so is its night form")
    }
  })
}

test "if a signal is marked as a night form like it is being approved, only one of them happens" {
  play(() => {
    head = head_guide()
    (cold, _) = (put_in_use(head, "Cold", one_jaw.gesture()), put_in_use(head, "Moray", jaws))
    racing = [marking(head, cold), approving(head, propose_night_form(head, "Moray", one_jaw))]

    simulate(only: [], () => {
      replies = tasks.map_index(2, i => head.post_call(racing[i]))
      expect replies.count(reply => reply.status() == 200) == 1
      expect replies.count(reply => reply.contains("night form")) == 1
    })
  })
}

// ## A safety signal is the same in any light

const remove_it_first = "A safety signal is the same in any light. Remove its night form first."

test "a signal can't be marked while it has a night form in use, even if its removal is waiting" {
  play(() => {
    head = head_of_full_book()
    put_night_form_in_use(head, "Turtle", night_form(:horns, :rock, :chest))
    expect mark_as(head, id_in_use(head, "Turtle")) fails e and e.message == remove_it_first
    turtle = propose_night_form(head, "Turtle", none)
    expect mark_as(head, turtle) fails e and e.message == remove_it_first
    approve_as(head, turtle)
    expect mark_as(head, turtle) succeeds
  })
}

test "a signal that isn't in use can't be marked while a night form is waiting" {
  play(() => {
    head = head_guide()
    moray = propose(head, "Moray", jaws)
    if each(true, false) {
      approve_as(head, moray)
      put_night_form_in_use(head, "Moray", one_jaw)
      retire_as(head, moray)
    }

    _ = head.send(editing(head, moray, Version { ..named("Moray", jaws), night: one_jaw }))
    expect mark_as(head, moray) fails e and e.message == remove_it_first
    send_back_as(head, moray, "No.")
    mark_as(head, moray)
    expect approve_as(head, moray) fails e and e.message == "Nothing is waiting for approval."
  })
}

test "marking sends back a night form, and even the head guide can't give a safety signal one" {
  play(() => {
    (head, gus) = (head_of_full_book(), new_guide("gus"))
    octopus = propose_night_form(gus, "Octopus", one_jaw)
    mark_as(head, octopus)
    expect entry_for(gus, octopus).proposal?.sent_back == "Marked for safety."

    refusal = "A safety signal is the same in any light, so it can't have a night form."
    for name in ["Octopus", "Stop"] {
      expect propose_night_form(head, name, one_jaw) fails e and e.message == refusal
    }

    cold = Version { ..named("Cold", fist_on_chest), night: one_jaw }
    expect head.send(Server.proposals.add(:safety, cold)) fails e and e.message == refusal
    expect head.send(Server.proposals.waiting_count()) == 0
  })
}
