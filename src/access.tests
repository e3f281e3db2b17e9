import server/access_test { Customer }
import server/scenarios { TestClient, anonymous, checkpoint }
import server/two_worlds
import ../share/edition
import ../share/signal { ShownSignal, Stamp, Version }
import ./account
import ./boat {
  brief, dive_at, editing, fin, head_guide, jaws, marking, named, new_diver, old_gestures, one_jaw,
  propose, propose_edit, put_edit_in_use, put_in_use, retire_as, seen_by, sending_back,
}
import ./main { play }
import ./people
import ./proposals
import ./decisions
import ./reset
import ./sign_ins { invited, joined, mailed_code, signed_in }

// This fails if a user can see or change what's another's, or use what's only for staff. It finds
// each export by itself, and the list has those that are meant to be shared.
test "each route keeps users apart" with scenarios {
  set_time_limit(5m)
  access_test.run(play, set_up_users, [
    :shared("/_calls/account/join"),
    :shared("/_calls/reset/*"),
    :shared("/_calls/book/*"),
    :shared("/_calls/briefings/list"),
    :shared("/_calls/briefings/one"),
  ])
}

// The test above lets a `:shared` route send anything. This one plays a scene twice, changing only
// a secret, and fails if any route then sends an outsider something different.
test "only guides can tell what a diver's email address is" with scenarios {
  set_time_limit(5m)
  two_worlds.run(play, worlds => {
    (admin, (bo, _)) = (signed_in("admin"), invited("bo"))
    _ = worlds.secretly_either(
      owner: admin,
      outsiders: [bo, anonymous()],
      () => admin.post_call(Server.people.invite("Ann", "ann@example.com", :diver)),
      () => admin.post_call(Server.people.invite("Ann", "amy@example.com", :diver)),
    )

    try_deciding(bo, ShownSignal {
      stamp: Stamp { id: "shark", revision: 0 },
      version: named("Shark", fin),
    })
  })
}

test "a diver can't tell what has been proposed" with scenarios {
  set_time_limit(5m)
  two_worlds.run(play, worlds => {
    (head, dina) = (head_guide(), new_diver("dina"))
    shark = put_in_use(head, "Shark", fin)
    (change, seen) = (editing(head, shark, named("Reef shark", jaws)), seen_by(head, shark))
    _ = worlds.secretly(owner: head, outsiders: [dina, anonymous()], () => {
      _ = head.send(change)
      head.post_call(Server.proposals.add(:creature, named("Moray", jaws)))
    })

    try_deciding(dina, seen.value)
    accept_invitations(head, [dina, anonymous()])
  })
}

test "a diver can't tell that a proposal was sent back, or why" with scenarios {
  set_time_limit(5m)
  two_worlds.run(play, worlds => {
    (head, dina) = (head_guide(), new_diver("dina"))
    (shark, moray) = (put_in_use(head, "Shark", fin), propose(head, "Moray", jaws))
    _ = brief(head, dive_at("Reef", [copy shark]))
    propose_edit(head, shark, "Reef shark", jaws)
    (edited, added) = (seen_by(head, shark), seen_by(head, moray))
    _ = worlds.secretly(owner: head, outsiders: [dina, anonymous()], () => {
      head.send(Server.decisions.send_back(edited, "That's a moray."))
      head.post_call(Server.decisions.send_back(added, "It looks rude."))
    })

    try_deciding(dina, edited.value)
    accept_invitations(head, [dina, anonymous()])
  })
}

test "a diver can't tell what becomes of a retired signal" with scenarios {
  set_time_limit(5m)
  two_worlds.run(play, worlds => {
    (head, dina) = (head_guide(), new_diver("dina"))
    ids = ["Shark", "Ray", "Eel", "Crab"].map(name => put_in_use(head, name, fin))
    _ = brief(head, dive_at("Reef", copy ids))  // This still gives divers their ids.
    for id in ids { retire_as(head, id) }
    propose_edit(head, ids[2], "Moray", jaws)
    propose_edit(head, ids[3], "Lobster", jaws)
    revival = editing(head, ids[0], named("Reef shark", jaws))
    decisions = [marking(head, ids[1]), sending_back(head, ids[2], "It looks rude.")]
    withdrawn = seen_by(head, ids[3])
    _ = worlds.secretly(owner: head, outsiders: [dina, anonymous()], () => {
      _ = head.send(revival)
      for decision in decisions { head.send(decision) }
      head.post_call(Server.proposals.withdraw(withdrawn))
    })

    try_deciding(dina, withdrawn.value)
    accept_invitations(head, [dina, anonymous()])
  })
}

test "a diver can't tell whether an old gesture is still reserved" with scenarios {
  set_time_limit(5m)
  two_worlds.run(play, worlds => {
    (head, dina) = (head_guide(), new_diver("dina"))
    stop = put_in_use(head, "Stop", fin, :safety)
    put_edit_in_use(head, stop, "Stop", jaws)
    shown = old_gestures(head)[0].as_shown()
    freeing = Server.decisions.free(shown)
    _ = worlds.secretly(owner: head, outsiders: [dina, anonymous()], () => head.post_call(freeing))
    try_deciding(dina, shown)
    accept_invitations(head, [dina, anonymous()])
  })
}

// What was shown is out of date in one world only, which a refusal mustn't give away. Nor could
// two_worlds make up these calls' arguments.
fn try_deciding(diver: TestClient, shown: ShownSignal) {
  expect diver.post_call(Server.account.profile()).status() == 200
  expect diver.post_call(Server.account.me(edition.current)).status() == 200
  expect diver.post_call(Server.decisions.approve(Seen.of(shown))).status() == 403
  expect diver.post_call(Server.decisions.send_back(Seen.of(shown), "No.")).status() == 403
  expect diver.post_call(Server.decisions.set_kind(Seen.of(shown), :safety)).status() == 403
  expect diver.post_call(Server.proposals.withdraw(Seen.of(shown))).status() == 403
  expect diver.post_call(Server.decisions.retire(Seen.of(shown))).status() == 403
  expect diver.post_call(Server.decisions.approve_all(Seen.of([shown]))).status() == 403
  expect diver.post_call(Server.decisions.free(shown)).status() == 403
}

// two_worlds can't make up a mailed code, so each outsider sets a password with a real one.
fn accept_invitations(head: TestClient, outsiders: [TestClient]) {
  for number, outsider in outsiders {
    since = checkpoint()
    head.send(Server.people.invite("Guest", "guest{number}@example.com", :diver))
    outsider.send(Server.reset.set_password(mailed_code("guest{number}", since), "a-password"))
  }
}

// List what a lower role may use after `except`, so that a route that's added later is refused too.
const only_for_head_guides = """
  /_calls/people/* except /_calls/people/list /_calls/people/invite /_calls/people/withdraw
  /_calls/people/set_disabled
  """

// This is called for each of two divers, on one server.
fn set_up_users(name: Str) -> Customer {
  (user, signed_out, admin) = (joined(name), joined("old-{name}"), signed_in("admin"))
  _ = (user.send(Server.account.profile()), user.send(Server.account.me(edition.current)))
  expect signed_out.post("/_calls/sign_out", "").status() == 204
  ((guide, _), (leaver, leaver_id)) =
    (invited("guide-{name}", :guide), invited("left-{name}", :guide))

  // The test may reserve the first diver's signals for safety, so the second needs another gesture.
  gesture = if name == access_test.names[0] { fin } else { jaws }
  creatures = ["Shark", "Moray"].map(creature => put_in_use(admin, "{creature} {name}", gesture))
  _ = brief(guide, dive_at("Reef", creatures))
  eel = Version { ..named("Eel {name}", gesture), night: one_jaw }
  _ = guide.send(Server.proposals.add(:creature, eel))
  retire_as(admin, creatures[0])
  Customer {
    people: [user],
    staff: [copy admin, copy guide],  // They may see every user's data.
    staff_only: [
      "/_calls/people/*", "/_calls/proposals/*", "/_calls/decisions/*", "/_calls/briefings/add",
      "/_calls/briefings/change", "/_calls/briefings/delete",
      "/_calls/briefings/signals_to_choose_from",
    ],
    refused: [
      (copy signed_out, "/_calls/account/me"),
      (signed_out, "/_calls/account/profile"),
      (copy guide, "/_calls/decisions/*"),
      (guide, only_for_head_guides),
    ],
    leavers: [(leaver, admin.new_call(Server.people.set_disabled(leaver_id, true)))],
  }
}
