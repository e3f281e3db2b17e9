import test_tabs { open_tab }
import server/scenarios { TestClient, anonymous, checkpoint }
import ./main { play }
import ./people
import ./reset
import ./sign_ins { id_of, invited, mailed_code, signed_in }

test "the head guide invites a guide, demotes them, and disables them" with scenarios, test_tabs {
  play(() => {
    (office, since) = (signed_in("admin").open_tab("/account"), checkpoint())
    office.click("People")
    office.type("Their name", "ann")
    office.type("Their email", "ann@example.com")
    office.type("Their role", "guide")
    office.click("Invite")
    anonymous().send(Server.reset.set_password(mailed_code("ann", since), "a-password"))

    ann = signed_in("ann")
    expect ann.send(Server.people.list()).size == 2
    office.click("Manage ann@example.com")
    office.click("Make diver")
    expect ann.send(Server.people.list()) fails e and e.kind is :forbidden
    office.click("Manage ann@example.com")
    office.click("Disable")
    expect ann.send(Server.people.list()) fails e and e.kind is :signed_out
  })
}

test "a guide can't give a role, or change their equals or the head guide" with scenarios {
  play(() => {
    ((ann, _), _) = (invited("ann", :guide), invited("bo", :guide))
    inviting = Server.people.invite("cy", "cy@example.com", :guide)
    expect ann.send(inviting) fails e and e.kind is :forbidden
    for person in ann.send(Server.people.list()) {
      expect ann.send(Server.people.set_disabled(person.id, true)) fails e and e.kind is :forbidden
    }
  })
}

test "a head guide can disable another, even the first, but not themselves" with scenarios {
  play(() => {
    ((ann, ann_id), first) = (invited("ann", :head_guide), signed_in("admin"))
    ann.send(Server.people.set_disabled(id_of(ann, "admin"), true))
    expect first.send(Server.people.list()) fails e and e.kind is :signed_out
    expect ann.send(Server.people.set_disabled(ann_id, true)) fails e and e.kind is :forbidden
  })
}

test "only the head guide enables someone, though a guide may disable a diver"
    with scenarios, test_tabs {
  play(() => {
    (head, (gus, _), (_, dina_id)) = (signed_in("admin"), invited("gus", :guide), invited("dina"))
    each(copy head, copy gus).send(Server.people.set_disabled(dina_id, true))
    expect not gus.open_tab("/people").is_visible("Manage dina@example.com")
    expect gus.send(Server.people.set_disabled(dina_id, false)) fails e and e.kind is :forbidden
    expect is_disabled(head, dina_id)

    office = head.open_tab("/people")
    for label in ["Manage dina@example.com", "Enable"] { office.click(label) }
    expect not is_disabled(head, dina_id)
    deck = gus.open_tab("/people")
    for label in ["Manage dina@example.com", "Disable"] { deck.click(label) }
    expect is_disabled(head, dina_id)
  })
}

test "a guide can't let a disabled guest back in by inviting them afresh" with scenarios {
  play(() => {
    (head, (gus, _)) = (signed_in("admin"), invited("gus", :guide))
    inviting = Server.people.invite("dina", "dina@example.com", :diver)
    gus.send(inviting)
    gus.send(Server.people.withdraw(id_of(gus, "dina")))
    gus.send(inviting)
    dina_id = id_of(gus, "dina")
    head.send(Server.people.set_disabled(dina_id, true))
    expect gus.send(inviting) fails e and e.code == "taken"
    expect gus.send(Server.people.withdraw(dina_id)) fails e and e.kind is :forbidden
    expect is_disabled(head, dina_id)
    head.send(Server.people.withdraw(dina_id))
  })
}

fn is_disabled(staff: TestClient, id: Str) -> Bool {
  staff.send(Server.people.list()).any(person => person.id == id and person.is_disabled)
}
