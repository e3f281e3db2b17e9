import tasks
import server/scenarios { kill, start }
import ./boat {
  editing, entry_for, fin, head_guide, jaws, named, new_diver, new_guide, propose, propose_edit,
  seen_by,
}
import ./main { play }
import ./book

with scenarios

test "a proposal waits outside the book until its author withdraws it" {
  play(() => {
    gus = new_guide("gus")
    shark = propose(gus, " Shark ", fin)
    expect gus.send(Server.book.in_use()).is_empty()
    expect gus.send(Server.proposals.open()).map(it => it.latest.version) == [named("Shark", fin)]
    gus.send(Server.proposals.withdraw(seen_by(gus, shark)))
    expect gus.send(Server.proposals.open()).is_empty()
    _ = propose(gus, "Shark", fin)
  })
}

test "a diver can't see, make, change or withdraw a proposal" {
  play(() => {
    (gus, dina) = (new_guide("gus"), new_diver("dina"))
    shark = propose(gus, "Shark", fin)
    expect propose(dina, "Moray", jaws) fails e
      and e.message == "That's only for the boat's guides."
    expect dina.send(Server.proposals.open()) fails e and e.kind is :forbidden
    expect entry_for(dina, shark) fails e and e.kind is :forbidden
    expect dina.send(editing(gus, shark, named("Shark", jaws))) fails e and e.kind is :forbidden
    expect dina.send(Server.proposals.withdraw(seen_by(gus, shark))) fails e
      and e.kind is :forbidden
  })
}

test "a guide can't touch another's waiting proposal, but the head guide can" {
  play(() => {
    (gus, mona) = (new_guide("gus"), new_guide("mona"))
    shark = propose(gus, "Shark", fin)
    expect propose_edit(mona, shark, "Shark", jaws) fails e
      and e.message.contains("Another guide's")
    expect mona.send(Server.proposals.withdraw(seen_by(mona, shark))) fails e
      and e.kind is :forbidden

    as_gus_left_it = seen_by(gus, shark)
    propose_edit(head_guide(), shark, "Shark", jaws)
    expect entry_for(gus, shark).proposal?.author == "Head guide"
    expect head_guide().send(Server.proposals.withdraw(as_gus_left_it)) fails e
      and e.code == "changed_elsewhere"
  })
}

test "only the head guide adds or changes a safety signal" {
  play(() => {
    gus = new_guide("gus")
    expect propose(gus, "Stop", fin, :safety) fails e and e.kind is :forbidden
    stop = propose(head_guide(), "Stop", fin, :safety)
    expect propose_edit(gus, stop, "Stop", jaws) fails e
      and e.message == "Only the head guide can change a safety signal."
    expect gus.send(Server.proposals.withdraw(seen_by(gus, stop))) fails e and e.kind is :forbidden
  })
}

test "a name can't be used twice, however it's typed" {
  play(() => {
    gus = new_guide("gus")
    (_, moray) = (propose(gus, "Lionfish", fin), propose(gus, "Moray", jaws))
    expect propose(gus, " LION fish", jaws) fails e and e.message.contains("already")
    expect propose_edit(gus, moray, "lionfish", jaws) fails e and e.message.contains("already")
    propose_edit(gus, moray, "MORAY", jaws)
  })
}

test "of three guides who propose the same creature at once, one succeeds" {
  play(() => {
    guides = ["gus", "mona", "omar"].map(name => new_guide(name))
    simulate(only: [], () => {
      adding = Server.proposals.add(:creature, named("Shark", fin))
      replies = tasks.map_index(guides.size, i => guides[i].post_call(adding))
      expect replies.count(reply => reply.status() == 200) == 1
      expect replies.count(reply => reply.contains("already")) == 2
    })
  })
}

test "a proposal is saved once, even if it's sent again after a restart" {
  play(() => {
    gus = new_guide("gus")
    same_call = gus.with_header("idempotency-key", "k1")
    id = propose(same_call, "Shark", fin)
    kill()
    start([])
    expect propose(same_call, "Shark", fin) == id
    expect gus.send(Server.proposals.open()).size == 1
  })
}
