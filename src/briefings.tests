import time
import server/scenarios { TestClient }
import ../share/likeness { Light }
import ./boat {
  fin, fist_on_chest, head_guide, jaws, new_diver, new_guide, propose, put_in_use, seen_by,
}
import ./decisions
import ./main { play }

with scenarios

fn dive_at(
  site: Str,
  creatures: List<Text> = [],
  light: Light = :day,
  date: Str = "2027-03-02",
) -> Dive {
  Dive { site, date: time.Date.parse(date) else panic("not a date"), light, creatures }
}

fn brief(guide: TestClient, dive: Dive) -> Text { guide.send(Server.briefings.add(dive)) }

fn deleting(reader: TestClient, id: Str) -> calls.ExportCall<()> {
  Server.briefings.delete(Seen.of(reader.send(Server.briefings.one(id))))
}

test "everyone reads a briefing, but only its author or the head guide changes it" {
  play(() => {
    (gus, dina) = (new_guide("gus"), new_diver("dina"))
    expect brief(dina, dive_at("Elphinstone")) fails e and e.kind is :forbidden
    id = brief(gus, dive_at("Elphinstone"))
    moving = Server.briefings.change(id, Edit.of(dive_at("Elphinstone"), dive_at("Daedalus")))
    for other in [new_guide("mona"), dina] {
      expect not other.send(Server.briefings.one(id)).may_change
      expect other.send(moving) fails e and e.kind is :forbidden
      expect other.send(deleting(other, id)) fails e and e.kind is :forbidden
    }

    allowed = each(copy gus, head_guide())
    outdated = deleting(allowed, id)
    expect allowed.send(moving).site == "Daedalus"
    expect allowed.send(outdated) fails e and e.code == "changed_elsewhere"
    allowed.send(deleting(allowed, id))
    expect gus.send(Server.briefings.one(id)) fails e and e.kind is :not_found
  })
}

test "only creature signals in use can be chosen, and each only once" {
  play(() => {
    head = head_guide()
    (shark, stop) =
      (put_in_use(head, "Shark", fin), put_in_use(head, "Stop", fist_on_chest, :safety))
    for extra in [propose(head, "Moray", jaws), stop, "nothing", copy shark] {
      expect brief(head, dive_at("Elphinstone", [copy shark, extra])) fails e and e.kind is :invalid
    }
  })
}

test "a briefing can still be edited after one of its creatures is retired" {
  play(() => {
    head = head_guide()
    shark = put_in_use(head, "Shark", fin)
    planned = dive_at("Elphinstone", [copy shark])
    id = brief(head, planned)
    head.send(Server.decisions.retire(seen_by(head, shark)))
    _ = head.send(Server.briefings.change(id, Edit.of(planned, Dive { ..planned, light: :night })))
  })
}
