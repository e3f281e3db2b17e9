// A page that's left open through an upgrade, and so may not show all of a signal.
import server/scenarios { Reply, TestClient }
import ./boat {
  entry_for, head_of_full_book, id_in_use, new_diver, new_guide, night_form, propose_night_form,
  seen_by,
}
import ./decisions
import ./main { play }
import ./proposals

with scenarios

const needs_reloading = "This page is out of date. Please reload it."
const at_the_mouth = night_form(:flat, :sideways, :mouth)

// The calls that are sent with this were recorded from the page of the release before night forms.
fn is_told_to_reload(client: TestClient, address: Str, body: Str) -> Bool {
  reply = client.with_header("idempotency-key", "k1").post("/_calls/{address}", body)
  reply.status() == 400 and reply.text_at("message") == needs_reloading
}

test "a page from before night forms is told to reload, whichever screen it's on" {
  play(() => {
    reader = each(head_of_full_book(), new_diver("dina"))
    expect is_told_to_reload(reader, "account/me?stet-names=7b3c11", `{}`)
  })
}

test "a page from before night forms decides nothing" {
  play(() => {
    head = head_of_full_book()
    turtle = propose_night_form(new_guide("gus"), "Turtle", at_the_mouth)
    waiting = entry_for(head, turtle)
    stamp = `{"id":"ID","revision":2}`.replace("ID", turtle)
    (call, body) = each(
      ("decisions/approve", `{"seen":STAMP}`),
      ("decisions/approve_all", `{"seen":[STAMP]}`),
      ("decisions/send_back", `{"seen":STAMP,"reason":"No."}`),
      ("decisions/retire", `{"seen":STAMP}`),
      ("decisions/set_kind", `{"seen":STAMP,"kind":"safety"}`),
      ("proposals/withdraw", `{"seen":STAMP}`),
    )
    address = "{call}?stet-names=329a14.cf4ee8.f325dc"
    expect is_told_to_reload(head, address, body.replace("STAMP", stamp))
    expect entry_for(head, turtle) == waiting
  })
}

test "a page from before night forms frees no old gesture" {
  play(() => {
    head = head_of_full_book()
    stop = id_in_use(head, "Stop")
    head.send(Server.decisions.retire(seen_by(head, stop)))
    body = `{"stamp":{"id":"ID","revision":1}}`.replace("ID", stop)
    expect is_told_to_reload(head, "decisions/free?stet-names=329a14.bce7e6.f325dc", body)
    expect head.send(Server.proposals.rivals()).old_gestures.size == 1
  })
}
