// A page that's left open through an upgrade, and so may not show all of a signal.
import calls { Seen }
import server/scenarios { TestClient }
import ../share/signal { ShownSignal, Version }
import ../share/edition
import ./account
import ./boat {
  entry_for, fin, head_guide, head_of_full_book, id_in_use, new_diver, new_guide, night_form,
  old_gestures, propose_night_form, put_in_use, retire_as,
}
import ./decisions
import ./main { play }
import ./proposals

with scenarios

const needs_reloading = "This page is out of date. Please reload it."
const at_the_mouth = night_form(:flat, :sideways, :mouth)

// The calls that are sent with this were recorded from the page of the release before night forms.
fn is_told_to_reload(client: TestClient, address: Str, body: Str, status: Int = 400) -> Bool {
  reply = client.with_header("idempotency-key", "k1").post("/_calls/{address}", body)
  reply.status() == status and reply.text_at("message") == needs_reloading
}

test "a page from before night forms is told to reload, whichever screen it's on" {
  play(() => {
    reader = each(head_of_full_book(), new_diver("dina"))
    expect is_told_to_reload(reader, "account/me?stet-names=7b3c11", `{}`, status: 403)
  })
}

test "a page is served just if it was built for signals as they are now" {
  play(() => {
    dina = new_diver("dina")
    expect dina.send(Server.account.me(edition.current)).name == "dina"
    expect dina.send(Server.account.me("0123456789abcdef")) fails e and e.message == needs_reloading
  })
}

test "a page from before night forms decides nothing" {
  play(() => {
    head = head_of_full_book()
    turtle = propose_night_form(new_guide("gus"), "Turtle", at_the_mouth)
    waiting = entry_for(head, turtle)
    stamp = `{"id":"ID","revision":2}`.replace("ID", turtle)
    (call, body) = each(
      ("decisions/approve", `{"seen":STAMP}`),
      ("decisions/approve_all", `{"seen":[STAMP]}`),
      ("decisions/send_back", `{"seen":STAMP,"reason":"No."}`),
      ("decisions/retire", `{"seen":STAMP}`),
      ("decisions/set_kind", `{"seen":STAMP,"kind":"safety"}`),
      ("proposals/withdraw", `{"seen":STAMP}`),
    )
    address = "{call}?stet-names=329a14.cf4ee8.f325dc"
    expect is_told_to_reload(head, address, body.replace("STAMP", stamp))
    expect entry_for(head, turtle) == waiting
  })
}

test "a page from before night forms frees no old gesture" {
  play(() => {
    head = head_of_full_book()
    stop = id_in_use(head, "Stop")
    retire_as(head, stop)
    body = `{"stamp":{"id":"ID","revision":1}}`.replace("ID", stop)
    expect is_told_to_reload(head, "decisions/free?stet-names=329a14.bce7e6.f325dc", body)
    expect old_gestures(head).size == 1
  })
}

type Decision = approve | approve_all | send_back | withdraw | mark | retire

// Which parts of a version a page has wrong, or doesn't have.
data Mistakes { name: Bool, gesture: Bool, tip: Bool, night: Bool }

test "a decision is taken just when the page had all of the version, whatever it got wrong" (
  decision: Decision,
  wrong: Mistakes,
  other: Version,
) {
  set_time_limit(120s)
  play(() => {
    head = head_guide()
    _ = put_in_use(head, "Shark", fin)
    id = propose_night_form(head, "Shark", at_the_mouth)
    saved = entry_for(head, id)
    var shown = copy saved
    if wrong.name { shown.latest.version.name = other.name }
    if wrong.gesture { shown.latest.version.gesture = other.gesture }
    if wrong.tip { shown.latest.version.tip = other.tip }
    if wrong.night { shown.latest.version.night = other.night }
    seen = Seen.of(shown.latest)
    reply = head.post_call(match decision {
      :approve => Server.decisions.approve(seen)
      :approve_all => Server.decisions.approve_all(Seen.of([seen.value]))
      :send_back => Server.decisions.send_back(seen, "No.")
      :withdraw => Server.proposals.withdraw(seen)
      :mark => Server.decisions.set_kind(seen, :safety)
      :retire => Server.decisions.retire(seen)
    })

    expect (reply.status() == 200) == (shown == saved)
    expect (entry_for(head, id) != saved) == (shown == saved)
  })
}
