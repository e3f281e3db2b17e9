// A page that's left open through an upgrade, and so may not show all of a signal.
import calls { Seen }
import test_server
import test_tabs { css }
import server/scenarios { TestClient }
import ../share/signal { ShownSignal, Version }
import ../share/edition
import ./account
import ./boat {
  brief, dive_at, entry_for, fin, head_guide, head_of_full_book, id_in_use, new_diver, new_guide,
  night_form, old_gestures, propose_night_form, put_in_use, retire_as,
}
import ./decisions
import ./main { play }
import ./proposals

with scenarios

const needs_reloading = "This page is out of date. Please reload it."
const at_the_mouth = night_form(:flat, :sideways, :mouth)

// The calls that are sent with this were recorded from the page of the release before night forms.
fn is_told_to_reload(client: TestClient, address: Str, body: Str, status: Int = 400) -> Bool {
  reply = client.with_header("idempotency-key", "k1").post("/_calls/{address}", body)
  reply.status() == status and reply.text_at("message") == needs_reloading
}

test "a page from before night forms is told to reload, whichever screen it's on" {
  play(() => {
    reader = each(head_of_full_book(), new_diver("dina"))
    expect is_told_to_reload(reader, "account/me?stet-names=7b3c11", `{}`, status: 403)
  })
}

test "a page is served just if it was built for signals as they are now" {
  play(() => {
    dina = new_diver("dina")
    for call in [Server.account.profile(), Server.account.me(edition.current)] {
      expect dina.send(call).name == "dina"
    }

    other = "0123456789abcdef"
    for call in [Server.account.profile(other), Server.account.me(other)] {
      expect dina.send(call) fails e and e.kind is :forbidden and e.message == needs_reloading
    }
  })
}

// If it were left out, the server would take its own default for the page's.
test "a call sends its page's edition, though no view passes one" {
  expect Server.account.profile().body.contains(edition.current)
}

test "every screen is in the frame, which waits for its page's edition to be checked"
    with test_tabs {
  set_time_limit(120s)
  play(() => {
    head = head_guide()
    shark = put_in_use(head, "Shark", fin)
    sheet = brief(head, dive_at("Reef"))
    tab = head.open_tab("/")
    addresses: List<Text> = [
      "/", "/look-alikes", "/signals/{shark}", "/signals/{shark}/edit", "/propose", "/review",
      "/briefings", "/briefings/new", "/briefings/{sheet}", "/briefings/{sheet}/edit", "/people",
      "/account",
    ]

    for address in addresses {
      tab.visit(address)
      expect tab.count(css(".shell h1")) == 1
    }

    is_checked = each(true, false)
    if not is_checked {
      tab.set_network(:lost_request(test_server.every_time), only: "/_calls/account/profile")
    }

    tab.click("Briefings")
    expect tab.is_visible("The signals to learn before each dive.") == is_checked
  })
}

test "a page from before night forms decides nothing" {
  play(() => {
    head = head_of_full_book()
    turtle = propose_night_form(new_guide("gus"), "Turtle", at_the_mouth)
    waiting = entry_for(head, turtle)
    stamp = `{"id":"ID","revision":2}`.replace("ID", turtle)
    (call, body) = each(
      ("decisions/approve", `{"seen":STAMP}`),
      ("decisions/approve_all", `{"seen":[STAMP]}`),
      ("decisions/send_back", `{"seen":STAMP,"reason":"No."}`),
      ("decisions/retire", `{"seen":STAMP}`),
      ("decisions/set_kind", `{"seen":STAMP,"kind":"safety"}`),
      ("proposals/withdraw", `{"seen":STAMP}`),
    )
    address = "{call}?stet-names=329a14.cf4ee8.f325dc"
    expect is_told_to_reload(head, address, body.replace("STAMP", stamp))
    expect entry_for(head, turtle) == waiting
  })
}

test "a page from before night forms frees no old gesture" {
  play(() => {
    head = head_of_full_book()
    stop = id_in_use(head, "Stop")
    retire_as(head, stop)
    body = `{"stamp":{"id":"ID","revision":1}}`.replace("ID", stop)
    expect is_told_to_reload(head, "decisions/free?stet-names=329a14.bce7e6.f325dc", body)
    expect old_gestures(head).size == 1
  })
}

// This was recorded from the last release whose decisions didn't carry a `Stamp`.
const old_shown = `{"id":"ID","revision":1,"version":{"name":"Stop","gesture":{"shape":"flat","movement":"still","place":"in_front","second_hand":"unused"},"tip":"Stay where you are, and hold your depth."}}`

test "a page that sends a decision in its earlier shape is told to reload" {
  play(() => {
    head = head_of_full_book()
    stop = id_in_use(head, "Stop")
    address = "decisions/retire?stet-names=24a89d.329a14.6428c5.867b16.8bebcd.b0e3be.f325dc"
    expect is_told_to_reload(head, address, "\{\"seen\":{old_shown.replace("ID", stop)}}")
    expect entry_for(head, stop).standing is :in_use(_)
  })
}

type Decision = approve | approve_all | send_back | withdraw | mark | retire

// Which parts of a version a page has wrong, or doesn't have.
data Mistakes { name: Bool, gesture: Bool, tip: Bool, night: Bool }

test "a decision is taken just when the page had all of the version, whatever it got wrong" (
  decision: Decision,
  wrong: Mistakes,
  other: Version,
) {
  set_time_limit(120s)
  play(() => {
    head = head_guide()
    _ = put_in_use(head, "Shark", fin)
    id = propose_night_form(head, "Shark", at_the_mouth)
    saved = entry_for(head, id)
    var shown = copy saved
    if wrong.name { shown.latest.version.name = other.name }
    if wrong.gesture { shown.latest.version.gesture = other.gesture }
    if wrong.tip { shown.latest.version.tip = other.tip }
    if wrong.night { shown.latest.version.night = other.night }
    seen = Seen.of(shown.latest)
    reply = head.post_call(match decision {
      :approve => Server.decisions.approve(seen)
      :approve_all => Server.decisions.approve_all(Seen.of([seen.value]))
      :send_back => Server.decisions.send_back(seen, "No.")
      :withdraw => Server.proposals.withdraw(seen)
      :mark => Server.decisions.set_kind(seen, :safety)
      :retire => Server.decisions.retire(seen)
    })

    expect (reply.status() == 200) == (shown == saved)
    expect (entry_for(head, id) != saved) == (shown == saved)
  })
}
