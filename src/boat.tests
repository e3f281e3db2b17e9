// The people, signals, decisions and briefings that the scenes share. This file has no tests.
import calls { Edit, ExportCall, Seen }
import test_tabs { BrowserTab, css }
import time
import server/scenarios { TestClient }
import ../share/dive { Dive }
import ../share/entry { Entry }
import ../share/gesture { Gesture, Movement, Place, Shape }
import ../share/likeness { Light }
import ../share/safety { OldGesture }
import ../share/signal { Kind, NightForm, Reason, ShownSignal, Version }
import ./book
import ./briefings
import ./decisions
import ./proposals
import ./sign_ins { invited, joined, signed_in }

// ## People

pub fn head_guide() -> TestClient { signed_in("admin") }
pub fn new_guide(name: Str) -> TestClient { invited(name, :guide).0 }
pub fn new_diver(name: Str) -> TestClient { joined(name) }

// ## Proposing

// No two of these look alike.
pub const fist_on_chest = Gesture {
  shape: :fist,
  movement: :tap,
  place: :chest,
  second_hand: :unused,
}

pub const fin = Gesture { shape: :flat, movement: :still, place: :forehead, second_hand: :unused }

pub const jaws = Gesture {
  shape: :beak,
  movement: :open_close,
  place: :in_front,
  second_hand: :unused,
}

pub fn named(name: Str, gesture: Gesture) -> Version { Version { name, gesture, tip: "" } }

pub fn propose(guide: TestClient, name: Str, gesture: Gesture, kind: Kind = :creature) -> Text {
  guide.send(Server.proposals.add(kind, named(name, gesture)))
}

pub fn entry_for(guide: TestClient, id: Str) -> Entry { guide.send(Server.proposals.entry(id)) }

// What this guide's page would send with a decision.
pub fn seen_by(guide: TestClient, id: Str) -> Seen<ShownSignal> {
  Seen.of(entry_for(guide, id).latest)
}

// The call that would be sent from an editor that `guide` has just opened.
pub fn editing(guide: TestClient, id: Str, version: Version) -> ExportCall<Version> {
  Server.proposals.change(id, Edit.of(entry_for(guide, id).latest.version, version))
}

pub fn propose_edit(guide: TestClient, id: Str, name: Str, gesture: Gesture) {
  _ = guide.send(editing(guide, id, named(name, gesture)))
}

// ## Deciding
// Each of these takes the signal as it stands. Those that end in "ing" only make the call, for a
// scene that sends it later or races it with another.

pub fn approving(head: TestClient, id: Str) -> ExportCall<()> {
  Server.decisions.approve(seen_by(head, id))
}

pub fn approving_everything(head: TestClient) -> ExportCall<()> {
  Server.decisions.approve_all(Seen.of(head.send(Server.proposals.open()).map(it => it.latest)))
}

pub fn sending_back(head: TestClient, id: Str, reason: Reason) -> ExportCall<()> {
  Server.decisions.send_back(seen_by(head, id), reason)
}

pub fn marking(head: TestClient, id: Str, kind: Kind = :safety) -> ExportCall<()> {
  Server.decisions.set_kind(seen_by(head, id), kind)
}

pub fn retiring(head: TestClient, id: Str) -> ExportCall<()> {
  Server.decisions.retire(seen_by(head, id))
}

pub fn approve_as(head: TestClient, id: Str) { head.send(approving(head, id)) }
pub fn mark_as(head: TestClient, id: Str) { head.send(marking(head, id)) }
pub fn unmark_as(head: TestClient, id: Str) { head.send(marking(head, id, :creature)) }
pub fn retire_as(head: TestClient, id: Str) { head.send(retiring(head, id)) }

pub fn send_back_as(head: TestClient, id: Str, reason: Reason) {
  head.send(sending_back(head, id, reason))
}

pub fn withdraw_as(guide: TestClient, id: Str) {
  guide.send(Server.proposals.withdraw(seen_by(guide, id)))
}

pub fn free_as(head: TestClient, left: OldGesture) {
  head.send(Server.decisions.free(left.as_shown()))
}

// ## Filling and reading the book

pub fn put_in_use(head: TestClient, name: Str, gesture: Gesture, kind: Kind = :creature) -> Text {
  id = propose(head, name, gesture, kind)
  approve_as(head, id)
  id
}

pub fn put_edit_in_use(head: TestClient, id: Str, name: Str, gesture: Gesture) {
  propose_edit(head, id, name, gesture)
  approve_as(head, id)
}

// Puts the starter set into use, and returns the head guide.
pub fn head_of_full_book() -> TestClient {
  head = head_guide()
  head.send(Server.proposals.add_starter_set())
  head.send(approving_everything(head))
  head
}

pub fn versions_in_use(reader: TestClient) -> List<Version> {
  reader.send(Server.book.in_use()).map(card => card.version)
}

pub fn old_gestures(guide: TestClient) -> List<OldGesture> {
  guide.send(Server.proposals.rivals()).old_gestures
}

pub fn id_in_use(reader: TestClient, name: Str) -> Text {
  reader.send(Server.book.in_use()).first_where(card => card.version.name == name)?.id
    else panic("not in use")
}

// ## Night forms

pub fn night_form(shape: Shape, movement: Movement, place: Place) -> NightForm {
  NightForm { shape, movement, place, tip: "" }
}

// A night form for the starter set's "Crocodilefish", which sets it apart from "Giant moray".
pub const one_jaw = NightForm {
  shape: :beak,
  movement: :sideways,
  place: :chest,
  tip: "One jaw, sweeping the sand.",
}

// Proposes to add, change or remove the night form of a signal in use, and returns its id.
pub fn propose_night_form(guide: TestClient, name: Str, night: NightForm?) -> Text {
  id = id_in_use(guide, name)
  _ = guide.send(editing(guide, id, Version { ..entry_for(guide, id).latest.version, night }))
  id
}

pub fn put_night_form_in_use(head: TestClient, name: Str, night: NightForm?) {
  approve_as(head, propose_night_form(head, name, night))
}

pub const night_box = "Give it a one-handed night form"

// Adds a night form in a signal's editor.
pub fn enter_night_form(tab: BrowserTab, form: NightForm) {
  tab.click(night_box)
  tab.click(css("[name=shape-night][value={form.shape.name}]"))
  tab.click(css("[name=movement-night][value={form.movement.name}]"))
  tab.click(css("[name=place-night][value={form.place.name}]"))
  tab.type("Night tip (optional)", form.tip)
}

// ## Briefings

pub fn dive_at(
  site: Str,
  creatures: List<Text> = [],
  light: Light = :day,
  date: Str = "2027-03-02",
) -> Dive {
  Dive { site, date: time.Date.parse(date) else panic("not a date"), light, creatures }
}

// Returns the briefing's id.
pub fn brief(guide: TestClient, dive: Dive) -> Text { guide.send(Server.briefings.add(dive)) }

// Adds a creature in a briefing's editor.
pub fn pick(tab: BrowserTab, creature: Str) {
  tab.type("Creatures to look for", creature)
  tab.click(css("[role=option]", text: creature))
}
