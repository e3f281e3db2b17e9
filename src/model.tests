// Runs generated steps on both the server and a plain model of NOTES.md, and compares them after
// each one. The model calls none of the server's code.
import server/scenarios { kill, start, TestClient }
import ../share/gesture { Gesture, Movement, Place, Shape }
import ../share/signal { Kind, NightForm, Reason, Standing, Version }
import ./boat { editing, fin, head_guide, jaws, new_guide, seen_by }
import ./book
import ./decisions
import ./entries { Deed }
import ./main { play }
import ./proposals

table Person | shown_as: Str {
  head       | "Head guide"
  gus        | "gus"
  mona       | "mona"
}

// With so few gestures, signals often match. The two fins are the same at night.
table Look      | gesture: Gesture                         | night: NightForm? {
  one_fin       | fin                                      | none
  two_fins      | Gesture { ..fin, second_hand: :mirrors } | none
  bite          | jaws                                     | none
  bite_then_fin | jaws                                     | NightForm { shape: :flat, movement: :still, place: :forehead, tip: "Fin" }
  fin_then_bite | fin                                      | NightForm { shape: :beak, movement: :open_close, place: :in_front, tip: "" }
}

type Action =
  | rework(Person, Look)
  | withdraw(Person)
  | approve
  | send_back
  | mark(Kind)
  | retire
  | free(Person)

type Slot = first | second | third
type Steps = List<(Slot, Action)> where it.size <= 40

data Draft { version: Version, author: Person, sent_back: Reason? = none }

data Row {
  id: Text,
  kind: Kind,
  standing: Standing = :never_approved,
  draft: Draft?,
  old_gestures: List<Version> = [],
  history: List<(Deed, Text)>,  // The oldest comes first.
}

fn Row.in_use(self) -> Version? {
  if @standing is :in_use(version) { version } else { none }
}

fn Row.waiting(self) -> Version? {
  if @draft is some(draft) and draft.sent_back is none { draft.version } else { none }
}

fn Row.is_deleted(self) -> Bool { @standing == :never_approved and @draft is none }

fn version_for(slot: Slot, look: Look) -> Version {
  Version { name: slot.name, gesture: look.gesture, tip: look.name, night: look.night }
}

fn forms_of(version: Version?) -> List<(Shape, Movement, Place)> {
  day = version?.gesture else return []
  var forms: List<(Shape, Movement, Place)> = [(day.shape, day.movement, day.place)]
  if version?.night is some(night) { forms.push((night.shape, night.movement, night.place)) }
  forms
}

fn forms_match(one: Version?, other: Version?) -> Bool {
  forms_of(one).any(form => forms_of(other).has(form))
}

fn is_blocked(rows: [Row], id: Str, kind: Kind, version: Version?) -> Bool {
  old_gestures = rows.flat_map(row => row.old_gestures)
  if kind == :creature and old_gestures.any(left => forms_match(version, left)) { return true }
  rows.filter(other => other.id != id and other.kind != kind).any(other => {
    forms_match(version, other.in_use())
      or (kind == :creature and forms_match(version, other.waiting()))
  })
}

// Returns the row as the action leaves it, or none if the action is refused.
fn Row.after(self, action: Action, slot: Slot, rows: [Row]) -> Row? {
  match action {
    :rework(author, look) => {
      version = version_for(slot, look)
      is_free = @kind == :creature and (@waiting() is none or @draft?.author == author)
      if not (author == :head or is_free) or version == @in_use() { return none }
      if @kind == :safety and look.night is not none { return none }
      if version == @waiting() { return self }
      Row { ..self, draft: Draft { version, author } }.noting(:proposed, author)
    }
    :withdraw(person) => {
      draft = try @draft
      if person != :head and (@kind == :safety or draft.author != person) { return none }
      Row { ..self, draft: none }.noting(:withdrew, person)
    }
    :approve => {
      version = try @waiting()
      if is_blocked(rows, @id, @kind, version) { return none }
      kept = if forms_match(version, @in_use()) { self } else { @leaving_gesture() }
      Row { ..kept, standing: :in_use(version), draft: none }.noting(:approved, :head)
    }
    :send_back => {
      if @waiting() is none { return none }
      @sending_back("No.")
    }
    :mark(kind) => {
      if kind == @kind { return self }
      if is_blocked(rows, @id, kind, @in_use()) { return none }
      judged = if @in_use() is none { @waiting() } else { @in_use() }
      if kind == :safety and judged?.night is not none { return none }
      marked = Row { ..self, kind }.noting(:marked(kind), :head)
      if kind == :creature or @in_use() is none { return marked }
      marked.sending_back("Marked for safety.")
    }
    :retire => {
      retired = Row { ..@leaving_gesture(), standing: :retired(try @in_use()) }
      retired.noting(:retired, :head).sending_back("Retired.")
    }
    :free(person) => {
      if person != :head or @old_gestures.is_empty() { return none }
      Row { ..self, old_gestures: @old_gestures[..@old_gestures.size - 1] }.noting(:freed, :head)
    }
  }
}

fn Row.leaving_gesture(take self) -> Row {
  if @kind == :safety and @in_use() is some(version) { @old_gestures.push(version) }
  self
}

fn Row.sending_back(self, reason: Reason) -> Row {
  draft = @draft else return self
  if draft.sent_back is not none { return self }
  Row { ..self, draft: Draft { ..draft, sent_back: reason } }.noting(:sent_back(reason), :head)
}

fn Row.noting(take self, deed: Deed, person: Person) -> Row {
  @history.push((deed, person.shown_as))
  self
}

fn is_accepted(crew: [TestClient], id: Str, slot: Slot, action: Action) -> Bool {
  head = crew[Int(Person.head)]
  seen = seen_by(head, id)
  reply = match action {
    :rework(author, look) => crew[Int(author)].post_call(editing(head, id, version_for(slot, look)))
    :withdraw(person) => crew[Int(person)].post_call(Server.proposals.withdraw(seen))
    :approve => head.post_call(Server.decisions.approve(seen))
    :send_back => head.post_call(Server.decisions.send_back(seen, "No."))
    :mark(kind) => head.post_call(Server.decisions.set_kind(seen, kind))
    :retire => head.post_call(Server.decisions.retire(seen))
    :free(person) => {
      old_gestures = head.send(Server.proposals.rivals()).old_gestures
      newest = old_gestures.last_where(it => it.stamp.id == id)?.as_shown() else seen.value
      crew[Int(person)].post_call(Server.decisions.free(newest))
    }
  }

  expect reply.status() < 500
  reply.status() == 200
}

// The first slot starts as the head guide's safety signal, and the others as the guides' creatures.
fn add_row(crew: [TestClient], slot: Slot) -> Row {
  author = Person.all[Int(slot)]
  kind = if author == :head { Kind.safety } else { Kind.creature }
  version = version_for(slot, Look.all[Int(slot)])
  id = crew[Int(author)].send(Server.proposals.add(kind, version))
  Row { id, kind, draft: Draft { version, author }, history: [] }.noting(:proposed, author)
}

fn expect_same(head: TestClient, rows: [Row]) {
  in_use = head.send(Server.book.in_use())
  retired = head.send(Server.proposals.retired())
  open = head.send(Server.proposals.open())
  old_gestures = head.send(Server.proposals.rivals()).old_gestures
  expect head.send(Server.proposals.waiting_count()) == rows.count(row => row.waiting() is not none)
  for row in rows {
    expect in_use.first_where(card => card.id == row.id)?.version == row.in_use()
    expect retired.filter(card => card.id == row.id).map(card => Standing.retired(card.version))
      == [copy row.standing].filter(standing => standing is :retired(_))
    expect old_gestures.filter(it => it.stamp.id == row.id).map(it => it.version)
      == row.old_gestures
    page = head.send(Server.book.page(row.id))
    entry = page.entry else panic("a guide is sent the entry")
    expect open.has(entry) == (row.draft is not none)
    expect entry.kind == row.kind and entry.standing == row.standing
    expect entry.proposal.map(it => (entry.latest.version, it.author, it.sent_back))
      == row.draft.map(
        it => (it.version, Text(it.author.shown_as), it.sent_back.map(why => Text(why)))
      )
    expect page.history.map(event => (event.deed, event.actor)).reversed() == row.history
  }
}

test "the server agrees with a plain model of the book" (steps: Steps) with scenarios {
  set_time_limit(5m)
  play(() => {
    crew = [head_guide(), new_guide("gus"), new_guide("mona")]
    var rows = Slot.all.map(slot => add_row(crew, slot))
    for (slot, action) in steps {
      at = Int(slot)
      expected = rows[at].after(action, slot, rows)
      expect is_accepted(crew, rows[at].id, slot, action) == (expected is not none)
      if expected is some(changed) { rows[at] = changed }
      if rows[at].is_deleted() {
        expect crew[0].send(Server.book.page(rows[at].id)) fails e and e.kind is :not_found
        rows[at] = add_row(crew, slot)
      }

      expect_same(crew[0], rows)
    }

    kill()
    start([])
    expect_same(crew[0], rows)
  })
}
