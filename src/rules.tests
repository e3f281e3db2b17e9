// These tests break each rule in rules.stet on purpose. The mutations never do, so nothing else
// would notice if a rule were weakened or removed. Each names the rule that has to refuse a change,
// so that no other rule can cover for it.
import time
import ../share/gesture { Shape }
import ../share/signal { NightForm }

fn sample_state() -> State {
  var sample = State {}
  sample.signals.insert("air", approved(:safety, "Low on air", :fist))
  sample.signals.insert("turtle", approved(:creature, "Turtle", :horns))
  sample.signals.insert("ray", proposed("gus", :creature, "Ray", :flat))
  sample.events.insert(("turtle", "1"), approval_by("head"))
  sample.briefings.insert("reef", briefing_by("gus"))
  sample
}

fn briefing_by(author_id: Str) -> Briefing {
  Briefing { dive: Dive { site: "Elphinstone", date: time.date(Moment.epoch()) }, author_id }
}

fn approval_by(actor_id: Str) -> Event {
  Event { deed: :approved, version: version("Turtle", :horns), actor_id, at: Moment.epoch() }
}

table role_of(user_id: Str) -> Role {
  "head" => :head_guide
  "dina" => :diver
  else   => :guide
}

// A change that someone is making to the sample state.
type Change { before: State, after: State, tx: saved_state.Tx }

fn made_by(user_id: Str, before: State = sample_state()) -> Change {
  tx = saved_state.fake_tx(user_id, Moment.epoch(), role_of(user_id).rank())
  Change { before: copy before, after: copy before, tx }
}

// Returns the first rule that the change breaks, or none if it's allowed.
fn Change.broken_rule(take self) -> Text? {
  saved_state.run_rules(@before, @after, edit @tx)
  @tx.broken_rule.map(rule => "{rule}")
}

fn Change.editing(take self, make_edit: fn(edit State)) -> Change {
  make_edit(edit @after)
  self
}

fn Change.saving(take self, id: Str, changed: Signal, deed: Deed = :proposed) -> Change {
  @after.save_signal(edit @tx, id, changed, deed, changed.latest())
  self
}

fn Change.removing(take self, id: Str) -> Change {
  @after.remove_signal(id)
  self
}

fn retired_turtle() -> Signal {
  Signal { kind: :creature, standing: :retired(version("Turtle", :horns)) }
}

// ## Rule 1: people do only what their role allows

test "only a guide can set someone else's name" {
  expect made_by(each("dina", "gus")).editing(db => db.names.put("dina", "Dina")).broken_rule()
    is none
  expect made_by("dina").editing(db => db.names.put("gus", "Gus")).broken_rule()
    == "only a guide can set someone else's name"
}

test "only the head guide puts a signal into use, or takes one out of use" {
  (id, changed, deed) = each(
    ("ray", approved(:creature, "Ray", :flat), Deed.approved),
    ("turtle", retired_turtle(), Deed.retired),
  )

  expect made_by("head").saving(id, changed, deed).broken_rule() is none
  expect made_by(each("gus", "dina")).saving(id, changed, deed).broken_rule()
    == "only the head guide puts a signal into use, or takes one out of use"
}

test "only the head guide changes a safety signal" {
  rule = "only the head guide changes a safety signal"
  (id, marked) = each(
    ("air", approved(:creature, "Low on air", :fist)),
    ("turtle", approved(:safety, "Turtle", :horns)),
  )

  expect made_by("head").saving(id, marked, :marked(marked.kind)).broken_rule() is none
  expect made_by(each("gus", "dina")).saving(id, marked, :marked(marked.kind)).broken_rule() == rule
  expect made_by("gus").saving("up", proposed("gus", :safety, "Up", :thumb_up)).broken_rule()
    == rule
}

test "only guides change the book" {
  expect made_by("gus").saving("eel", proposed("gus", :creature, "Eel", :beak)).broken_rule()
    is none
  expect made_by("dina").saving("eel", proposed("dina", :creature, "Eel", :beak)).broken_rule()
    == "only guides change the book"
}

test "only its author or the head guide changes a briefing" {
  rule = "only its author or the head guide changes a briefing"
  expect made_by(each("gus", "head")).editing(db => db.briefings.remove("reef")).broken_rule()
    is none
  expect made_by("mona").editing(db => db.briefings.remove("reef")).broken_rule() == rule
  forging = made_by(each("gus", "head"))
    .editing(db => db.briefings.put(each("reef", "new"), briefing_by("mona")))
  expect forging.broken_rule() == rule
  expect made_by("dina").editing(db => db.briefings.put("new", briefing_by("dina"))).broken_rule()
    == rule
}

// ## Rule 2: a proposal is its author's own

test "a proposal is its author's own" {
  rule = "a proposal is its author's own"
  forged = proposed("gus", :creature, "Eel", :beak)
  expect made_by(each("mona", "head")).saving(each("eel", "ray"), forged).broken_rule() == rule
  expect made_by("mona").saving("ray", proposed("mona", :creature, "Ray", :claw)).broken_rule()
    == rule
  expect made_by("mona").removing("ray").broken_rule() == rule
  expect made_by(each("gus", "head")).removing("ray").broken_rule() is none
}

// ## Rule 3: an edit waits for approval

test "what goes into use is what was waiting" {
  unseen = approved(:creature, "Eel", :beak)
  expect made_by("head").saving(each("ray", "turtle", "eel"), unseen, :approved).broken_rule()
    == "what goes into use is what was waiting"
}

// ## Rule 4: marking or retiring a signal sends back its waiting edit

const turtle_edit = Proposal {
  version: version("Turtle", :claw),
  author_id: "head",
  made_at: Moment.epoch(),
}

test "no edit is left waiting when its signal is marked or retired" {
  edited = Signal { ..approved(:creature, "Turtle", :horns), proposal: turtle_edit }
  start = made_by("head").editing(db => db.signals.put("turtle", edited)).after
  (changed, deed) = each(
    (Signal { ..edited, kind: :safety }, Deed.marked(:safety)),
    (Signal { ..retired_turtle(), proposal: turtle_edit }, Deed.retired),
  )

  expect made_by("head", start).saving("turtle", changed, deed).broken_rule()
    == "no edit is left waiting when its signal is marked or retired"
}

// ## Rule 5: a signal only leaves use by being retired, and is then kept as it was

test "no edit takes a signal out of use" {
  rule = "no edit takes a signal out of use"
  edited = proposed("head", :creature, "Turtle", :claw)
  expect made_by("head").saving("turtle", edited).broken_rule() == rule
  expect made_by("head").removing("turtle").broken_rule() == rule
}

test "a retired signal stays as it was last in use" {
  eel = proposed("head", :creature, "Eel", :beak)
  never_in_use = Signal { ..eel, standing: :retired(eel.latest()) }
  expect made_by("head").saving("eel", never_in_use).broken_rule()
    == "a retired signal stays as it was last in use"

  // An edit to a retired signal may wait beside it, but can't take its place.
  retired = made_by("head").editing(db => db.signals.put("turtle", retired_turtle())).after
  edited = Signal { ..retired_turtle(), proposal: turtle_edit }
  expect made_by("head", retired).saving("turtle", edited).broken_rule() is none
  replaced = Signal { ..edited, standing: :retired(turtle_edit.version) }
  expect made_by("head", retired).saving("turtle", replaced).broken_rule()
    == "a retired signal stays as it was last in use"
}

test "a signal that has been approved is never deleted" {
  retired = made_by("head").saving("turtle", retired_turtle(), :retired).after
  expect made_by("head", retired).removing("turtle").broken_rule()
    == "a signal that has been approved is never deleted"
}

// ## Rule 6: a decision is about the version that was shown

test "a signal's revision rises at every change" {
  start = made_by("gus")
    .editing(db => {
      _ = db.signals.update("ray", ray => { ray.revision = 1 })
    }).after

  reworked = proposed("gus", :creature, "Ray", :beak)
  revision = each(0, 1, 2)  // It's 1 at the start.
  change = made_by("gus", start)
    .saving("ray", reworked)
    .editing(db => db.signals.put("ray", Signal { ..reworked, revision }))
  expect change.broken_rule()
    == if revision == 2 { none } else { some("a signal's revision rises at every change") }
}

// ## Rule 7: no creature signal matches a safety signal or an old gesture

test "no creature signal matches a safety signal at night" {
  (kind, shape) = each((Kind.creature, Shape.fist), (Kind.safety, Shape.horns))
  waiting =
    made_by("head").editing(db => db.signals.put("new", proposed("head", kind, "New", shape))).after
  expect made_by("head", waiting)
      .saving("new", approved(kind, "New", shape), :approved)
      .broken_rule()
    == "no creature signal matches a safety signal at night"
}

test "a safety signal is reserved while it's waiting" {
  kind = each(Kind.safety, Kind.creature)
  start = made_by("head").saving("stop", proposed("head", kind, "Stop", :flat)).after
  approval = made_by("head", start).saving("ray", approved(:creature, "Ray", :flat), :approved)
  expect approval.broken_rule()
    == if kind == :safety {
      some("no creature signal takes a gesture that's reserved")
    } else {
      none
    }
}

const old_air = OldGesture {
  stamp: Stamp { id: "air", revision: 0 },
  version: version("Low on air", :fist),
  since: Moment.epoch(),
}

fn retired_air(old_gestures: List<OldGesture>) -> Signal {
  Signal { kind: :safety, standing: :retired(old_air.version), old_gestures }
}

test "no creature signal takes an old gesture" {
  kind = each(Kind.safety, Kind.creature)
  start = made_by("head")
    .editing(db => db.signals.put("air", retired_air([old_air])))
    .editing(db => db.signals.put("new", proposed("head", kind, "New", :fist))).after
  approval = made_by("head", start).saving("new", approved(kind, "New", :fist), :approved)
  expect approval.broken_rule()
    == if kind == :safety {
      none
    } else {
      some("no creature signal takes a gesture that's reserved")
    }
}

fn with_night_form(name: Str, by_day: Shape, at_night: Shape) -> Version {
  night = NightForm { shape: at_night, movement: :still, place: :chest, tip: "" }
  Version { ..version(name, by_day), night }
}

fn waiting_as(kind: Kind, version: Version) -> Signal {
  proposal = Proposal { version, author_id: "head", made_at: Moment.epoch() }
  Signal { kind, standing: :never_approved, proposal }
}

test "neither form of a creature signal takes a safety signal, or a gesture that's reserved" {
  (air, rule) = each(
    (approved(:safety, "Low on air", :fist), "no creature signal matches a safety signal at night"),
    (
      proposed("head", :safety, "Low on air", :fist),
      "no creature signal takes a gesture that's reserved",
    ),
    (retired_air([old_air]), "no creature signal takes a gesture that's reserved"),
  )

  new = each(with_night_form("New", :beak, :fist), with_night_form("New", :fist, :beak))
  start = made_by("head")
    .editing(db => db.signals.put("air", air))
    .editing(db => db.signals.put("new", waiting_as(:creature, new))).after
  in_use = Signal { kind: :creature, standing: :in_use(new) }
  expect made_by("head", start).saving("new", in_use, :approved).broken_rule() == rule
}

// ## Rule 8: an old gesture stays reserved until the head guide frees it

test "an old gesture is reserved until the head guide frees it" {
  rule = "an old gesture is reserved until the head guide frees it"
  expect made_by("head").saving("air", retired_air([old_air]), :retired).broken_rule() is none
  wrong: List<OldGesture> = each(
    [],
    [old_air, old_air],
    [OldGesture { ..old_air, version: version("Low on air", :claw) }],
    [OldGesture { ..old_air, since: old_air.since + 1s }],
  )

  expect made_by("head").saving("air", retired_air(wrong), :retired).broken_rule() == rule

  // A creature leaves none, and an old one isn't dropped along the way.
  turtle = Signal { ..retired_turtle(), old_gestures: [old_air] }
  expect made_by("head").saving("turtle", turtle, :retired).broken_rule() == rule
  start = made_by("head").editing(db => db.signals.put("air", retired_air([old_air]))).after
  unmarked = Signal { ..retired_air([]), kind: :creature }
  expect made_by("head", start).saving("air", unmarked, :marked(:creature)).broken_rule() == rule
}

test "only the head guide frees an old gesture, one at a time, and the entry says which" {
  older = OldGesture { ..old_air, version: version("Air", :beak) }
  unmarked = Signal { ..retired_air([older, old_air]), kind: :creature }
  start = made_by("head").editing(db => db.signals.put("air", unmarked)).after
  freed = Signal { ..unmarked, old_gestures: [older] }
  expect made_by("head", start).saving("air", freed, :freed).broken_rule() is none
  expect made_by("gus", start).saving("air", freed, :freed).broken_rule()
    == "an old gesture is reserved until the head guide frees it"
  wrong = each(
    Signal { ..unmarked, old_gestures: [] },
    Signal { ..unmarked, old_gestures: [old_air] },
    Signal { ..freed, kind: :safety },
    copy unmarked,
  )

  expect made_by("head", start).saving("air", wrong, :freed).broken_rule()
    == "an entry says what was really done"
}

// ## Rule 9: no safety signal has a night form

test "a safety signal has no night form" {
  rule = "a safety signal has no night form"
  (kind, new) = (each(Kind.safety, Kind.creature), with_night_form("New", :beak, :claw))
  expect made_by("head").saving("new", waiting_as(kind, new)).broken_rule()
    == if kind == :safety { some(rule) } else { none }

  creature = each(waiting_as(:creature, new), Signal { kind: :creature, standing: :in_use(new) })
  start = made_by("head").editing(db => db.signals.put("new", creature)).after
  marked = Signal { ..creature, kind: :safety }
  expect made_by("head", start).saving("new", marked, :marked(:safety)).broken_rule() == rule
}

// ## Rule 10: a signal's history has every change, and is never rewritten

test "a signal's history is never rewritten" {
  rule = "a signal's history is never rewritten"
  expect made_by("head")
      .editing(db => db.events.put(("turtle", "1"), approval_by("gus")))
      .broken_rule()
    == rule
  expect made_by("head").editing(db => db.events.remove(("turtle", "1"))).broken_rule() == rule
}

test "a deleted signal takes its own history with it, and no other's" {
  start = made_by("gus").saving("ray", proposed("gus", :creature, "Ray", :claw)).after
  deletion = made_by("gus", start).removing("ray")
  expect deletion.after.events.all().keys() == [("turtle", "1")]
  expect deletion.broken_rule() is none
}

test "every change to a signal is in its history" {
  rule = "every change to a signal is in its history"
  eel = Signal { ..proposed("gus", :creature, "Eel", :beak), revision: 1 }
  id = each("eel", "ray")
  expect made_by("gus").saving(id, eel).broken_rule() is none
  expect made_by("gus").editing(db => db.signals.put(id, eel)).broken_rule() == rule

  // An entry for another signal won't do.
  two_changes = made_by("gus")
    .saving("crab", proposed("gus", :creature, "Crab", :claw))
    .editing(db => db.signals.put(id, eel))
  expect two_changes.broken_rule() == rule
}

// The head guide changes a signal, and records `entry` for it.
fn recording(id: Str, changed: Signal, entry: Event, before: State = sample_state()) -> Change {
  made_by("head", before).editing(db => {
    db.signals.put(id, Signal { ..changed, revision: 1 })
    db.events.insert((id, "2"), entry)
  })
}

test "an entry says who made the change, and when" {
  honest = Event { ..approval_by("head"), deed: :retired }
  forged = each(Event { ..honest, actor_id: "gus" }, Event { ..honest, at: honest.at + 1s })
  expect recording("turtle", retired_turtle(), honest).broken_rule() is none
  expect recording("turtle", retired_turtle(), forged).broken_rule()
    == "an entry says who made the change, and when"
}

test "an entry says what was really done" {
  rule = "an entry says what was really done"
  waiting = Proposal {
    version: version("Turtle", :claw),
    author_id: "head",
    made_at: Moment.epoch(),
  }

  reworked = Proposal { ..waiting, version: version("Turtle", :beak) }
  in_use = version("Turtle", :horns)
  turtle = Signal { kind: :creature, standing: :in_use(in_use), proposal: waiting }
  edited = made_by("head").editing(db => db.signals.put("turtle", turtle)).after
  changes: List<(Deed, Version, Signal)> = [
    (:proposed, reworked.version, Signal { ..turtle, proposal: reworked }),
    (:approved, waiting.version, approved(:creature, "Turtle", :claw)),
    (
      :sent_back("No."),
      waiting.version,
      Signal { ..turtle, proposal: Proposal { ..waiting, sent_back: "No." } },
    ),
    (
      :sent_back("Later."),
      waiting.version,
      Signal { ..turtle, proposal: Proposal { ..waiting, sent_back: "Later." } },
    ),
    (:withdrew, waiting.version, Signal { ..turtle, proposal: none }),
    (:marked(:safety), in_use, approved(:safety, "Turtle", :horns)),
    (:retired, in_use, retired_turtle()),
  ]

  for (deed, done_to, changed) in changes {
    start = if deed is :marked(_) | :retired { sample_state() } else { copy edited }
    honest = Event { ..approval_by("head"), deed, version: done_to }
    expect recording("turtle", changed, honest, start).broken_rule() is none
    for (other_deed, _, _) in changes {
      if other_deed == deed { continue }
      expect recording("turtle", changed, Event { ..honest, deed: other_deed }, start).broken_rule()
        == rule
    }

    other_version = Event { ..honest, version: version("Turtle", :ring) }
    expect recording("turtle", changed, other_version, start).broken_rule() == rule
    for id in ["turtle", "nothing"] {
      made_up = made_by("head", start).editing(db => db.events.insert((id, "2"), honest))
      expect made_up.broken_rule() == rule
    }
  }
}

test "an edit that's sent back by marking or retiring has the right reason, and its own entry" {
  in_use = version("Turtle", :horns)
  edited = Signal { kind: :creature, standing: :in_use(in_use), proposal: turtle_edit }
  start = made_by("head").editing(db => db.signals.put("turtle", edited)).after
  (changed, deed, right_reason) = each(
    (Signal { ..edited, kind: :safety }, Deed.marked(:safety), "Marked for safety."),
    (retired_turtle(), Deed.retired, "Retired."),
  )

  reason = each(right_reason, "No.")
  returned = Signal { ..changed, proposal: Proposal { ..turtle_edit, sent_back: reason } }
  entries = [
    Event { ..approval_by("head"), deed },
    Event { ..approval_by("head"), deed: :sent_back(reason), version: turtle_edit.version },
  ]

  (first, second) = (each(0, 1), each(0, 1))
  change = recording("turtle", returned, entries[first], start)
    .editing(db => db.events.insert(("turtle", "3"), entries[second]))
  expect change.broken_rule()
    == if reason != right_reason and deed == :retired {
      some("no edit takes a signal out of use")
    } else if reason != right_reason {
      some("an entry says what was really done")
    } else if first == second {
      some("sending an edit back has an entry of its own")
    } else {
      none
    }
}
