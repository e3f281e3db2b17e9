// These tests break each rule in rules.stet on purpose. The mutations never do, so nothing else
// would notice if a rule were weakened or removed.
import time
import ../share/gesture { Gesture, Shape }

fn version(name: Str, shape: Shape) -> Version {
  Version {
    name,
    gesture: Gesture { shape, movement: :still, place: :chest, second_hand: :unused },
    tip: "",
  }
}

fn approved(kind: Kind, name: Str, shape: Shape) -> Signal {
  Signal { kind, standing: :in_use(version(name, shape)) }
}

fn proposed(author_id: Str, kind: Kind, name: Str, shape: Shape) -> Signal {
  proposal = Proposal { version: version(name, shape), author_id, made_at: Moment.epoch() }
  Signal { kind, standing: :never_approved, proposal }
}

fn sample_state() -> State {
  var sample = State {}
  sample.signals.insert("air", approved(:safety, "Low on air", :fist))
  sample.signals.insert("turtle", approved(:creature, "Turtle", :horns))
  sample.signals.insert("ray", proposed("gus", :creature, "Ray", :flat))
  sample.events.insert(("turtle", "1"), approval_by("head"))
  sample.briefings.insert("reef", briefing_by("gus"))
  sample
}

fn briefing_by(author_id: Str) -> Briefing {
  Briefing { dive: Dive { site: "Elphinstone", date: time.date(Moment.epoch()) }, author_id }
}

fn approval_by(actor_id: Str) -> Event {
  Event { deed: :approved, version: version("Turtle", :horns), actor_id, at: Moment.epoch() }
}

table role_of(user_id: Str) -> Role {
  "head" => :head_guide
  "dina" => :diver
  else   => :guide
}

fn is_allowed(user_id: Str, make_edit: fn(edit State)) -> Bool {
  before = sample_state()
  var after = copy before
  var tx = saved_state.fake_tx(user_id, Moment.epoch(), role_of(user_id).rank())
  make_edit(edit after)
  saved_state.run_rules(before, after, edit tx)
  tx.broken_rule is none
}

fn is_only_for_head_guide(make_edit: fn(edit State)) -> Bool {
  is_allowed("head", make_edit)
    and not is_allowed("gus", make_edit)
    and not is_allowed("dina", make_edit)
}

test "only a guide can set someone else's name" {
  expect is_allowed(each("dina", "gus"), db => db.names.put("dina", "Dina"))
  expect not is_allowed("dina", db => db.names.put("gus", "Gus"))
}

test "only the head guide takes a signal out of use" {
  retired = Signal { kind: :creature, standing: :retired(version("Turtle", :horns)) }
  expect is_only_for_head_guide(db => db.signals.put("turtle", retired))
}

test "only the head guide changes a safety signal" {
  expect is_only_for_head_guide(
    db => db.signals.put("air", approved(:creature, "Low on air", :fist))
  )
  expect is_only_for_head_guide(db => db.signals.put("turtle", approved(:safety, "Turtle", :horns)))
  expect not is_allowed(
    "gus",
    db => db.signals.put("up", proposed("gus", :safety, "Up", :thumb_up)),
  )
}

test "only guides change the book" {
  expect is_allowed("gus", db => db.signals.put("eel", proposed("gus", :creature, "Eel", :beak)))
  expect not is_allowed(
    "dina",
    db => db.signals.put("eel", proposed("dina", :creature, "Eel", :beak)),
  )
}

test "a proposal is its author's own" {
  forged = proposed("gus", :creature, "Eel", :beak)
  expect not is_allowed(each("mona", "head"), db => db.signals.put(each("eel", "ray"), forged))
  expect not is_allowed(
    "mona",
    db => db.signals.put("ray", proposed("mona", :creature, "Ray", :claw)),
  )
  expect not is_allowed("mona", db => db.signals.remove("ray"))
  expect is_allowed(each("gus", "head"), db => db.signals.remove("ray"))
}

test "a signal that has been approved is never deleted" {
  expect not is_allowed("head", db => db.signals.remove("turtle"))
}

test "only the head guide approves, and only what was waiting" {
  expect is_only_for_head_guide(db => db.signals.put("ray", approved(:creature, "Ray", :flat)))
  unseen = approved(:creature, "Eel", :beak)
  expect not is_allowed("head", db => db.signals.put(each("ray", "turtle", "eel"), unseen))
}

test "no edit takes a signal out of use" {
  expect not is_allowed(
    "head",
    db => db.signals.put("turtle", proposed("head", :creature, "Turtle", :claw)),
  )
}

test "no creature signal matches a safety signal at night" {
  var before = sample_state()
  (kind, shape) = each((Kind.creature, Shape.fist), (Kind.safety, Shape.horns))
  before.signals.put("new", proposed("head", kind, "New", shape))
  var after = copy before, tx = saved_state.fake_tx("head", Moment.epoch(), Role.head_guide.rank())
  after.signals.put("new", approved(kind, "New", shape))
  saved_state.run_rules(before, after, edit tx)
  expect tx.broken_rule is some(rule) and "{rule}".contains("matches a safety signal")
}

test "a signal's history is never rewritten" {
  expect not is_allowed("head", db => db.events.put(("turtle", "1"), approval_by("gus")))
  expect not is_allowed("head", db => db.events.remove(("turtle", "1")))
}

test "only its author or the head guide changes a briefing" {
  expect is_allowed(each("gus", "head"), db => db.briefings.remove("reef"))
  expect not is_allowed("mona", db => db.briefings.remove("reef"))
  expect not is_allowed(
    each("gus", "head"),
    db => db.briefings.put(each("reef", "new"), briefing_by("mona")),
  )
  expect not is_allowed("dina", db => db.briefings.put("new", briefing_by("dina")))
}
