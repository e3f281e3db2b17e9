// Saved signals, for the tests of state.stet's parts. This file has no tests.
import ../share/gesture { Gesture, Shape }

fn version(name: Str, shape: Shape) -> Version {
  Version {
    name,
    gesture: Gesture { shape, movement: :still, place: :chest, second_hand: :unused },
    tip: "",
  }
}

fn approved(kind: Kind, name: Str, shape: Shape) -> Signal {
  Signal { kind, standing: :in_use(version(name, shape)) }
}

fn proposed(author_id: Str, kind: Kind, name: Str, shape: Shape) -> Signal {
  proposal = Proposal { version: version(name, shape), author_id, made_at: Moment.epoch() }
  Signal { kind, standing: :never_approved, proposal }
}
