// What keeps a signal from going into use.
import ./likeness { compare }
import ./signal { Card, Stamp, Version }

// Whether one is a creature signal and the other a safety signal that it would be read as at night.
pub fn clash(a: Card, b: Card) -> Bool {
  spec x = a.version.gesture
  spec y = b.version.gesture
  claim result
    == (a.id != b.id
      and a.kind != b.kind
      and x.shape == y.shape
      and x.movement == y.movement
      and x.place == y.place)

  a.id != b.id
    and a.kind != b.kind
    and compare(a.version.gesture, b.version.gesture, :night) == :same
}

// What a safety signal was until it was changed or retired. Divers and printed sheets may still use
// it. `stamp` names the signal at the last revision that had this version in use.
pub data OldGesture { stamp: Stamp, version: Version, since: Moment }

// This holds up even the signal that left it, if that has become a creature.
pub fn OldGesture.holds_up(self, card: Card) -> Bool {
  spec x = @version.gesture
  spec y = card.version.gesture
  claim result
    == (card.kind == :creature
      and x.shape == y.shape
      and x.movement == y.movement
      and x.place == y.place)

  card.kind == :creature and compare(@version.gesture, card.version.gesture, :night) == :same
}

// What a proposal is compared with.
pub data Rivals { in_use: List<Card>, waiting: List<Card>, old_gestures: List<OldGesture> }

// The signals that it could be taken for. An old gesture is no look-alike.
pub fn Rivals.all(self) -> List<Card> {
  claim every card: Card {
    result.has(card) == (@in_use.has(card) or @waiting.has(card))
  }

  @in_use + @waiting
}

pub type Obstacle = signal(Card) | old_gesture(OldGesture)

// Returns what keeps `card` from going into use, if anything does. A safety signal is reserved as
// soon as it's proposed, but a proposed creature holds nothing up.
pub fn Rivals.obstacle(self, card: Card) -> Obstacle? {
  claim (result is none)
    == (@in_use.all(other => not clash(card, other))
      and @waiting.all(other => other.kind == :creature or not clash(card, other))
      and @old_gestures.all(left => not left.holds_up(card)))
  claim if result is some(:signal(other)) {
    clash(card, other) and (@in_use.has(other) or @waiting.has(other))
  }

  claim if result is some(:old_gesture(left)) { left.holds_up(card) and @old_gestures.has(left) }

  if @in_use.first_where(other => clash(card, other)) is some(found) { return :signal(found) }
  if @old_gestures.first_where(left => left.holds_up(card)) is some(found) {
    return :old_gesture(found)
  }

  :signal(try @waiting.first_where(other => other.kind == :safety and clash(card, other)))
}

// Tells a guide why their signal can't go into use.
pub fn Obstacle.explain(self) -> Text {
  match self {
    :signal(other) if other.kind == :safety => "Without the second hand, this is the safety signal “{other.version.name}”. It needs another hand shape, movement or place."
    :signal(other) => "Without the second hand, this is the creature signal “{other.version.name}”. Change or retire that one first."
    :old_gesture(left) => "Without the second hand, this is an old gesture of the safety signal “{left.version.name}”. It stays reserved until the head guide frees it."
  }
}
