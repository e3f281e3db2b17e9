// What keeps a signal from going into use.
import ./likeness { compare }
import ./signal { Card }

// Whether one is a creature signal and the other a safety signal that it would be read as at night.
pub fn clash(a: Card, b: Card) -> Bool {
  spec x = a.version.gesture
  spec y = b.version.gesture
  claim result
    == (a.id != b.id
      and a.kind != b.kind
      and x.shape == y.shape
      and x.movement == y.movement
      and x.place == y.place)

  a.id != b.id
    and a.kind != b.kind
    and compare(a.version.gesture, b.version.gesture, :night) == :same
}

// What a proposal is compared with.
pub data Rivals { in_use: List<Card>, waiting: List<Card> }

pub fn Rivals.all(self) -> List<Card> {
  claim every card: Card {
    result.has(card) == (@in_use.has(card) or @waiting.has(card))
  }

  @in_use + @waiting
}

// Returns a signal that keeps `card` from going into use, if there is one. A safety signal is
// reserved as soon as it's proposed, but a proposed creature holds nothing up.
pub fn Rivals.obstacle(self, card: Card) -> Card? {
  claim (result is none)
    == (@in_use.all(other => not clash(card, other))
      and @waiting.all(other => other.kind == :creature or not clash(card, other)))
  claim if result is some(other) {
    clash(card, other) and (@in_use.has(other) or @waiting.has(other))
  }

  if @in_use.first_where(other => clash(card, other)) is some(found) { return found }
  @waiting.first_where(other => other.kind == :safety and clash(card, other))
}

// Tells a guide why a signal that clashes with `other` can't go into use.
pub fn explain_clash(other: Card) -> Text {
  match other.kind {
    :safety => "Without the second hand, this is the safety signal “{other.version.name}”. It needs another hand shape, movement or place."
    :creature => "Without the second hand, this is the creature signal “{other.version.name}”. Change or retire that one first."
  }
}
