// What keeps a signal from going into use.
import ./likeness { compare }
import ./signal { Card }

// Whether one is a creature signal and the other a safety signal that it would be read as at night.
pub fn clash(a: Card, b: Card) -> Bool {
  a.id != b.id
    and a.kind != b.kind
    and compare(a.version.gesture, b.version.gesture, :night) == :same
}

// Tells a guide why a signal that clashes with `other` can't go into use.
pub fn explain_clash(other: Card) -> Text {
  match other.kind {
    :safety => "Without the second hand, this is the safety signal “{other.version.name}”. It needs another hand shape, movement or place."
    :creature => "Without the second hand, this is the creature signal “{other.version.name}”. Change or retire that one first."
  }
}
