// Helps a guide whose signal looks like another, by finding small changes that set it apart.
import ./gesture { Gesture, Movement, Place, Shape }
import ./likeness { compare }
import ./safety { OldGesture }
import ./signal { Card }

// `label` is the new value of the one feature that has changed.
pub data Alternative { label: Text, gesture: Gesture }

// Each way to change one feature of `card` so that it looks like none of the others, even at night,
// and isn't an old gesture that's reserved.
pub fn clear_of(card: Card, others: [Card], reserved: [OldGesture]) -> List<Alternative> {
  claim every found in result {
    every other in others {
      other.id == card.id or compare(found.gesture, other.version.gesture, :night) == :distinct
    }
  }

  claim every found in result {
    compare(found.gesture, card.version.gesture, :day) is :one_apart(_)
  }

  claim every found in result {
    every left in reserved {
      compare(found.gesture, left.version.gesture, :night) != :same
    }
  }

  free = one_change_from(card.version.gesture).filter(candidate => reserved.all(left => {
    compare(candidate.gesture, left.version.gesture, :night) != :same
  }))

  free.filter(candidate => others.all(other => {
    other.id == card.id or compare(candidate.gesture, other.version.gesture, :night) == :distinct
  }))
}

fn one_change_from(start: Gesture) -> List<Alternative> {
  movements = Movement.all.map(movement => Alternative {
    label: movement.label,
    gesture: Gesture { ..start, movement },
  })

  places =
    Place.all.map(place => Alternative { label: place.label, gesture: Gesture { ..start, place } })
  shapes =
    Shape.all.map(shape => Alternative { label: shape.label, gesture: Gesture { ..start, shape } })
  (movements + places + shapes).filter(candidate => candidate.gesture != start)
}
