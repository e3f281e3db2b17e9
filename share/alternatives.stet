// Helps a guide whose signal looks like another, by finding small changes that set it apart.
import ./gesture { Gesture, Movement, Place, SecondHand, Shape }
import ./likeness { compare, Light }
import ./safety { OldGesture }
import ./signal { Card, Form }

// `label` is the new value of the one feature that has changed.
pub data Alternative { label: Text, gesture: Gesture }

// Each way to change one feature of a form of `card`, so that it looks like none of the others in
// any light that it's used in, and matches no old gesture.
pub fn clear_of(
  card: Card,
  others: [Card],
  old_gestures: [OldGesture],
  form: Form = :day_gesture,
) -> List<Alternative> {
  claim every found in result {
    every other in others {
      every light: Light {
        if other.id != card.id and is_used_in(light, form, card) {
          compare(found.gesture, other.version.gesture_in(light), light) == :distinct
        }
      }
    }
  }

  claim every found in result {
    light = if form == :night_form { Light.night } else { Light.day }
    compare(found.gesture, card.version.gesture_in(light), light) is :one_apart(_)
  }

  // These two say "doesn't match" by `compare`, so that they don't rest on what the code calls.
  claim every found in result {
    every left in old_gestures {
      compare(found.gesture, left.version.gesture, :night) != :same
    }
  }

  // Even a gesture that's only used by day can't be approved if it matches a safety signal.
  claim every found in result {
    every other in others {
      if other.id != card.id and other.kind == :safety and other.version.night is none {
        compare(found.gesture, other.version.gesture, :night) != :same
      }
    }
  }

  one_change_from(card.version.gesture_in(form.light()), form.light()).filter(candidate => {
    not matches_old_gesture(candidate.gesture, old_gestures)
      and stands_apart(candidate.gesture, card, others, form)
  })
}

spec fn is_used_in(light: Light, form: Form, card: Card) -> Bool {
  card.version.night is none or (form == :night_form) == (light == :night)
}

// Whether this form of `card` has a look-alike, or matches an old gesture that would hold it up.
pub fn needs_change(card: Card, others: [Card], old_gestures: [OldGesture], form: Form) -> Bool {
  gesture = card.version.gesture_in(form.light())
  not stands_apart(gesture, card, others, form)
    or (card.kind == :creature and matches_old_gesture(gesture, old_gestures))
}

fn matches_old_gesture(gesture: Gesture, old_gestures: [OldGesture]) -> Bool {
  old_gestures.any(left => gesture.matches(left.version.gesture))
}

// Whether `gesture`, as this form of `card`, would look like none of the others.
fn stands_apart(gesture: Gesture, card: Card, others: [Card], form: Form) -> Bool {
  if card.version.night is not none {
    return stands_apart_in(form.light(), gesture, card.id, others)
  }

  stands_apart_in(:night, gesture, card.id, others)
    and stands_apart_in(:day, gesture, card.id, others)
}

fn stands_apart_in(light: Light, gesture: Gesture, id: Str, others: [Card]) -> Bool {
  others.all(other => {
    other.id == id or compare(gesture, other.version.gesture_in(light), light) == :distinct
  })
}

fn one_change_from(start: Gesture, light: Light) -> List<Alternative> {
  movements = Movement.all.map(movement => Alternative {
    label: movement.label,
    gesture: Gesture { ..start, movement },
  })

  places =
    Place.all.map(place => Alternative { label: place.label, gesture: Gesture { ..start, place } })
  shapes =
    Shape.all.map(shape => Alternative { label: shape.label, gesture: Gesture { ..start, shape } })
  second_hands = SecondHand.all.map(second_hand => Alternative {
    label: "Second hand: {second_hand.label.lower_ascii()}",
    gesture: Gesture { ..start, second_hand },
  })

  // At night a change to the second hand is no change.
  (movements + places + shapes + second_hands).filter(
    candidate => compare(candidate.gesture, start, light) != :same
  )
}
