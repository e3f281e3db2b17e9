// The four lists that a signal is described from.

pub table Shape | label: Str {
  flat          | "Flat hand"
  spread        | "Spread fingers"
  fist          | "Fist"
  point         | "One finger"
  two_fingers   | "Two fingers"
  hook          | "Hooked finger"
  thumb_up      | "Thumb up"
  thumb_down    | "Thumb down"
  ring          | "Finger ring"
  horns         | "Thumb and pinkie"
  claw          | "Claw"
  beak          | "Beak"
}

pub table Movement | label: Str {
  still            | "Held still"
  up               | "Moves up"
  down             | "Moves down"
  sideways         | "Side to side"
  circle           | "Circles"
  ripple           | "Ripples"
  rock             | "Rocks"
  tap              | "Taps"
  wiggle           | "Fingers wiggle"
  open_close       | "Opens and closes"
}

pub table Place | label: Str {
  in_front      | "In front"
  side          | "Out to the side"
  top_of_head   | "On top of the head"
  forehead      | "At the forehead"
  ear           | "At the ear"
  mouth         | "At the mouth"
  throat        | "At the throat"
  chest         | "On the chest"
}

pub table SecondHand | label: Str {
  unused             | "Not used"
  mirrors            | "Mirrors the first"
  crossed            | "Crossed at the wrists"
  on_top             | "Flat on top"
  beneath            | "Flat beneath"
  points             | "Points at the first"
  fist               | "Fist alongside"
}

pub data Gesture { shape: Shape, movement: Movement, place: Place, second_hand: SecondHand }

pub fn Gesture.new(
  shape: Shape,
  movement: Movement,
  place: Place,
  second_hand: SecondHand,
) -> Gesture {
  Gesture { shape, movement, place, second_hand }
}

// Whether the two are the same once the second hand is ignored. That goes for day gestures too: no
// form of a creature signal may match a safety signal.
pub fn Gesture.matches(self, other: Gesture) -> Bool {
  claim result == (Gesture { ..self, second_hand: other.second_hand } == other)

  @shape == other.shape and @movement == other.movement and @place == other.place
}
