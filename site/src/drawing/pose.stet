// Where the hands go in a drawing that's 240 units square. The diver faces us, so the signing hand
// comes from our left.
import /share/gesture { Gesture, Place, SecondHand, Shape }

pub data Point { x: Int, y: Int }

pub fn Point.new(x: Int, y: Int) -> Point { Point { x, y } }
pub fn Point.moved(self, right: Int, down: Int) -> Point { Point(@x + right, @y + down) }

pub table hand_at(place: Place) -> Point {
  :in_front    => Point(78, 160)
  :side        => Point(38, 122)
  :top_of_head => Point(134, 44)
  :forehead    => Point(110, 76)
  :ear         => Point(88, 106)
  :mouth       => Point(104, 128)
  :throat      => Point(108, 150)
  :chest       => Point(124, 192)
}

// The part of the body that the hand is held to, if there is one.
pub table spot_at(place: Place) -> Point? {
  :in_front or :side => none
  :top_of_head       => Point(138, 72)
  :forehead          => Point(138, 86)
  :ear               => Point(108, 110)
  :mouth             => Point(138, 129)
  :throat            => Point(138, 150)
  :chest             => Point(138, 194)
}

// There's no room to the left of an arm that's held out, so its mark goes above.
pub fn motion_at(place: Place) -> Point {
  if place == :side { hand_at(place).moved(0, -56) } else { hand_at(place).moved(-50, -4) }
}

// `turn` is in degrees, clockwise.
pub type HandPose { pub readonly shape: Shape, pub readonly at: Point, pub readonly turn: Int = 0 }
  // A thumb's direction is its meaning, so it never leans nearer to sideways than to upright.
  claim if @shape is :thumb_up | :thumb_down { -45 < @turn < 45 }

pub fn HandPose.transform(self) -> Text { "translate({@at.x} {@at.y}) rotate({@turn})" }

pub fn first_hand(gesture: Gesture) -> HandPose {
  turn = if gesture.place == :throat and gesture.shape is not :thumb_up | :thumb_down {
    90
  } else if gesture.second_hand == :crossed {
    -25
  } else {
    0
  }

  HandPose { shape: gesture.shape, at: hand_at(gesture.place), turn }
}

pub fn second_hand(gesture: Gesture) -> HandPose? {
  HandPose { shape, at, turn } = first_hand(gesture)
  match gesture.second_hand {
    :unused => none
    :mirrors => HandPose { shape, at: Point((276 - at.x).clamp(at.x + 46, 214), at.y), turn: -turn }
    :crossed => HandPose { shape, at: at.moved(26, 0), turn: 25 }
    :on_top => HandPose { shape: :flat, at: at.moved(20, -25), turn: -90 }
    :beneath => HandPose { shape: :flat, at: at.moved(16, 34), turn: -90 }
    :points => HandPose { shape: :point, at: at.moved(54, -20), turn: -90 }
    :fist => HandPose { shape: :fist, at: at.moved(48, 4) }
  }
}

test "both hands and the mark are inside the drawing" (gesture: Gesture) {
  first = first_hand(gesture).at
  for point in [first, second_hand(gesture)?.at else first, motion_at(gesture.place)] {
    expect 18 <= point.x <= 226 and 18 <= point.y <= 226
  }
}

test "a thumb at the throat isn't turned on its side, though a flat hand is" {
  expect first_hand(Gesture(:thumb_up, :still, :throat, :unused)).turn == 0
  expect first_hand(Gesture(:flat, :sideways, :throat, :unused)).turn == 90
}
