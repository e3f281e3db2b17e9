// A hand in each of its shapes, about 60 units tall, with its palm just below the origin.
import /share/gesture { Shape }

const palm = "M-11 -1 H11 V15 Q11 19 6 19 H-6 Q-11 19 -11 15 Z"

// Each finger is a line, which is drawn thick. These are the ones that stick out.
table extended(shape: Shape) -> Literal {
  :flat                    => "M-11 0 V-19 M-3.7 0 V-26 M3.7 0 V-29 M11 0 V-25 M11 15 Q18 11 19 -2"
  :spread                  => "M-11 2 L-24 -14 M-4 0 L-11 -26 M3 0 L4 -30 M10 0 L19 -25 M11 14 L28 4"
  :fist                    => ""
  :point                   => "M11 0 V-30"
  :two_fingers             => "M3 0 L-3 -30 M11 0 L18 -28"
  :hook                    => "M11 0 V-20 Q11 -29 19 -28 Q25 -26 24 -19"
  :thumb_up or :thumb_down => "M9 0 Q12 -12 9 -24"
  :ring                    => "M-11 1 L-20 -17 M-4 0 L-9 -26 M3 0 L3 -29 M11 -1 A10.5 10.5 0 1 1 11 0"
  :horns                   => "M-11 2 L-23 -17 M11 12 L29 -1"
  :claw                    => "M-11 2 Q-26 -6 -21 -15 M-5 0 Q-17 -18 -8 -23 M3 0 Q-4 -22 6 -25 M10 0 Q9 -20 20 -19 M11 15 Q28 14 27 2"
  :beak                    => "M-9 0 Q-2 -26 27 -15 M0 0 Q6 -16 29 -8 M10 15 Q22 15 29 6"
}

// And these are folded over the palm.
table folded(shape: Shape) -> Literal {
  :flat or :spread or :ring or :claw or :beak => ""
  :fist                                       => "M-11 -5 V3 M-3.7 -7 V4 M3.7 -8 V4 M11 -7 V4 M13 13 H0"
  :point or :hook                             => "M-11 -4 V3 M-3.7 -6 V4 M3.7 -7 V4 M13 13 H0"
  :two_fingers                                => "M-11 -3 V4 M-3.7 -3 V5 M13 13 H0"
  :thumb_up or :thumb_down                    => "M-15 -2 H-1 M-16 5.3 H-1 M-15 12.6 H-1 M-13 20 H-2"
  :horns                                      => "M-3.7 -6 V5 M3.7 -7 V5 M11 -6 V4"
}

pub view Hand(shape: Shape, ...g) {
  <g ...>
    <g transform={if shape == :thumb_down { "scale(1 -1)" } else { "scale(1 1)" }}>
      <path class="hand-edge" d="{palm} {extended(shape)}"/>
      <path class="hand-palm" d={palm}/>
      <path class="hand-finger" d={extended(shape)}/>
      <path class="hand-edge" d={folded(shape)}/>
      <path class="hand-finger" d={folded(shape)}/>
    </g>
  </g>
}

test "no two shapes are drawn alike, apart from the thumbs, which are flipped" (
  a: Shape,
  b: Shape,
) {
  if a != b and extended(a) == extended(b) { expect a is :thumb_up | :thumb_down }
}
