// The mark for each movement, about 36 units across and centered on the origin.
import /share/gesture { Movement }

table outline(movement: Movement) -> Literal {
  :still      => ""
  :up         => "M0 18 V-18 M-8 -9 L0 -18 L8 -9"
  :down       => "M0 -18 V18 M-8 9 L0 18 L8 9"
  :sideways   => "M-17 0 H17 M-10 -7 L-17 0 L-10 7 M10 -7 L17 0 L10 7"
  :circle     => "M13 4 A13.5 13.5 0 1 1 9 -10 M10 -18 L10 -9 L1 -8"
  :ripple     => "M-19 4 Q-13 -14 -6 0 T7 0 T19 -4"
  :rock       => "M-16 6 Q0 -18 16 6 M-17 -3 L-16 6 L-7 5 M17 -3 L16 6 L7 5"
  :tap        => "M-14 0 H6 M-1 -7 L6 0 L-1 7 M13 -12 V12"
  :wiggle     => "M-11 -13 q6 4 0 9 t0 9 t0 8 M0 -13 q6 4 0 9 t0 9 t0 8 M11 -13 q6 4 0 9 t0 9 t0 8"
  :open_close => "M0 -19 V-5 M-7 -11 L0 -4 L7 -11 M0 19 V5 M-7 11 L0 4 L7 11"
}

pub view Motion(movement: Movement, ...g) {<g ...><path class="motion" d={outline(movement)}/></g>}

test "no two movements have the same mark" (a: Movement, b: Movement) {
  expect (outline(a) == outline(b)) == (a == b)
}
