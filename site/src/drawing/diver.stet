// Draws any gesture as a diver who is making it. At night the second hand holds a torch instead.
import /share/gesture { Gesture }
import /share/likeness { Light }
import ./hand { Hand }
import ./motion { Motion }
import ./pose { HandPose, Point }

pub view Diver(gesture: Gesture, light: Light) {
  live made = if light == :night { Gesture { ..gesture, second_hand: :unused } } else { gesture }
  live first = pose.first_hand(@made)
  live second = pose.second_hand(@made)
  live mark = pose.motion_at(gesture.place)

  <svg
    class="diver by-{light.name}"
    viewBox="0 0 240 240"
    role="img"
    aria-label={describe(gesture, light)}
  >
    <path class="bubbles" d="M190 62 h.1 M203 44 h.1 M194 24 h.1"/>
    <Body/>
    <Arm shoulder={Point(96, 178)} hand={@first.at} bend={-34}/>
    if @second is some(second) {
      <Arm shoulder={Point(180, 178)} hand={second.at} bend={34}/>
    }
    if light == :night { <Torch aim={@first.at}/> }
    if pose.spot_at(gesture.place) is some(spot) {
      <circle class="spot" cx={spot.x} cy={spot.y} r="9"/>
    }
    if @second is some(second) {
      <Hand shape={second.shape} class="second-hand" transform="{second.transform()} scale(-1 1)"/>
    }
    // The signing hand goes on top, so that its shape can always be seen.
    <g class="first-hand" transform="translate({@first.at.x} {@first.at.y})">
      <g class="moves-{gesture.movement.name}">
        <Hand shape={@first.shape} transform="rotate({@first.turn})"/>
      </g>
    </g>
    <Motion movement={gesture.movement} transform="translate({@mark.x} {@mark.y})"/>
  </svg>
}

// The features that can be seen in this light, in words.
pub fn describe(gesture: Gesture, light: Light) -> Text {
  one_hand = "{gesture.shape.label}, {gesture.movement.label.lower_ascii()}, {gesture.place.label.lower_ascii()}."
  if light == :night or gesture.second_hand == :unused { return one_hand }
  "{one_hand} Second hand: {gesture.second_hand.label.lower_ascii()}."
}

pub view Body() {
  <path
    class="suit"
    d="M86 240 V186 Q86 162 112 158 L124 154 V136 H152 V154 L164 158 Q190 162 190 186 V240 Z"
  />
  <path class="straps" d="M112 162 V240 M164 162 V240 M112 216 H164"/>
  <ellipse class="suit" cx="138" cy="107" rx="31" ry="36"/>
  <ellipse class="face" cx="138" cy="112" rx="21" ry="24"/>
  <path
    class="mask"
    d="M122 96 H154 Q162 96 162 104 V108 Q162 117 152 117 Q144 117 138 110 Q132 117 124 117 Q114 117 114 108 V104 Q114 96 122 96 Z"
  />
  <circle class="regulator" cx="138" cy="129" r="8"/>
}

// The elbow sticks out by `bend`, so that an arm goes around the face and not across it.
view Arm(shoulder: Point, hand: Point, bend: Int) {
  live outermost = if bend < 0 { min(shoulder.x, hand.x + 40) } else { shoulder.x }
  live elbow = Point(@outermost + bend, hand.y + 66)
  live line = "M{shoulder.x} {shoulder.y} Q{@elbow.x} {@elbow.y} {hand.x} {hand.y + 12}"

  <path class="arm-edge" d={@line}/>
  <path class="arm" d={@line}/>
}

view Torch(aim: Point) {
  live degrees = (F64(aim.y - 204).atan2(F64(aim.x - 204)) * 57.296).to_fixed(0)
  live reach = F64((aim.x - 204).pow(2) + (aim.y - 204).pow(2)).sqrt().to_fixed(0)

  <path class="arm" d="M182 178 Q216 196 208 214"/>
  <g class="torch" transform="translate(204 204) rotate({@degrees})">
    <path class="beam" d="M24 -7 L{@reach} -42 A42 42 0 0 1 {@reach} 42 L24 7 Z"/>
    <path class="barrel" d="M-18 -6 H14 L24 -10 V10 L14 6 H-18 Z"/>
    <rect class="grip" x="-12" y="-11" width="20" height="22" rx="7"/>
  </g>
}
