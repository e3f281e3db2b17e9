// A small picture of one feature by itself.
import /share/gesture { Gesture, Movement, Place, SecondHand, Shape }
import ./diver { Body }
import ./hand { Hand }
import ./motion { Motion }
import ./pose

pub view ShapeGlyph(shape: Shape) {
  <svg class="pictogram" viewBox="-36 -38 72 72" aria-hidden="true"><Hand shape={shape}/></svg>
}

pub view MovementGlyph(movement: Movement) {
  <svg class="pictogram" viewBox="-32 -32 64 64" aria-hidden="true">
    if movement == :still {
      <path class="motion" d="M-6 -10 V10 M6 -10 V10"/>
    } else {
      <Motion movement={movement}/>
    }
  </svg>
}

pub view PlaceGlyph(place: Place) {
  live spot = pose.spot_at(place) else pose.hand_at(place)

  <svg class="pictogram" viewBox="18 50 180 170" aria-hidden="true">
    <Body/>
    <circle class="spot" cx={@spot.x} cy={@spot.y} r="15"/>
  </svg>
}

pub view SecondHandGlyph(second_hand: SecondHand) {
  live sample = Gesture(:flat, :still, :chest, second_hand)

  <svg class="pictogram" viewBox="96 142 110 104" aria-hidden="true">
    <Hand shape={:flat} transform={pose.first_hand(@sample).transform()}/>
    if pose.second_hand(@sample) is some(second) {
      <Hand shape={second.shape} class="second-hand" transform="{second.transform()} scale(-1 1)"/>
    }
  </svg>
}
