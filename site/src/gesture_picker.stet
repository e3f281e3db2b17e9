// The four lists that a gesture is chosen from, as radio buttons with pictures.
import editing { Draft }
import /share/gesture { Gesture, Movement, Place, SecondHand, Shape }
import /share/likeness { Light }
import ./drawing/glyphs { MovementGlyph, PlaceGlyph, SecondHandGlyph, ShapeGlyph }

pub view GesturePicker(edit chosen: Draft<Gesture>) {
  <OneHandPicker
    light={:day}
    shape={edit @chosen.shape}
    movement={edit @chosen.movement}
    place={edit @chosen.place}
  />
  <Tiles legend="Second hand, by day">
    for second_hand in SecondHand.all {
      <label class="tile">
        <input
          type="radio"
          name="second_hand"
          value={second_hand.name}
          checked={edit @chosen.second_hand}
        />
        <SecondHandGlyph second_hand={second_hand}/>
        {second_hand.label}
      </label>
    }
  </Tiles>
}

pub view OneHandPicker(
  light: Light,
  edit shape: Draft<Shape>,
  edit movement: Draft<Movement>,
  edit place: Draft<Place>,
) {
  live suffix = if light == :night { ", at night" } else { "" }

  <Tiles legend="Hand shape{@suffix}">
    for choice in Shape.all {
      <label class="tile">
        <input type="radio" name="shape-{light.name}" value={choice.name} checked={edit @shape}/>
        <ShapeGlyph shape={choice}/>
        {choice.label}
      </label>
    }
  </Tiles>
  <Tiles legend="Movement{@suffix}">
    for choice in Movement.all {
      <label class="tile">
        <input
          type="radio"
          name="movement-{light.name}"
          value={choice.name}
          checked={edit @movement}
        />
        <MovementGlyph movement={choice}/>
        {choice.label}
      </label>
    }
  </Tiles>
  <Tiles legend="Place on the body{@suffix}">
    for choice in Place.all {
      <label class="tile">
        <input type="radio" name="place-{light.name}" value={choice.name} checked={edit @place}/>
        <PlaceGlyph place={choice}/>
        {choice.label}
      </label>
    }
  </Tiles>
}

view Tiles(legend: Str, children: view()) {
  <fieldset class="tiles"><legend>{legend}</legend><div>children()</div></fieldset>
}
