// The four lists that a gesture is chosen from, as radio buttons with pictures.
import editing { Draft }
import /share/gesture { Gesture, Movement, Place, SecondHand, Shape }
import ./drawing/glyphs { MovementGlyph, PlaceGlyph, SecondHandGlyph, ShapeGlyph }

pub view GesturePicker(edit chosen: Draft<Gesture>) {
  <Tiles legend="Hand shape">
    for shape in Shape.all {
      <label class="tile">
        <input type="radio" name="shape" value={shape.name} checked={edit @chosen.shape}/>
        <ShapeGlyph shape={shape}/>
        {shape.label}
      </label>
    }
  </Tiles>
  <Tiles legend="Movement">
    for movement in Movement.all {
      <label class="tile">
        <input type="radio" name="movement" value={movement.name} checked={edit @chosen.movement}/>
        <MovementGlyph movement={movement}/>
        {movement.label}
      </label>
    }
  </Tiles>
  <Tiles legend="Place on the body">
    for place in Place.all {
      <label class="tile">
        <input type="radio" name="place" value={place.name} checked={edit @chosen.place}/>
        <PlaceGlyph place={place}/>
        {place.label}
      </label>
    }
  </Tiles>
  <Tiles legend="Second hand, by day">
    for second_hand in SecondHand.all {
      <label class="tile">
        <input
          type="radio"
          name="second_hand"
          value={second_hand.name}
          checked={edit @chosen.second_hand}
        />
        <SecondHandGlyph second_hand={second_hand}/>
        {second_hand.label}
      </label>
    }
  </Tiles>
}

view Tiles(legend: Str, children: view()) {
  <fieldset class="tiles"><legend>{legend}</legend><div>children()</div></fieldset>
}
