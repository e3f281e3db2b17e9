import ./signal { NightForm, Stamp, Version }

fn card(id: Str, gesture: Gesture) -> Card {
  Card { id, kind: :creature, version: Version { name: id, gesture, tip: "" } }
}

test "a near miss is cleared by changing either of the features that are shared" {
  mine = card("mine", Gesture(:flat, :still, :forehead, :unused))
  other = card("other", Gesture(:flat, :still, :chest, :mirrors))
  found = clear_of(mine, [mine, other], [])

  // There are nine other movements, and eleven other shapes.
  expect found.size == 20 and found.all(it => it.gesture.place == :forehead)
}

test "one change isn't enough to clear an identical signal" (gesture: Gesture) {
  expect clear_of(card("mine", gesture), [card("other", gesture)], []).is_empty()
}

test "an old gesture rules out the one suggestion that lands on it, even for its own signal" {
  mine = card("mine", Gesture(:flat, :still, :forehead, :unused))
  left = OldGesture {
    stamp: Stamp { id: each("mine", "other"), revision: 1 },
    version: card("old", Gesture(:flat, :rock, :forehead, :mirrors)).version,
    since: Moment.epoch(),
  }

  expect clear_of(mine, [], [left]) == clear_of(mine, [], []).filter(it => it.label != "Rocks")
}

fn with_night(plain: Card, night: Gesture?) -> Card {
  form =
    night.map(it => NightForm { shape: it.shape, movement: it.movement, place: it.place, tip: "" })
  Card { ..plain, version: Version { ..plain.version, night: form } }
}

const fin = Gesture(:flat, :still, :forehead, :unused)

fn labels(mine: Card, other: Card, form: Form) -> List<Text> {
  clear_of(mine, [other], [], form).map(it => it.label)
}

test "a form only has to be clear in the lights that it's used in" {
  jaws = Gesture(:beak, :open_close, :in_front, :unused)
  (plain, with_form) = (card("mine", fin), with_night(card("mine", fin), jaws))

  // A rocking fin would look like this one at night, and not by day.
  other = with_night(card("other", jaws), Gesture(:flat, :rock, :chest, :unused))
  expect not labels(plain, other, :day_gesture).has("Rocks")
    and labels(with_form, other, :day_gesture).has("Rocks")
  expect labels(with_form, other, :night_form).size == 27
  expect not needs_change(with_form, [other], [], :night_form)
}

test "another second hand can set a day gesture apart, but never a night form" {
  other = card("other", Gesture { ..fin, place: :chest })
  mine = with_night(card("mine", fin), fin)
  expect labels(mine, other, :day_gesture).count(it => it.starts_with("Second hand")) == 6
  expect labels(mine, other, :day_gesture).size == 26
    and labels(mine, other, :night_form).size == 20
}

test "an old gesture calls for a change to just the form that's on it, and neither is led onto one" {
  form = each(Form.all)
  (rocking, tapping) = (Gesture { ..fin, movement: :rock }, Gesture { ..fin, movement: :tap })
  mine = with_night(card("mine", rocking), tapping)
  version = card("old", if form == :day_gesture { rocking } else { tapping }).version
  left = OldGesture { stamp: Stamp { id: "old", revision: 1 }, version, since: Moment.epoch() }
  for asked in Form.all {
    expect needs_change(mine, [], [left], asked) == (asked == form)
    expect clear_of(mine, [], [left], asked)
      .all(it => compare(it.gesture, version.gesture, :night) != :same)
  }
}
