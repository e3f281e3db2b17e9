import ./signal { Stamp, Version }

fn card(id: Str, gesture: Gesture) -> Card {
  Card { id, kind: :creature, version: Version { name: id, gesture, tip: "" } }
}

test "a near miss is cleared by changing either of the features that are shared" {
  mine = card("mine", Gesture(:flat, :still, :forehead, :unused))
  other = card("other", Gesture(:flat, :still, :chest, :mirrors))
  found = clear_of(mine, [mine, other], [])

  // There are nine other movements, and eleven other shapes.
  expect found.size == 20 and found.all(it => it.gesture.place == :forehead)
}

test "one change isn't enough to clear an identical signal" (gesture: Gesture) {
  expect clear_of(card("mine", gesture), [card("other", gesture)], []).is_empty()
}

test "an old gesture rules out the one suggestion that lands on it, even for its own signal" {
  mine = card("mine", Gesture(:flat, :still, :forehead, :unused))
  left = OldGesture {
    stamp: Stamp { id: each("mine", "other"), revision: 1 },
    version: card("old", Gesture(:flat, :rock, :forehead, :mirrors)).version,
    since: Moment.epoch(),
  }

  expect clear_of(mine, [], [left]) == clear_of(mine, [], []).filter(it => it.label != "Rocks")
}
