import ./signal { Kind, Version }

test "each chosen signal is on the sheet once, or is counted as retired" (
  signals: List<(Kind, Gesture)>,
  picks: List<u8>,
  light: Light,
) {
  in_use = List.filled_by(signals.size, i => Card {
    id: "{i}",
    kind: signals[i].0,
    version: Version { name: "Fish", gesture: signals[i].1, tip: "" },
  })

  var chosen = List<Text>()
  for id in Set.of(picks.map(pick => "{pick % 12}")) { chosen.push(id) }
  built = Sheet(chosen, light, in_use)
  shown = (built.safety + built.creatures).count(card => chosen.has(card.id))
  expect shown + built.left_out.size == chosen.size
}
