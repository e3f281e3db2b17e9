import ./signal { Kind, Version }

const fin = Gesture { shape: :flat, movement: :still, place: :forehead, second_hand: :unused }

fn card(name: Str, gesture: Gesture, kind: Kind = :creature) -> Card {
  Card { id: name, kind, version: Version { name, gesture, tip: "" } }
}

fn names(pairs: [Pair]) -> List<Text> { pairs.map(pair => "{pair.first.id}-{pair.second.id}") }

test "the second hand only counts by day" {
  two_handed = Gesture { ..fin, second_hand: :mirrors }
  expect compare(fin, two_handed, :day) == :one_apart(:second_hand)
  expect compare(fin, two_handed, :night) == :same

  moved = Gesture { ..two_handed, place: :chest }
  expect compare(fin, moved, :day) == :distinct
  expect compare(fin, moved, :night) == :one_apart(:place)
  expect compare(fin, Gesture { ..moved, shape: :fist }, :night) == :distinct
}

test "pairs with a safety signal come first, and then those that are identical" {
  cards = [
    card("a", Gesture { ..fin, movement: :tap }),
    card("b", fin),
    card("c", Gesture { ..fin, second_hand: :crossed }),
    card("d", Gesture { ..fin, movement: :tap, shape: :fist }, :safety),
  ]

  expect names(pairs_among(cards, :night)) == ["a-d", "b-c", "a-b", "a-c"]
  expect names(pairs_among(cards, :day)) == ["a-d", "a-b", "b-c"]
  expect names(pairs_among(cards, :night).filter(pair => pair.is_clearer_by_day()))
    == ["b-c", "a-c"]
  expect names(pairs_with(cards[1], cards, :night)) == ["b-c", "b-a"]
}

test "a book of one signal, or of none, has no pairs" {
  expect pairs_among([], :night).is_empty() and pairs_among([card("a", fin)], :night).is_empty()
}

test "each pair is listed once, and from both of its sides" (
  gestures: List<Gesture>,
  light: Light,
) {
  cards = List.filled_by(gestures.size, i => card("{i}", gestures[i]))
  listed = names(pairs_among(cards, light))
  expect Set.of(listed).size == listed.size
  expect cards.sum(one => pairs_with(one, cards, light).size) == 2 * listed.size
}
