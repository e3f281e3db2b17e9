import ./gesture { Movement, Place }
import ./signal { Kind, NightForm, Version }

const fin = Gesture { shape: :flat, movement: :still, place: :forehead, second_hand: :unused }

fn card(name: Str, gesture: Gesture, kind: Kind = :creature) -> Card {
  Card { id: name, kind, version: Version { name, gesture, tip: "" } }
}

fn with_night(plain: Card, night: NightForm?) -> Card {
  Card { ..plain, version: Version { ..plain.version, night } }
}

fn names(pairs: [Pair]) -> List<Text> { pairs.map(pair => "{pair.first.id}-{pair.second.id}") }

test "the second hand only counts by day" {
  two_handed = Gesture { ..fin, second_hand: :mirrors }
  expect compare(fin, two_handed, :day) == :one_apart(:second_hand)
  expect compare(fin, two_handed, :night) == :same

  moved = Gesture { ..two_handed, place: :chest }
  expect compare(fin, moved, :day) == :distinct
  expect compare(fin, moved, :night) == :one_apart(:place)
  expect compare(fin, Gesture { ..moved, shape: :fist }, :night) == :distinct
}

test "pairs with a safety signal come first, and then those that are identical" {
  cards = [
    card("a", Gesture { ..fin, movement: :tap }),
    card("b", fin),
    card("c", Gesture { ..fin, second_hand: :crossed }),
    card("d", Gesture { ..fin, movement: :tap, shape: :fist }, :safety),
  ]

  expect names(pairs_among(cards, :night)) == ["a-d", "b-c", "a-b", "a-c"]
  expect names(pairs_among(cards, :day)) == ["a-d", "a-b", "b-c"]
  expect names(pairs_among(cards, :night).filter(pair => pair.is_clearer_by_day()))
    == ["b-c", "a-c"]
  expect names(pairs_with(cards[1], cards)) == ["b-c", "b-a"]
}

test "a pair with a night form is only worse at night if it then differs in fewer features" {
  // By day the two differ in the second hand.
  (movement, place, light, is_worse) = each(
    (Movement.still, Place.forehead, Light.night, true),
    (Movement.still, Place.chest, Light.night, false),
    (Movement.tap, Place.chest, Light.day, false),
  )

  night = NightForm { shape: :flat, movement, place, tip: "" }
  mine = with_night(card("mine", Gesture { ..fin, second_hand: :mirrors }), night)
  expect pairs_with(mine, [card("other", fin)]).map(it => (it.light, it.is_clearer_by_day()))
    == [(light, is_worse)]
}

test "a book of one signal, or of none, has no pairs" {
  expect pairs_among([], :night).is_empty() and pairs_among([card("a", fin)], :night).is_empty()
}

test "each pair is listed once, and from both of its sides" (
  forms: List<(Gesture, NightForm?)>,
  light: Light,
) {
  cards = List.filled_by(forms.size, i => with_night(card("{i}", forms[i].0), forms[i].1))
  listed = names(pairs_among(cards, light))
  expect Set.of(listed).size == listed.size
  from_each_side = cards.flat_map(one => pairs_with(one, cards))
  expect from_each_side.count(pair => look_alike(pair.first, pair.second, light)) == 2 * listed.size
}
