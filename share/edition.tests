data Wave { is_fast: Bool }
data WaveWithTip { is_fast: Bool, tip: Text? = none }
type Hand = left | right
type AnyHand = left | right | either

data Sample<W, H> { waves: List<W>?, hand: H }

Sample<W: Fields, H: Fields> is Fields

test "a new part or a new choice makes a new edition, however deep it is" {
  earlier = edition_of<Sample<Wave, Hand>>()
  expect edition_of<Sample<WaveWithTip, Hand>>() != earlier
  expect edition_of<Sample<Wave, AnyHand>>() != earlier
}
