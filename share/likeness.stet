// How alike two signals are, by day and at night.
import ./gesture { Gesture }
import ./signal { Card }

pub type Light = day | night

pub table Feature | label: Str {
  shape           | "Hand shape"
  movement        | "Movement"
  place           | "Place"
  second_hand     | "Second hand"
}

pub type Likeness = same | one_apart(Feature) | distinct

// Nothing depends on how far apart two distinct signals are.
table steps_apart(likeness: Likeness) -> Int {
  :same         => 0
  :one_apart(_) => 1
  :distinct     => 2
}

pub fn compare(a: Gesture, b: Gesture, light: Light) -> Likeness {
  claim match result {
    :same => difference_count(a, b, light) == 0
    :one_apart(feature) => difference_count(a, b, light) == 1 and differ_in(a, b, feature, light)
    :distinct => difference_count(a, b, light) >= 2
  }

  // At night the second hand holds the torch, so it can't tell two signals apart.
  second_hand = light == :day and a.second_hand != b.second_hand
  from_differences(a.shape != b.shape, a.movement != b.movement, a.place != b.place, second_hand)
}

table from_differences(shape: Bool, movement: Bool, place: Bool, second_hand: Bool) -> Likeness {
  false | false | false | false => :same
  true  | false | false | false => :one_apart(:shape)
  false | true  | false | false => :one_apart(:movement)
  false | false | true  | false => :one_apart(:place)
  false | false | false | true  => :one_apart(:second_hand)
  _     | _     | _     | _     => :distinct
}

spec fn differ_in(a: Gesture, b: Gesture, feature: Feature, light: Light) -> Bool {
  match feature {
    :shape => a.shape != b.shape
    :movement => a.movement != b.movement
    :place => a.place != b.place
    :second_hand => light != :night and a.second_hand != b.second_hand
  }
}

spec fn difference_count(a: Gesture, b: Gesture, light: Light) -> Int {
  Feature.all.count(feature => differ_in(a, b, feature, light))
}

// Only a night form can make two signals easier to tell apart at night than by day.
pub proof fn darkness_never_helps(a: Gesture, b: Gesture) {
  claim if compare(a, b, :day) != :distinct { compare(a, b, :night) != :distinct }
}

pub fn look_alike(a: Card, b: Card, light: Light) -> Bool {
  claim result == (distance(a, b, light) <= 1)

  likeness_of(a, b, light) != :distinct
}

// Compares the forms that two signals have in this light.
pub fn likeness_of(a: Card, b: Card, light: Light) -> Likeness {
  compare(a.version.gesture_in(light), b.version.gesture_in(light), light)
}

spec fn distance(a: Card, b: Card, light: Light) -> Int {
  difference_count(a.version.gesture_in(light), b.version.gesture_in(light), light)
}

// The claims above count what's in `Feature`. This one would notice if a feature were left out.
pub proof fn only_twins_are_called_identical(a: Gesture, b: Gesture) {
  claim (compare(a, b, :day) == :same) == (a == b)
  claim (compare(a, b, :night) == :same) == (Gesture { ..a, second_hand: b.second_hand } == b)
}

pub proof fn matching_gestures_are_identical_at_night(a: Gesture, b: Gesture) {
  claim a.matches(b) == (compare(a, b, :night) == :same)
}

// Returns the positions of each pair that a diver could confuse, with the earlier one first.
fn pair_positions(cards: [Card], light: Light) -> List<(Size, Size)> {
  claim every pair in result {
    pair.0 < pair.1 < cards.size and look_alike(cards[pair.0], cards[pair.1], light)
  }

  claim every i in 0..cards.size {
    every j in i + 1..cards.size {
      if look_alike(cards[i], cards[j], light) { result.has((i, j)) }
    }
  }

  claim result.all_distinct(pair => pair)

  var found = List<(Size, Size)>()
  for first in 0..cards.size {
    for second in first + 1..cards.size {
      // Pairs are found in order, so none can come twice.
      invariant found.all(pair => pair.0 < first or (pair.0 == first and pair.1 < second))

      if look_alike(cards[first], cards[second], light) { found.push((first, second)) }
    }
  }

  found
}

pub data Pair { first: Card, second: Card, light: Light, likeness: Likeness }

fn Pair.new(first: Card, second: Card, light: Light) -> Pair {
  Pair { first, second, light, likeness: likeness_of(first, second, light) }
}

pub fn Pair.involves_safety(self) -> Bool { @first.kind == :safety or @second.kind == :safety }

// Whether the pair differs in more features by day than in the light that it was found in.
pub fn Pair.is_clearer_by_day(self) -> Bool {
  claim if @is_true_in(@light) {
    result
      == (@light == :night and distance(@first, @second, :night) < distance(@first, @second, :day))
  }

  steps_apart(@likeness) < steps_apart(likeness_of(@first, @second, :day))
}

// A pair with a safety signal comes before the rest, and then one that can't be told apart at all.
fn worst_first(pairs: [Pair]) -> List<Pair> {
  pairs.sorted_by(pair => (not pair.involves_safety(), pair.likeness != :same))
}

spec fn is_worst_first(pairs: [Pair]) -> Bool {
  every i in 1..pairs.size { danger(pairs[i - 1]) >= danger(pairs[i]) }
}

spec fn danger(pair: Pair) -> Int {
  between_creatures = pair.first.kind == :creature and pair.second.kind == :creature
  (if between_creatures { 0 } else { 2 }) + (if pair.likeness == :same { 1 } else { 0 })
}

// The two do look alike, and the pair says rightly what tells them apart.
spec fn Pair.is_true_in(self, light: Light) -> Bool {
  look_alike(@first, @second, light)
    and @light == light
    and @likeness
      == compare(@first.version.gesture_in(light), @second.version.gesture_in(light), light)
}

pub spec fn has_every_look_alike(pairs: [Pair], cards: [Card], light: Light) -> Bool {
  every i in 0..cards.size {
    every j in i + 1..cards.size {
      if look_alike(cards[i], cards[j], light) {
        any pair in pairs { pair.first == cards[i] and pair.second == cards[j] }
      }
    }
  }
}

pub spec fn has_only_look_alikes(pairs: [Pair], cards: [Card], light: Light) -> Bool {
  every pair in pairs {
    pair.is_true_in(light) and any i in 0..cards.size {
      any j in i + 1..cards.size { pair.first == cards[i] and pair.second == cards[j] }
    }
  }
}

pub fn pairs_among(cards: [Card], light: Light) -> List<Pair> {
  claim has_every_look_alike(result, cards, light)
  claim has_only_look_alikes(result, cards, light)
  claim is_worst_first(result)
  claim if cards.all_distinct(card => card.id) {
    result.all_distinct(pair => (pair.first.id, pair.second.id))
  }

  worst_first(pair_positions(cards, light).map(((i, j)) => Pair(cards[i], cards[j], light)))
}

// The pairs that `card` is the first of, by day or at night. Each is given in the light where it's
// harder to tell apart. Another version of the same signal doesn't count, since only one of them is
// ever in use.
pub fn pairs_with(card: Card, others: [Card]) -> List<Pair> {
  claim every other in others {
    every light: Light {
      if other.id != card.id and look_alike(card, other, light) {
        any pair in result { pair.second == other }
      }
    }
  }

  claim every pair in result {
    pair.is_true_in(pair.light)
      and pair.first == card
      and others.has(pair.second)
      and pair.second.id != card.id
  }

  claim every pair in result {
    (pair.light == :day)
      == (distance(card, pair.second, :day) < distance(card, pair.second, :night))
  }

  claim result.size == others.count(other => other.id != card.id and ever_alike(card, other))
  claim is_worst_first(result)

  alike = others.filter(other => other.id != card.id and ever_alike(card, other))
  worst_first(alike.map(other => Pair(card, other, worse_light(card, other))))
}

fn ever_alike(a: Card, b: Card) -> Bool { look_alike(a, b, :night) or look_alike(a, b, :day) }

fn worse_light(a: Card, b: Card) -> Light {
  if steps_apart(likeness_of(a, b, :day)) < steps_apart(likeness_of(a, b, :night)) {
    :day
  } else {
    :night
  }
}
