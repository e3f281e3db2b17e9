// Builds a briefing's sheet from the signals that are in use.
import ./gesture { Gesture }
import ./likeness { Light, Pair }
import ./signal { Card }

pub data Sheet {
  light: Light,
  safety: List<Card>,
  creatures: List<Card>,
  look_alikes: List<Pair>,
  left_out: List<Text>,  // The ids of the chosen creatures that no longer have a signal.
}

pub fn Sheet.new(chosen_ids: [Text], light: Light, in_use: [Card]) -> Sheet {
  claim result.light == light
  claim every card in in_use {
    if card.kind == :safety { result.safety.has(card) }
  }

  claim every card in result.safety { in_use.has(card) and card.kind == :safety }
  claim result.safety.size == in_use.count(card => card.kind == :safety)
  claim every card in result.creatures {
    in_use.has(card) and card.kind == :creature and chosen_ids.has(card.id)
  }

  // Every chosen creature that has a signal is there, in the order that the guide chose.
  claim result.creatures.map(card => card.id) == creature_ids(chosen_ids, in_use)
  claim result.left_out == chosen_ids.filter(id => in_use.all(card => card.id != id))

  // No chosen creature goes missing without a word, and none is both taught and called retired.
  claim every id in chosen_ids {
    (result.safety.any(card => card.id == id) or result.creatures.any(card => card.id == id))
      != result.left_out.has(id)
  }

  claim likeness.has_every_look_alike(result.look_alikes, result.safety + result.creatures, light)
  claim likeness.has_only_look_alikes(result.look_alikes, result.safety + result.creatures, light)

  // No diver is briefed on a creature that could be taken for a safety signal without a warning.
  claim every creature in result.creatures {
    every safety_signal in in_use {
      if safety_signal.kind == :safety and likeness.look_alike(safety_signal, creature, light) {
        any pair in result.look_alikes { pair.first == safety_signal and pair.second == creature }
      }
    }
  }

  var creatures = List<Card>(), left_out = List<Text>()
  for id in chosen_ids {
    match in_use.first_where(card => card.id == id) {
      // One that has since been reserved for safety is shown with the safety signals.
      some(card) => if card.kind == :creature { creatures.push(card) }
      none => left_out.push(id)
    }
  }

  safety = in_use.filter(card => card.kind == :safety)
  look_alikes = likeness.pairs_among(safety + creatures, light)
  proof covers_both_sections(look_alikes, safety, creatures, light)
  Sheet { light, safety, creatures, look_alikes, left_out }
}

// The creatures that are left out, in the guide's order, as `retired` gives them.
pub fn Sheet.left_out_among(self, retired: [Card]) -> List<Card> {
  claim every card in result { retired.has(card) }
  claim result.map(card => card.id) == @left_out.filter(id => retired.any(card => card.id == id))

  @left_out.filter_map(id => retired.first_where(card => card.id == id).map(card => copy card))
}

// The other signals on the sheet that are drawn just as `card` is.
pub fn Sheet.same_as(self, card: Card) -> List<Card> {
  claim every other: Card {
    result.has(other)
      == ((@safety.has(other) or @creatures.has(other))
        and other.id != card.id
        and drawn(other, @light) == drawn(card, @light))
  }

  (@safety + @creatures).filter(other => {
    other.id != card.id and likeness.likeness_of(card, other, @light) == :same
  })
}

spec fn drawn(card: Card, light: Light) -> Gesture {
  gesture = card.version.gesture_in(light)
  if light == :night { Gesture { ..gesture, second_hand: :unused } } else { gesture }
}

// Whether this is a creature that loses a hand to the torch, and has no night form to make up for
// it.
pub fn Sheet.lacks_night_form(self, card: Card) -> Bool {
  claim result
    == (card.kind == :creature
      and drawn(card, @light) != card.version.gesture
      and card.version.night is none)

  @light == :night
    and card.kind == :creature
    and card.version.gesture.second_hand != :unused
    and card.version.night is none
}

spec fn creature_ids(ids: [Text], in_use: [Card]) -> [Text] {
  ids.filter(id => in_use.first_where(card => card.id == id)?.kind == :creature)
}

proof fn covers_both_sections(pairs: [Pair], safety: [Card], creatures: [Card], light: Light) {
  require likeness.has_every_look_alike(pairs, safety + creatures, light)
  claim every i in 0..safety.size {
    every j in 0..creatures.size {
      if likeness.look_alike(safety[i], creatures[j], light) {
        any pair in pairs { pair.first == safety[i] and pair.second == creatures[j] }
      }
    }
  }
}
