// Builds a briefing's sheet from the signals that are in use.
import ./likeness { Light, Pair }
import ./signal { Card }

pub data Sheet {
  safety: List<Card>,
  creatures: List<Card>,
  look_alikes: List<Pair>,
  retired_count: Int,  // How many of the chosen creatures no longer have a signal.
}

pub fn Sheet.new(chosen_ids: [Text], light: Light, in_use: [Card]) -> Sheet {
  claim every card in in_use {
    if card.kind == :safety { result.safety.has(card) }
  }

  claim every card in result.safety { in_use.has(card) }
  claim every card in result.creatures { in_use.has(card) and chosen_ids.has(card.id) }

  chosen =
    chosen_ids.filter_map(id => in_use.first_where(card => card.id == id).map(card => copy card))
  safety = in_use.filter(card => card.kind == :safety)

  // One that has since been reserved for safety is shown with the safety signals.
  creatures = chosen.filter(card => card.kind == :creature)
  look_alikes = likeness.pairs_among(safety + creatures, light)
  Sheet { safety, creatures, look_alikes, retired_count: chosen_ids.size - chosen.size }
}
