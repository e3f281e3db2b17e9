// Reading the book.
import calls
import unicode
import server/backend { User }
import ../share/entry { Entry }
import ../share/signal { Card }
import ./entries { entry_of, ShownEvent }
import ./state { as_guide, is_guide, State }

// The safety signals come first, and each kind is in the order of its names.
pub fn in_order(db: State) -> List<Card> {
  db.cards_in_use().sorted_by(card => (Int(card.kind), unicode.name_key(card.version.name)))
}

export query in_use(_: User, db: State) -> List<Card> {
  claim succeeds and db.are_just_those_in_use(result) and result.all_distinct(card => card.id)

  in_order(db)
}

// `card` is the version that is or was last in use, if there is one. A diver gets nothing else.
pub data SignalPage { card: Card, entry: Entry? = none, history: List<ShownEvent> = [] }

export query page(user: User, db: State, id: Text) -> SignalPage {
  claim if not is_guide(user) { succeeds == (db.saved_signal(id)?.in_use() is not none) }
  claim if succeeds and not is_guide(user) {
    result.card.id == id
      and db.has_in_use(result.card)
      and result.entry is none
      and result.history.is_empty()
  }

  // Whatever is proposed, a page leads with what divers were taught, if they were taught anything.
  claim if succeeds and db.saved_signal(id) is some(saved) {
    result.card.id == id and result.card.kind == saved.kind and match saved.standing {
      :in_use(version) | :retired(version) => result.card.version == version
      :never_approved => saved.proposal?.version == result.card.version
    }
  }

  if not is_guide(user) {
    approved = db.cards_in_use().first_where(card => card.id == id)
    return SignalPage { card: approved else fail calls.not_found("That signal isn't in the book.") }
  }

  guide = as_guide(user)
  entry = entry_of(db, guide, id, db.signal(guide, id))
  card = Card {
    id,
    kind: entry.kind,
    version: entry.standing.last_in_use() else entry.latest.version,
  }

  SignalPage { card, entry, history: entries.history(db, guide, id) }
}
