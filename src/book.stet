// Reading the book.
import unicode
import server/backend { User }
import ../share/signal { Card }
import ./state { State }

// The safety signals come first, and each kind is in the order of its names.
export query in_use(_: User, db: State) -> List<Card> {
  db.cards_in_use().sorted_by(card => (Int(card.kind), unicode.name_key(card.version.name)))
}
