// Briefings. Each saves only which creatures were chosen, so its sheet never has an outdated
// signal.
import calls { Edit, Seen }
import server/backend { Tx, User }
import ../share/dive { Dive }
import ../share/signal { Card }
import ./account
import ./book
import ./state { as_guide, Briefing, State }

pub data ShownBriefing { key id: Text, dive: Dive, author: Text, may_change: Bool }

fn shown(db: State, user: User, id: Str, saved: Briefing) -> ShownBriefing {
  ShownBriefing {
    id,
    dive: saved.dive,
    author: account.name_of(db, saved.author_id),
    may_change: state.may_change_briefing(user, saved),
  }
}

export query list(user: User, db: State) -> List<ShownBriefing> {
  db.briefings.all().map(row => shown(db, user, row.key(), row.value()))
}

export query one(user: User, db: State, id: Text) -> ShownBriefing {
  shown(db, user, id, db.briefing(id))
}

// The editors ask for this, so that a diver is turned away before they've filled in a form.
export query signals_to_choose_from(user: User, db: State) -> List<Card> {
  _ = as_guide(user)
  book.in_order(db)
}

// Returns the new briefing's id.
export mutation add(user: User, edit db: State, edit tx: Tx, dive: Dive) -> Text {
  guide = as_guide(user)
  check_creatures(db, dive.creatures, [])
  id = tx.new_id()
  db.briefings.insert(id, Briefing { dive, author_id: guide.id })
  id
}

export mutation change(user: User, edit db: State, id: Text, typed: Edit<Dive>) -> Dive {
  saved = db.briefing_to_change(user, id)
  changed = typed.over(saved.dive)
  check_creatures(db, changed.creatures, saved.dive.creatures)
  db.briefings.put(id, Briefing { ..saved, dive: changed })
  changed
}

export mutation delete(user: User, edit db: State, seen: Seen<ShownBriefing>) {
  id = seen.value.id
  seen.check_unchanged(shown(db, user, id, db.briefing_to_change(user, id)))
  db.briefings.remove(id)
}

// A creature that was already on the briefing may stay there, even if its signal has been retired.
fn check_creatures(db: State, chosen: [Text], earlier: [Text]) {
  if Set.of(chosen).size < chosen.size { fail calls.invalid("A creature is listed twice.") }
  offered = db.cards_in_use().filter(card => card.kind == :creature).map(card => card.id)
  if not chosen.all(id => offered.has(id) or earlier.has(id)) {
    fail calls.invalid("One of those is no longer a creature signal in use. Take it off the list.")
  }
}
