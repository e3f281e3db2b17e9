// What guides do to the book. Nothing here touches a version that's in use.
import calls { Edit, Seen }
import server/backend { Tx, User }
import ../share/entry { Entry }
import ../share/safety { Rivals }
import ../share/signal { Card, Kind, ShownSignal, Version }
import ./entries { entry_of }
import ./roles { Role }
import ./starter_set
import ./state { as_guide, as_head_guide, Guide, Proposal, Signal, State }

// The signals that have a proposal, with the oldest proposal first.
export query open(user: User, db: State) -> List<Entry> {
  guide = as_guide(user)
  proposed = db.all_signals(guide).filter(((_, saved)) => saved.proposal is not none)
  proposed
    .map(((id, saved)) => entry_of(db, guide, id, saved))
    .sorted_by(entry => entry.proposal?.made_at else never)
}

export query waiting_count(user: User, db: State) -> Int {
  db.all_signals(as_guide(user)).count(((_, saved)) => saved.waiting() is not none)
}

// A retired signal comes back by being proposed again.
export query retired(user: User, db: State) -> List<Card> {
  claim succeeds == (user.role > Role.diver.rank())
  claim if succeeds {
    every card in result { db.saved_signal(card.id)?.standing == :retired(card.version) }
  }

  claim if succeeds {
    every id: Text {
      if db.saved_signal(id)?.standing is some(:retired(_)) { result.any(card => card.id == id) }
    }
  }

  db.all_signals(as_guide(user)).filter_map(((id, saved)) => {
    if saved.standing is :retired(version) {
      some(Card { id, kind: saved.kind, version })
    } else {
      none
    }
  })
}

export query entry(user: User, db: State, id: Text) -> Entry {
  guide = as_guide(user)
  entry_of(db, guide, id, db.signal(guide, id))
}

export query rivals(user: User, db: State) -> Rivals { db.rivals(as_guide(user)) }

// Returns the new signal's id.
export mutation add(user: User, edit db: State, edit tx: Tx, kind: Kind, version: Version) -> Text {
  propose_new(edit db, edit tx, as_guide(user), kind, version)
}

// Leaves out any whose name is taken, so it's harmless to do twice.
export mutation add_starter_set(user: User, edit db: State, edit tx: Tx) {
  head = as_head_guide(user)
  spec start = db
  for kind in Kind.all {
    invariant db.only_adds_proposals(start)
    invariant db.records_changes(start) and db.only_records_additions(start)

    for version in starter_set.versions(kind) {
      invariant db.only_adds_proposals(start)
      invariant db.records_changes(start) and db.only_records_additions(start)

      if db.taken_name(head, version.name) is none {
        _ = propose_new(edit db, edit tx, head, kind, version)
      }
    }
  }
}

fn propose_new(edit db: State, edit tx: Tx, guide: Guide, kind: Kind, version: Version) -> Text {
  guide.check_may_add(kind)
  check_night_form(kind, version)
  id = tx.new_id()
  proposal = Proposal {
    version: db.with_checked_name(guide, id, version),
    author_id: guide.id,
    made_at: tx.now,
  }

  db.add_signal(edit tx, id, Signal { kind, standing: :never_approved, proposal })
  id
}

export mutation change(
  user: User,
  edit db: State,
  edit tx: Tx,
  id: Text,
  typed: Edit<Version>,
) -> Version {
  // The rules let a head guide change what's in use, but an edit mustn't, even if it's theirs.
  claim every any_id: Text {
    db.saved_signal(any_id)?.standing == (old db).saved_signal(any_id)?.standing
      and db.saved_signal(any_id)?.kind == (old db).saved_signal(any_id)?.kind
  }

  claim if succeeds { db.saved_signal(id)?.waiting() == result }

  guide = as_guide(user)
  saved = db.signal_to_change(guide, id, :propose)
  version = db.with_checked_name(guide, id, typed.over(saved.latest()))
  check_night_form(saved.kind, version)
  if version == saved.in_use() { fail calls.invalid("That's the same as the version in use.") }
  if version != saved.waiting() {
    proposal = Proposal { version, author_id: guide.id, made_at: tx.now }
    db.save_signal(edit tx, id, Signal { ..saved, proposal }, :proposed, version)
  }

  version
}

export mutation withdraw(user: User, edit db: State, edit tx: Tx, seen: Seen<ShownSignal>) {
  claim succeeds
    == ((old db).still_as(seen.value) is some(was)
      and was.proposal is some(proposal)
      and (state.is_head_guide(user)
        or (state.is_guide(user) and was.kind == :creature and proposal.author_id == user.id)))
  claim if succeeds { db.saved_signal(seen.value.stamp.id)?.proposal is none }
  claim db.changes_only(old db, [seen.value])

  id = seen.value.stamp.id
  saved = db.signal_to_change(as_guide(user), id, :withdraw)
  saved.check_seen(seen)
  if saved.proposal is none { fail calls.invalid("There's no proposal to withdraw.") }
  if saved.standing == :never_approved { return db.remove_signal(id) }
  db.save_signal(edit tx, id, Signal { ..saved, proposal: none }, :withdrew, saved.latest())
}

fn check_night_form(kind: Kind, version: Version) {
  if kind == :safety and version.night is not none {
    fail calls.invalid("A safety signal is the same in any light, so it can't have a night form.")
  }
}
