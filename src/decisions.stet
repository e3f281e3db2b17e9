// What only the head guide does. Each decision is about a signal as they saw it.
import calls { Seen }
import server/backend { Tx, User }
import ../share/safety { OldGesture }
import ../share/signal { Card, Kind, Reason, ShownSignal, Stamp, Standing }
import ./state { as_head_guide, Guide, is_head_guide, Proposal, Signal, State }

export mutation approve(user: User, edit db: State, edit tx: Tx, seen: Seen<ShownSignal>) {
  spec shown = waiting_card(old db, seen.value)
  claim succeeds == (is_head_guide(user) and shown is some(card) and (old db).has_room_for(card))
  claim if succeeds { shown is some(card) and db.has_in_use(card) }
  claim if succeeds { has_in_use_as_shown(db, seen.value) }
  claim db.changes_only(old db, [seen.value])

  (head, id) = (as_head_guide(user), seen.value.stamp.id)
  approve_waiting(edit db, edit tx, head, id, db.signal_as_seen(head, seen))
}

// Approves all of them, or none.
export mutation approve_all(
  user: User,
  edit db: State,
  edit tx: Tx,
  seen: Seen<List<ShownSignal>>,
) {
  claim if succeeds {
    every shown in seen.value {
      waiting_card(old db, shown) is some(card) and db.has_in_use(card)
    }
  }

  claim if succeeds {
    every shown in seen.value { has_in_use_as_shown(db, shown) }
  }

  claim db.changes_only(old db, seen.value)

  head = as_head_guide(user)
  spec start = db
  for at, shown in seen.value {
    // These four carry rules.stet through the batch.
    invariant db.changes_are_clear(start)
    invariant db.changes_take_nothing_reserved(start)
    invariant db.records_changes(start)
    invariant db.only_records_approvals(start)

    // What's still waiting is as it was at the start, and what has been approved stays in use.
    invariant every id: Text {
      db.saved_signal(id)?.proposal is none
        or identical(db.saved_signal(id), start.saved_signal(id))
    }

    invariant every done in seen.value[..at] {
      waiting_card(start, done) is some(card)
        and db.has_in_use(card)
        and db.saved_signal(done.stamp.id)?.proposal is none
    }

    approve_waiting(edit db, edit tx, head, shown.stamp.id, db.signal_as_seen(head, Seen.of(shown)))
  }
}

// Divers get exactly the version that the head guide's page had.
spec fn has_in_use_as_shown(db: State, shown: ShownSignal) -> Bool {
  db.saved_signal(shown.stamp.id)?.standing == :in_use(shown.version)
}

spec fn waiting_card(db: State, shown: ShownSignal) -> Card? {
  saved = try db.still_as(shown)
  Card { id: shown.stamp.id, kind: saved.kind, version: try saved.waiting() }
}

fn approve_waiting(edit db: State, edit tx: Tx, head: Guide, id: Str, saved: Signal) {
  version = saved.waiting() else fail calls.invalid("Nothing is waiting for approval.")
  check_may_be_used(db, head, Card { id, kind: saved.kind, version })
  approved = Signal { ..with_standing(saved, id, :in_use(version), tx.now), proposal: none }
  db.save_signal(edit tx, id, approved, :approved, version)
}

// If this makes a safety signal give up its gesture, that stays reserved.
fn with_standing(saved: Signal, id: Str, standing: Standing, now: Moment) -> Signal {
  var changed = Signal { ..saved, standing }
  version = saved.in_use() else return changed
  keeps_gesture = standing is :in_use(next) and version.gesture.matches(next.gesture)
  if saved.kind == :safety and not keeps_gesture {
    stamp = Stamp { id, revision: saved.revision }
    changed.old_gestures.push(OldGesture { stamp, version, since: now })
  }

  changed
}

export mutation send_back(
  user: User,
  edit db: State,
  edit tx: Tx,
  seen: Seen<ShownSignal>,
  reason: Reason,
) {
  claim succeeds == (is_head_guide(user) and waiting_card(old db, seen.value) is not none)
  claim if succeeds {
    db.saved_signal(seen.value.stamp.id)?.proposal?.sent_back == reason
  }

  claim db.changes_only(old db, [seen.value])

  head = as_head_guide(user)
  saved = db.signal_as_seen(head, seen)
  proposal = saved.proposal else fail calls.invalid("Nothing is waiting for approval.")
  if proposal.sent_back is not none { fail calls.invalid("That has already been sent back.") }
  send_back_any_waiting(edit db, edit tx, head, seen.value.stamp.id, reason)
}

fn send_back_any_waiting(edit db: State, edit tx: Tx, head: Guide, id: Str, reason: Reason) {
  saved = db.signal(head, id)
  proposal = saved.proposal else return
  if proposal.sent_back is not none { return }
  returned = Signal { ..saved, proposal: Proposal { ..proposal, sent_back: reason } }
  db.save_signal(edit tx, id, returned, :sent_back(reason), proposal.version)
}

// Marks a signal as reserved for safety, or unmarks it.
export mutation set_kind(
  user: User,
  edit db: State,
  edit tx: Tx,
  seen: Seen<ShownSignal>,
  kind: Kind,
) {
  spec was = (old db).still_as(seen.value)
  spec would_clash = was?.kind != kind
    and was?.in_use() is some(version)
    and not (old db).has_room_for(Card { id: seen.value.stamp.id, kind, version })
  spec has_night_form = if was?.in_use() is some(version) {
    version.night is not none
  } else {
    was?.waiting()?.night is not none
  }

  spec is_held_up = would_clash or (was?.kind == :creature and kind == :safety and has_night_form)
  claim succeeds == (is_head_guide(user) and was is not none and not is_held_up)
  claim if succeeds { db.saved_signal(seen.value.stamp.id)?.kind == kind }
  claim db.changes_only(old db, [seen.value])

  (head, id) = (as_head_guide(user), seen.value.stamp.id)
  saved = db.signal_as_seen(head, seen)
  if saved.kind == kind { return }
  if kind == :safety { check_has_no_night_form(saved) }
  if saved.in_use() is some(version) { check_may_be_used(db, head, Card { id, kind, version }) }
  shown = saved.in_use() else saved.latest()
  spec start = db
  db.save_signal(edit tx, id, Signal { ..saved, kind }, :marked(kind), shown)
  if kind == :safety and saved.in_use() is not none {
    send_back_any_waiting(edit db, edit tx, head, id, "Marked for safety.")
  }

  proof state.clear_changes_keep_it_safe(start, db)
}

// An edit to a signal in use doesn't count, since marking sends it back.
fn check_has_no_night_form(saved: Signal) {
  version = saved.in_use() else (saved.waiting() else return)
  if version.night is not none {
    fail calls.invalid("A safety signal is the same in any light. Remove its night form first.")
  }
}

export mutation retire(user: User, edit db: State, edit tx: Tx, seen: Seen<ShownSignal>) {
  claim succeeds == (is_head_guide(user) and (old db).still_as(seen.value)?.in_use() is not none)
  claim if succeeds {
    db.saved_signal(seen.value.stamp.id)?.standing is some(:retired(_))
  }

  claim db.changes_only(old db, [seen.value])

  (head, id) = (as_head_guide(user), seen.value.stamp.id)
  saved = db.signal_as_seen(head, seen)
  version = saved.in_use() else fail calls.invalid("That signal isn't in use.")
  retired = with_standing(saved, id, :retired(version), tx.now)
  db.save_signal(edit tx, id, retired, :retired, version)
  send_back_any_waiting(edit db, edit tx, head, id, "Retired.")
}

// Lets creatures have the one old gesture that was shown. An old gesture never changes, so
// nothing else about its signal has to be as it was seen.
export mutation free(user: User, edit db: State, edit tx: Tx, shown: ShownSignal) {
  claim succeeds == (is_head_guide(user) and times_reserved(old db, shown) > 0)
  claim if succeeds {
    times_reserved(db, shown) == times_reserved(old db, shown) - 1
  }

  claim db.changes_only(old db, [shown])

  var saved = db.signal(as_head_guide(user), shown.stamp.id)
  at = saved.old_gestures.find_where(left => left.as_shown() == shown)
    else fail calls.invalid("That gesture has already been freed.")
  freed = saved.old_gestures.remove(at)
  db.save_signal(edit tx, shown.stamp.id, saved, :freed, freed.version)
}

spec fn times_reserved(db: State, shown: ShownSignal) -> Int {
  saved = db.saved_signal(shown.stamp.id) else return 0
  saved.old_gestures.count(left => left.as_shown() == shown)
}

fn check_may_be_used(db: State, head: Guide, card: Card) {
  if db.rivals(head).obstacle(card) is some(obstacle) { fail calls.invalid(obstacle.explain(card)) }
}
