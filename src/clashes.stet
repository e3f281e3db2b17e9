// Keeping creature signals apart from safety signals.
part of state

// The book's main promise: neither form of a creature signal in use matches a safety signal in use.
pub spec fn State.is_clear_of_safety_signals(self) -> Bool {
  every creature_id: Text {
    every safety_id: Text {
      if @signals.row(creature_id) is some(creature)
          and creature.kind == :creature
          and @signals.row(safety_id) is some(safety_signal)
          and safety_signal.kind == :safety
          and creature.standing is :in_use(a)
          and safety_signal.standing is :in_use(b) {
        not safety.takes(a, b.gesture)
      }
    }
  }
}

// Nor does either form match what any safety signal once was, until that's freed.
pub spec fn State.is_clear_of_old_gestures(self) -> Bool {
  every creature_id: Text {
    every owner_id: Text {
      if @signals.row(creature_id) is some(creature)
          and creature.kind == :creature
          and creature.standing is :in_use(a)
          and @signals.row(owner_id) is some(owner) {
        every left in owner.old_gestures { not safety.takes(a, left.version.gesture) }
      }
    }
  }
}

// A safety signal is the same in any light, and so is any version that could be approved for it.
pub spec fn State.has_one_form_for_safety(self) -> Bool {
  every id: Text {
    if @signals.row(id) is some(saved) and saved.kind == :safety {
      (if saved.standing is :in_use(version) { version.night is none })
        and (if saved.waiting() is some(version) { version.night is none })
    }
  }
}

pub proof fn an_empty_book_is_safe() {
  claim State {}.has_one_form_for_safety()
  claim State {}.is_clear_of_safety_signals() and State {}.is_clear_of_old_gestures()
}

// No signal that has changed since `before` is part of a clash.
pub spec fn State.changes_are_clear(self, before: State) -> Bool {
  every id: Text {
    every other_id: Text {
      if @signals.row(id) is some(saved)
          and saved.card_in_use(id) is some(card)
          and @signals.row(other_id) is some(rival)
          and rival.card_in_use(other_id) is some(other)
          and safety.clash(card, other) {
        before.signals.row(id) is some(earlier) and identical(earlier, saved)
      }
    }
  }
}

pub proof fn clear_changes_keep_it_safe(before: State, after: State) {
  require after.changes_are_clear(before)
  claim if before.is_clear_of_safety_signals() { after.is_clear_of_safety_signals() }
}

fn State.clash_in_use(self, card: Card) -> Card? {
  claim (result is none) == every id: Text {
    if @signals.row(id) is some(saved) and saved.card_in_use(id) is some(other) {
      not safety.clash(card, other)
    }
  }

  for row in @signals.all() {
    other = row.value().card_in_use(row.key()) else continue
    if safety.clash(card, other) { return other }
  }

  none
}

// Whether `card` is a creature signal that matches a waiting safety signal or an old gesture.
fn State.is_reserved(self, card: Card) -> Bool {
  claim result == any id: Text { @signals.row(id) is some(saved) and saved.reserves(id, card) }

  for row in @signals.all() {
    if row.value().reserves(row.key(), card) { return true }
  }

  false
}

fn Signal.reserves(self, id: Str, card: Card) -> Bool {
  @old_gestures.any(left => left.holds_up(card))
    or (@kind == :safety
      and @waiting() is some(version)
      and safety.clash(card, Card { id, kind: @kind, version }))
}

// No signal that has changed since `before` is in use with a gesture that's reserved.
pub spec fn State.changes_take_nothing_reserved(self, before: State) -> Bool {
  every id: Text {
    every other_id: Text {
      if @signals.row(id) is some(saved)
          and saved.card_in_use(id) is some(card)
          and @signals.row(other_id) is some(rival)
          and rival.reserves(other_id, card) {
        before.signals.row(id) is some(earlier) and identical(earlier, saved)
      }
    }
  }
}

// No signal in use, waiting safety signal or old gesture stands in the way of `card`.
pub spec fn State.has_room_for(self, card: Card) -> Bool {
  every id: Text {
    if @signals.row(id) is some(saved) {
      not saved.reserves(id, card)
        and not (saved.card_in_use(id) is some(other) and safety.clash(card, other))
    }
  }
}

fn State.has_no_clashes(self) -> Bool {
  claim if result {
    @is_clear_of_safety_signals() and @is_clear_of_old_gestures()
  }

  cards = @cards_in_use()
  for row in @signals.all() {
    if row.value().old_gestures.any(left => cards.any(card => left.holds_up(card))) { return false }
  }

  prove every id: Text {
    if @signals.row(id) is some(owner) {
      every left in owner.old_gestures {
        every card in cards {
          card.kind != :creature or not safety.takes(card.version, left.version.gesture)
        }
      }
    }
  }

  cards.all(a => cards.all(b => not safety.clash(a, b)))
}

spec fn State.are_just_the_old_gestures(self, listed: [OldGesture]) -> Bool {
  has_no_others = every left in listed {
    any id: Text {
      @signals.row(id) is some(saved) and saved.old_gestures.has(left)
    }
  }

  has_no_others and every id: Text {
    if @signals.row(id) is some(saved) { saved.old_gestures.all(left => listed.has(left)) }
  }
}

fn Signal.has_gestures_in_use(self, version: Version) -> Bool {
  @standing is :in_use(used)
    and used.gesture == version.gesture
    and used.night?.gesture() == version.night?.gesture()
}

pub fn State.rivals(self, _guide: Guide) -> safety.Rivals {
  claim @are_just_those_in_use(result.in_use)
  claim @are_just_the_old_gestures(result.old_gestures)

  // Every gesture that's waiting is there, under its own signal's id and kind.
  claim every id: Text {
    if @signals.row(id) is some(saved)
        and saved.proposal is some(proposal)
        and proposal.sent_back is none {
      result.waiting.has(Card { id, kind: saved.kind, version: proposal.version })
        or (saved.standing is :in_use(version)
          and version.gesture == proposal.version.gesture
          and version.night?.gesture() == proposal.version.night?.gesture())
    }
  }

  // Nothing else is, so a proposal that has been sent back holds nothing up.
  claim every card in result.waiting {
    @signals.row(card.id) is some(saved)
      and saved.kind == card.kind
      and saved.proposal is some(proposal)
      and proposal.sent_back is none
      and proposal.version == card.version
      and (card.version.gesture != saved.in_use()?.gesture
        or card.version.night?.gesture() != saved.in_use()?.night?.gesture())
  }

  var waiting = List<Card>(), old_gestures = List<OldGesture>()
  for row in @signals.all() {
    saved = row.value()
    old_gestures.extend(saved.old_gestures)
    version = saved.waiting() else continue

    // An edit that keeps the gestures in use would only be listed twice.
    if not saved.has_gestures_in_use(version) {
      waiting.push(Card { id: row.key(), kind: saved.kind, version })
    }
  }

  safety.Rivals { in_use: @cards_in_use(), waiting, old_gestures }
}
