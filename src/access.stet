// Who may see and do what. Queries and mutations get their rows from these functions, and don't
// test the user themselves.
part of state

pub fn is_guide(user: User) -> Bool { user.role >= Role.guide.rank() }
pub fn is_head_guide(user: User) -> Bool { user.role >= Role.head_guide.rank() }

// A guide or a head guide. Only this module can make one, so an export can't skip the test.
pub check Guide { pub readonly id: Text, pub readonly is_head: Bool }

pub fn as_guide(user: User) -> Guide {
  claim succeeds == (user.role > Role.diver.rank())
  claim if succeeds {
    result.id == user.id and result.is_head == is_head_guide(user)
  }

  if not is_guide(user) { fail calls.forbidden("That's only for the boat's guides.") }
  Guide { id: user.id, is_head: is_head_guide(user) }
}

pub fn as_head_guide(user: User) -> Guide {
  if not is_head_guide(user) { fail calls.forbidden("Only the head guide can do that.") }
  Guide { id: user.id, is_head: true }
}

// ## Reading signals

// Everyone who is signed in may see these.
pub fn State.cards_in_use(self) -> List<Card> {
  claim @are_just_those_in_use(result)
  claim result.all_distinct(card => card.id)

  @signals.all().to_list().filter_map(((id, saved)) => saved.card_in_use(id))
}

pub spec fn State.are_just_those_in_use(self, cards: [Card]) -> Bool {
  has_no_others = every card in cards { @has_in_use(card) }
  has_no_others and every id: Text {
    if @signals.row(id) is some(saved) and saved.standing is :in_use(version) {
      cards.has(Card { id, kind: saved.kind, version })
    }
  }
}

pub spec fn State.has_in_use(self, card: Card) -> Bool {
  @signals.row(card.id) is some(saved)
    and saved.kind == card.kind
    and saved.standing == :in_use(card.version)
}

pub fn State.all_signals(self, _guide: Guide) -> List<(Text, Signal)> { @signals.all().to_list() }

pub fn State.signal(self, _guide: Guide, id: Str) -> Signal {
  @signals.get(id) else fail calls.not_found("That signal isn't in the book.")
}

// ## Changing signals

pub fn Guide.check_may_add(self, kind: Kind) {
  if kind == :safety and not @is_head {
    fail calls.forbidden("Only the head guide can add a safety signal.")
  }
}

pub type SignalAction = propose | withdraw

// Returns why this guide may not do `action`, or none if they may. The queries ask this too, so the
// page offers only what the server would allow.
pub fn Guide.refusal(self, saved: Signal, action: SignalAction) -> Literal? {
  if @is_head { return none }
  if saved.kind == :safety { return "Only the head guide can change a safety signal." }
  proposal = try saved.proposal
  if proposal.author_id == @id { return none }
  match action {
    :withdraw => "Only its author or the head guide can withdraw a proposal."
    :propose if proposal.sent_back is none =>
      "Another guide's proposal for this signal is waiting for approval."
    :propose => none
  }
}

pub fn State.signal_to_change(self, guide: Guide, id: Str, action: SignalAction) -> Signal {
  saved = @signal(guide, id)
  if guide.refusal(saved, action) is some(reason) { fail calls.forbidden(reason) }
  saved
}

// The signal that a page showed, if it's still at that revision and the page had all of it.
pub spec fn State.still_as(self, shown: ShownSignal) -> Signal? {
  saved = try @signals.row(shown.stamp.id)
  if saved.revision == shown.stamp.revision and saved.latest() == shown.version {
    saved
  } else {
    none
  }
}

pub spec fn State.saved_signal(self, id: Text) -> Signal? { @signals.row(id) }

// Apart from the signals that were shown, each is just as it was `before`.
pub spec fn State.changes_only(self, before: State, shown: [ShownSignal]) -> Bool {
  every id: Text {
    shown.any(it => it.stamp.id == id) or identical(@signals.row(id), before.signals.row(id))
  }
}

pub fn Signal.check_seen(self, seen: Seen<ShownSignal>) {
  seen.check_unchanged(@as_shown(seen.value.stamp.id))
}

pub fn State.signal_as_seen(self, guide: Guide, seen: Seen<ShownSignal>) -> Signal {
  saved = @signal(guide, seen.value.stamp.id)
  saved.check_seen(seen)
  saved
}

// ## Briefings

// Everyone who is signed in may read any briefing.
pub fn State.briefing(self, id: Str) -> Briefing {
  @briefings.get(id) else fail calls.not_found("That briefing has been deleted.")
}

pub fn may_change_briefing(user: User, saved: Briefing) -> Bool {
  is_head_guide(user) or (is_guide(user) and saved.author_id == user.id)
}

pub fn State.briefing_to_change(self, user: User, id: Str) -> Briefing {
  _ = as_guide(user)
  saved = @briefing(id)
  if not may_change_briefing(user, saved) {
    fail calls.forbidden("Only its author or the head guide can change a briefing.")
  }

  saved
}
