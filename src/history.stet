// Every change to a signal is made here, so that each one is recorded.
part of state

pub type Deed = proposed | approved | sent_back(Reason) | withdrew | marked(Kind) | retired | freed

// `version` is the one that the deed was done to. For `freed`, that's the one with the old gesture.
pub data Event { deed: Deed, version: Version, actor_id: Text, at: Moment }

pub fn State.add_signal(edit self, edit tx: saved_state.Tx, id: Str, added: Signal) {
  // The rules about history and revisions need these, for a change that adds several signals.
  claim @records_changes(old self)
  claim (old self).signals.row(id) is none
  claim every key: (Text, Text) {
    if (old self).events.row(key) is some(event) { identical(@events.row(key), some(event)) }
  }

  claim if added.waiting() is not none { @only_records_additions(old self) }

  @signals.insert(id, added)
  @record(edit tx, id, :proposed, added.latest())
}

pub fn State.save_signal(
  edit self,
  edit tx: saved_state.Tx,
  id: Str,
  changed: Signal,
  deed: Deed,
  version: Version,
) {
  @signals.put(id, Signal { ..changed, revision: changed.revision + 1 })
  @record(edit tx, id, deed, version)
}

pub fn State.remove_signal(edit self, id: Str) {
  claim every key: (Text, Text) {
    @events.row(key) is none or identical(@events.row(key), (old self).events.row(key))
  }

  @signals.remove(id)
  for key in @events.all().under(id).keys() { @events.remove(key) }
}

fn State.record(edit self, edit tx: saved_state.Tx, id: Str, deed: Deed, version: Version) {
  @events.insert((id, tx.new_id()), Event { deed, version, actor_id: tx.user_id, at: tx.now })
}

// The newest event comes first.
pub fn State.history_of(self, _guide: Guide, id: Str) -> List<Event> {
  @events.all().under(id).reversed().values()
}

// Each signal that has changed since `before` has a longer history, and none has a shorter one.
pub spec fn State.records_changes(self, before: State) -> Bool {
  every id: Text {
    is_unchanged = identical(@signals.row(id), before.signals.row(id))
    @entry_count(id) >= before.entry_count(id) + (if is_unchanged { 0 } else { 1 })
  }
}

// No signal in `before` has changed, and each one that's new is nothing but a proposal.
pub spec fn State.only_adds_proposals(self, before: State) -> Bool {
  every id: Text {
    identical(@signals.row(id), before.signals.row(id))
      or (before.signals.row(id) is none
        and @signals.row(id) is some(added)
        and added.standing == :never_approved
        and added.old_gestures.is_empty())
  }
}

// No signal in `before` has changed, and each entry that's new proposes a signal that's new too.
pub spec fn State.only_records_additions(self, before: State) -> Bool {
  keeps_signals = every id: Text {
    before.signals.row(id) is none or identical(@signals.row(id), before.signals.row(id))
  }

  keeps_signals and every key: (Text, Text) {
    if @events.row(key) is some(event) and not identical(before.events.row(key), some(event)) {
      event.deed == :proposed
        and before.signals.row(key.0) is none
        and @signals.row(key.0)?.waiting() == event.version
    }
  }
}

// Each entry that's new since `before` approves what was waiting then, which is now in use.
pub spec fn State.only_records_approvals(self, before: State) -> Bool {
  every key: (Text, Text) {
    if @events.row(key) is some(event) and not identical(before.events.row(key), some(event)) {
      event.deed == :approved
        and before.signals.row(key.0) is some(earlier)
        and earlier.waiting() == event.version
        and @has_in_use(Card { id: key.0, kind: earlier.kind, version: event.version })
        and @signals.row(key.0)?.proposal is none
    }
  }
}

spec fn State.entry_count(self, id: Text) -> Int { @events.count_in(:under(id)) }
