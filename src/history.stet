// Every change to a signal is made here, so that each one is recorded.
part of state

pub type Deed = proposed | approved | sent_back(Reason) | withdrew | marked(Kind) | retired

// `version` is the one that the deed was done to.
pub data Event { deed: Deed, version: Version, actor_id: Text, at: Moment }

pub fn State.add_signal(edit self, edit tx: saved_state.Tx, id: Str, added: Signal) {
  @signals.insert(id, added)
  @record(edit tx, id, :proposed, added.latest())
}

pub fn State.save_signal(
  edit self,
  edit tx: saved_state.Tx,
  id: Str,
  changed: Signal,
  deed: Deed,
  version: Version,
) {
  @signals.put(id, Signal { ..changed, revision: changed.revision + 1 })
  @record(edit tx, id, deed, version)
}

pub fn State.remove_signal(edit self, id: Str) {
  @signals.remove(id)
  for key in @events.all().under(id).keys() { @events.remove(key) }
}

fn State.record(edit self, edit tx: saved_state.Tx, id: Str, deed: Deed, version: Version) {
  @events.insert((id, tx.new_id()), Event { deed, version, actor_id: tx.user_id, at: tx.now })
}

// The newest event comes first.
pub fn State.history_of(self, _guide: Guide, id: Str) -> List<Event> {
  @events.all().under(id).reversed().values()
}
