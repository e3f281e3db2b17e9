// Which names a signal holds, and whether a name is taken. share/names.stet says how one is read.
part of state

// Tidies the name that's proposed for the signal `id`, and refuses one that another signal holds.
pub fn State.with_checked_name(self, guide: Guide, id: Str, version: Version) -> Version {
  // A saved name stays usable, even if it would be refused today.
  if @signals.get(id) is some(saved) and saved.names().has(version.name) { return version }
  if as_read(version.name).is_empty() { fail calls.invalid("Enter a name.", field: "name") }
  name = SignalName.of(tidied(version.name))
    else panic("tidying a name leaves what can be seen, and adds nothing")
  if @taken_name(guide, name, besides: id) is some(taken) {
    fail calls.invalid(
      "A signal called “{taken}” is already in use, proposed or retired. Edit that one instead.",
      field: "name",
    )
  }

  Version { ..version, name }
}

// The saved name that `typed` reads as, if a signal other than `besides` holds one. The index is
// asked first, so that if two saved names read alike, each signal can keep its own.
pub fn State.taken_name(self, _guide: Guide, typed: Str, besides: Str = "") -> Text? {
  // A search for `typed` finds any name that reads alike, so it finds this one.
  claim if result is some(name) { as_read(name) == as_read(typed) }

  reading = as_read(typed)
  if @signals.find(it => it.name, index_key(typed)) is some((id, saved)) {
    return if id == besides { none } else { saved.name_read_as(reading) }
  }

  for row in @signals.all() {
    if row.value().name_read_as(reading) is some(name) and row.key() != besides { return name }
  }

  none
}

fn Signal.name_read_as(self, reading: Str) -> Text? {
  claim if result is some(name) { as_read(name) == reading }
  claim if @in_use() is some(version) and as_read(version.name) == reading {
    result == version.name
  }

  try @names().first_where(name => as_read(name) == reading)
}

// The name that it has in use or was retired with, and then its proposed one. They're in that order
// since the book shows the first.
fn Signal.names(self) -> List<Str> {
  var held = List<Str>()
  if @standing.last_in_use() is some(version) { held.push(version.name) }
  if @proposal is some(proposal) { held.push(proposal.version.name) }
  held
}

pub data SignalIndexes { name: store.Index<Text> }

pub SignalIndexes is store.Indexes<Text, Signal> {
  fn add_keys(edit self, _id: Text, saved: Signal) {
    for key in Set.of(saved.names().map(name => index_key(name))) { @name.add_unique(key) }
  }
}
