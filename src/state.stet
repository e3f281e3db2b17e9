// What the server saves. The signals are private to this module, so every query and mutation has to
// get them through access.stet. rules.stet has the rules that each change must pass.
part access
part clashes
part history
part rules
part signal_names

import calls { Seen }
import server/backend { User }
import server/members
import server/saved_state
import server/store
import ../share/dive { Dive }
import ../share/names { as_read, index_key, tidied }
import ../share/safety { OldGesture }
import ../share/signal { Card, Kind, Reason, ShownSignal, SignalName, Stamp, Standing, Version }
import ./roles { Role }

// A form shows the message that follows each `where`.
pub type UserName = Text
  where not it.is_blank() and it.char_count() <= 100, "Enter a name of up to 100 characters."

// `sent_back` is the head guide's reason, or none while the proposal is waiting.
pub data Proposal { version: Version, author_id: Text, made_at: Moment, sent_back: Reason? = none }

// A proposal sits beside the version in use, so that an edit can't disturb it.
pub data Signal {
  kind: Kind,
  standing: Standing,
  proposal: Proposal? = none,
  revision: Int = 0,
  old_gestures: List<OldGesture> = [],  // The oldest comes first.
} where standing != :never_approved or proposal is not none

pub fn Signal.in_use(self) -> Version? {
  if @standing is :in_use(version) { version } else { none }
}

fn Signal.card_in_use(self, id: Str) -> Card? { Card { id, kind: @kind, version: try @in_use() } }

pub fn Signal.waiting(self) -> Version? {
  if @proposal is some(proposal) and proposal.sent_back is none { proposal.version } else { none }
}

// The version that an edit starts from.
pub fn Signal.latest(self) -> Version {
  if @proposal is some(proposal) { return proposal.version }
  match @standing {
    :in_use(version) | :retired(version) => version
    :never_approved => never
  }
}

// What a guide's page is given, and has to send back with a decision.
pub fn Signal.as_shown(self, id: Str) -> ShownSignal {
  ShownSignal { stamp: Stamp { id, revision: @revision }, version: @latest() }
}

pub data Briefing { dive: Dive, author_id: Text }

pub type State {
  // By user id. Show these to others, and not email addresses.
  pub names: store.Table<Text, UserName> = store.Table(),
  signals: store.Table<Text, Signal, store.InMemory, SignalIndexes> = store.Table(),  // by id
  events: store.Table<(Text, Text), Event> = store.Table(),  // by signal, and then in order
  pub briefings: store.Table<Text, Briefing> = store.Table(),  // by id
}

pub State is store.Tables

pub const database = saved_state.Database<State>.new()

// Users sign in with an email address that they've shown is theirs. Their session is in a cookie.
pub const store_options: saved_state.Options = saved_state.Options {
  members: members.Options {
    token_transport: :cookie,
    names: :confirmed_emails,
    // This lets a head guide who leaves be removed by the next one.
    top_role: Role.head_guide.rank(),
  },
}
