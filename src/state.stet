// What the server saves. The signals are private to this module, so every query and mutation has to
// get them through access.stet. rules.stet has the rules that each change must pass.
part access
part rules

import server/backend { User }
import server/members
import server/saved_state
import server/store
import ../share/signal { Card, Kind, Version }
import ./roles { Role }

// A form shows the message that follows each `where`.
pub type UserName = Text
  where not it.is_blank() and it.char_count() <= 100, "Enter a name of up to 100 characters."

pub type Standing = never_approved | in_use(Version) | retired(Version)

pub data Signal { kind: Kind, standing: Standing }

pub fn Signal.in_use(self) -> Version? {
  if @standing is :in_use(version) { version } else { none }
}

pub type State {
  // By user id. Show these to others, and not email addresses.
  pub names: store.Table<Text, UserName> = store.Table(),
  signals: store.Table<Text, Signal> = store.Table(),  // by id
}

pub State is store.Tables

pub const database = saved_state.Database<State>.new()

// Users sign in with an email address that they've shown is theirs. Their session is in a cookie.
pub const store_options: saved_state.Options = saved_state.Options {
  members: members.Options {
    token_transport: :cookie,
    names: :confirmed_emails,
    // This lets a head guide who leaves be removed by the next one.
    top_role: Role.head_guide.rank(),
  },
}
