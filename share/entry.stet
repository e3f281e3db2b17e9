// A signal as the guides see it, with its proposal and what each of them may do to it.
import ./signal { Card, Kind, ShownSignal, Standing }

pub data ShownProposal { author: Text, made_at: Moment, sent_back: Text? }

pub data Entry {
  latest: ShownSignal,  // This has the proposed version, if there is one. A decision sends it back.
  kind: Kind,
  standing: Standing,
  proposal: ShownProposal?,
  edit_refusal: Text?,
  may_withdraw: Bool,
  may_decide: Bool,
}

pub fn Entry.id(self) -> Str { @latest.stamp.id }

// The latest version, to compare with other signals.
pub fn Entry.card(self) -> Card { Card { id: @id(), kind: @kind, version: @latest.version } }
