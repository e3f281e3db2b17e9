// A signal as the guides see it, with its proposal and what each of them may do to it.
import ../share/signal { Card, Stamp, Standing, Version }
import ./account
import ./state { Guide, Signal, State }

pub data ShownProposal { author: Text, made_at: Moment, sent_back: Text? }

pub data Entry {
  stamp: Stamp,
  latest: Card,  // This is the proposed version, if there is one.
  standing: Standing,
  proposal: ShownProposal?,
  edit_refusal: Text?,
  may_withdraw: Bool,
  may_decide: Bool,
}

pub fn Entry.new(db: State, guide: Guide, id: Str, saved: Signal) -> Entry {
  // The stamp that a decision sends back is for the very signal that's shown beside it.
  claim result.stamp == Stamp { id, revision: saved.revision }
  claim result.latest.id == id
    and result.latest.kind == saved.kind
    and result.standing == saved.standing
  claim if saved.proposal is some(proposal) { result.latest.version == proposal.version }

  Entry {
    stamp: Stamp { id, revision: saved.revision },
    latest: Card { id, kind: saved.kind, version: saved.latest() },
    standing: saved.standing,
    proposal: saved.proposal.map(proposal => ShownProposal {
      author: account.name_of(db, proposal.author_id),
      made_at: proposal.made_at,
      sent_back: proposal.sent_back,
    }),
    edit_refusal: guide.refusal(saved, :propose).map(reason => Text(reason)),
    may_withdraw: saved.proposal is not none and guide.refusal(saved, :withdraw) is none,
    may_decide: guide.is_head,
  }
}

pub type Deed = state.Deed
pub data ShownEvent { deed: Deed, version: Version, actor: Text, at: Moment }

pub fn history(db: State, guide: Guide, id: Str) -> List<ShownEvent> {
  db.history_of(guide, id).map(saved => ShownEvent {
    deed: saved.deed,
    version: saved.version,
    actor: account.name_of(db, saved.actor_id),
    at: saved.at,
  })
}
