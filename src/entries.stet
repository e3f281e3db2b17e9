// Turns a saved signal and its history into what a guide is sent.
import ../share/entry { Entry, ShownProposal }
import ../share/signal { Stamp, Version }
import ./account
import ./state { Guide, Signal, State }

pub fn entry_of(db: State, guide: Guide, id: Str, saved: Signal) -> Entry {
  // What a decision sends back is this very signal, at the revision and the version that are shown.
  claim result.latest.stamp == Stamp { id, revision: saved.revision }
  claim result.card().id == id
    and result.card().kind == saved.kind
    and result.standing == saved.standing
  claim if saved.proposal is some(proposal) {
    result.latest.version == proposal.version and result.card().version == proposal.version
  }

  Entry {
    latest: saved.as_shown(id),
    kind: saved.kind,
    standing: saved.standing,
    proposal: saved.proposal.map(proposal => ShownProposal {
      author: account.name_of(db, proposal.author_id),
      made_at: proposal.made_at,
      sent_back: proposal.sent_back,
    }),
    edit_refusal: guide.refusal(saved, :propose).map(reason => Text(reason)),
    may_withdraw: saved.proposal is not none and guide.refusal(saved, :withdraw) is none,
    may_decide: guide.is_head,
  }
}

pub type Deed = state.Deed
pub data ShownEvent { deed: Deed, version: Version, actor: Text, at: Moment }

pub fn history(db: State, guide: Guide, id: Str) -> List<ShownEvent> {
  db.history_of(guide, id).map(saved => ShownEvent {
    deed: saved.deed,
    version: saved.version,
    actor: account.name_of(db, saved.actor_id),
    at: saved.at,
  })
}
