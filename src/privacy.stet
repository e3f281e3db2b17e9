// Proves that a signal's page tells a diver nothing but the version in use. Nothing calls this
// code.
import calls { CallError }
import error
import server/backend { User }
import ./book { SignalPage }
import ./roles { Role }
import ./state { State }

type Outcome = replied(SignalPage) | refused(CallError) | failed(error.Error)

fn page_outcome(user: User, db: State, id: Text) -> Outcome {
  page = book.page(user, db, id) catch failure {
    match failure {
      CallError(refusal) => return :refused(refusal)
      error.Error(other) => return :failed(other)
    }
  }

  :replied(page)
}

// The two books may differ in anything else. So a diver can't tell a signal that's proposed, sent
// back or retired from one that doesn't exist, even by the refusal.
pub fn a_diver_learns_only_what_is_in_use(
  user: User,
  one: State,
  other: State,
  id: Text,
) -> ProofOnly<Bool> fails nothing {
  claim result

  if user.role != Role.diver.rank() { return proof_only(true) }
  (first, second) = (page_outcome(user, one, id), page_outcome(user, other, id))
  spec a = one.saved_signal(id)
  spec b = other.saved_signal(id)
  spec same_in_use = a?.in_use() == b?.in_use() and (a?.in_use() is none or a?.kind == b?.kind)
  proof_only(not same_in_use or identical(first, second))
}
