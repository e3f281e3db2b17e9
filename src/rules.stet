// The rules that every change has to pass, whichever mutation made it. If one is broken, nothing is
// saved. Each `proved require` has `stet prove` show that no mutation ever breaks that rule.
part of state

pub State is saved_state.Stored {
  keeps_members = true
  keeps_jobs = true
  staff_role = Role.guide.rank()  // The lowest rank for an export that takes `Staff`.

  fn rules(before: State, after: State, edit tx: saved_state.Tx) {
    State { names, signals } = after
    by_guide = tx.role >= Role.guide.rank()
    by_head_guide = tx.role >= Role.head_guide.rank()

    only_own_name = names.all_changes(before.names, (member_id, _, _) => member_id == tx.user_id)
    tx.guard_rule("only a guide can set someone else's name", only_own_name or by_guide)

    same_in_use =
      signals.all_changes(before.signals, (_, was, now) => was?.in_use() == now?.in_use())
    kept_approval = tx.keeps_rule(
      "only the head guide puts a signal into use, or takes one out of use",
      by_head_guide or same_in_use,
    )
    proved require kept_approval

    no_safety_changed = signals.all_changes(
      before.signals,
      (_, was, now) => was?.kind != :safety and now?.kind != :safety,
    )
    kept_safety = tx.keeps_rule(
      "only the head guide changes a safety signal",
      by_head_guide or no_safety_changed,
    )
    proved require kept_safety

    no_signal_changed = signals.all_changes(before.signals, (_, _, _) => false)
    kept_guides = tx.keeps_rule("only guides change the book", by_guide or no_signal_changed)
    proved require kept_guides

    only_own = signals.all_changes(
      before.signals,
      (_, was, now) => respects_authors(was, now, tx.user_id, by_head_guide),
    )
    kept_authors = tx.keeps_rule("a proposal is its author's own", only_own)
    proved require kept_authors

    none_lost = signals.all_changes(
      before.signals,
      (_, was, now) => now is not none or was is none or was?.standing == :never_approved,
    )
    kept_signals = tx.keeps_rule("a signal that has been approved is never deleted", none_lost)
    proved require kept_signals
  }
}

// Nobody proposes in someone else's name, and only the head guide touches another's waiting
// proposal.
fn respects_authors(was: Signal?, now: Signal?, user_id: Str, by_head_guide: Bool) -> Bool {
  (earlier, later) = (was?.proposal, now?.proposal)
  is_same_work = later?.author_id == earlier?.author_id and later?.version == earlier?.version
  is_honest = later is none or later?.author_id == user_id or (by_head_guide and is_same_work)
  was_free = was?.waiting() is none or earlier?.author_id == user_id
  earlier == later or (is_honest and (was_free or by_head_guide))
}
