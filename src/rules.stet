// The rules that every change has to pass, whichever mutation made it. If one is broken, nothing is
// saved. Each `proved require` has `stet prove` show that no mutation ever breaks that rule.
part of state

pub State is saved_state.Stored {
  keeps_members = true
  keeps_jobs = true
  staff_role = Role.guide.rank()  // The lowest rank for an export that takes `Staff`.

  fn rules(before: State, after: State, edit tx: saved_state.Tx) {
    State { names, signals } = after
    by_guide = tx.role >= Role.guide.rank()
    by_head_guide = tx.role >= Role.head_guide.rank()

    only_own_name = names.all_changes(before.names, (member_id, _, _) => member_id == tx.user_id)
    tx.guard_rule("only a guide can set someone else's name", only_own_name or by_guide)

    same_in_use =
      signals.all_changes(before.signals, (_, was, now) => was?.in_use() == now?.in_use())
    kept_approval = tx.keeps_rule(
      "only the head guide puts a signal into use, or takes one out of use",
      by_head_guide or same_in_use,
    )
    proved require kept_approval
  }
}
