// The rules that every change has to pass, whichever mutation made it. If one is broken, nothing is
// saved. Each `proved require` has `stet prove` show that no mutation ever breaks that rule.
//
// They go by their numbers in NOTES.md: here, in the checks below, and in rules.tests. The rest of
// that list isn't about what's saved, so it's checked elsewhere:
// - Rule 1, on who sees what and on accounts, in access.tests and people.tests.
// - Rule 5, on how a retired signal is shown, by the claims on `book.page` and `proposals.retired`.
// - Rule 6, on what a screen showed, by the claims on each decision and in old_pages.tests.
// - Rule 11 in privacy.stet, access.tests and printouts.tests.
// - Rules 12 and 13 by the claims in share/sheet.stet, and in night_sheets.tests.
// - Rule 14 by the claims in share/names.stet, and in signal_names.tests.
part of state

pub State is saved_state.Stored {
  keeps_members = true
  keeps_jobs = true
  staff_role = Role.guide.rank()  // The lowest rank for an export that takes `Staff`.

  fn rules(before: State, after: State, edit tx: saved_state.Tx) {
    // A new table won't compile until it's listed here, as a reminder to give it its rules.
    State { names: _, signals: _, events: _, briefings: _ } = after

    // This asks nothing itself. A function only passes the `proved require` lines of its helpers on
    // to its callers, which here are the mutations, if it has such a line too.
    proved require true

    check_roles(before, after, edit tx)              // rule 1
    check_authors(before, after, edit tx)            // rule 2
    check_approvals(before, after, edit tx)          // rule 3
    check_waiting_edits(before, after, edit tx)      // rule 4
    check_retirement(before, after, edit tx)         // rule 5
    check_revisions(before, after, edit tx)          // rule 6
    check_reserved_gestures(before, after, edit tx)  // rule 7
    check_old_gestures(before, after, edit tx)       // rule 8
    check_history(before, after, edit tx)            // rule 10
  }

  // A new release also tests this on the rows that it starts with.
  fn invariants(before: State, after: State, edit checks: saved_state.Checks) {
    proved require true  // as above

    check_clashes(before, after, edit checks)      // rule 7
    check_night_forms(before, after, edit checks)  // rule 9
  }
}

// ## Rule 1: people do only what their role allows

fn check_roles(before: State, after: State, edit tx: saved_state.Tx) {
  by_guide = tx.role >= Role.guide.rank()
  by_head_guide = tx.role >= Role.head_guide.rank()
  tx.guard_rule(
    "only a guide can set someone else's name",
    by_guide or after.names.all_changes(before.names, (member_id, _, _) => member_id == tx.user_id),
  )

  var kept = tx.keeps_rule(
    "only the head guide puts a signal into use, or takes one out of use",
    by_head_guide or after.signals.all_changes(before.signals, (_, was, now) => {
      was?.in_use() == now?.in_use()
    }),
  )
  proved require kept

  kept = tx.keeps_rule(
    "only the head guide changes a safety signal",
    by_head_guide or after.signals.all_changes(before.signals, (_, was, now) => {
      was?.kind != :safety and now?.kind != :safety
    }),
  )
  proved require kept

  kept = tx.keeps_rule(
    "only guides change the book",
    by_guide or after.signals.all_changes(before.signals, (_, _, _) => false),
  )
  proved require kept

  kept = tx.keeps_rule(
    "only its author or the head guide changes a briefing",
    after.briefings.all_changes(before.briefings, (_, was, now) => {
      author_id = was?.author_id else tx.user_id
      (now is none or now?.author_id == author_id)
        and (by_head_guide or (by_guide and author_id == tx.user_id))
    }),
  )
  proved require kept
}

// ## Rule 2: a proposal is its author's own

fn check_authors(before: State, after: State, edit tx: saved_state.Tx) {
  by_head_guide = tx.role >= Role.head_guide.rank()
  kept = tx.keeps_rule(
    "a proposal is its author's own",
    after.signals.all_changes(before.signals, (_, was, now) => {
      respects_authors(was, now, tx.user_id, by_head_guide)
    }),
  )
  proved require kept
}

// Nobody proposes in someone else's name, and only the head guide touches another's waiting
// proposal.
fn respects_authors(was: Signal?, now: Signal?, user_id: Str, by_head_guide: Bool) -> Bool {
  (earlier, later) = (was?.proposal, now?.proposal)
  is_same_work = later?.author_id == earlier?.author_id and later?.version == earlier?.version
  is_honest = later is none or later?.author_id == user_id or (by_head_guide and is_same_work)
  was_free = was?.waiting() is none or earlier?.author_id == user_id
  earlier == later or (is_honest and (was_free or by_head_guide))
}

// ## Rule 3: an edit waits for approval

fn check_approvals(before: State, after: State, edit tx: saved_state.Tx) {
  kept = tx.keeps_rule(
    "what goes into use is what was waiting",
    after.signals.all_changes(before.signals, (_, was, now) => {
      version = now?.in_use() else return true
      version == was?.in_use() or version == was?.waiting()
    }),
  )
  proved require kept
}

// ## Rule 4: marking or retiring a signal sends back its waiting edit

// An edit is written for a signal as it stands, so it can't wait on into another role.
fn check_waiting_edits(before: State, after: State, edit tx: saved_state.Tx) {
  kept = tx.keeps_rule(
    "no edit is left waiting when its signal is marked or retired",
    after.signals.all_changes(before.signals, (_, was, now) => {
      is_marked = was?.kind == :creature and now?.kind == :safety
      is_retired = now?.standing is some(:retired(_))
      was?.in_use() is none or not (is_marked or is_retired) or now?.waiting() is none
    }),
  )
  proved require kept
}

// ## Rule 5: a signal only leaves use by being retired, and is then kept as it was

fn check_retirement(before: State, after: State, edit tx: saved_state.Tx) {
  var kept = tx.keeps_rule(
    "no edit takes a signal out of use",
    after.signals.all_changes(before.signals, (_, was, now) => {
      version = was?.in_use() else return true
      now?.in_use() is not none
        or (now?.standing == :retired(version) and now?.proposal == was?.proposal_left("Retired."))
    }),
  )
  proved require kept

  kept = tx.keeps_rule(
    "a retired signal stays as it was last in use",
    after.signals.all_changes(before.signals, (_, was, now) => {
      some(:retired(version)) = now?.standing else return true
      was?.in_use() == version or was?.standing == now?.standing
    }),
  )
  proved require kept

  kept = tx.keeps_rule(
    "a signal that has been approved is never deleted",
    after.signals.all_changes(before.signals, (_, was, now) => {
      was_ever_approved(now) or not was_ever_approved(was)
    }),
  )
  proved require kept
}

// The proposal once it has been sent back for `reason`, if it was waiting.
fn Signal.proposal_left(self, reason: Reason) -> Proposal? {
  proposal = try @proposal
  Proposal { ..proposal, sent_back: proposal.sent_back else reason }
}

fn was_ever_approved(row: Signal?) -> Bool {
  row is some(saved) and saved.standing != :never_approved
}

// ## Rule 6: a decision is about the version that was shown

// A decision names the revision that it was taken on, so no two states may share one.
fn check_revisions(before: State, after: State, edit tx: saved_state.Tx) {
  kept = tx.keeps_rule(
    "a signal's revision rises at every change",
    after.signals.all_changes(before.signals, (_, was, now) => {
      (some(earlier), some(later)) = (was?.revision, now?.revision) else return true
      later > earlier
    }),
  )
  proved require kept
}

// ## Rule 7: no creature signal matches a safety signal or an old gesture

fn check_clashes(before: State, after: State, edit checks: saved_state.Checks) {
  kept = checks.keeps_rule(
    "no creature signal matches a safety signal at night",
    after.signals.all_changes(before.signals, (id, was, now) => {
      card = now?.card_in_use(id) else return true
      card == was?.card_in_use(id) or after.clash_in_use(card) is none
    }),
  )
  proved require kept

  // At a start, `before` is empty.
  starts_clear = before.signals.size() > 0 or after.has_no_clashes()
  checks.guard_rule("the book starts with no clash", starts_clear)
  proved require if before.is_clear_of_safety_signals() and starts_clear and checks.have_passed() {
    after.is_clear_of_safety_signals()
  }

  proved require if before.is_clear_of_safety_signals()
      and before.is_clear_of_old_gestures()
      and starts_clear
      and checks.have_passed() {
    after.is_clear_of_old_gestures()
  }
}

fn check_reserved_gestures(before: State, after: State, edit tx: saved_state.Tx) {
  kept = tx.keeps_rule(
    "no creature signal takes a gesture that's reserved",
    after.signals.all_changes(before.signals, (id, was, now) => {
      card = now?.card_in_use(id) else return true
      card == was?.card_in_use(id) or not after.is_reserved(card)
    }),
  )
  proved require kept
}

// ## Rule 8: an old gesture stays reserved until the head guide frees it

fn check_old_gestures(before: State, after: State, edit tx: saved_state.Tx) {
  by_head_guide = tx.role >= Role.head_guide.rank()
  kept = tx.keeps_rule(
    "an old gesture is reserved until the head guide frees it",
    after.signals.all_changes(before.signals, (id, was, now) => {
      later = now else return true  // A signal that has been in use is never deleted.
      earlier = was else return later.old_gestures.is_empty()
      if earlier.gesture_given_up(later) is some(version) {
        stamp = Stamp { id, revision: earlier.revision }
        left = OldGesture { stamp, version, since: tx.now }
        return later.old_gestures == earlier.old_gestures + [left]
      }

      // `describes` sees to it that such an entry goes with just one fewer.
      later.old_gestures == earlier.old_gestures
        or (by_head_guide and after.adds_entry(before, id, :freed))
    }),
  )
  proved require kept
}

// The version in use, if this is a safety signal and `now` no longer has its shape, movement and
// place in use.
fn Signal.gesture_given_up(self, now: Signal) -> Version? {
  if @kind != :safety { return none }
  version = try @in_use()
  (a, b) = (version.gesture, now.in_use()?.gesture else return version)
  if (a.shape, a.movement, a.place) == (b.shape, b.movement, b.place) { none } else { version }
}

// ## Rule 9: no safety signal has a night form

fn check_night_forms(before: State, after: State, edit checks: saved_state.Checks) {
  kept = checks.keeps_rule(
    "a safety signal has no night form",
    after.signals.all_changes(before.signals, (_, was, now) => {
      not is_safety_with_night_form(now) or is_safety_with_night_form(was)
    }),
  )
  proved require kept

  proved require if before.has_one_form_for_safety() and checks.have_passed() {
    after.has_one_form_for_safety()
  }
}

fn is_safety_with_night_form(row: Signal?) -> Bool {
  row?.kind == :safety and (row?.in_use()?.night is not none or row?.waiting()?.night is not none)
}

// ## Rule 10: a signal's history has every change, and is never rewritten

fn check_history(before: State, after: State, edit tx: saved_state.Tx) {
  State { signals, events, .. } = after
  var kept = tx.keeps_rule(
    "a signal's history is never rewritten",
    events.all_changes(before.events, (key, was, now) => {
      was is none or (now is none and not signals.has(key.0))
    }),
  )
  proved require kept

  kept = tx.keeps_rule(
    "every change to a signal is in its history",
    signals.all_changes(before.signals, (id, _, now) => {
      now is none or events.count_under(id) > before.events.count_under(id)
    }),
  )
  proved require kept

  kept = tx.keeps_rule(
    "an entry says who made the change, and when",
    events.all_changes(before.events, (_, _, now) => {
      event = now else return true
      event.actor_id == tx.user_id and event.at == tx.now
    }),
  )
  proved require kept

  kept = tx.keeps_rule(
    "an entry says what was really done",
    events.all_changes(before.events, (key, _, now) => {
      event = now else return true
      signals.get(key.0) is some(saved) and event.describes(before.signals.get(key.0), saved)
    }),
  )
  proved require kept

  kept = tx.keeps_rule(
    "sending an edit back has an entry of its own",
    signals.all_changes(before.signals, (id, was, now) => {
      (some(earlier), some(later)) = (was, now) else return true
      reason = later.proposal?.sent_back else return true
      if earlier.waiting() is none { return true }
      after.adds_entry(before, id, :sent_back(reason))
        and (later.kind == earlier.kind or after.adds_entry(before, id, :marked(later.kind)))
        and (later.standing == earlier.standing or after.adds_entry(before, id, :retired))
    }),
  )
  proved require kept
}

fn State.adds_entry(self, before: State, id: Str, deed: Deed) -> Bool {
  not @events.all_changes(before.events, (key, _, now) => key.0 != id or now?.deed != deed)
}

// Whether the event's deed, done to its version, is all that took a signal from `was` to `now`,
// apart from an edit's being sent back as its signal is marked or retired.
fn Event.describes(self, was: Signal?, now: Signal) -> Bool {
  earlier = was else return @deed == :proposed and now.waiting() == @version
  same_kind = now.kind == earlier.kind
  same_standing = now.standing == earlier.standing
  same_proposal = now.proposal == earlier.proposal
  did_nothing_else = match @deed {
    :proposed | :withdrew => same_kind and same_standing
    :sent_back(_) =>
      (same_kind and same_standing) or earlier.is_marked_in(now) or earlier.is_retired_in(now)
    :approved => same_kind and now.proposal is none
    :marked(_) => (same_standing and same_proposal) or earlier.is_marked_in(now)
    :retired => earlier.is_retired_in(now)
    :freed => same_kind and same_standing and same_proposal
  }

  did_nothing_else and match @deed {
    :proposed => earlier.waiting() != @version and now.waiting() == @version
    :approved => earlier.waiting() == @version and now.in_use() == @version
    :sent_back(reason) => earlier.waiting() == @version and now.proposal?.sent_back == reason
    :withdrew => earlier.proposal?.version == @version and now.proposal is none
    :marked(kind) =>
      not same_kind and now.kind == kind and (now.in_use() else now.latest()) == @version
    :retired => earlier.in_use() == @version and now.standing == :retired(@version)
    :freed => is_one_fewer(earlier.old_gestures, now.old_gestures, @version)
  }
}

// Whether `now` is this signal in use, marked for safety with its edit sent back.
fn Signal.is_marked_in(self, now: Signal) -> Bool {
  @in_use() is not none
    and now.standing == @standing
    and (@kind, now.kind) == (:creature, :safety)
    and now.proposal == @proposal_left("Marked for safety.")
}

// Whether `now` is this signal in use, retired with its edit sent back.
fn Signal.is_retired_in(self, now: Signal) -> Bool {
  @in_use() is some(version)
    and now.standing == :retired(version)
    and now.kind == @kind
    and now.proposal == @proposal_left("Retired.")
}

// Whether `now` lacks just one of the old gestures in `was`, which is of this version.
fn is_one_fewer(was: [OldGesture], now: [OldGesture], version: Version) -> Bool {
  now.size == was.size - 1 and any at in 0..was.size {
    was[at].version == version and now[..at] == was[..at] and now[at..] == was[at + 1..]
  }
}
