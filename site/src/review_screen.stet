// The proposals that are waiting for the head guide, those that have been sent back, and what's
// reserved or retired.
import calls
import widgets/dialog
import /share/signal { ShownSignal }
import /src/account
import /src/decisions
import /src/proposals
import ./layout { Shell }
import ./old_gestures { OldGestures }
import ./parts { SignalGrid }
import ./proposal_card { ProposalCard }

view ReviewScreen() at "/review" in Shell {
  live me = await Server.account.profile()
  live entries = await Server.proposals.open()
  live rivals = await Server.proposals.rivals()
  live retired = await Server.proposals.retired()
  live waiting = @entries.filter(entry => entry.proposal?.sent_back is none)
  live sent_back = @entries.filter(entry => entry.proposal?.sent_back is not none)
  live approvable =
    @waiting.filter(entry => entry.may_decide and @rivals.obstacle(entry.card()) is none)

  <title>"Review"</title>
  <header>
    <hgroup>
      <h1>"Review"</h1><p>"Divers see none of this until the head guide approves it."</p>
    </hgroup>
    if @approvable.size > 1 {
      <ApproveAll shown={@approvable.map(entry => entry.latest)}/>
    }
    <a class="button" href="/propose">"Propose a signal"</a>
  </header>
  <section class="stack">
    <h2>"Waiting ({@waiting.size})"</h2>
    if @waiting.is_empty() {
      <p class="empty">"Nothing is waiting for approval."</p>
    }
    for entry in @waiting key entry.id() { <ProposalCard entry={entry} rivals={@rivals}/> }
  </section>
  if not @sent_back.is_empty() {
    <section class="stack">
      <h2>"Sent back ({@sent_back.size})"</h2>
      for entry in @sent_back key entry.id() { <ProposalCard entry={entry} rivals={@rivals}/> }
    </section>
  }
  <OldGestures old_gestures={@rivals.old_gestures} may_free={@me.is_head_guide}/>
  if not @retired.is_empty() {
    <section>
      <h2>"Retired ({@retired.size})"</h2><SignalGrid cards={@retired} light={:day}/>
    </section>
  }
}

view ApproveAll(shown: List<ShownSignal>) {
  live decision = calls.deciding_on(shown)

  <button
    on.click={
      detail = "They go into use at once, including any that look like another signal."
      if await dialog.confirm(
        "Approve {shown.size} signals?",
        detail: detail,
        accept: "Approve them",
      ) {
        await Server.decisions.approve_all(@decision.seen)
      }
    }
  >
    "Approve all {shown.size} that can be"
  </button>
}
