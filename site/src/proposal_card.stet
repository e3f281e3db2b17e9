// A proposal, with what it changes, what it looks like, and the buttons that this guide may press.
import calls
import locale
import widgets/dialog
import widgets/toasts
import /share/entry { Entry }
import /share/likeness { Feature }
import /share/safety { Rivals }
import /share/signal { Card, ShownSignal, Version }
import /src/decisions
import /src/proposals
import ./drawing/diver { describe }
import ./pairs { label_of }
import ./parts { DayAndNight, SafetyBadge }
import ./proposal_check { ProposalCheck }

pub view ProposalCard(entry: Entry, rivals: Rivals, on.withdrawn) {
  live version = entry.latest.version

  proposal = entry.proposal else return

  <article class="card proposal" aria-label="Proposal for {@version.name}">
    <DayAndNight version={@version}/>
    <div class="stack">
      <div>
        <h3><a href="/signals/{entry.id()}">{@version.name}</a></h3>
        <SafetyBadge kind={entry.kind}/>
        <small class="muted">
          "Proposed by " <bdi>{proposal.author}</bdi> ", {locale.date_time(proposal.made_at)}"
        </small>
      </div>
      <p>{describe(@version.gesture, :day)} <span class="muted">" {@version.tip}"</span></p>
      if @version.night is some(form) {
        <p>"Night form: {night_features(@version)}" <span class="muted">" {form.tip}"</span></p>
      }
      if entry.standing is :retired(_) { <p>"This would bring a retired signal back."</p> }
      if entry.standing.last_in_use() is some(used) { <Changes from={used} to={@version}/> }
      if proposal.sent_back is some(reason) { <p class="alert">"Sent back: {reason}"</p> }
      <Buttons
        entry={entry}
        is_waiting={proposal.sent_back is none}
        is_blocked={rivals.obstacle(entry.card()) is not none}
        on.withdrawn={on.withdrawn()}
      />
    </div>
    <ProposalCheck card={entry.card()} rivals={rivals}/>
  </article>
}

view Changes(from: Version, to: Version) {
  <ul class="changes">
    <Change label="Name" was={from.name} now={to.name}/>
    for feature in Feature.all {
      <Change
        label={feature.label}
        was={label_of(feature, from.gesture)}
        now={label_of(feature, to.gesture)}
      />
    }
    <Change label="Tip" was={from.tip} now={to.tip}/>
    <Change label="Night form" was={night_features(from)} now={night_features(to)}/>
    <Change label="Night tip" was={from.night?.tip else ""} now={to.night?.tip else ""}/>
  </ul>
}

fn night_features(version: Version) -> Text {
  if version.night is some(form) { describe(form.gesture(), :night) } else { "" }
}

view Change(label: Str, was: Str, now: Str) {
  if was != now {
    <li>
      "{label}: "
      <del><bdi>{or_nothing(was)}</bdi></del>
      " → "
      <ins><bdi>{or_nothing(now)}</bdi></ins>
    </li>
  }
}

fn or_nothing(text: Str) -> Text {
  if text.is_blank() { "(none)" } else { text }
}

view Buttons(entry: Entry, is_waiting: Bool, is_blocked: Bool, on.withdrawn) {
  live decision = calls.deciding_on(entry.latest)
  live name = entry.latest.version.name
  var is_sending_back = false

  <div class="row">
    if entry.may_decide and is_waiting {
      <button
        class="primary"
        aria-label="Approve {@name}"
        disabled={is_blocked}
        on.click={
          await Server.decisions.approve(@decision.seen)
          toasts.show("Approved, and now in use", kind: :success)
        }
      >
        "Approve"
      </button>
      <button aria-label="Send back {@name}" on.click={@is_sending_back = true}>"Send back"</button>
    }
    if entry.edit_refusal is none {
      <a class="button ghost" aria-label="Rework {@name}" href="/signals/{entry.id()}/edit">
        "Rework"
      </a>
    }
    if entry.may_withdraw {
      <button
        class="ghost"
        aria-label="Withdraw {@name}"
        on.click={
          if await dialog.confirm(
            "Withdraw the proposal for {@name}?",
            accept: "Withdraw it",
            is_destructive: true,
          ) {
            await Server.proposals.withdraw(@decision.seen)
            await on.withdrawn()
          }
        }
      >
        "Withdraw"
      </button>
    }
  </div>
  if @is_sending_back {
    <dialog.Dialog aria-label="Send the proposal back" on.close={@is_sending_back = false}>
      <form
        on.submit={
          await Server.decisions.send_back(@decision.seen, form)
          @is_sending_back = false
        }
      >
        <h2>"Send back “{@name}”"</h2>
        <div>
          <label>
            "What should change?" <textarea name="reason" required autofocus></textarea>
          </label>
        </div>
        <footer>
          <button type="button" on.click={@is_sending_back = false}>"Cancel"</button>
          <button class="primary">"Send it back"</button>
        </footer>
      </form>
    </dialog.Dialog>
  }
}
