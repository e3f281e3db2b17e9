// One signal, by day and at night, with those that it could be taken for.
import router
import /share/entry { Entry }
import /share/likeness { Feature, Light }
import /share/signal { Card, Version }
import /src/book
import /src/proposals
import ./head_guide_menu { HeadGuideMenu }
import ./history { History }
import ./layout { Shell }
import ./pairs { label_of, PairCard }
import ./parts { DayAndNight, SafetyBadge, StandingBadge }
import ./proposal_card { ProposalCard }

view SignalScreen(id: Text) at "/signals/{id}" in Shell {
  live page = await Server.book.page(id)
  live in_use = await Server.book.in_use()
  live version = @page.card.version

  <title>{@version.name}</title>
  <header>
    <hgroup>
      <h1>{@version.name}</h1>
      <p class="row">
        <SafetyBadge kind={@page.card.kind}/>
        if @page.entry is some(entry) { <StandingBadge standing={entry.standing}/> }
      </p>
    </hgroup>
    if @page.entry is some(entry) and entry.edit_refusal is none {
      <a class="button" href="/signals/{id}/edit">"Edit"</a>
    }
    if @page.entry is some(entry) and entry.may_decide { <HeadGuideMenu entry={entry}/> }
  </header>
  <div class="portrait">
    <DayAndNight version={@version}/>
    <div class="stack">
      if @version.night is not none { <h2>"By day"</h2> }
      <Features version={@version} light={:day}/>
      if @version.night is not none {
        <h2>"Night form"</h2>
        <Features version={@version} light={:night}/>
      }
    </div>
  </div>
  if @page.entry is some(entry) and entry.proposal is not none { <OpenProposal entry={entry}/> }
  <LookAlikes card={@page.card} in_use={@in_use}/>
  if not @page.history.is_empty() { <History events={@page.history}/> }
}

view OpenProposal(entry: Entry) {
  live rivals = Server.proposals.rivals()

  <section>
    <h2>
      if entry.proposal?.sent_back is none { "Waiting for approval" } else { "Sent back" }
    </h2>
    if @rivals is some(rivals) {
      <ProposalCard entry={entry} rivals={rivals} on.withdrawn={router.push("/review")}/>
    }
  </section>
}

view Features(version: Version, light: Light) {
  live tip = version.tip_in(light)

  <dl class="features">
    for feature in Feature.all if light == :day or feature != :second_hand {
      <div><dt>{feature.label}</dt><dd>{label_of(feature, version.gesture_in(light))}</dd></div>
    }
  </dl>
  if not @tip.is_blank() { <blockquote>{@tip}</blockquote> }
}

view LookAlikes(card: Card, in_use: [Card]) {
  live found = likeness.pairs_with(card, in_use)

  <section>
    <h2>"Could be taken for"</h2>
    if @found.is_empty() {
      <p class="muted">"Nothing in use looks like it, by day or at night."</p>
    }
    <ul class="pair-grid">
      for pair in @found key pair.second.id { <PairCard pair={pair} names_lights/> }
    </ul>
  </section>
}
