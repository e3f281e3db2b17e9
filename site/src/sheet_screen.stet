// A briefing's sheet, to show on deck or to print.
import calls
import icons { Icon }
import locale
import router
import widgets/dialog
import /share/sheet { Sheet }
import /share/signal { Card }
import /src/account
import /src/book
import /src/briefings { ShownBriefing }
import /src/proposals
import ./drawing/diver { describe }
import ./layout { Shell }
import ./pairs { PairNotes }
import ./parts { dive_label, Names, NightFormBadge, SignalCard }

view SheetScreen(id: Text) at "/briefings/{id}" in Shell {
  live me = await Server.account.profile()
  live briefing = await Server.briefings.one(id)
  live in_use = await Server.book.in_use()
  live planned = @briefing.dive
  live built = Sheet(@planned.creatures, @planned.light, @in_use)
  var today = locale.local_date(Clock.now())

  task follow_the_date {
    loop {
      await sleep(1m)
      @today = locale.local_date(Clock.now())
    }
  }

  <title>"{@planned.site} briefing"</title>
  <header>
    <hgroup>
      <h1>{@planned.site}</h1>
      <p>"{dive_label(@planned.light)} · {locale.date(@planned.date)} · with {@briefing.author}"</p>
    </hgroup>
    <Buttons briefing={@briefing}/>
  </header>
  if @today is some(today) and @planned.date < today {
    <p class="alert">"This dive has passed. The sheet shows the signals that are in use today."</p>
  }
  if not @built.left_out.is_empty() {
    <p class="alert warning">
      "This sheet leaves out {@built.left_out.size.with_noun("creature whose signal has", "creatures whose signals have")} been retired."
    </p>
    // A diver never sees a signal that isn't in use, even on the paper that a guide hands them.
    if @me.is_guide { <RetiredCreatures built={@built}/> }
  }
  if not @planned.notes.is_blank() { <p class="dive-notes">{@planned.notes}</p> }
  if @planned.light == :night {
    <p class="muted">
      "One hand holds your torch. Signal with the other, and shine the light on it."
    </p>
  }
  <Signals built={@built}/>
}

view RetiredCreatures(built: Sheet) {
  live retired = Server.proposals.retired()

  if @retired is some(retired) {
    <ul class="retired-creatures screen-only" aria-label="Retired creatures">
      for card in built.left_out_among(retired) {
        <li>
          <a href="/signals/{card.id}"><bdi>{card.version.name}</bdi></a>
          <NightFormBadge version={card.version} light={built.light}/>
          <span>{describe(card.version.gesture_in(built.light), built.light)}</span>
        </li>
      }
    </ul>
  }
}

view Signals(built: Sheet) {
  if not built.creatures.is_empty() {
    <section class="sheet-creatures">
      <h2>"Look out for"</h2><Cards built={built} cards={built.creatures}/>
    </section>
  }
  if not built.look_alikes.is_empty() {
    <section><h2>"Don't mix these up"</h2><PairNotes pairs={built.look_alikes}/></section>
  }
  if not built.safety.is_empty() {
    <section class="sheet-safety">
      <h2>"Safety signals"</h2><Cards built={built} cards={built.safety}/>
    </section>
  }
}

view Cards(built: Sheet, cards: [Card]) {
  <ul class="signal-grid">
    for card in cards {
      twins = built.same_as(card)
      <SignalCard card={card} light={built.light}>
        if not twins.is_empty() { <p class="same-as">"Same as " <Names cards={twins}/></p> }
        if built.lacks_night_form(card) { <p class="two-handed">"Two-handed by day"</p> }
      </SignalCard>
    }
  </ul>
}

view Buttons(briefing: ShownBriefing) {
  live decision = calls.deciding_on(briefing)

  <div class="row screen-only">
    if briefing.may_change {
      <a class="button ghost" href="/briefings/{briefing.id}/edit">"Edit"</a>
      <button
        class="ghost"
        on.click={
          if await dialog.confirm(
            "Delete this briefing?",
            accept: "Delete it",
            is_destructive: true,
          ) {
            await Server.briefings.delete(@decision.seen)
            router.push("/briefings")
          }
        }
      >
        "Delete"
      </button>
    }
    <button class="primary" on.click={Window.print()}><Icon name={icons.printer}/>"Print"</button>
  </div>
}
