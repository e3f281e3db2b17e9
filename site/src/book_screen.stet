// The signals that are in use.
import /share/likeness { Light }
import /share/signal { Card }
import /src/book
import ./layout { Shell }
import ./parts { LightSwitch, SignalGrid }

view BookScreen(edit light: Light = :day) at "/" in Shell {
  live cards = await Server.book.in_use()

  <header>
    <hgroup>
      <h1>"The book"</h1>
      <p>"{@cards.size.with_noun("signal", "signals")} in use on this boat"</p>
    </hgroup>
    <LightSwitch light={edit @light}/>
  </header>
  if @cards.is_empty() { <p class="empty">"No signals have been approved yet."</p> }
  <Chapter title="Safety" cards={@cards.filter(card => card.kind == :safety)} light={@light}/>
  <Chapter title="Creatures" cards={@cards.filter(card => card.kind == :creature)} light={@light}/>
}

view Chapter(title: Str, cards: [Card], light: Light) {
  if cards.is_empty() { return }
  <section aria-label={title}>
    <h2>{title}</h2>
    <SignalGrid cards={cards} light={light}/>
  </section>
}
