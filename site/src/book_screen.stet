// The signals that are in use. A diver who saw one and didn't know it can look it up by its
// features.
import router
import /share/gesture { Movement, Place, Shape }
import /share/likeness { Light }
import /share/names
import /share/signal { Card }
import /src/book
import /src/proposals
import ./layout { Shell }
import ./parts { LightSwitch, SignalGrid }
import /src/account

view BookScreen(
  edit light: Light = :day,
  edit search: Text = "",
  edit shape: Shape? = none,
  edit movement: Movement? = none,
  edit place: Place? = none,
) at "/" in Shell {
  live cards = await Server.book.in_use()
  live me = await Server.account.profile()
  live found = @cards.filter(card => {
    gesture = card.version.gesture_in(@light)
    names.is_found_by(card.version.name, @search)
      and (@shape is none or @shape == gesture.shape)
      and (@movement is none or @movement == gesture.movement)
      and (@place is none or @place == gesture.place)
  })

  <header>
    <hgroup>
      <h1>"The book"</h1>
      <p>"{@cards.size.with_noun("signal", "signals")} in use on this boat"</p>
    </hgroup>
    <LightSwitch light={edit @light}/>
    if @me.is_guide {
      <a class="button primary" href="/propose">"Propose a signal"</a>
    }
  </header>
  if @cards.is_empty() {
    <EmptyBook offers_starter_set={@me.is_head_guide}/>
    return
  }
  <div class="lookup" role="search">
    <input
      type="search"
      aria-label="Search by name"
      placeholder="Search by name"
      value={edit @search}
    />
    <FeatureFilters shape={edit @shape} movement={edit @movement} place={edit @place}/>
  </div>
  if @found.is_empty() { <p class="empty">"No signal in use is like that."</p> }
  <Chapter title="Safety" cards={@found.filter(card => card.kind == :safety)} light={@light}/>
  <Chapter title="Creatures" cards={@found.filter(card => card.kind == :creature)} light={@light}/>
}

view EmptyBook(offers_starter_set: Bool) {
  <div class="empty">
    <p>"No signals have been approved yet."</p>
    if offers_starter_set {
      <p>
        "You can start from common safety signals and Red Sea creatures, and check each one first."
      </p>
      <button
        on.click={
          await Server.proposals.add_starter_set()
          router.push("/review")
        }
      >
        "Review the starter set"
      </button>
    }
  </div>
}

view FeatureFilters(edit shape: Shape?, edit movement: Movement?, edit place: Place?) {
  <span class="muted">"or by what you saw"</span>
  <select aria-label="Hand shape" value={edit @shape}>
    <option value="">"Any shape"</option>
    for choice in Shape.all { <option value={choice.name}>{choice.label}</option> }
  </select>
  <select aria-label="Movement" value={edit @movement}>
    <option value="">"Any motion"</option>
    for choice in Movement.all { <option value={choice.name}>{choice.label}</option> }
  </select>
  <select aria-label="Place" value={edit @place}>
    <option value="">"Any place"</option>
    for choice in Place.all { <option value={choice.name}>{choice.label}</option> }
  </select>
}

view Chapter(title: Str, cards: [Card], light: Light) {
  if cards.is_empty() { return }
  <section aria-label={title}>
    <h2>{title}</h2>
    <SignalGrid cards={cards} light={light}/>
  </section>
}
