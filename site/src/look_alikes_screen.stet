// Every pair of signals in use that a diver could confuse.
import /share/likeness { Light, Pair }
import /src/book
import ./layout { Shell }
import ./pairs { PairCard }
import ./parts { LightSwitch }

const pairs_at_a_time = 24

view LookAlikesScreen(edit light: Light = :night) at "/look-alikes" in Shell {
  live cards = await Server.book.in_use()
  live by_day = likeness.pairs_among(@cards, :day)
  live at_night = likeness.pairs_among(@cards, :night)
  live shown = if @light == :day { @by_day } else { @at_night }

  <title>"Look-alikes"</title>
  <header>
    <hgroup>
      <h1>"Look-alikes"</h1>
      <p>
        "Pairs that differ in one feature or none. At night the second hand holds the torch, so it doesn't count, and a signal goes by its night form if it has one."
      </p>
    </hgroup>
    <LightSwitch light={edit @light}/>
  </header>
  <dl class="stats">
    <div><dt>"Pairs by day"</dt><dd>"{@by_day.size}"</dd></div>
    <div><dt>"Pairs at night"</dt><dd>"{@at_night.size}"</dd></div>
    <div>
      <dt>"Identical at night"</dt><dd>"{@at_night.count(pair => pair.likeness == :same)}"</dd>
    </div>
  </dl>
  if @shown.is_empty() {
    <p class="empty">"No two signals look alike in this light."</p>
  }
  <PairGroup title="With a safety signal" pairs={@shown.filter(pair => pair.involves_safety())}/>
  <PairGroup title="Between creatures" pairs={@shown.filter(pair => not pair.involves_safety())}/>
}

view PairGroup(title: Str, pairs: [Pair]) {
  var limit = pairs_at_a_time

  if pairs.is_empty() { return }
  <section aria-label={title}>
    <h2>"{title} ({pairs.size})"</h2>
    <ul class="pair-grid">
      for i, pair in pairs[..min(@limit, pairs.size)] key i {
        <PairCard pair={pair}/>
      }
    </ul>
    if pairs.size > @limit {
      <p><button on.click={@limit += pairs_at_a_time}>"Show more"</button></p>
    }
  </section>
}
