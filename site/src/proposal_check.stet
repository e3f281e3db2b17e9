// Says whether a proposed version could be approved, and names its look-alikes in both lights.
import /share/likeness { Light, Pair }
import /share/safety { Rivals }
import /share/signal { Card }
import ./drawing/diver { Diver }
import ./pairs { verdicts }
import ./parts { NightFormBadge, SafetyBadge }

pub view ProposalCheck(card: Card, rivals: Rivals) {
  live found = likeness.pairs_with(card, rivals.all())

  // A signal that's being edited may be listed in both of its versions.
  live signal_count = Set.of(@found.map(pair => pair.second.id)).size

  fn is_clear_in(light: Light) -> Bool {
    not @found.any(pair => likeness.look_alike(card, pair.second, light))
  }

  <div class="proposal-check" aria-live="polite">
    if rivals.obstacle(card) is some(obstacle) {
      <p class="alert danger">"It can't be approved. {obstacle.explain(card)}"</p>
    } else if @found.is_empty() {
      <p class="alert success">"Nothing else looks like it, by day or at night."</p>
    } else {
      <p class="alert warning">
        "It could be taken for {@signal_count.with_noun("other signal", "other signals")}."
      </p>
    }
    if not @found.is_empty() {
      if is_clear_in(:day) { <p class="clear">"Nothing looks like it by day."</p> }
      if is_clear_in(:night) { <p class="clear">"Nothing looks like it at night."</p> }
    }
    <ul>
      for i, pair in @found key i {
        <Rival pair={pair} is_waiting={rivals.waiting.has(pair.second)}/>
      }
    </ul>
  </div>
}

view Rival(pair: Pair, is_waiting: Bool) {
  <li>
    <Diver gesture={pair.second.version.gesture_in(pair.light)} light={pair.light}/>
    <div>
      <b>{pair.second.version.name}</b>
      if is_waiting { <span class="muted">" (proposed)"</span> }
      for line in verdicts(pair) { <small>{line}</small> }
      <NightFormBadge version={pair.second.version} light={pair.light}/>
    </div>
    <SafetyBadge kind={pair.second.kind}/>
  </li>
}
