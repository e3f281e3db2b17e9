// Shows two signals that look alike, and what's left to tell them apart.
import icons { Icon }
import /share/gesture { Gesture }
import /share/likeness { Feature, Light, Likeness, Pair }
import /share/signal { Card }
import ./drawing/diver { Diver }
import ./parts { SafetyBadge }

pub table verdict(likeness: Likeness) -> Text {
  :same               => "Identical"
  :one_apart(feature) => "Only the {feature.label.lower_ascii()} differs"
  :distinct           => "Easy to tell apart"
}

pub table label_of(feature: Feature, gesture: Gesture) -> Text {
  :shape       | _ => gesture.shape.label
  :movement    | _ => gesture.movement.label
  :place       | _ => gesture.place.label
  :second_hand | _ => gesture.second_hand.label
}

pub view PairCard(pair: Pair, light: Light) {
  <li class="card pair" class.identical={pair.likeness == :same}>
    <h3>{verdict(pair.likeness)}</h3>
    if pair.is_clearer_by_day() {
      <span class="badge night"><Icon name={icons.moon}/>"Worse at night"</span>
    }
    <div>
      <PairSide card={pair.first} likeness={pair.likeness} light={light}/>
      <PairSide card={pair.second} likeness={pair.likeness} light={light}/>
    </div>
  </li>
}

view PairSide(card: Card, likeness: Likeness, light: Light) {
  <div class="signal-card">
    <Diver gesture={card.version.gesture} light={light}/>
    <SafetyBadge kind={card.kind}/>
    <h4><a href="/signals/{card.id}">{card.version.name}</a></h4>
    if likeness is :one_apart(feature) {
      <p><mark>{label_of(feature, card.version.gesture)}</mark></p>
    }
  </div>
}

// The same in words alone, for a sheet that already has the drawings.
pub view PairNotes(pairs: [Pair]) {
  <ul class="pair-notes">
    for i, pair in pairs key i {
      (first, second) = (pair.first.version, pair.second.version)
      <li class.identical={pair.likeness == :same}>
        // Without <bdi>, two names that are read from the right would swap places.
        <b><bdi>{first.name}</bdi> " / " <bdi>{second.name}</bdi></b>
        <small>
          if pair.likeness is :one_apart(feature) {
            "{feature.label}: {label_of(feature, first.gesture).lower_ascii()} / {label_of(feature, second.gesture).lower_ascii()}"
          } else {
            "These are identical on this dive."
          }
        </small>
      </li>
    }
  </ul>
}
