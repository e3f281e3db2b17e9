// Shows two signals that look alike, and what's left to tell them apart.
import icons { Icon }
import /share/gesture { Gesture }
import /share/likeness { Feature, Light, Likeness, Pair }
import /share/signal { Card }
import ./drawing/diver { Diver }
import ./parts { NightFormBadge, SafetyBadge }

pub table verdict(likeness: Likeness) -> Text {
  :same               => "Identical"
  :one_apart(feature) => "Only the {feature.label.lower_ascii()} differs"
  :distinct           => "Easy to tell apart"
}

// What tells a pair apart in each light, starting with the one that it's drawn in.
pub fn verdicts(pair: Pair) -> List<Text> {
  by_day = likeness.likeness_of(pair.first, pair.second, :day)
  at_night = likeness.likeness_of(pair.first, pair.second, :night)
  if by_day == at_night { return ["{verdict(by_day)}, by day and at night"] }
  lines: List<Text> = ["{verdict(by_day)} by day", "{verdict(at_night)} at night"]
  if pair.light == :day { lines } else { lines.reversed() }
}

pub table label_of(feature: Feature, gesture: Gesture) -> Text {
  :shape       | _ => gesture.shape.label
  :movement    | _ => gesture.movement.label
  :place       | _ => gesture.place.label
  :second_hand | _ => gesture.second_hand.label
}

// A screen that mixes the two lights has each card say which it means.
pub view PairCard(pair: Pair, names_lights: Bool = false) {
  live lines = if names_lights { verdicts(pair) } else { [verdict(pair.likeness)] }

  <li class="card pair" class.identical={pair.likeness == :same}>
    <h3>{@lines[0]}</h3>
    if pair.is_clearer_by_day() {
      <span class="badge night"><Icon name={icons.moon}/>"Worse at night"</span>
    }
    <div>
      <PairSide card={pair.first} likeness={pair.likeness} light={pair.light}/>
      <PairSide card={pair.second} likeness={pair.likeness} light={pair.light}/>
    </div>
    for line in @lines[1..] { <small class="muted">{line}</small> }
  </li>
}

view PairSide(card: Card, likeness: Likeness, light: Light) {
  live gesture = card.version.gesture_in(light)

  <div class="signal-card">
    <Diver gesture={@gesture} light={light}/>
    <SafetyBadge kind={card.kind}/>
    <h4><a href="/signals/{card.id}">{card.version.name}</a></h4>
    <NightFormBadge version={card.version} light={light}/>
    if likeness is :one_apart(feature) {
      <p><mark>{label_of(feature, @gesture)}</mark></p>
    }
  </div>
}

// The same in words alone, for a sheet that already has the drawings.
pub view PairNotes(pairs: [Pair]) {
  <ul class="pair-notes">
    for i, pair in pairs key i {
      (first, second) = (pair.first.version, pair.second.version)
      <li class.identical={pair.likeness == :same}>
        // Without <bdi>, two names that are read from the right would swap places.
        <b><bdi>{first.name}</bdi> " / " <bdi>{second.name}</bdi></b>
        <small>
          if pair.likeness is :one_apart(feature) {
            "{feature.label}: {label_of(feature, first.gesture_in(pair.light)).lower_ascii()} / {label_of(feature, second.gesture_in(pair.light)).lower_ascii()}"
          } else {
            "These are identical on this dive."
          }
        </small>
      </li>
    }
  </ul>
}
