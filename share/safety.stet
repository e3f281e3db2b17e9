// What keeps a signal from going into use.
import ./gesture { Gesture }
import ./signal { Card, ShownSignal, Stamp, Version }

// Whether one is a creature signal, and the other a safety signal that either of its forms matches.
pub fn clash(a: Card, b: Card) -> Bool {
  claim result
    == (a.id != b.id
      and ((a.kind == :creature and b.kind == :safety and takes(a.version, b.version.gesture))
        or (a.kind == :safety and b.kind == :creature and takes(b.version, a.version.gesture))))

  if a.id == b.id or a.kind == b.kind { return false }
  if a.kind == :creature {
    return matching_forms(a.version, b.version.gesture) is not none
  }

  matching_forms(b.version, a.version.gesture) is not none
}

type Forms = day_gesture | night_form | both

// Which of a creature's forms match a gesture that a safety signal has or had.
fn matching_forms(creature: Version, safety_gesture: Gesture) -> Forms? {
  by_day_gesture = creature.gesture.matches(safety_gesture)
  by_night_form = creature.night is some(form) and form.gesture().matches(safety_gesture)
  match (by_day_gesture, by_night_form) {
    (true, true) => :both
    (true, false) => :day_gesture
    (false, true) => :night_form
    (false, false) => none
  }
}

// Whether either form has the shape, movement and place of `safety_gesture`. It's spelled out
// feature by feature, so that a slip in `Gesture.matches` can't change it too.
pub spec fn takes(creature: Version, safety_gesture: Gesture) -> Bool {
  day = creature.gesture
  (day.shape == safety_gesture.shape
      and day.movement == safety_gesture.movement
      and day.place == safety_gesture.place)
    or (creature.night is some(night)
      and night.shape == safety_gesture.shape
      and night.movement == safety_gesture.movement
      and night.place == safety_gesture.place)
}

// What a safety signal was until it was changed or retired. Divers and printed sheets may still use
// it. `stamp` names the signal at the last revision that had this version in use.
pub data OldGesture { stamp: Stamp, version: Version, since: Moment }

pub fn OldGesture.as_shown(self) -> ShownSignal { ShownSignal { stamp: @stamp, version: @version } }

// This holds up even the signal that left it, if that has become a creature.
pub fn OldGesture.holds_up(self, card: Card) -> Bool {
  claim result == (card.kind == :creature and takes(card.version, @version.gesture))

  card.kind == :creature and matching_forms(card.version, @version.gesture) is not none
}

// What a proposal is compared with.
pub data Rivals { in_use: List<Card>, waiting: List<Card>, old_gestures: List<OldGesture> }

// The signals that it could be taken for. An old gesture is no look-alike.
pub fn Rivals.all(self) -> List<Card> {
  claim every card: Card {
    result.has(card) == (@in_use.has(card) or @waiting.has(card))
  }

  @in_use + @waiting
}

pub type Obstacle = signal(Card) | old_gesture(OldGesture)

// Returns what keeps `card` from going into use, if anything does. A safety signal is reserved as
// soon as it's proposed, but a proposed creature holds nothing up.
pub fn Rivals.obstacle(self, card: Card) -> Obstacle? {
  claim (result is none)
    == (@in_use.all(other => not clash(card, other))
      and @waiting.all(other => other.kind == :creature or not clash(card, other))
      and @old_gestures.all(left => not left.holds_up(card)))
  claim if result is some(:signal(other)) {
    clash(card, other) and (@in_use.has(other) or @waiting.has(other))
  }

  claim if result is some(:old_gesture(left)) { left.holds_up(card) and @old_gestures.has(left) }

  if @in_use.first_where(other => clash(card, other)) is some(found) { return :signal(found) }
  if @old_gestures.first_where(left => left.holds_up(card)) is some(found) {
    return :old_gesture(found)
  }

  :signal(try @waiting.first_where(other => other.kind == :safety and clash(card, other)))
}

// Tells a guide why `card`, which this is in the way of, can't go into use.
pub fn Obstacle.explain(self, card: Card) -> Text {
  match self {
    :signal(other) if other.kind == :safety => {
      forms = matching_forms(card.version, other.version.gesture)
      taken = own_match(forms, "the safety signal “{other.version.name}”")
      "{taken} It needs another hand shape, movement or place."
    }
    :signal(other) =>
      creature_match(matching_forms(other.version, card.version.gesture), other.version.name)
    :old_gesture(left) => {
      forms = matching_forms(card.version, left.version.gesture)
      taken = own_match(forms, "an old gesture of the safety signal “{left.version.name}”")
      "{taken} It stays reserved until the head guide frees it."
    }
  }
}

table own_match(forms: Forms?, rival: Str) -> Text {
  some(:night_form) | _ => "Its night form is the same as {rival}."
  some(:both)       | _ => "Without the second hand, this is {rival}, and so is its night form."
  _                 | _ => "Without the second hand, this is {rival}."
}

table creature_match(forms: Forms?, name: Str) -> Text {
  some(:night_form) | _ => "Without the second hand, this is the night form of the creature signal “{name}”. Change or remove that night form first."
  some(:both)       | _ => "Without the second hand, this is both the creature signal “{name}” and its night form. Change or retire that one first."
  _                 | _ => "Without the second hand, this is the creature signal “{name}”. Change or retire that one first."
}
