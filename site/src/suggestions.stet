// Offers the changes that would set one form of a signal apart.
import /share/alternatives
import /share/gesture { Gesture }
import /share/safety { Rivals }
import /share/signal { Card, Form }

const most_suggestions = 6

pub view Suggestions(card: Card, form: Form, rivals: Rivals, on.pick: Gesture) {
  live needs_change = alternatives.needs_change(card, rivals.all(), rivals.old_gestures, form)
  live found = alternatives.clear_of(card, rivals.all(), rivals.old_gestures, form)
  live subject = if card.version.night is none {
    "it"
  } else if form == :day_gesture {
    "its day gesture"
  } else {
    "its night form"
  }

  if not @needs_change or @found.is_empty() { return }
  <div class="suggestions">
    <p class="muted">"Any one of these changes would set {@subject} apart:"</p>
    for option in @found[..min(most_suggestions, @found.size)] key option.label {
      <button
        type="button"
        class="small"
        aria-label={
          if form == :day_gesture { "Try {option.label}" } else { "Try {option.label} at night" }
        }
        on.click={on.pick(option.gesture)}
      >
        {option.label}
      </button>
    }
  </div>
}
