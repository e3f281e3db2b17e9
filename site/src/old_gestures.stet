// The gestures that safety signals have left behind, which no creature may take until they're
// freed.
import locale
import widgets/dialog
import widgets/toasts
import /share/safety { OldGesture }
import /src/decisions
import ./drawing/diver { describe, Diver }

pub view OldGestures(old_gestures: [OldGesture], may_free: Bool) {
  if old_gestures.is_empty() { return }
  <section class="old-gestures">
    <h2>"Reserved gestures ({old_gestures.size})"</h2>
    <p class="muted">
      "These were safety signals, and divers may still use them. No creature can take one, whatever its second hand does, until the head guide frees it."
    </p>
    <ul class="signal-grid">
      for left in old_gestures.sorted_by(it => it.since) key (left.stamp.id, left.stamp.revision) {
        <OldGestureCard left={left} may_free={may_free}/>
      }
    </ul>
  </section>
}

view OldGestureCard(left: OldGesture, may_free: Bool) {
  live features = describe(left.version.gesture, :night)

  fn free() {
    detail = "{@features} A creature can then take it, unless something else reserves it. Check that no diver or printed sheet still uses it."
    if await dialog.confirm(
      "Free the old gesture of “{left.version.name}”?",
      detail: detail,
      accept: "Free it",
      is_destructive: true,
    ) {
      await Server.decisions.free(left.as_shown())
      toasts.show("Freed", kind: :success)
    }
  }

  <li class="signal-card">
    <Diver gesture={left.version.gesture} light={:day}/>
    <h3><a href="/signals/{left.stamp.id}">{left.version.name}</a></h3>
    <p>{@features}</p>
    <p class="muted">"Since {locale.date_time(left.since)}"</p>
    if may_free {
      <button
        class="small"
        aria-label="Free {left.version.name}: {@features}"
        on.click={await free()}
      >
        "Free"
      </button>
    }
  </li>
}
