// Who has done what to a signal.
import locale
import /src/entries { Deed, ShownEvent }
import ./drawing/diver { describe, Diver }

table in_words(deed: Deed) -> Text {
  :proposed          => "proposed this"
  :approved          => "approved it"
  :sent_back(reason) => "sent it back: {reason}"
  :withdrew          => "withdrew the proposal"
  :marked(:safety)   => "reserved it for safety"
  :marked(:creature) => "made it a creature signal"
  :retired           => "retired it"
  :freed             => "freed this old gesture"
}

pub view History(events: [ShownEvent]) {
  live has_had_night_form = events.any(happened => happened.version.night is not none)

  <section>
    <h2>"History"</h2>
    <ol class="history">
      for i, happened in events key i {
        <li>
          <Diver gesture={happened.version.gesture} light={:day}/>
          if happened.version.night is some(form) {
            <Diver gesture={form.gesture()} light={:night}/>
          }
          <div>
            <p><b>{happened.actor}</b> " {in_words(happened.deed)}"</p>
            <small class="muted">
              "{locale.date_time(happened.at)} · "
              <bdi>{happened.version.name}</bdi>
              " · {describe(happened.version.gesture, :day)}"
            </small>
            if happened.version.night is some(form) {
              <small class="muted">
                "Night form: {describe(form.gesture(), :night)} " <bdi>{form.tip}</bdi>
              </small>
            } else if @has_had_night_form {
              <small class="muted">"No night form"</small>
            }
          </div>
        </li>
      }
    </ol>
  </section>
}
