// Who has done what to a signal.
import locale
import /src/entries { Deed, ShownEvent }
import ./drawing/diver { describe, Diver }

table in_words(deed: Deed) -> Text {
  :proposed          => "proposed this"
  :approved          => "approved it"
  :sent_back(reason) => "sent it back: {reason}"
  :withdrew          => "withdrew the proposal"
  :marked(:safety)   => "reserved it for safety"
  :marked(:creature) => "made it a creature signal"
  :retired           => "retired it"
  :freed             => "freed this old gesture"
}

pub view History(events: [ShownEvent]) {
  <section>
    <h2>"History"</h2>
    <ol class="history">
      for i, happened in events key i {
        <li>
          <Diver gesture={happened.version.gesture} light={:day}/>
          <div>
            <p><b>{happened.actor}</b> " {in_words(happened.deed)}"</p>
            <small class="muted">
              "{locale.date_time(happened.at)} · "
              <bdi>{happened.version.name}</bdi>
              " · {describe(happened.version.gesture, :day)}"
            </small>
          </div>
        </li>
      }
    </ol>
  </section>
}
