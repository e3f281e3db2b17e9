// Proposing a new signal, or an edit to one. The preview shows its look-alikes as it's chosen.
import drafts
import editing { Draft }
import router
import widgets/toasts
import /share/gesture { Gesture }
import /share/safety { Rivals }
import /share/signal { Card, Kind, NightForm, Version }
import /src/book
import /src/proposals
import ./gesture_picker { GesturePicker, OneHandPicker }
import ./layout { Field, Shell }
import ./parts { DayAndNight }
import ./proposal_check { ProposalCheck }
import ./suggestions { Suggestions }
import /src/account

const first_gesture = Gesture(:claw, :tap, :side, :unused)

// The tick is part of the draft, so that a safety signal can't come back from a reload as a
// creature.
data NewSignal { version: Version, is_for_safety: Bool = false }

fn kind_of(is_for_safety: Bool) -> Kind {
  if is_for_safety { :safety } else { :creature }
}

fn send(new: NewSignal) -> Text {
  await Server.proposals.add(kind_of(new.is_for_safety), new.version)
}

view NewSignalScreen() at "/propose" in Shell {
  live me = await Server.account.profile()
  live rivals = await Server.proposals.rivals()
  var draft = Draft<NewSignal>.blank().preset((edit new) => new.version.gesture.set(first_gesture))
  live kind = kind_of(@draft.is_for_safety.value() == true)

  <title>"Propose a signal"</title>
  <header>
    <hgroup>
      <h1>"Propose a signal"</h1><p>"Divers will see it once the head guide has approved it."</p>
    </hgroup>
  </header>
  <form
    class="editor"
    edits={edit @draft}
    key={1}
    on.submit={
      id = await send(form)
      form.reset()
      show_sent(id)
    }
  >
    <drafts.Autosave name="signal"/>
    <EditorFields
      draft={edit @draft.version}
      id=""
      kind={@kind}
      rivals={@rivals}
      on.cancel={router.push("/")}
    >
      if @me.is_head_guide {
        <label>
          <input type="checkbox" checked={edit @draft.is_for_safety}/>"Reserve it for safety"
        </label>
      }
    </EditorFields>
  </form>
}

view EditSignalScreen(id: Text) at "/signals/{id}/edit" in Shell {
  live entry = await Server.proposals.entry(id)
  live rivals = await Server.proposals.rivals()
  var draft = Draft.of(@entry.latest.version)
    .preset((edit new) => if @entry.kind == :safety { new.night.switch(false) })

  <title>"Edit {@entry.latest.version.name}"</title>
  <header>
    <hgroup>
      <h1>"Edit {@entry.latest.version.name}"</h1>
      if @entry.standing is :in_use(_) {
        <p>"The old version stays in use until this one is approved."</p>
      }
    </hgroup>
  </header>
  if @entry.edit_refusal is some(reason) { <p class="alert warning">{reason}</p> }
  if @entry.proposal?.sent_back is some(reason) { <p class="alert">"Sent back: {reason}"</p> }
  <form
    class="editor"
    edits={edit @draft}
    key={id}
    on.submit={
      await Server.proposals.change(id, form)
      show_sent(id)
    }
  >
    <drafts.Autosave name="signal"/>
    <EditorFields
      draft={edit @draft}
      id={id}
      kind={@entry.kind}
      rivals={@rivals}
      on.cancel={router.push("/signals/{id}")}
    />
  </form>
}

fn show_sent(id: Str) {
  toasts.show("Sent for approval", kind: :success)
  router.push("/signals/{id}")
}

view EditorFields(
  edit draft: Draft<Version>,
  id: Str,
  kind: Kind,
  rivals: Rivals,
  children: view(),
  on.cancel,
) {
  // A signal can become a safety signal while its editor is open, or while its draft is kept.
  task drop_night_form {
    run while kind == :safety and @draft.night.is_on()

    @draft.night.switch(false)
  }

  <div class="stack naming">
    <Field label="Name" value={edit @draft.name} required autocomplete="off"/>
    <Field label="Tip for divers (optional)" value={edit @draft.tip} autocomplete="off"/>
    children()
  </div>
  <div class="stack choosing">
    <GesturePicker chosen={edit @draft.gesture}/>
    if kind == :creature { <NightFormFields draft={edit @draft}/> }
  </div>
  <aside class="preview">
    if chosen_forms(@draft) is some(version) {
      card = Card { id, kind, version }
      <DayAndNight version={version}/>
      <ProposalCheck card={card} rivals={rivals}/>
      <Suggestions
        card={card}
        form={:day_gesture}
        rivals={rivals}
        on.pick={@draft.gesture.set(value)}
      />
      if version.night is not none {
        <Suggestions
          card={card}
          form={:night_form}
          rivals={rivals}
          on.pick={choose_night_form(edit @draft, value)}
        />
      }
    }
    <div class="row">
      <button class="primary">"Send for approval"</button>
      <button
        type="button"
        class="ghost"
        on.click={
          form.reset()
          on.cancel()
        }
      >
        "Cancel"
      </button>
    </div>
  </aside>
}

view NightFormFields(edit draft: Draft<Version>) {
  fn start_from_the_day() {
    if @draft.night.shape.text().is_empty() and @draft.gesture.value() is some(gesture) {
      choose_night_form(edit @draft, gesture)
    }
  }

  <label>
    <input
      type="checkbox"
      checked={edit @draft.night}
      on.change={if checked { start_from_the_day() }}
    />
    "Give it a one-handed night form"
  </label>
  if @draft.night.is_on() {
    <Field label="Night tip (optional)" value={edit @draft.night.tip} autocomplete="off"/>
    <OneHandPicker
      light={:night}
      shape={edit @draft.night.shape}
      movement={edit @draft.night.movement}
      place={edit @draft.night.place}
    />
  }
}

// Leaves the night tip as it was typed.
fn choose_night_form(edit draft: Draft<Version>, gesture: Gesture) {
  draft.night.shape.set(gesture.shape)
  draft.night.movement.set(gesture.movement)
  draft.night.place.set(gesture.place)
}

// The gestures that have been chosen, even if the name or a tip doesn't fit yet.
fn chosen_forms(draft: Draft<Version>) -> Version? {
  var version = Version { name: "This signal", gesture: try draft.gesture.value(), tip: "" }
  if draft.night.is_on() {
    version.night = NightForm {
      shape: try draft.night.shape.value(),
      movement: try draft.night.movement.value(),
      place: try draft.night.place.value(),
      tip: "",
    }
  }

  version
}
