// Writing a briefing, or changing one.
import drafts
import editing { Draft }
import locale
import router
import /share/dive { Dive }
import /share/likeness { Light }
import /share/sheet { Sheet }
import /share/signal { Card }
import /src/briefings
import /src/proposals
import ./creature_picker { CreaturePicker }
import ./layout { Field, Shell }
import ./pairs { PairNotes }
import ./parts { dive_label, Names }

view NewBriefingScreen() at "/briefings/new" in Shell {
  live in_use = await Server.briefings.signals_to_choose_from()
  live retired = await Server.proposals.retired()
  var today = locale.local_date(Clock.now())
  var draft =
    Draft<Dive>.blank().preset((edit new) => if @today is some(today) { new.date.set(today) })

  <title>"New briefing"</title>
  <h1>"New briefing"</h1>
  <form
    class="briefing-editor"
    edits={edit @draft}
    key={1}
    on.submit={
      id = await Server.briefings.add(form)
      form.reset()
      router.push("/briefings/{id}")
    }
  >
    <drafts.Autosave name="briefing"/>
    <BriefingFields
      draft={edit @draft}
      in_use={@in_use}
      retired={@retired}
      on.cancel={router.push("/briefings")}
    />
  </form>
}

view EditBriefingScreen(id: Text) at "/briefings/{id}/edit" in Shell {
  live briefing = await Server.briefings.one(id)
  live in_use = await Server.briefings.signals_to_choose_from()
  live retired = await Server.proposals.retired()
  var draft = Draft.of(@briefing.dive)

  <title>"Edit the briefing"</title>
  <h1>"Edit the briefing"</h1>
  <form
    class="briefing-editor"
    edits={edit @draft}
    key={id}
    on.submit={
      await Server.briefings.change(id, form)
      router.push("/briefings/{id}")
    }
  >
    <drafts.Autosave name="briefing"/>
    <BriefingFields
      draft={edit @draft}
      in_use={@in_use}
      retired={@retired}
      on.cancel={router.push("/briefings/{id}")}
    />
  </form>
}

view BriefingFields(edit draft: Draft<Dive>, in_use: [Card], retired: [Card], on.cancel) {
  live ids = @draft.creatures.map(id => Text(id.text()))
  live light = @draft.light.value() else Light.day
  live built = Sheet(@ids, @light, in_use)
  live two_handed = @built.creatures.filter(card => @built.lacks_night_form(card))

  // These go in one at a time, so that a list that's too long gets the form's own message.
  fn choose(chosen: [Text]) {
    @draft.creatures.clear()
    for id in chosen { @draft.creatures.push(Draft.of(id)) }
  }

  <div class="stack">
    <Field label="Dive site" value={edit @draft.site} required/>
    <Field label="Date" type="date" value={edit @draft.date} required/>
    <label>
      "Light"
      <select value={edit @draft.light}>
        for choice in Light.all {
          <option value={choice.name}>{dive_label(choice)}</option>
        }
      </select>
    </label>
    <div>
      <label>
        "Notes for the divers (optional)" <textarea value={edit @draft.notes}></textarea>
      </label>
    </div>
  </div>
  <div class="stack creatures">
    <CreaturePicker
      ids={@ids}
      in_use={in_use}
      retired={retired}
      light={@light}
      on.change={choose(value)}
    />
    if not @two_handed.is_empty() {
      <p class="alert warning">
        <span>"Two-handed by day, with no night form: " <Names cards={@two_handed}/></span>
      </p>
    }
    if not @built.look_alikes.is_empty() {
      <h2>"The sheet will warn of these"</h2>
      <PairNotes pairs={@built.look_alikes}/>
    }
  </div>
  <footer>
    <button class="primary">"Save the sheet"</button>
    <button
      type="button"
      class="ghost"
      on.click={
        form.reset()
        on.cancel()
      }
    >
      "Cancel"
    </button>
  </footer>
}
