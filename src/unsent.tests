// What becomes of work that hasn't been sent yet, in each of the editors.
import test_tabs { BrowserTab, css }
import server/scenarios { kill, start, TestClient }
import ./boat {
  brief, dive_at, enter_night_form, entry_for, fin, fist_on_chest, head_guide, head_of_full_book,
  id_in_use, jaws, named, new_guide, night_box, night_form, one_jaw, pick, propose,
  propose_night_form, put_in_use, put_night_form_in_use, retire_as, withdraw_as,
}
import ./book
import ./main { play }

with scenarios, test_tabs

table Editor   | button: Str {
  new_signal   | "Send for approval"
  old_signal   | "Send for approval"
  new_briefing | "Save the sheet"
  old_briefing | "Save the sheet"
}

// Fills a small book, and opens the editor on it.
fn Editor.open(self, head: TestClient) -> BrowserTab {
  _ = (put_in_use(head, "Shark", fin), put_in_use(head, "Stonefish", fist_on_chest))
  moray = put_in_use(head, "Moray", jaws)
  address: Text = match self {
    :new_signal => "/propose"
    :old_signal => "/signals/{moray}/edit"
    :new_briefing => "/briefings/new"
    :old_briefing => "/briefings/{brief(head, dive_at("Reef", [moray]))}/edit"
  }

  head.open_tab(address)
}

// Uses every kind of control that the editor has, apart from dragging.
fn Editor.fill(self, tab: BrowserTab) {
  if self is :new_signal | :old_signal {
    tab.type("Name", "Cramp")
    for label in ["Flat hand", "Held still", "At the mouth", "Try Moves up"] { tab.click(label) }
    if self == :new_signal { tab.click("Reserve it for safety") }
  } else {
    tab.type("Dive site", "Daedalus")
    tab.type("Date", "2027-03-09")
    tab.type("Light", "Night dive")
    for creature in ["Stonefish", "Shark"] { pick(tab, creature) }
  }
}

fn Editor.contents(self, tab: BrowserTab) -> List<Text> {
  if self is :new_signal | :old_signal {
    is_for_safety = self == :new_signal and tab.is_checked("Reserve it for safety")
    [tab.value("Name"), tab.name_of(css(".day-and-night .by-day")), "{is_for_safety}"]
  } else {
    ["Dive site", "Date", "Light"].map(label => tab.value(label)) + tab.texts(css(".lineup small"))
  }
}

type Interruption = reload | other_screen | closed_tab

test "an editor still has all that was entered after an interruption" {
  set_time_limit(5m)
  play(() => {
    (head, editor) = (head_guide(), each(Editor.all))
    var tab = editor.open(head)
    editor.fill(tab)
    (address, entered) = (tab.address(), editor.contents(tab))
    match each(Interruption.all) {
      :reload => tab.reload()
      :other_screen => {
        tab.click("Look-alikes")
        tab.back()
      }
      :closed_tab => {
        tab.close()
        tab = head.open_tab(address)
      }
    }

    expect editor.contents(tab) == entered
  })
}

test "work that was canceled, or sent as something new, doesn't come back" {
  set_time_limit(5m)
  play(() => {
    editor = each(Editor.all)
    tab = editor.open(head_guide())
    (address, at_first) = (tab.address(), editor.contents(tab))
    editor.fill(tab)
    is_sent = editor is :new_signal | :new_briefing and each(true, false)
    tab.click(if is_sent { editor.button } else { "Cancel" })
    tab.visit(address)
    expect editor.contents(tab) == at_first
  })
}

test "what was typed can still be read if its signal is withdrawn meanwhile" {
  play(() => {
    head = head_guide()
    shark = propose(head, "Shark", fin)
    tab = head.open_tab("/signals/{shark}/edit")
    tab.type("Tip for divers (optional)", "Look into the blue.")
    withdraw_as(head, shark)
    scenarios.wait(15s)
    expect tab.is_visible("That signal isn't in the book.")
    expect tab.screen().contains("Look into the blue.")
  })
}

test "a night form is still there after a reload" {
  play(() => {
    tab = each(Editor.new_signal, Editor.old_signal).open(head_guide())
    enter_night_form(tab, one_jaw)
    tab.reload()
    expect tab.is_checked(night_box) and tab.value("Night tip (optional)") == one_jaw.tip
    expect tab.name_of(css(".day-and-night .by-night")) == "Beak, side to side, on the chest."
  })
}

test "the removal of a night form is still there after a reload" {
  play(() => {
    head = head_guide()
    moray = put_in_use(head, "Moray", jaws)
    put_night_form_in_use(head, "Moray", one_jaw)
    tab = head.open_tab("/signals/{moray}/edit")
    tab.click(night_box)
    tab.reload()
    tab.click("Send for approval")
    expect entry_for(head, moray).latest.version == named("Moray", jaws)
  })
}

test "unsent work and all that's on Review are still there after a restart and a reload" {
  set_time_limit(120s)
  play(() => {
    head = head_of_full_book()
    stop = id_in_use(head, "Stop")
    retire_as(head, stop)
    _ = propose_night_form(new_guide("gus"), "Turtle", night_form(:horns, :rock, :chest))
    tab = head.open_tab("/propose")
    tab.type("Name", "Dugong")
    kill()
    start([])
    tab.reload()
    expect tab.value("Name") == "Dugong"

    tab.click("Review 1")
    expect tab.texts(css("section > h2")) == ["Waiting (1)", "Reserved gestures (1)", "Retired (1)"]
    for label in ["Approve Turtle", "Free Stop: Flat hand, held still, in front.", "Free it"] {
      tab.click(label)
    }

    expect tab.texts(css("section > h2")) == ["Waiting (0)", "Retired (1)"]
    expect head.send(Server.book.page(stop)).history.map(event => event.deed)
      == [:freed, :retired, :approved, :proposed]
  })
}

// What the release before night forms stored when "Moray" was renamed "Cramp" in its editor.
const old_draft = `{"id":"71548801-eb57-4957-bb74-01bb9f18a6f2","place":"/signals/ID/edit#signal","path":"/signals/ID/edit","key":"ID[]","presets":[],"changes":[[["name"],"{\"kind\":\"text\",\"isOptional\":false,\"names\":[],\"parts\":[],\"rowKey\":null,\"hasPassword\":false}",[0,"Moray","Moray",null,false,[]],[0,"Cramp","Cramp",null,false,[]]]],"fields":{"name":[{"label":"Name","text":"Cramp"}]},"changedAt":1803891600191}`

test "work that was left unsent before night forms opens with none" {
  play(() => {
    head = head_guide()
    moray = put_in_use(head, "Moray", jaws, each(:creature, :safety))
    tab = head.open_tab("/")
    key = "stet-draft/71548801-eb57-4957-bb74-01bb9f18a6f2"
    tab.store(:unsent, key, old_draft.replace("ID", moray))
    tab.visit("/signals/{moray}/edit")
    tab.click("Send for approval")
    expect entry_for(head, moray).latest.version == named("Cramp", jaws)
  })
}
