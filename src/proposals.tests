import tasks
import test_tabs { css }
import unicode
import server/scenarios { kill, start, wait }
import ../share/gesture { Gesture }
import ./boat {
  editing, entry_for, fin, head_guide, head_of_full_book, id_in_use, jaws, named, new_diver,
  new_guide, propose, propose_edit, put_in_use, retire_as, seen_by, send_back_as, withdraw_as,
}
import ./main { play }
import ./book
import ./state { book_with, chars_in }

with scenarios

test "a proposal waits outside the book until its author withdraws it" {
  play(() => {
    gus = new_guide("gus")
    shark = propose(gus, " Shark ", fin)
    expect gus.send(Server.book.in_use()).is_empty()
    expect gus.send(Server.proposals.open()).map(it => it.latest.version) == [named("Shark", fin)]
    withdraw_as(gus, shark)
    expect gus.send(Server.proposals.open()).is_empty()
    _ = propose(gus, "Shark", fin)
  })
}

test "a diver can't see, make, change or withdraw a proposal" {
  play(() => {
    (gus, dina) = (new_guide("gus"), new_diver("dina"))
    shark = propose(gus, "Shark", fin)
    expect propose(dina, "Moray", jaws) fails e
      and e.message == "That's only for the boat's guides."
    expect dina.send(Server.proposals.open()) fails e and e.kind is :forbidden
    expect entry_for(dina, shark) fails e and e.kind is :forbidden
    expect dina.send(editing(gus, shark, named("Shark", jaws))) fails e and e.kind is :forbidden
    expect dina.send(Server.proposals.withdraw(seen_by(gus, shark))) fails e
      and e.kind is :forbidden
  })
}

test "a guide can't touch another's waiting proposal, but the head guide can" {
  play(() => {
    (gus, mona) = (new_guide("gus"), new_guide("mona"))
    shark = propose(gus, "Shark", fin)
    expect propose_edit(mona, shark, "Shark", jaws) fails e
      and e.message.contains("Another guide's")
    expect withdraw_as(mona, shark) fails e and e.kind is :forbidden

    as_gus_left_it = seen_by(gus, shark)
    propose_edit(head_guide(), shark, "Shark", jaws)
    expect entry_for(gus, shark).proposal?.author == "Head guide"
    expect head_guide().send(Server.proposals.withdraw(as_gus_left_it)) fails e
      and e.code == "changed_elsewhere"
  })
}

test "an edit from an outdated form doesn't undo a newer one" {
  play(() => {
    (head, gus) = (head_guide(), new_guide("gus"))
    shark = propose(gus, "Shark", fin)
    outdated = editing(head, shark, named("Reef shark", fin))
    propose_edit(gus, shark, "Shark", jaws)
    expect head.send(outdated) fails e and e.code == "changed_elsewhere"
    expect entry_for(head, shark).latest.version == named("Shark", jaws)
  })
}

test "only the head guide adds or changes a safety signal" {
  play(() => {
    gus = new_guide("gus")
    expect propose(gus, "Stop", fin, :safety) fails e and e.kind is :forbidden
    stop = propose(head_guide(), "Stop", fin, :safety)
    expect propose_edit(gus, stop, "Stop", jaws) fails e
      and e.message == "Only the head guide can change a safety signal."
    expect withdraw_as(gus, stop) fails e and e.kind is :forbidden
  })
}

test "a name can't be used twice, however it's typed" {
  play(() => {
    gus = new_guide("gus")
    (_, moray) = (propose(gus, "Lionfish", fin), propose(gus, "Moray", jaws))
    expect propose(gus, " LION fish", jaws) fails e and e.message.contains("already")
    expect propose_edit(gus, moray, "lionfish", jaws) fails e and e.message.contains("already")
    propose_edit(gus, moray, "MORAY", jaws)
  })
}

test "no kind of space sets a name apart, even from a retired signal's" {
  play(() => {
    head = head_guide()
    retire_as(head, put_in_use(head, "Reef shark", fin))
    for space in ["", " ", "  ", "\t", "\u{a0}", "\u{2009}", "\u{3000}"] {
      expect propose(head, "Reef{space}shark", jaws) fails e and e.message.contains("already")
    }
  })
}

test "a mark that can't be seen doesn't get a safety signal's name through" {
  play(() => {
    (_, gus) = (put_in_use(head_guide(), "Stop", fin, :safety), new_guide("gus"))
    moray = propose(gus, "Moray", jaws)
    for name in ["Stop\u{200f}", "St\u{ad}op", "St\u{200b}op"] {
      expect propose(gus, name, jaws) fails e and e.message.contains("already")
      expect propose_edit(gus, moray, name, jaws) fails e and e.message.contains("already")
    }
  })
}

test "a name has to have something that can be seen" {
  play(() => {
    expect propose(new_guide("gus"), "\u{200e}", jaws) fails e and e.message == "Enter a name."
  })
}

test "punctuation doesn't get a name through, and is no name by itself" {
  play(() => {
    (_, gus) = (head_of_full_book(), new_guide("gus"))
    for name in ["Something’s wrong", "Somethings wrong", "Blue spotted ray"] {
      expect propose(gus, name, jaws) fails e and e.message.contains("already")
    }

    expect propose(gus, "???", jaws) fails e and e.message == "Enter a name."
    triggerfish = propose(gus, "Picasso's triggerfish", jaws)
    expect entry_for(gus, triggerfish).latest.version.name == "Picasso's triggerfish"
  })
}

test "a creature can't pass for a safety signal by a blank, a wide letter or another apostrophe" {
  play(() => {
    (_, gus) = (head_of_full_book(), new_guide("gus"))
    for name in ["Stop\u{2800}", "Stop\u{fffc}", "Stop\u{fff9}", "Stop\u{1d159}", "Ｓｔｏｐ"] {
      expect propose(gus, name, jaws) fails e and e.message.contains("“Stop” is already")
    }

    expect propose(gus, "Something\u{2bb}s wrong", jaws) fails e
      and e.message.contains("“Something's wrong” is already")
    for name in ["\u{2800}", "\u{fffc}"] {
      expect propose(gus, name, jaws) fails e and e.message == "Enter a name."
    }

    expect entry_for(gus, propose(gus, "Stop+", jaws)).latest.version.name == "Stop+"
  })
}

test "a name is saved and shown without the marks that set its direction" with test_tabs {
  play(() => {
    (_, gus) = (head_of_full_book(), new_guide("gus"))
    (mark, name) = each(("\u{202e}", "ria fo tuO"), ("\u{200f}", "سمكة القرش"))
    id = propose(gus, "{mark}{name}", jaws)
    expect entry_for(gus, id).latest.version.name == name
    expect gus.open_tab("/signals/{id}").texts(css("h1")) == [name]
  })
}

// The name that's saved when the signal called `was` is edited, in a book that has twins.
fn renaming(was: Str, typed: Str) -> Text {
  (db, guide) = book_with(["Stop!", "Stop?", "???", "!!!", "Manta ray"])
  with_checked_name(db, guide, was, named(typed, jaws)).name
}

test "a saved name that would be refused today can be kept, but not brought closer to another" {
  for name in ["Stop!", "Stop?", "???", "!!!"] { expect renaming(name, name) == name }
  expect renaming("Stop?", "STOP?") == "STOP?"
  expect renaming("Manta ray", "Manta-ray") == "Manta-ray"
  expect renaming("Stop!", "Stop?\u{200f}") fails e and e.message.contains("already")
  expect renaming("Stop?", "Stop!\u{200f}") fails e and e.message.contains("already")
  expect renaming("???", "?") fails e and e.message == "Enter a name."
}

test "a book that has a name that passes for another's still opens, and an edit may keep it" {
  for name in ["Stop\u{2800}", "Ｓｔｏｐ", "\u{202e}potS", "\u{fffc}"] {
    (db, guide) = book_with(["Stop", name])
    edited = Version { name, gesture: jaws, tip: "A new tip." }
    expect with_checked_name(db, guide, name, edited) == edited
    expect with_checked_name(db, guide, "Stop", named("Stop", jaws)).name == "Stop"
  }
}

test "no direction mark is saved in a new name, wherever it is, and nothing else is lost" {
  for mark in chars_in(unicode.property_ranges("Bidi_Control")) {
    for typed in ["_Devil ray", "De_vil ray", "Devil _ ray", "Devil ray _", "_Devil_ _ray_"] {
      expect renaming("Manta ray", typed.replace("_", "{mark}")) == "Devil ray"
    }
  }

  // Persian spelling and some emoji need these joiners.
  for name in ["سگ\u{200c}ماهی", "🧜\u{200d}♀\u{fe0f}"] {
    expect renaming("Manta ray", name) == name
  }
}

// Two ways to type the same part of a name.
table Spelling | one: Str   | other: Str {
  capital      | "r"        | "R"
  space        | " "        | ""
  wide_space   | "\u{3000}" | " "
  hyphen       | "-"        | " "
  apostrophe   | "'"        | "’"
  greek_varia  | "`"        | "\u{1fef}"
  invisible    | "\u{200b}" | ""
  blank        | "\u{2800}" | ""
  okina        | "ʻ"        | "'"
  full_width   | "Ｓ"       | "s"
  direction    | "\u{202e}" | ""
  accent       | "é"        | "E\u{301}"
  sharp_s      | "ß"        | "ẞ"
  sigma        | "ς"        | "Σ"
  hangul       | "한"       | "\u{1112}\u{1161}\u{11ab}"
}

type Spellings = List<(Spelling, Bool)> where it.size <= 8

test "a name that's taken by a signal in use is refused under its name, and finds it" (
  parts: Spellings,
) {
  var saved = "Ray", typed = "Ray"
  for (part, is_swapped) in parts {
    saved.add(if is_swapped { part.other } else { part.one })
    typed.add(if is_swapped { part.one } else { part.other })
  }

  (db, guide) = book_with(["Shark", saved])
  expect names.is_found_by(saved, typed)
  expect with_checked_name(db, guide, "new", named(typed, jaws)) fails e
    and e.message.contains("“{saved}”")
}

test "of three guides who propose the same creature at once, one succeeds" {
  play(() => {
    guides = ["gus", "mona", "omar"].map(name => new_guide(name))
    simulate(only: [], () => {
      adding = Server.proposals.add(:creature, named("Shark", fin))
      replies = tasks.map_index(guides.size, i => guides[i].post_call(adding))
      expect replies.count(reply => reply.status() == 200) == 1
      expect replies.count(reply => reply.contains("already")) == 2
    })
  })
}

test "a proposal is saved once, even if it's sent again after a restart" {
  play(() => {
    gus = new_guide("gus")
    same_call = gus.with_header("idempotency-key", "k1")
    id = propose(same_call, "Shark", fin)
    kill()
    start([])
    expect propose(same_call, "Shark", fin) == id
    expect gus.send(Server.proposals.open()).size == 1
  })
}

// ## Through the page

test "a guide is warned of look-alikes while choosing, and then proposes a signal" with test_tabs {
  play(() => {
    (_, gus) = (head_of_full_book(), new_guide("gus"))
    tab = gus.open_tab("/")
    tab.click("Propose a signal")
    expect not tab.is_visible("Reserve it for safety")
    expect tab.is_visible("Nothing else looks like it, by day or at night.")
    for choice in ["Fist", "Held still", "On the chest", "Flat on top"] { tab.click(choice) }
    expect tab.has_text(css(".alert.danger"), "the safety signal “Low on air”")
    expect tab.texts(css(".night-check b")) == ["Low on air", "Danger that way", "Hammerhead"]
    expect tab.texts(css(".night-check small"))[0] == "Identical at night"

    tab.click("Rocks")
    expect tab.is_visible("It could be taken for 1 other signal.")
    tab.type("Name", "turtle")
    tab.click("Send for approval")
    expect tab.has_text(css(".field-error"), "already")
    tab.type("Name", "Stonefish")
    tab.set_network(each(:ok, :lost_reply(1)))
    tab.click("Send for approval")
    wait(45s)
    expect tab.is_visible("Not in use yet")
    expect gus.send(Server.proposals.open()).map(it => it.latest.version)
      == [named("Stonefish", Gesture(:fist, :rock, :chest, :on_top))]
  })
}

test "a signal's name may have 40 characters, and no more" with test_tabs {
  play(() => {
    _ = head_of_full_book()
    tab = new_guide("gus").open_tab("/propose")
    tab.type("Name", "é".repeat(41))
    tab.click("Send for approval")
    expect tab.texts(css(".field-error")) == ["Enter a name of up to 40 characters."]
    tab.type("Name", "é".repeat(40))
    tab.click("Send for approval")
    expect tab.texts(css("h1")) == ["é".repeat(40)]
  })
}

test "the head guide proposes a safety signal, which others have no way to edit" with test_tabs {
  play(() => {
    tab = head_guide().open_tab("/propose")
    tab.type("Name", "Cramp")
    tab.click("Reserve it for safety")
    tab.click("Send for approval")
    expect tab.is_visible("Safety") and tab.is_visible("Edit")
    expect not new_guide("gus").open_tab(tab.address()).is_visible("Edit")
    expect new_diver("dina").open_tab("/propose").is_visible("That's only for the boat's guides.")
  })
}

test "of two guides who edit the same signal, the second is told and keeps their typing"
    with test_tabs {
  play(() => {
    editor = "/signals/{put_in_use(head_guide(), "Shark", fin)}/edit"
    (gus, mona) = (new_guide("gus").open_tab(editor), new_guide("mona").open_tab(editor))
    expect gus.is_checked("At the forehead")
    gus.click("Taps")
    mona.type("Name", "Reef shark")
    gus.click("Send for approval")
    expect gus.texts(css(".features dd"))[1] == "Held still"
    mona.click("Send for approval")
    expect mona.has_text(css(".form-error"), "Another guide's proposal")
    expect mona.value("Name") == "Reef shark"
  })
}

test "a suggestion sets a signal apart with one press" with test_tabs {
  play(() => {
    head = head_of_full_book()
    tab = head.open_tab("/signals/{id_in_use(head, "Reef shark")}/edit")
    expect tab.is_visible("It could be taken for 2 other signals.")
    expect not tab.is_visible("Try Taps")  // That would be one shape away from the Napoleon wrasse.
    tab.click("Try Rocks")
    expect tab.is_checked("Rocks") and tab.count(css(".suggestions")) == 0
    expect tab.is_visible("Nothing else looks like it, by day or at night.")
  })
}

test "the editor offers just the first six suggestions" with test_tabs {
  play(() => {
    shark = id_in_use(head_of_full_book(), "Reef shark")
    expect new_guide("gus").open_tab("/signals/{shark}/edit").texts(css(".suggestions > *")) == [
      "Any one of these changes would set it apart:",
      "Moves up",
      "Moves down",
      "Circles",
      "Rocks",
      "Fingers wiggle",
      "Opens and closes",
    ]
  })
}

test "the editor warns of both versions of a signal that's being edited, and counts it once"
    with test_tabs {
  play(() => {
    head = head_guide()
    (shark, whitetip) = (put_in_use(head, "Shark", fin), propose(head, "Whitetip", fin))
    propose_edit(head, shark, "Reef shark", fin)
    tab = head.open_tab("/signals/{whitetip}/edit")
    expect tab.texts(css(".night-check b")) == ["Shark"]

    propose_edit(head, shark, "Reef shark", Gesture { ..fin, movement: :tap })
    wait(15s)
    expect tab.texts(css(".night-check b")) == ["Shark", "Reef shark"]
    expect tab.texts(css(".night-check .alert")) == ["It could be taken for 1 other signal."]

    send_back_as(head, shark, "Fins don't tap.")
    wait(15s)
    expect tab.texts(css(".night-check b")) == ["Shark"]
  })
}

test "a gesture that came from a suggestion is still chosen after a reload" with test_tabs {
  play(() => {
    tab = head_of_full_book().open_tab("/propose")
    for label in ["Flat hand", "Held still", "At the mouth", "Try Moves up"] { tab.click(label) }
    tab.reload()
    expect ["Flat hand", "Moves up", "At the mouth"].all(label => tab.is_checked(label))
  })
}
