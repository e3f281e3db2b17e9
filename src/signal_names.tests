// Whether a name is taken, and how it's saved. Searching for one is in search.tests.
import test_tabs { css }
import unicode
import server/scenarios
import ../share/names { is_found_by }
import ./boat {
  entry_for, fin, head_guide, head_of_full_book, id_in_use, jaws, named, new_guide, propose,
  propose_edit, put_in_use, retire_as,
}
import ./main { play }

with scenarios

// ## Through the server

test "a name can't be used twice, however it's typed" {
  play(() => {
    gus = new_guide("gus")
    (_, moray) = (propose(gus, "Lionfish", fin), propose(gus, "Moray", jaws))
    expect propose(gus, " LION fish", jaws) fails e and e.message.contains("already")
    expect propose_edit(gus, moray, "lionfish", jaws) fails e and e.message.contains("already")
    propose_edit(gus, moray, "MORAY", jaws)
  })
}

test "no kind of space sets a name apart, even from a retired signal's" {
  play(() => {
    head = head_guide()
    retire_as(head, put_in_use(head, "Reef shark", fin))
    for space in ["", " ", "  ", "\t", "\u{a0}", "\u{2009}", "\u{3000}"] {
      expect propose(head, "Reef{space}shark", jaws) fails e and e.message.contains("already")
    }
  })
}

test "a mark that can't be seen doesn't get a safety signal's name through" {
  play(() => {
    (_, gus) = (put_in_use(head_guide(), "Stop", fin, :safety), new_guide("gus"))
    moray = propose(gus, "Moray", jaws)
    for name in ["Stop\u{200f}", "St\u{ad}op", "St\u{200b}op"] {
      expect propose(gus, name, jaws) fails e and e.message.contains("already")
      expect propose_edit(gus, moray, name, jaws) fails e and e.message.contains("already")
    }
  })
}

test "a name has to have something that can be seen" {
  play(() => {
    expect propose(new_guide("gus"), "\u{200e}", jaws) fails e and e.message == "Enter a name."
  })
}

test "punctuation doesn't get a name through, and is no name by itself" {
  play(() => {
    (_, gus) = (head_of_full_book(), new_guide("gus"))
    for name in ["Something’s wrong", "Somethings wrong", "Blue spotted ray"] {
      expect propose(gus, name, jaws) fails e and e.message.contains("already")
    }

    expect propose(gus, "???", jaws) fails e and e.message == "Enter a name."
    triggerfish = propose(gus, "Picasso's triggerfish", jaws)
    expect entry_for(gus, triggerfish).latest.version.name == "Picasso's triggerfish"
  })
}

test "a creature can't pass for a safety signal by a blank, a wide letter or another apostrophe" {
  play(() => {
    (_, gus) = (head_of_full_book(), new_guide("gus"))
    for name in ["Stop\u{2800}", "Stop\u{fffc}", "Stop\u{fff9}", "Stop\u{1d159}", "Ｓｔｏｐ"] {
      expect propose(gus, name, jaws) fails e and e.message.contains("“Stop” is already")
    }

    expect propose(gus, "Something\u{2bb}s wrong", jaws) fails e
      and e.message.contains("“Something's wrong” is already")
    for name in ["\u{2800}", "\u{fffc}"] {
      expect propose(gus, name, jaws) fails e and e.message == "Enter a name."
    }

    expect entry_for(gus, propose(gus, "Stop+", jaws)).latest.version.name == "Stop+"
  })
}

test "a name is saved and shown without the marks that set its direction" with test_tabs {
  play(() => {
    (_, gus) = (head_of_full_book(), new_guide("gus"))
    (mark, name) = each(("\u{202e}", "ria fo tuO"), ("\u{200f}", "سمكة القرش"))
    id = propose(gus, "{mark}{name}", jaws)
    expect entry_for(gus, id).latest.version.name == name
    expect gus.open_tab("/signals/{id}").texts(css("h1")) == [name]
  })
}

fn taken(name: Str) -> Text {
  "A signal called “{name}” is already in use, proposed or retired. Edit that one instead."
}

test "a refusal gives the other signal's name as it's saved" {
  play(() => {
    (_, gus) = (head_of_full_book(), new_guide("gus"))
    expect propose(gus, "Blue spotted ray", jaws) fails e and e.message == taken("Blue-spotted ray")
  })
}

test "a refusal gives the name that was matched, and the one in use if both were" {
  play(() => {
    (head, gus) = (head_of_full_book(), new_guide("gus"))
    propose_edit(gus, id_in_use(gus, "Lionfish"), "Lion-fish", jaws)
    expect propose(gus, "Lion-fish", jaws) fails e and e.message == taken("Lionfish")

    octopus = id_in_use(gus, "Octopus")
    propose_edit(gus, octopus, "Reef octopus", jaws)
    if each(false, true) { retire_as(head, octopus) }
    expect propose(gus, "reef-octopus", jaws) fails e and e.message == taken("Reef octopus")
    expect propose(gus, "OCTOPUS!", jaws) fails e and e.message == taken("Octopus")
  })
}

// ## Books that an earlier release saved

fn a_guide() -> Guide { Guide { id: "gus", is_head: false } }

// Each signal's id is its name, which hasn't been checked.
fn book_with(saved_names: [Str]) -> State {
  var db = State {}
  for name in saved_names { db.signals.insert(name, approved(:creature, name, :flat)) }
  db
}

// The name that's saved when the signal called `was` is edited, in a book that has twins.
fn renaming(was: Str, typed: Str) -> Text {
  db = book_with(["Stop!", "Stop?", "???", "!!!", "Manta ray"])
  db.with_checked_name(a_guide(), was, named(typed, jaws)).name
}

test "a saved name that would be refused today can be kept, but not brought closer to another" {
  for name in ["Stop!", "Stop?", "???", "!!!"] { expect renaming(name, name) == name }
  expect renaming("Stop?", "STOP?") == "STOP?"
  expect renaming("Manta ray", "Manta-ray") == "Manta-ray"
  expect renaming("Stop!", "Stop?\u{200f}") fails e and e.message.contains("already")
  expect renaming("Stop?", "Stop!\u{200f}") fails e and e.message.contains("already")
  expect renaming("???", "?") fails e and e.message == "Enter a name."
}

test "a book that has a name that passes for another's still opens, and an edit may keep it" {
  for name in ["Stop\u{2800}", "Ｓｔｏｐ", "\u{202e}potS", "\u{fffc}"] {
    db = book_with(["Stop", name])
    edited = Version { name, gesture: jaws, tip: "A new tip." }
    expect db.with_checked_name(a_guide(), name, edited) == edited
    expect db.with_checked_name(a_guide(), "Stop", named("Stop", jaws)).name == "Stop"
  }
}

test "a signal holds every spelling of both its old name and its proposed one" {
  old_one = version("Manta\u{a0}ray", :flat)
  var db = State {}
  db.signals.insert("manta", Signal {
    ..proposed("gus", :creature, "Devil\tray", :flat),
    standing: each(Standing.in_use(old_one), Standing.retired(old_one)),
  })

  expect db.taken_name(a_guide(), "Manta ray") == "Manta\u{a0}ray"
  expect db.taken_name(a_guide(), "Devil ray") == "Devil\tray"
}

test "two signals that were saved with names that read alike each keep their own" {
  db = book_with(["Stop", "Stop\u{200f}"])
  for name in ["Stop", "Stop\u{200f}"] { expect db.taken_name(a_guide(), name) == name }
}

// Two ways to type the same part of a name.
table Spelling | one: Str   | other: Str {
  capital      | "r"        | "R"
  space        | " "        | ""
  wide_space   | "\u{3000}" | " "
  hyphen       | "-"        | " "
  apostrophe   | "'"        | "’"
  greek_varia  | "`"        | "\u{1fef}"
  invisible    | "\u{200b}" | ""
  blank        | "\u{2800}" | ""
  okina        | "ʻ"        | "'"
  full_width   | "Ｓ"       | "s"
  direction    | "\u{202e}" | ""
  accent       | "é"        | "E\u{301}"
  sharp_s      | "ß"        | "ẞ"
  sigma        | "ς"        | "Σ"
  hangul       | "한"       | "\u{1112}\u{1161}\u{11ab}"
}

type Spellings = List<(Spelling, Bool)> where it.size <= 8

test "a name that's taken by a signal in use is refused under its name, and finds it" (
  parts: Spellings,
) {
  var saved = "Ray", typed = "Ray"
  for (part, is_swapped) in parts {
    saved.add(if is_swapped { part.other } else { part.one })
    typed.add(if is_swapped { part.one } else { part.other })
  }

  db = book_with(["Shark", saved])
  expect is_found_by(saved, typed)
  expect db.with_checked_name(a_guide(), "new", named(typed, jaws)) fails e
    and e.message.contains("“{saved}”")
}

// ## Every character

fn chars_in(ranges: List<Int>?) -> List<Char> {
  var found = List<Char>()
  for range in (ranges else panic("no such set of characters")).chunks(2) {
    for code in range[0]..=range[1] { found.push(Char.of(u32(code)) else panic("a surrogate")) }
  }

  found
}

// These leave no mark, though Unicode doesn't list them so. All but the last, which takes a font
// for music, were found by having Chromium draw each symbol, mark and format character.
const unlisted_blanks: List<Char> = [
  '\u{2800}', '\u{fff9}', '\u{fffa}', '\u{fffb}', '\u{fffc}', '\u{1d159}',
]

// Every character that leaves no mark or is punctuation, and the symbols that get typed for an
// apostrophe or a hyphen.
fn unread_chars() -> List<Char> {
  properties = ["White_Space", "Default_Ignorable_Code_Point", "Cc", "Dash"]
  properties.flat_map(property => chars_in(unicode.property_ranges(property)))
    + chars_in(unicode.category_ranges("P"))
    + unlisted_blanks
    + ['`', '´', 'ʼ', 'ʻ']
}

// The odd name may be the saved one, since earlier releases kept any kind of space.
test "two names that read alike are one name, whichever of them is saved" {
  (start, end) = each(("", "Manta"), ("Man", "ta"), ("Manta", ""))
  for unread in unread_chars() {
    spellings: List<Text> = ["{start}{unread}{end}", "MANTA"]
    for at, saved in spellings {
      db = book_with([saved])
      expect db.taken_name(a_guide(), spellings[1 - at]) == saved
      expect db.taken_name(a_guide(), "Mantas") is none
    }
  }
}

test "what isn't read is no name by itself" {
  expect unread_chars().filter(unread => not as_read("{unread}").is_empty()) == []
}

test "of the full-width and half-width characters, just the letters and digits read as plain ones" {
  forms = chars_in([0xff01, 0xffee]).filter(c => not as_read("{c}").is_empty())
  wide =
    forms.filter(c => unicode.nfkc("{c}").bytes.all(b => b is 'a'..='z' | 'A'..='Z' | '0'..='9'))
  expect wide.size == 62
  expect forms.filter(c => as_read("{c}") != unicode.name_key("{c}")) == wide
  for c in wide {
    for accent in ["", "\u{308}"] {
      expect as_read("St{c}{accent}p") == as_read(unicode.nfkc("St{c}{accent}p"))
    }
  }
}

test "a digit, an accent, a picture or a letter of another alphabet sets a name apart" {
  other = each("Stop 2", "Stöp", "Stop 🐙", "St\u{43e}p", "St\u{3bf}p")
  expect book_with(["Stop"]).taken_name(a_guide(), other) is none
}

test "no direction mark is saved in a new name, wherever it is, and nothing else is lost" {
  for mark in chars_in(unicode.property_ranges("Bidi_Control")) {
    for typed in ["_Devil ray", "De_vil ray", "Devil _ ray", "Devil ray _", "_Devil_ _ray_"] {
      expect renaming("Manta ray", typed.replace("_", "{mark}")) == "Devil ray"
    }
  }

  // Persian spelling and some emoji need these joiners.
  for name in ["سگ\u{200c}ماهی", "🧜\u{200d}♀\u{fe0f}"] {
    expect renaming("Manta ray", name) == name
  }
}
