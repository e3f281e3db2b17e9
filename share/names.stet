// When two names are the same, and which names a search finds.
import text_search
import unicode

// "Lion fish" and "lionfish" have the same key. The server's index can't go by `as_read`, since
// saved names may read alike, and a server won't start if two of them share a key.
pub fn index_key(name: Str) -> Text { unicode.name_key(name).replace(" ", "") }

// A name without its capitals, its spaces, its punctuation, or anything that leaves no mark, and
// with plain letters and digits for full-width ones.
pub fn as_read(name: Str) -> Text {
  // This starts from the key, so that two names with one key always read alike.
  unicode.name_key(plain_chars(index_key(name)))
}

fn plain_chars(name: Str) -> Text {
  var kept = ""
  for c in name.chars {
    if c is '０'..='９' | 'Ａ'..='Ｚ' | 'ａ'..='ｚ' {
      kept.push(u8(Int(c) - Int('０') + '0'))  // They're in the same order as ASCII.
    } else if not is_unread(c) {
      kept.push_char(c)
    }
  }

  kept
}

fn is_unread(c: Char) -> Bool {
  match unicode.category(c) {
    :connector_punctuation | :dash_punctuation | :open_punctuation | :close_punctuation
      | :initial_punctuation | :final_punctuation | :other_punctuation | :control => true
    else => leaves_no_mark(c) or passes_for_punctuation(c)
  }
}

fn leaves_no_mark(c: Char) -> Bool {
  // Unicode doesn't count these as invisible, but they're drawn as a blank.
  is_blank = c is '\u{2800}' | '\u{fff9}'..='\u{fffc}' | '\u{1d159}'
  is_blank or c.is_space() or unicode.is_default_ignorable(c)
}

// Unicode doesn't count these as punctuation, but they look like an apostrophe or a hyphen.
fn passes_for_punctuation(c: Char) -> Bool { c is '`' | '´' | 'ʼ' | 'ʻ' | '−' | '⁻' | '₋' }

// A name as it's saved: with one plain space between its words, and no mark that sets the direction
// of text, since that could show its letters in another order.
pub fn tidied(name: Str) -> Text {
  unicode.words(unicode.split_where(name, sets_direction).join("")).join(" ")
}

fn sets_direction(c: Char) -> Bool {
  c is '\u{61c}' | '\u{200e}' | '\u{200f}' | '\u{202a}'..='\u{202e}' | '\u{2066}'..='\u{2069}'
}

// A search ignores accents too. It's also tried as it was typed, since a part of a name may not
// read as it does in the whole, as when the name spells one syllable in separate letters.
pub fn is_found_by(name: Str, search: Str) -> Bool {
  // These are the two ways in which a name can be taken.
  claim if index_key(search) == index_key(name) or as_read(search) == as_read(name) { result }
  claim if text_search.contains(name, search.trim()) or as_read(search).is_empty() { result }

  wanted = as_read(search)
  wanted.is_empty()
    or text_search.fold(as_read(name)).contains(text_search.fold(wanted))
    or text_search.contains(name, search.trim())
}
