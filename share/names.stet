// When two names are the same, and which names a search finds.
import text_search
import unicode

// "Lion fish" and "lionfish" have the same key. The server's index can't go by `as_read`, since
// saved names may read alike, and a server won't start if two of them share a key.
pub fn index_key(name: Str) -> Text { unicode.name_key(name).replace(" ", "") }

// A name without its capitals, its spaces, its punctuation, or anything that leaves no mark.
pub fn as_read(name: Str) -> Text {
  // This starts from the key, so that two names with one key always read alike.
  unicode.name_key(unicode.split_where(index_key(name), is_unread).join(""))
}

fn is_unread(c: Char) -> Bool {
  match unicode.category(c) {
    :connector_punctuation | :dash_punctuation | :open_punctuation | :close_punctuation
      | :initial_punctuation | :final_punctuation | :other_punctuation | :control => true
    else => c.is_space() or unicode.is_default_ignorable(c) or passes_for_punctuation(c)
  }
}

// Unicode doesn't count these as punctuation, but they look like an apostrophe or a hyphen.
fn passes_for_punctuation(c: Char) -> Bool { c is '`' | '´' | 'ʼ' | '−' | '⁻' | '₋' }

// A search ignores accents too. It's also tried as it was typed, since a part of a name may not
// read as it does in the whole, as when the name spells one syllable in separate letters.
pub fn is_found_by(name: Str, search: Str) -> Bool {
  // These are the two ways in which a name can be taken.
  claim if index_key(search) == index_key(name) or as_read(search) == as_read(name) { result }
  claim if text_search.contains(name, search.trim()) or as_read(search).is_empty() { result }

  wanted = as_read(search)
  wanted.is_empty()
    or text_search.fold(as_read(name)).contains(text_search.fold(wanted))
    or text_search.contains(name, search.trim())
}
