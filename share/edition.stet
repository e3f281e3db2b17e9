// A page that's left open through an upgrade drops any part of a signal that it doesn't know. So it
// says which edition it was built for, and the server turns away any other (`account.profile`).
import calls
import codec
import fields { Fields }
import json
import sha256
import ./signal { Card }

// This is worked out from the type, so it changes with any new part of a signal, or any new choice.
pub const current = edition_of<Card>()

// The refusal is `forbidden`, since a page keeps its screen after an `invalid`.
pub fn check(page_edition: Str) {
  if page_edition != current {
    fail calls.forbidden("This page is out of date. Please reload it.")
  }
}

fn edition_of<T: Fields>() -> Text {
  shape = json.encode_deep(fields.shape<T>()) catch _ { panic("a signal isn't deeply nested") }
  codec.hex(sha256.sha256(shape)[..8])
}
