// What a guide writes for a briefing.
import time
import ./likeness { Light }

pub type SiteName = Text
  where not it.is_blank() and it.char_count() <= 60, "Name the site, in up to 60 characters."

pub type Notes = Text where it.char_count() <= 600, "Keep the notes to 600 characters."

// Ids of signals, in the order that they're briefed.
pub type CreatureIds = List<Text> where it.size <= 30, "Choose no more than 30 creatures."

pub data Dive {
  site: SiteName,
  date: time.Date,
  light: Light = :day,
  notes: Notes = "",
  creatures: CreatureIds = [],
}
