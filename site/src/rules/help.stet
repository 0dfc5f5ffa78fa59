// An act of help, and the names by which the log refers to things.
import json { Json }
import text_search
import time { Date }
import unicode

pub type EntryId = distinct Int
pub type GrantId = distinct Int
pub type NicknameId = distinct Int

pub type Name = Text where not it.is_blank(), "can't be blank"

// Takes the stray spaces out of a name that was typed.
pub fn tidy(typed: Str) -> Text { unicode.words(typed).join(" ") }

// Two names that differ only in their capitals or their spaces have the same key.
pub fn name_key(name: Str) -> Text { unicode.name_key(tidy(name)) }

// An area's key also leaves out accents and apostrophes, and has a space for each full stop, comma
// or hyphen. Folding has made every apostrophe and hyphen a plain one.
pub fn area_key(area: Str) -> Text {
  folded = text_search.fold(name_key(area))
  tidy(folded.replace("'", "").replace(".", " ").replace(",", " ").replace("-", " "))
}

pub table Kind | label: Str    | noun: Str     | plural: Str {
  visit        | "Visit"       | "visit"       | "visits"
  parcel       | "Food parcel" | "food parcel" | "food parcels"
}

// The area is where the household lived on that day, so a later move doesn't rewrite the past.
pub data Help is Json { day: Date, nickname: NicknameId, kind: Kind, area: Name, note: Text = "" }
