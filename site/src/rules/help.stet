// An act of help, and the names by which the log refers to things.
import json { Json }
import time { Date }
import unicode

pub type EntryId = distinct Int
pub type GrantId = distinct Int
pub type NicknameId = distinct Int

pub type Name = Text where not it.is_blank(), "can't be blank"

// Takes the stray spaces out of a name that was typed.
pub fn tidy(typed: Str) -> Text { unicode.words(typed).join(" ") }

// Two names that differ only in their capitals or their spaces have the same key.
pub fn name_key(name: Str) -> Text { unicode.name_key(tidy(name)) }

pub table Kind | label: Str    | noun: Str     | plural: Str {
  visit        | "Visit"       | "visit"       | "visits"
  parcel       | "Food parcel" | "food parcel" | "food parcels"
}

// The area is where the household lived on that day, so a later move doesn't rewrite the past.
pub data Help is Json { day: Date, nickname: NicknameId, kind: Kind, area: Name, note: Text = "" }
