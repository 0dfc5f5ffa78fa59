// An act of help, and the names by which the log refers to things.
import json { Json }
import time { Date }

pub type EntryId = distinct Int
pub type GrantId = distinct Int
pub type NicknameId = distinct Int

pub type Name = Text where not it.is_blank(), "can't be blank"

pub table Kind | label: Str    | noun: Str     | plural: Str {
  visit        | "Visit"       | "visit"       | "visits"
  parcel       | "Food parcel" | "food parcel" | "food parcels"
}

// The area is where the household lived on that day, so a later move doesn't rewrite the past.
pub data Help is Json { day: Date, nickname: NicknameId, kind: Kind, area: Name, note: Text = "" }
