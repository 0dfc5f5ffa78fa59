// Values that the tests of the rules share.
import time { Date }
import ./book { Book }
import ./help { EntryId, GrantId, Help, Kind, Name, NicknameId }
import ./report { Report }
import ./terms { Targets, Terms }

pub fn date(text: Str) -> Date { Date.parse(text) else panic("that isn't a date") }

// A grant for the whole of 2026, which covers any help anywhere.
pub fn year_grant(name: Str, targets: Targets = Targets {}) -> Terms {
  Terms { name, start: date("2026-01-01"), end: date("2026-12-31"), targets }
}

pub fn help_on(day: Str, nickname: NicknameId, kind: Kind = :parcel, area: Str = "Quay") -> Help {
  Help { day: date(day), nickname, kind, area }
}

// Logs help on the day that it was given.
pub fn give(
  edit book: Book,
  day: Str,
  name: Name,
  kind: Kind = :parcel,
  area: Str = "Quay",
) -> EntryId {
  help = help_on(day, book.nickname_for(name), kind, area)
  book.log(help, help.day) catch _ { panic("the help was refused") }
}

// Logs help and pins it to a grant.
pub fn give_under(edit book: Book, grant: GrantId, day: Str, name: Name, kind: Kind = :parcel) {
  book.pin(give(edit book, day, name, kind), grant) catch _ { panic("the grant refused it") }
}

// Sends the report that runs through a day, on that day.
pub fn send_through(edit book: Book, grant: GrantId, through: Str) -> Report {
  draft = book.draft_report(grant, date(through), date(through)) catch _ { panic("no draft") }
  book.send_report(grant, draft) catch _ { panic("the report was refused") }
  draft
}
