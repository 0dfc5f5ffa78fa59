// What a change has to leave alone. Only claims use these.
part of book

// Nothing differs but the one entry.
spec fn keeps_other_entries(was: Book, now: Book, changed: EntryId) -> Bool {
  identical(now.nicknames, was.nicknames)
    and identical(now.grants, was.grants)
    and every id: EntryId { id == changed or now.entries.get(id) == was.entries.get(id) }
}

// Every other grant is as it was, with the entries that it had.
spec fn keeps_other_grants(was: Book, now: Book, changed: GrantId) -> Bool {
  identical(now.nicknames, was.nicknames)
    and (every id: GrantId { id == changed or now.grants.get(id) == was.grants.get(id) })
    and (every id, entry in was.entries { entry.grant == changed or now.entries.get(id) == entry })
}

// Nothing differs but the one nickname.
spec fn keeps_other_nicknames(was: Book, now: Book, changed: NicknameId) -> Bool {
  identical(now.entries, was.entries)
    and identical(now.grants, was.grants)
    and every id: NicknameId {
      id == changed or now.nicknames.get(id) == was.nicknames.get(id)
    }
}

// The household is in the same grants' figures, up to any day, and is as new as it was.
spec fn counts_as_before(was: Book, now: Book, household: NicknameId) -> Bool {
  every day: Date {
    now.is_returning(household, day) == was.is_returning(household, day) and every grant: GrantId {
      now.is_counted(household, grant, day) == was.is_counted(household, grant, day)
    }
  }
}

// Every grant has as many households as it had, and as many new ones, up to any day.
spec fn has_same_counts(was: Book, now: Book) -> Bool {
  every grant: GrantId {
    every day: Date {
      every start: Date { counts_match(was, now, grant, day, start) }
    }
  }
}

spec fn counts_match(was: Book, now: Book, grant: GrantId, day: Date, start: Date) -> Bool {
  now.households_counted(grant, day) == was.households_counted(grant, day)
    and now.new_households_counted(grant, day, start)
      == was.new_households_counted(grant, day, start)
}

spec fn has_distinct_names(book: Book) -> Bool {
  every a, first in book.nicknames {
    every b, second in book.nicknames { a == b or name_key(first.name) != name_key(second.name) }
  }
}
