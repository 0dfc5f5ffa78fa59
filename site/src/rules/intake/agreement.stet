// What it means for the book to agree with a row. Only claims use these.
part of intake

// The help has the row's day and kind, and its household goes by the row's nickname.
spec fn is_same_act(book: Book, row: Row, help: Help) -> Bool {
  help.day == row.day and help.kind == row.kind and any id, _ in book.nicknames {
    is_nickname(book, id, row.nickname)
      and book.household_of(id) == book.household_of(help.nickname)
  }
}

spec fn is_grant_named(book: Book, id: GrantId, name: Str) -> Bool {
  book.grants.get(id) is some(it) and name_key(it.terms.name) == name_key(name)
}

spec fn is_looked_up_as(book: Book, row: Row, item: Item) -> Bool {
  item.help.day == row.day
    and item.help.kind == row.kind
    and is_nickname(book, item.help.nickname, row.nickname)
    and if item.grant is some(id) {
      row.reported_to is some(name) and is_grant_named(book, id, name)
    }
}

spec fn is_taken_as(book: Book, row: Row, taken: Taken) -> Bool {
  is_looked_up_as(book, row, taken.item)
    and (taken.item.grant is none) == (row.reported_to is none)
    and book.entries.get(taken.entry) is some(entry)
    and Occasion.of(book, entry.help) == Occasion.of(book, taken.item.help)
}

spec fn is_locked_to(book: Book, id: EntryId, grant: GrantId) -> Bool {
  book.entries.get(id) is some(entry) and entry.grant == grant and entry.hold is :reported(_)
}

// No names, terms, help or earlier locks have changed, and each new lock is one that a row asks
// for.
spec fn only_locks(was: Book, now: Book, taken: [Taken]) -> Bool {
  identical(now.nicknames, was.nicknames)
    and (every id: GrantId { now.grants.get(id)?.terms == was.grants.get(id)?.terms })
    and (every id: EntryId { now.entries.get(id)?.help == was.entries.get(id)?.help })
    and (every id, entry in was.entries {
      if entry.hold is :reported(_) { now.entries.get(id) == entry }
    })
    and (every id, entry in now.entries {
      if entry.hold is :reported(_) and was.entries.get(id) != entry {
        any it in taken { it.entry == id and it.item.grant == entry.grant }
      }
    })
}
