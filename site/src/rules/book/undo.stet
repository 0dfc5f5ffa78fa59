// Undo, which goes back to an earlier version of the book.
part of book

// Taking back a rename is a rename too, since a download may have been made in between.
pub fn go_back(edit book: Book, earlier: Book) {
  undone =
    book.nicknames.filter((id, it) => (earlier.nicknames.get(id)?.name else it.name) != it.name)
  book.replace_with(earlier)
  for id, nickname in undone {
    // There and back, so that the name that's taken away is kept as an old one.
    book.rename(id, nickname.name)
    book.rename(id, earlier.nicknames[id].name)
  }
}

// The ids that were given out since aren't used again, because a screen or a pair that was told
// apart may still have one.
pub fn Book.replace_with(edit self, other: Book) {
  claim succeeds == keeps_what_was_sent(old self, other)
  claim if fails {
    identical(self, old self)
  } else {
    identical(@grants, other.grants)
      and identical(@nicknames, other.nicknames)
      and identical(@entries, other.entries)
  }

  if not keeps_what_was_sent(self, other) { fail Refusal.already_reported }
  self = Book { ..other, next_id: max(@next_id, other.next_id) }
}
