// What makes a plan one that the book will accept. Only claims use these.
part of sharing

spec fn can_be_placed(book: Book, entry: Entry) -> Bool {
  entry.hold == :free and any _, grant in book.grants { grant.can_take(entry.help) }
}

// The piece is a free entry, and each of its choices is a grant that can take it.
spec fn is_allowed(piece: Piece, grants: [GrantId], book: Book) -> Bool {
  book.entries.get(piece.entry) is some(entry)
    and entry.hold == :free
    and every choice in piece.choices {
      choice < grants.size
        and book.grants.get(grants[choice]) is some(grant)
        and grant.can_take(entry.help)
    }
}

spec fn has_piece(pieces: [Piece], id: EntryId) -> Bool {
  any piece in pieces { piece.entry == id }
}

spec fn Plan.grants(self) -> [GrantId] { @accounts.map(account => account.grant) }

// The book would accept the plan, whichever choice each piece ends up at.
spec fn Plan.is_sound(self, book: Book) -> Bool {
  every piece in @pieces { is_allowed(piece, @grants(), book) }
}

// The plan leaves out no entry that a grant could take.
spec fn Plan.is_complete(self, book: Book) -> Bool {
  every id, entry in book.entries {
    if can_be_placed(book, entry) { has_piece(@pieces, id) }
  }
}

spec fn has_same_grants(was: Plan, now: Plan) -> Bool {
  now.accounts.size == was.accounts.size
    and every index, account in was.accounts { now.accounts[index].grant == account.grant }
}

spec fn is_same_offer(a: Piece, b: Piece) -> Bool { a.entry == b.entry and a.choices == b.choices }

spec fn has_same_choices(was: Plan, now: Plan) -> Bool {
  has_same_grants(was, now)
    and now.pieces.size == was.pieces.size
    and every index, piece in was.pieces { is_same_offer(piece, now.pieces[index]) }
}

spec fn Plan.offers(self, transfer: Transfer) -> Bool {
  transfer.piece < @pieces.size and @pieces[transfer.piece].choices.has(transfer.to)
}
