// Saying that a household has moved, which corrects the area of its entries from that day on.
part of book

// `from` is the household's first day in the area.
pub data Move { household: NicknameId, area: Name, from: Date }

// Whether help went to the household after its move, and yet has some other area.
pub fn Book.is_misplaced(self, help: Help, move: Move) -> Bool {
  @household_of(help.nickname) == move.household
    and help.day >= move.from
    and help.area != move.area
}

// The entries that a move would change. One that's in a sent report never changes.
pub fn Book.entries_to_move(self, move: Move) -> Set<EntryId> {
  claim every id: EntryId {
    result.has(id)
      == (@entries.get(id) is some(entry)
        and @nicknames[entry.help.nickname].household == move.household
        and move.from <= entry.help.day
        and entry.help.area != move.area
        and entry.hold is :free | :by_hand)
  }

  Set.of(@entries.keys().filter(id => {
    @is_misplaced(@entries[id].help, move) and not @entries[id].is_reported()
  }))
}

// As with any correction, an entry keeps its grant if that still covers it.
pub fn Book.move_household(edit self, move: Move, today: Date) {
  claim succeeds == (move.from <= today)
  claim if fails { identical(self, old self) }
  claim identical(@nicknames, old @nicknames) and identical(@grants, old @grants)

  // It changes just the entries that it said it would, and of their help, only the area.
  claim if succeeds {
    every id, was in old @entries {
      spec help = Help { ..was.help, area: move.area }
      @entries.get(id)
        == if not (old self).entries_to_move(move).has(id) {
          was
        } else if was.grant is some(grant) and not @grants[grant].can_take(help) {
          Entry { help }
        } else {
          Entry { ..was, help }
        }
    }
  }

  // It never touches help from before that day, or another household's.
  claim every id, was in old @entries {
    if was.help.day < move.from or @nicknames[was.help.nickname].household != move.household {
      @entries.get(id) == was
    }
  }

  // It adds no entry and loses none.
  claim identical(@entries.keys(), old @entries.keys())

  if move.from > today { fail Refusal.in_the_future }
  for id in @entries_to_move(move) {
    help = Help { ..@entries[id].help, area: move.area }
    if not @is_allowed(help, @entries[id].grant) { @entries[id].release() }
    @entries[id].help = help
  }
}
