// Saying that a household has moved, which corrects the area of its entries from that day on.
part of book

// `from` is the household's first day in the area.
pub data Move { household: NicknameId, area: Name, from: Date }

// Whether help went to the household after its move, and yet has some other area.
pub fn Book.is_misplaced(self, help: Help, move: Move) -> Bool {
  @household_of(help.nickname) == move.household
    and help.day >= move.from
    and help.area != move.area
}

// The entries that a move would change. One that's in a sent report never changes.
pub fn Book.entries_to_move(self, move: Move) -> Set<EntryId> {
  claim every id: EntryId {
    result.has(id) == (@entries.get(id) is some(entry) and @is_changed_by(entry, move))
  }

  Set.of(@entries.keys().filter(id => {
    @is_misplaced(@entries[id].help, move) and not @entries[id].is_reported()
  }))
}

spec fn Book.is_changed_by(self, entry: Entry, move: Move) -> Bool {
  @nicknames.get(entry.help.nickname)?.household == move.household
    and move.from <= entry.help.day
    and entry.help.area != move.area
    and entry.hold is :free | :by_hand
}

pub fn Book.move_household(edit self, move: Move, today: Date) {
  claim succeeds == (move.from <= today)
  claim if fails { identical(self, old self) }
  claim identical(@nicknames, old @nicknames) and identical(@grants, old @grants)

  // It changes just the entries that `entries_to_move` gives, and of their help, only the area.
  claim every id, was in old @entries { old @is_changed_by(was, move) or @entries.get(id) == was }
  claim if succeeds {
    every id, was in old @entries {
      if old @is_changed_by(was, move) { @entries[id].help == Help { ..was.help, area: move.area } }
    }
  }

  // As with any correction, an entry keeps its grant just if that still covers it.
  claim every id, was in old @entries {
    spec help = @entries[id].help
    if old @is_changed_by(was, move) {
      if was.grant is some(grant) and not @grants[grant].can_take(help) {
        @entries[id] == Entry { help }
      } else {
        @entries[id] == Entry { ..was, help }
      }
    }
  }

  // It never touches help from before that day, or another household's.
  claim every id, was in old @entries {
    if was.help.day < move.from or @nicknames[was.help.nickname].household != move.household {
      @entries.get(id) == was
    }
  }

  // It adds no entry and loses none.
  claim identical(@entries.keys(), old @entries.keys())

  if move.from > today { fail Refusal.in_the_future }
  moving = @entries_to_move(move)
  for id, edit entry in @entries {
    if moving.has(id) { entry = entry.in_area(move.area, @grants) }
  }

  prove every id, was in old @entries {
    @entries[id] == if moving.has(id) { was.in_area(move.area, @grants) } else { was }
  }

  proof unreported_changes_leave_locks(old @entries, @entries)
}

fn Entry.in_area(self, area: Name, grants: Map<GrantId, Grant>) -> Entry {
  help = Help { ..@help, area }
  if @grant is some(id) and not grants[id].can_take(help) { return Entry { help } }
  Entry { ..self, help }
}
