// Steps that the prover needs for the book's claims about counts. None of this is compiled.
part of book

// No count changes while each household that has entries keeps them, and its history.
proof fn counts_follow_from_households(was: Book, now: Book) {
  require identical(now.entries, was.entries)
  require every _, entry in was.entries {
    spec household = was.household_of(entry.help.nickname)
    now.household_of(entry.help.nickname) == household and every day: Date {
      now.is_returning(household, day) == was.is_returning(household, day)
    }
  }

  claim has_same_counts(was, now)

  prove every grant: GrantId {
    every day: Date {
      every start: Date { counts_match(was, now, grant, day, start) }
    }
  } by {
    prove every id: NicknameId {
      if was.is_counted(id, grant, day) {
        was.nicknames.has(id)
          and now.nicknames.has(id)
          and was.is_returning(id, start) == now.is_returning(id, start)
      }
    }

    same_households_count_alike(was, now, grant, day, start)
  }
}

proof fn same_households_count_alike(was: Book, now: Book, grant: GrantId, day: Date, start: Date) {
  require every id: NicknameId {
    was.is_counted(id, grant, day) == now.is_counted(id, grant, day)
  }

  require every id: NicknameId {
    if was.is_counted(id, grant, day) {
      was.nicknames.has(id)
        and now.nicknames.has(id)
        and was.is_returning(id, start) == now.is_returning(id, start)
    }
  }

  claim counts_match(was, now, grant, day, start)

  counts_agree(
    was.nicknames,
    now.nicknames,
    id => was.is_counted(id, grant, day),
    id => now.is_counted(id, grant, day),
  )
  counts_agree(
    was.nicknames,
    now.nicknames,
    id => was.is_counted(id, grant, day) and not was.is_returning(id, start),
    id => now.is_counted(id, grant, day) and not now.is_returning(id, start),
  )
}

proof fn counts_agree(
  a: Map<NicknameId, Nickname>,
  b: Map<NicknameId, Nickname>,
  in_a: fn(NicknameId) -> Bool,
  in_b: fn(NicknameId) -> Bool,
) {
  require every id, _ in a { not in_a(id) or b.has(id) and in_b(id) }
  require every id, _ in b { not in_b(id) or a.has(id) and in_a(id) }
  claim a.keys().count(in_a) == b.keys().count(in_b)

  spec from_a = a.keys().filter(in_a)
  spec from_b = b.keys().filter(in_b)
  prove a.keys().all_distinct(id => id) and b.keys().all_distinct(id => id)
  prove from_a.all_distinct(id => id) and from_b.all_distinct(id => id)
  prove every id in from_a { from_b.has(id) }
  prove every id in from_b { from_a.has(id) }
  pigeonhole(from_a, id => id, from_b)
  pigeonhole(from_b, id => id, from_a)
}

// Sending leaves the grant with just the locked entries that its report counted, and other grants
// with those that they had.
proof fn locking_matches_the_report(
  was: Map<EntryId, Entry>,
  now: Map<EntryId, Entry>,
  id: GrantId,
  through: Date,
  number: Int,
) {
  require identical(now.keys(), was.keys())
  require every key, it in was { now.get(key) == locked(it, id, through, number) }
  require every _, it in was {
    if it.grant == id and it.hold is :reported(_) { it.help.day <= through }
  }

  claim locked_acts(now, id, :visit) == was.values()
    .count(it => it.grant == id and it.help.day <= through and it.help.kind == :visit)
  claim locked_acts(now, id, :parcel) == was.values()
    .count(it => it.grant == id and it.help.day <= through and it.help.kind == :parcel)
  claim every other: GrantId {
    every kind: Kind {
      other == id or locked_acts(now, other, kind) == locked_acts(was, other, kind)
    }
  }

  prove identical(now.values(), was.values().map(it => locked(it, id, through, number)))
  prove every other: GrantId {
    every kind: Kind {
      other == id or locked_acts(now, other, kind) == locked_acts(was, other, kind)
    }
  } by {
    prove locked_acts(now, other, kind) == now.values()
      .count(it => it.grant == other and it.hold is :reported(_) and it.help.kind == kind)
    prove locked_acts(was, other, kind) == was.values()
      .count(it => it.grant == other and it.hold is :reported(_) and it.help.kind == kind)
  }
}

spec fn locked(entry: Entry, id: GrantId, through: Date, number: Int) -> Entry {
  if entry.grant == id and entry.help.day <= through and entry.hold is not :reported(_) {
    Entry { ..entry, hold: :reported(number) }
  } else {
    entry
  }
}

spec fn recorded(entry: Entry, is_act: Bool, id: GrantId, number: Int, is_final: Bool) -> Entry {
  if is_act {
    return Entry { help: entry.help, grant: id, hold: :reported(number) }
  }

  is_let_go = is_final and entry.grant == id and entry.hold is not :reported(_)
  if is_let_go { Entry { help: entry.help } } else { entry }
}

// Other grants have as many locked entries as they had, if each lock that's new is to this one.
proof fn recording_leaves_other_locks(
  was: Map<EntryId, Entry>,
  now: Map<EntryId, Entry>,
  id: GrantId,
) {
  require identical(now.keys(), was.keys())
  require every key, it in was {
    now[key] == it
      or it.hold is not :reported(_) and (now[key].hold is not :reported(_) or now[key].grant == id)
  }

  claim every other: GrantId {
    every kind: Kind {
      other == id or locked_acts(now, other, kind) == locked_acts(was, other, kind)
    }
  }

  prove every other: GrantId {
    every kind: Kind {
      other == id or locked_acts(now, other, kind) == locked_acts(was, other, kind)
    }
  } by {
    prove locked_acts(now, other, kind) == was.keys().count(key => is_locked(now[key], other, kind))
    prove locked_acts(was, other, kind) == was.keys().count(key => is_locked(was[key], other, kind))
  }
}

// Every grant has as many locked entries as it had, if only unreported ones have changed.
proof fn unreported_changes_leave_locks(was: Map<EntryId, Entry>, now: Map<EntryId, Entry>) {
  require identical(now.keys(), was.keys())
  require every key, it in was {
    now[key] == it or it.hold is not :reported(_) and now[key].hold is not :reported(_)
  }

  claim every grant: GrantId {
    every kind: Kind {
      locked_acts(now, grant, kind) == locked_acts(was, grant, kind)
    }
  }
}

spec fn is_locked(entry: Entry, grant: GrantId, kind: Kind) -> Bool {
  entry.grant == grant and entry.hold is :reported(_) and entry.help.kind == kind
}
