// What a change has to leave alone. Only claims use these.
part of book

// Nothing differs but the one entry.
spec fn keeps_other_entries(was: Book, now: Book, changed: EntryId) -> Bool {
  identical(now.nicknames, was.nicknames)
    and identical(now.grants, was.grants)
    and every id: EntryId { id == changed or now.entries.get(id) == was.entries.get(id) }
}

// Every other grant is as it was, with the entries that it had.
spec fn keeps_other_grants(was: Book, now: Book, changed: GrantId) -> Bool {
  identical(now.nicknames, was.nicknames)
    and (every id: GrantId { id == changed or now.grants.get(id) == was.grants.get(id) })
    and (every id, entry in was.entries { entry.grant == changed or now.entries.get(id) == entry })
}

// Nothing differs but the one nickname.
spec fn keeps_other_nicknames(was: Book, now: Book, changed: NicknameId) -> Bool {
  identical(now.entries, was.entries)
    and identical(now.grants, was.grants)
    and every id: NicknameId {
      id == changed or now.nicknames.get(id) == was.nicknames.get(id)
    }
}

// The household is in the same grants' figures, up to any day, and is as new as it was.
spec fn counts_as_before(was: Book, now: Book, household: NicknameId) -> Bool {
  every day: Date {
    now.is_returning(household, day) == was.is_returning(household, day) and every grant: GrantId {
      now.is_counted(household, grant, day) == was.is_counted(household, grant, day)
    }
  }
}

// Every grant has as many households as it had, and as many new ones, up to any day.
spec fn has_same_counts(was: Book, now: Book) -> Bool {
  every grant: GrantId {
    every day: Date {
      every start: Date { counts_match(was, now, grant, day, start) }
    }
  }
}

spec fn counts_match(was: Book, now: Book, grant: GrantId, day: Date, start: Date) -> Bool {
  now.households_counted(grant, day) == was.households_counted(grant, day)
    and now.new_households_counted(grant, day, start)
      == was.new_households_counted(grant, day, start)
}

// No count changes while each household that has entries keeps them, and its history.
proof fn counts_follow_from_households(was: Book, now: Book) {
  require identical(now.entries, was.entries)
  require every _, entry in was.entries {
    spec household = was.household_of(entry.help.nickname)
    now.household_of(entry.help.nickname) == household and every day: Date {
      now.is_returning(household, day) == was.is_returning(household, day)
    }
  }

  claim has_same_counts(was, now)

  prove every grant: GrantId {
    every day: Date {
      every start: Date { counts_match(was, now, grant, day, start) }
    }
  } by {
    prove every id: NicknameId {
      was.is_counted(id, grant, day) == now.is_counted(id, grant, day)
    }

    prove every id: NicknameId {
      if was.is_counted(id, grant, day) {
        was.nicknames.has(id)
          and now.nicknames.has(id)
          and was.is_returning(id, start) == now.is_returning(id, start)
      }
    }

    counts_agree(
      was.nicknames.keys(),
      now.nicknames.keys(),
      id => was.is_counted(id, grant, day),
      id => now.is_counted(id, grant, day),
    )
    counts_agree(
      was.nicknames.keys(),
      now.nicknames.keys(),
      id => was.is_counted(id, grant, day) and not was.is_returning(id, start),
      id => now.is_counted(id, grant, day) and not now.is_returning(id, start),
    )
  }
}

proof fn counts_agree(
  a: [NicknameId],
  b: [NicknameId],
  in_a: fn(NicknameId) -> Bool,
  in_b: fn(NicknameId) -> Bool,
) {
  require a.all_distinct(id => id) and b.all_distinct(id => id)
  require every id in a { not in_a(id) or b.has(id) and in_b(id) }
  require every id in b { not in_b(id) or a.has(id) and in_a(id) }
  claim a.count(in_a) == b.count(in_b)

  prove a.filter(in_a).all_distinct(id => id)
  prove b.filter(in_b).all_distinct(id => id)

  pigeonhole(a.filter(in_a), id => id, b.filter(in_b))
  pigeonhole(b.filter(in_b), id => id, a.filter(in_a))
}
