// Counting households and acts of help for a grant.
part of book

pub fn Book.households_in(self, entries: [Entry]) -> Set<NicknameId> {
  claim every household: NicknameId {
    result.has(household) == entries.any(entry => @household_of(entry.help.nickname) == household)
  }

  var households = Set<NicknameId>()
  for entry in entries { households.add(@household_of(entry.help.nickname)) }
  households
}

// A household is returning if the charity had helped it, under any nickname and under any grant or
// none, before the given day. Otherwise it's new.
spec fn Book.is_returning(self, household: NicknameId, start: Date) -> Bool {
  (any _, nickname in @nicknames {
    nickname.household == household and nickname.was_helped_before_log
  })
    or (any _, entry in @entries {
      @household_of(entry.help.nickname) == household and entry.help.day < start
    })
}

pub fn Book.returning_households(self, start: Date) -> Set<NicknameId> {
  claim every household: NicknameId { result.has(household) == @is_returning(household, start) }

  var households = Set<NicknameId>()
  for _, nickname in @nicknames {
    if nickname.was_helped_before_log { households.add(nickname.household) }
  }

  for _, entry in @entries {
    if entry.help.day < start { households.add(@household_of(entry.help.nickname)) }
  }

  households
}

// Adds up some entries, for a grant that began on `start`.
pub fn Book.tally(self, entries: [Entry], start: Date) -> Figures {
  // Going through the households one at a time, each adds 1 if any of these entries is under any of
  // its nicknames. So it counts once, however many entries and nicknames it has.
  claim result.households == @nicknames.keys().count(id => @is_reached(id, entries))
  claim result.new_households
    == @nicknames.keys().count(id => @is_reached(id, entries) and not @is_returning(id, start))
  claim result.visits == entries.count(entry => entry.help.kind == :visit)
  claim result.parcels == entries.count(entry => entry.help.kind == :parcel)

  reached = @households_in(entries)
  returning = @returning_households(start)
  ids = @nicknames.keys()
  Figures {
    households: ids.count(id => reached.has(id)),
    new_households: ids.count(id => reached.has(id) and not returning.has(id)),
    visits: entries.count(entry => entry.help.kind == :visit),
    parcels: entries.count(entry => entry.help.kind == :parcel),
  }
}

spec fn Book.is_reached(self, household: NicknameId, entries: [Entry]) -> Bool {
  any entry in entries { @household_of(entry.help.nickname) == household }
}

// The entries that are claimed under a grant, up to and including a day.
pub fn Book.claimed(self, grant: GrantId, through: Date) -> List<Entry> {
  @entries.values().filter(entry => entry.grant == grant and entry.help.day <= through)
}

// What a grant has achieved by the end of a day.
pub fn Book.figures(self, grant: GrantId, through: Date) -> Figures {
  require @grants.has(grant)

  claim result.households == @households_counted(grant, through)
  claim result.new_households == @new_households_counted(grant, through, @grants[grant].terms.start)

  // A funder is never told of more households than there are, so no merged nickname is counted.
  claim result.new_households <= result.households
  claim result.households <= @nicknames.keys().count(id => @household_of(id) == id)

  // Only the grant's own entries count, and all of them do.
  claim result.visits + result.parcels
    == @entries.values().count(entry => entry.grant == grant and entry.help.day <= through)
  claim result.visits == @entries.values().count(entry => {
    entry.grant == grant and entry.help.day <= through and entry.help.kind == :visit
  })

  claim result.parcels == @entries.values().count(entry => {
    entry.grant == grant and entry.help.day <= through and entry.help.kind == :parcel
  })

  @tally(@claimed(grant, through), @grants[grant].terms.start)
}

// Each household adds 1 if the grant has helped it under any nickname.
spec fn Book.households_counted(self, grant: GrantId, through: Date) -> Int {
  @nicknames.keys().count(id => @is_counted(id, grant, through))
}

spec fn Book.new_households_counted(self, grant: GrantId, through: Date, start: Date) -> Int {
  @nicknames.keys().count(id => @is_counted(id, grant, through) and not @is_returning(id, start))
}

spec fn Book.is_counted(self, household: NicknameId, grant: GrantId, through: Date) -> Bool {
  any _, entry in @entries {
    entry.grant == grant
      and entry.help.day <= through
      and @household_of(entry.help.nickname) == household
  }
}
