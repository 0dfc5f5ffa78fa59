// Adding, changing and removing grants.
part of book

pub fn Grant.obstacle(self, help: Help) -> Obstacle? {
  if @terms.obstacle(help) is some(obstacle) { return obstacle }
  if @is_closed() { :closed } else { none }
}

pub fn Grant.can_take(self, help: Help) -> Bool {
  claim result == (@terms.covers(help) and not @is_closed())

  @obstacle(help) is none
}

pub fn Book.add_grant(edit self, terms: Terms) -> GrantId {
  claim not (old @grants).has(result) and @grants.get(result) == Grant { terms }
  claim keeps_other_grants(old self, self, result)

  id = GrantId(@next_id)
  @next_id += 1
  @grants[id] = Grant { terms }
  id
}

// Entries that the new terms don't cover are let go, so that another grant can have them. A
// reported entry can't be let go, so terms that leave one out are refused.
pub fn Book.revise_grant(edit self, id: GrantId, terms: Terms) {
  claim if fails { identical(self, old self) } else { @grants.get(id)?.terms == terms }
  claim keeps_other_grants(old self, self, id)

  // It's refused only to protect what has been reported.
  claim succeeds
    == ((old @grants).get(id) is some(was)
      and (was.reports.last() is none
        or was.reports.last() is some(last) and last.through <= terms.end)
      and every _, it in old @entries {
        if it.grant == id and it.hold is :reported(_) { terms.covers(it.help) }
      })

  // The grant keeps every entry that it can still take.
  claim if succeeds {
    every entry_id, was in old @entries {
      if was.grant == id and was.hold is :free | :by_hand {
        @entries[entry_id]
          == if @grants[id].can_take(was.help) { was } else { Entry { help: was.help } }
      }
    }
  }

  revised = Grant { ..copy (@grants.get(id) else fail Refusal.gone), terms }
  if revised.reported_through() is some(day) and day > terms.end { fail Refusal.already_reported }
  if @entries.any((_, it) => it.grant == id and it.is_reported() and not terms.covers(it.help)) {
    fail Refusal.already_reported
  }

  for _, edit entry in @entries {
    if entry.grant == id and not entry.is_reported() and not revised.can_take(entry.help) {
      entry.release()
    }
  }

  @grants[id] = revised
}

pub fn Book.remove_grant(edit self, id: GrantId) {
  claim if fails { identical(self, old self) } else { not @grants.has(id) }
  claim succeeds == ((old @grants).get(id)?.reports.size == 0)
  claim keeps_other_grants(old self, self, id)

  // The help that it paid for stays in the log.
  claim every entry_id, entry in old @entries { @entries.get(entry_id)?.help == entry.help }

  grant = @grants.get(id) else fail Refusal.gone
  if not grant.reports.is_empty() { fail Refusal.already_reported }
  for _, edit entry in @entries {
    if entry.grant == id { entry.release() }
  }

  @grants.swap_remove(id)
}

// The grant that ends first comes first, and those that are closed come last.
pub fn Book.grants_by_deadline(self) -> List<GrantId> {
  claim every id: GrantId { result.has(id) == @grants.has(id) }

  @grants.keys().sorted_by(id => (@grants[id].is_closed(), @grants[id].terms.end, Int(id)))
}

// Those that aren't closed, with the one that ends first coming first.
pub fn Book.open_grants(self) -> List<GrantId> {
  @grants_by_deadline().filter(id => not @grants[id].is_closed())
}
