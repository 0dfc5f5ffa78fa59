// Drafting a report, and sending it, which locks its entries for good.
part of book

pub fn Entry.is_reported(self) -> Bool { @hold is :reported(_) }

pub fn Grant.reported_through(self) -> Date? { @reports.last()?.through }

// Once its final report has gone, a grant has no way to report more help, so it takes none.
pub fn Grant.is_closed(self) -> Bool {
  claim result == (@reports.size > 0 and @terms.end <= @reports[@reports.size - 1].through)

  @reported_through() is some(day) and day >= @terms.end
}

// The first day that no report has covered.
pub fn Grant.unreported_from(self) -> Date {
  claim if not @is_closed() {
    result.day_number() == max(
      @terms.start.day_number(),
      (@reports.last()?.through.day_number() else @terms.start.day_number() - 1) + 1,
    )
  }

  day = @reported_through()?.plus_days(1) else return @terms.start
  if day > @terms.start { day } else { @terms.start }
}

// The last day that a report can run to.
pub fn Grant.last_day_to_report(self, today: Date) -> Date {
  if today < @terms.end { today } else { @terms.end }
}

pub fn Grant.can_report(self, today: Date) -> Bool {
  claim result
    == (not @is_closed()
      and @terms.start <= today
      and (@reports.is_empty() or @reports[@reports.size - 1].through < today))

  not @is_closed() and @unreported_from() <= today
}

// The last day that the next report should cover. It's none if the grant is closed.
pub fn Grant.next_period_end(self) -> Date? {
  if @is_closed() { none } else { @terms.period_end_after(@reported_through()) }
}

pub fn Grant.is_report_due(self, today: Date) -> Bool {
  @next_period_end() is some(end) and end < today
}

// The entries in a grant's sent reports, counted as the households are known today.
pub fn Book.recount(self, id: GrantId) -> Figures {
  require @grants.has(id)

  spec start = @grants[id].terms.start
  claim result.households == @nicknames.keys().count(it => @was_reported(it, id))
  claim result.new_households
    == @nicknames.keys().count(it => @was_reported(it, id) and not @is_returning(it, start))
  claim result.visits == locked_acts(@entries, id, :visit)
    and result.parcels == locked_acts(@entries, id, :parcel)

  reported = @entries.values().filter(entry => entry.grant == id and entry.is_reported())
  prove every it: NicknameId { @is_reached(it, reported) == @was_reported(it, id) }
  @tally(reported, @grants[id].terms.start)
}

spec fn Book.was_reported(self, household: NicknameId, grant: GrantId) -> Bool {
  any _, entry in @entries {
    entry.grant == grant
      and entry.hold is :reported(_)
      and @household_of(entry.help.nickname) == household
  }
}

pub fn Book.draft_report(
  self,
  id: GrantId,
  through: Date,
  today: Date,
  author: Str = "",
) -> Report {
  claim if succeeds {
    @grants.has(id) and result.through == through and result.to_date == @figures(id, through)
  }

  // It starts from just what the funder was last told, and corrects that by the recount.
  claim if succeeds {
    result.reported_before == (@grants[id].reports.last()?.to_date else Figures {})
  }

  claim if succeeds { result.recounted == @recount(id) }
  claim if succeeds {
    result.terms == @grants[id].terms and result.author == author and result.sent_on == today
  }

  // Its period follows on from the last one's, and may end on any day of the grant that has come.
  claim succeeds
    == (@grants.get(id) is some(grant)
      and through <= today
      and grant.terms.start <= through <= grant.terms.end
      and (grant.reports.is_empty() or grant.reports[grant.reports.size - 1].through < through))
  claim if succeeds {
    result.from == @grants[id].unreported_from()
      and result.from <= through
      and result.late_entries == @entries.values()
        .count(it => it.grant == id and it.hold is :free | :by_hand and it.help.day < result.from)
  }

  // A funder who adds up the reports never counts an act of help twice, or a household. No act is
  // taken back, and a household is added only if no earlier report had any of its nicknames.
  claim if succeeds {
    result.recounted.visits == result.reported_before.visits
      and result.recounted.parcels == result.reported_before.parcels
  }

  claim if succeeds {
    result.to_date.visits
        + result.to_date.parcels
        - result.recounted.visits
        - result.recounted.parcels
      == @entries.values()
        .count(it => it.grant == id and it.hold is :free | :by_hand and it.help.day <= through)
  }

  claim if succeeds {
    result.to_date.households - result.recounted.households
      == @nicknames.keys().count(it => @is_counted(it, id, through) and not @was_reported(it, id))
  }

  claim if succeeds {
    result.to_date.new_households - result.recounted.new_households == @nicknames.keys().count(
      it => @is_counted(it, id, through)
        and not @was_reported(it, id)
        and not @is_returning(it, result.terms.start)
    )
  }

  grant = @grants.get(id) else fail Refusal.gone
  if through > today { fail Refusal.in_the_future }
  from = grant.unreported_from()
  if grant.is_closed() or through < from or through > grant.terms.end {
    fail Refusal.outside_period
  }

  Report {
    terms: grant.terms,
    author,
    from,
    through,
    sent_on: today,
    reported_before: grant.reports.last()?.to_date else Figures {},
    recounted: @recount(id),
    to_date: @figures(id, through),
    late_entries: @claimed(id, through).count(it => not it.is_reported() and it.help.day < from),
  }
}

// Takes the draft that was on the screen, and refuses it if the book no longer gives those figures.
pub fn Book.send_report(edit self, id: GrantId, draft: Report) {
  claim if fails { identical(self, old self) }
  claim if succeeds {
    @grants[id].reports == old @grants[id].reports + [draft]
      and draft.to_date == old @figures(id, draft.through)
  }

  // A draft is taken exactly when every part of it is up to date.
  claim if (old self).draft_report(
    id,
    draft.through,
    draft.sent_on,
    author: draft.author,
  ) returns now {
    succeeds == (now == draft)
  } else {
    fails
  }

  claim keeps_other_grants(old self, self, id)
  claim if succeeds { @grants[id].terms == old @grants[id].terms }

  // A report that calls itself final closes its grant, and no other does.
  claim if succeeds { @grants[id].is_closed() == draft.is_final() }

  // Every entry that the report counted is locked where it was, and no other entry is touched.
  claim if succeeds {
    every entry_id, was in old @entries {
      if was.grant == id and was.help.day <= draft.through {
        @entries[entry_id].is_reported()
          and @entries[entry_id].grant == id
          and (was.hold is :reported(_)
            or @entries[entry_id].hold == :reported(@grants[id].reports.size))
      } else {
        @entries[entry_id] == was
      }
    }
  }

  if @draft_report(id, draft.through, draft.sent_on, author: draft.author) != draft {
    fail Refusal.out_of_date
  }

  number = @grants[id].reports.size + 1
  for _, edit entry in @entries {
    if entry.grant == id and entry.help.day <= draft.through and not entry.is_reported() {
      entry.hold = :reported(number)
    }
  }

  proof locking_matches_the_report(old @entries, @entries, id, draft.through, number)
  prove locked_acts(@entries, id, :visit) == draft.to_date.visits
  prove locked_acts(@entries, id, :parcel) == draft.to_date.parcels
  prove every other, grant in @grants { other == id or matches_its_locks(grant, other, @entries) }
  @grants[id].reports.push(draft)
  prove matches_its_locks(@grants[id], id, @entries)
}

// Whether `now` still has all that had been sent in `was`: each report word for word, and each
// reported entry unchanged, under the same grant and in the same report.
pub fn keeps_what_was_sent(was: Book, now: Book) -> Bool {
  // `replace_with` and the book's claim both call this, so it needs a claim of its own.
  spec keeps_entries = every id, entry in was.entries {
    if entry.hold is :reported(_) { now.entries.has(id) and now.entries[id] == entry }
  }

  spec keeps_reports = every id, grant in was.grants {
    every index, report in grant.reports { now.grants.get(id)?.reports.get(index) == report }
  }

  claim result == (keeps_entries and keeps_reports)

  (every id, entry in was.entries { not entry.is_reported() or now.entries.get(id) == entry })
    and (every id, grant in was.grants {
      grant.reports.is_empty()
        or now.grants.get(id) is some(kept) and kept.reports.starts_with(grant.reports)
    })
}
