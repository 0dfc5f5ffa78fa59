// Recording a report that a funder was sent before its help was in this book.
part of book

// The grant's next report, if it added just these entries, wherever they are now.
pub fn Book.draft_outside_report(
  self,
  id: GrantId,
  acts: Set<EntryId>,
  through: Date,
  today: Date,
) -> Report {
  // Its dates follow the usual rules, and it takes only unreported help that the grant covers.
  claim succeeds
    == (@draft_report(id, through, today) returns _ and every act in acts {
      @entries.get(act) is some(entry)
        and entry.hold is not :reported(_)
        and @grants[id].terms.covers(entry.help)
        and entry.help.day <= through
    })

  // It follows on from the last report just as a usual one would.
  claim if succeeds {
    @draft_report(id, through, today) returns usual
      and result == Report {
        ..usual,
        to_date: result.to_date,
        late_entries: result.late_entries,
        is_outside: true,
      }
  }

  usual = @draft_report(id, through, today)
  for act in acts {
    help = @changeable_entry(act).help
    if not usual.terms.covers(help) { fail Refusal.ineligible }
    if help.day > through { fail Refusal.outside_period }
  }

  added = @entries.filter((key, _) => acts.has(key)).values()
  earlier = @entries.values().filter(entry => entry.grant == id and entry.is_reported())
  Report {
    ..usual,
    to_date: @tally(earlier + added, usual.terms.start),
    late_entries: added.count(entry => entry.help.day < usual.from),
    is_outside: true,
  }
}

// Moves some entries to a grant, and locks them in its next report.
pub fn Book.record_outside_report(
  edit self,
  id: GrantId,
  acts: Set<EntryId>,
  told: Told,
  today: Date,
) {
  claim if fails { identical(self, old self) }
  claim succeeds == ((old self).draft_outside_report(id, acts, told.through, today) returns _)
  claim identical(@nicknames, old @nicknames) and identical(@entries.keys(), (old @entries).keys())
  claim every other: GrantId {
    other == id or @grants.get(other) == (old @grants).get(other)
  }

  // The grant gains one report, with the households that the funder was told of.
  claim if succeeds {
    @grants[id].terms == old @grants[id].terms
      and @grants[id].reports.last() is some(report)
      and @grants[id].reports == old @grants[id].reports + [report]
      and report.is_outside
      and report.through == told.through
      and report.to_date.households == told.households
      and report.to_date.new_households == told.new_households
      and @grants[id].is_closed() == report.is_final()
  }

  // Those entries are locked, and no others. The rest stay put, unless their grant has now closed.
  claim if succeeds {
    every key, was in old @entries {
      @entries.get(key)
        == if acts.has(key) {
          Entry { help: was.help, grant: id, hold: :reported(@grants[id].reports.size) }
        } else if was.grant == id and was.hold is not :reported(_) and @grants[id].is_closed() {
          Entry { help: was.help }
        } else {
          was
        }
    }
  }

  draft = @draft_outside_report(id, acts, told.through, today)
  number = @grants[id].reports.size + 1
  is_final = draft.is_final()
  prove every key, it in @entries {
    if acts.has(key) {
      it.hold is not :reported(_)
        and @grants[id].terms.covers(it.help)
        and it.help.day <= draft.through
    }
  }

  for key, edit entry in @entries {
    invariant every it, was in old @entries {
      @entries.get(it)
        == if _rest.has(it) { was } else { recorded(was, acts.has(it), id, number, is_final) }
    }

    if acts.has(key) {
      entry = Entry { help: entry.help, grant: id, hold: :reported(number) }
    } else if is_final and entry.grant == id and not entry.is_reported() {
      entry.release()
    }
  }

  prove identical(@entries.keys(), (old @entries).keys())
  prove every key, was in old @entries {
    @entries.get(key) == recorded(was, acts.has(key), id, number, is_final)
  }

  proof recording_leaves_other_locks(old @entries, @entries, id)
  prove every other, grant in @grants { other == id or matches_its_locks(grant, other, @entries) }
  to_date = Figures {
    households: told.households,
    new_households: told.new_households,
    visits: locked_acts(@entries, id, :visit),
    parcels: locked_acts(@entries, id, :parcel),
  }

  @grants[id].reports.push(Report { ..draft, to_date })
  prove matches_its_locks(@grants[id], id, @entries)
  prove @grants[id].is_closed() == is_final and @grants[id].reports.size == number
  prove @grants[id].terms == old @grants[id].terms
  prove every key, entry in @entries { is_rightly_claimed(entry, @grants) } by {
    spec was = (old @entries)[key]
    prove entry == recorded(was, acts.has(key), id, number, is_final)
    prove is_rightly_claimed(was, old @grants)
    prove is_rightly_claimed(was, @grants)
    prove if acts.has(key) { @grants[id].terms.covers(entry.help) }
  }

  prove every key, entry in @entries { has_a_report(entry, @grants) } by {
    spec was = (old @entries)[key]
    prove entry == recorded(was, acts.has(key), id, number, is_final)
    prove has_a_report(was, old @grants) and is_rightly_claimed(was, old @grants)
  }
}
