// The charity's book: its grants, its households and every act of help. Other modules can read it
// but can only change it through its methods, and each of those has to keep the claims below.
import json { Json }
import time { Date }
import ./help { EntryId, GrantId, Help, Kind, Name, NicknameId, area_key, name_key, tidy }
import ./figures { Figures }
import ./report { Report, Told }
import ./terms { Obstacle, Terms }

part book/grants
part book/entries
part book/households
part book/old_names
part book/moving
part book/counting
part book/reports
part book/outside
part book/areas
part book/undo
part book/unchanged
part book/lemmas

pub data Grant is Json { terms: Terms, reports: List<Report> = [] }

// What keeps an entry where it is. A grant's reports are numbered from 1.
pub type Hold is Json = free | by_hand | reported(number: Int)

// The last time that sharing out took an entry from one grant and gave it to another.
pub data Shift is Json { from: GrantId, day: Date }

// An entry has room for only one grant, so it can't be claimed under two.
pub data Entry is Json {
  help: Help,
  grant: GrantId? = none,
  hold: Hold = :free,
  shift: Shift? = none,
}

// A household is known by the id of its main nickname. Merging two only changes where their
// nicknames point, so it touches no entry and can always be taken back.
pub data Nickname is Json {
  name: Name,
  household: NicknameId,
  was_helped_before_log: Bool = false,
  old_names: List<OldName> = [],
}

pub type Book {
  pub readonly grants: Map<GrantId, Grant>,
  pub readonly nicknames: Map<NicknameId, Nickname>,
  pub readonly entries: Map<EntryId, Entry>,
  next_id: Int,
}
  // No act of help is claimed under a grant for which it's ineligible.
  claim every _, entry in @entries { is_rightly_claimed(entry, @grants) }
  // Entries in a report already sent are never reassigned.
  claim every method { keeps_what_was_sent(old self, self) }
  // Only sending a report, or recording one that was sent, locks an entry or adds to the reports.
  claim every method except [send_report, record_outside_report, replace_with] {
    every id, entry in @entries {
      if entry.hold is :reported(_) { (old @entries).get(id) == entry }
    }
  }
  claim every method except [send_report, record_outside_report, replace_with] {
    every id, grant in @grants {
      grant.reports.size == ((old @grants).get(id)?.reports.size else 0)
    }
  }
  // Only a report or a change of terms closes a grant, and the page asks before each.
  claim every method except [send_report, record_outside_report, revise_grant, replace_with] {
    every id, grant in @grants {
      if grant.is_closed() { (old @grants).get(id) == grant }
    }
  }
  // An act of help is never entered a second time, lost or rewritten by the way.
  claim every method except [log, replace_with] {
    every id, _ in @entries { (old @entries).has(id) }
  }
  claim every method except [correct, move_household, remove_entry, replace_with] {
    every id, was in old @entries { @entries.get(id)?.help == was.help }
  }
  // Which nicknames make up a household, and whether it's new, change only when someone says so.
  claim every method except [merge, separate, forget_unused_households, replace_with] {
    every id, was in old @nicknames { @nicknames.get(id)?.household == was.household }
  }
  claim every method except [set_helped_before_log, forget_unused_households, replace_with] {
    every id, was in old @nicknames {
      @nicknames.get(id)?.was_helped_before_log == was.was_helped_before_log
    }
  }
  // No name that a spreadsheet may use is lost by the way.
  claim every method except [rename, forget_unused_households, replace_with] {
    every id, was in old @nicknames {
      @nicknames.get(id) is some(now) and now.name == was.name and now.old_names == was.old_names
    }
  }
  // The acts of help that a funder has been told of are just those that are locked to its grant.
  // allow(slow-guard): it reads the entries twice for each grant, and a charity has few grants.
  claim every id, grant in @grants { matches_its_locks(grant, id, @entries) }
  claim every _, entry in @entries { has_a_report(entry, @grants) }
  claim every _, entry in @entries { @nicknames.has(entry.help.nickname) }
  claim every _, nickname in @nicknames {
    @nicknames.get(nickname.household)?.household == nickname.household
  }
  // Nothing that's added can take the place of something that's there.
  claim every id, _ in @grants { Int(id) < @next_id }
  claim every id, _ in @nicknames { Int(id) < @next_id }
  claim every id, _ in @entries { Int(id) < @next_id }
  claim every method { @next_id >= old @next_id }

// Reading a book tests the claims too, so a damaged or edited file can't bring in a broken one.
pub Book is Json

// Why a change was turned down. The book is then left as it was.
pub type Refusal =
  | gone
  | ineligible
  | in_the_future
  | name_taken
  | already_reported
  | pinned
  | outside_period
  | out_of_date

pub fn Book.new() -> Book {
  Book { grants: Map(), nicknames: Map(), entries: Map(), next_id: 1 }
}

pub fn Book.is_empty(self) -> Bool { @grants.is_empty() and @entries.is_empty() }

// The harm that the first of the book's claims is there to prevent, said without its helpers.
pub proof fn no_funder_pays_for_help_outside_its_terms(book: Book, id: EntryId, grant: GrantId) {
  require book.entries.get(id)?.grant == grant
  claim book.grants.has(grant)

  spec help = book.entries[id].help
  spec terms = book.grants[grant].terms
  claim terms.start <= help.day and help.day <= terms.end
  claim terms.areas.size == 0 or any area in terms.areas { area == help.area }
  claim any kind in terms.kinds { kind == help.kind }
}

fn is_rightly_claimed(entry: Entry, grants: Map<GrantId, Grant>) -> Bool {
  id = entry.grant else return not entry.is_reported()
  grant = grants.get(id) else return false
  if entry.hold is :reported(number) and not (1 <= number <= grant.reports.size) { return false }
  grant.terms.covers(entry.help)
}

fn matches_its_locks(grant: Grant, id: GrantId, entries: Map<EntryId, Entry>) -> Bool {
  told = grant.reports.last()?.to_date else Figures {}
  told.visits == locked_acts(entries, id, :visit)
    and told.parcels == locked_acts(entries, id, :parcel)
}

fn locked_acts(entries: Map<EntryId, Entry>, grant: GrantId, kind: Kind) -> Int {
  entries.count((_, it) => it.grant == grant and it.hold is :reported(_) and it.help.kind == kind)
}

// A locked entry is within what its grant has reported, and any other has a report still to come.
fn has_a_report(entry: Entry, grants: Map<GrantId, Grant>) -> Bool {
  grant = grants.get(entry.grant else return true) else return false
  last = grant.reports.last() else return true
  if entry.hold is :reported(_) {
    entry.help.day <= last.through
  } else {
    last.through < grant.terms.end
  }
}
