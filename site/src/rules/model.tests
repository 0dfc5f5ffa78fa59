// Runs a made-up history, and after each step checks the book against the brief in the plainest
// way. Nothing here calls the book's own tests of eligibility or its counting.
import json
import random
import time { Date }
import ./book { Book, Entry, Move }
import ./figures { Figures }
import ./fixtures { date }
import ./help { EntryId, GrantId, Help, Kind }
import ./household { all_households }
import ./progress { progress }
import ./report { Told }
import ./sharing { share_out }
import ./terms { Measure, Targets, Terms }

type Person = ann | bo | cy | di
type Area = quay | mill
type Few = Int where 0 <= it <= 5

data Deed { person: Person, kind: Kind, area: Area, days_ago: Few }

// A short grant is finishing from the outset, and a long one may start to as the days pass.
data Deal { start: Few, length: Few, is_long: Bool, area: Area?, kind: Kind?, targets: [Few; 4] }

type Step =
  | give(Deed)
  | correct(Few, Deed)
  | remove(Few)
  | pin(Few, Few)
  | revise(Few, Deal)
  | merge(Person, Person)
  | separate(Person)
  | report(Few)
  | outside_report(Few, left_out: Few, households: Few)
  | unpin(Few)
  | swap_grant(Few, Deal)
  | rename(Person, Person)
  | old_friend(Person, Bool)
  | move_house(Person, Area, days_ago: Few)
  | wait

fn day(number: Int) -> Date {
  date("2026-01-01").plus_days(number) else panic("no such day")
}

fn terms_of(deal: Deal) -> Terms {
  [households, new_households, visits, parcels] = deal.targets
  Terms {
    name: "Fund",
    start: day(deal.start),
    end: day(deal.start + deal.length * 3 + if deal.is_long { 30 } else { 0 }),
    areas: if deal.area is some(area) { [area.name] } else { [] },
    kinds: if deal.kind is some(kind) { [kind] } else { [:visit, :parcel] },
    targets: Targets { households, new_households, visits, parcels },
  }
}

fn help_of(edit book: Book, deed: Deed, today: Int) -> Help {
  nickname = book.nickname_for(deed.person.name)
  Help { day: day(today - deed.days_ago), nickname, kind: deed.kind, area: deed.area.name }
}

fn take_step(edit book: Book, edit today: Int, step: Step) {
  (entries, grants) = (book.entries.keys(), book.grants.keys())
  match step {
    :give(deed) => _ = book.log(help_of(edit book, deed, today), day(today))
    :correct(n, deed) => {
      book.correct(entries.get(n) else return, help_of(edit book, deed, today), day(today))
    }
    :remove(n) => book.remove_entry(entries.get(n) else return)
    :pin(n, grant) => book.pin(entries.get(n) else return, grants.get(grant))
    :revise(n, deal) => book.revise_grant(grants[n % 3], terms_of(deal))
    :merge(a, b) => book.merge(book.nickname_for(a.name), book.nickname_for(b.name))
    :separate(person) => book.separate(book.nickname_for(person.name))
    :report(n) => {
      through = [day(today), book.grants[grants[n % 3]].terms.end].min() else return
      book.send_report(grants[n % 3], book.draft_report(grants[n % 3], through, day(today)))
    }
    :outside_report(n, left_out, households) => {
      terms = copy book.grants[grants[n % 3]].terms
      through = [day(today), terms.end].min() else return
      acts = entries.filter(id => {
        not book.entries[id].is_reported() and is_eligible(terms, book.entries[id].help)
      })

      told = Told { through, households, new_households: households / 2 }
      locked = Set.of(acts[min(left_out, acts.size)..])
      book.record_outside_report(grants[n % 3], locked, told, day(today))
    }
    :unpin(n) => book.unpin(entries.get(n) else return)
    :swap_grant(n, deal) => {
      book.remove_grant(grants[n % 3])
      _ = book.add_grant(terms_of(deal))
    }
    :rename(person, name) => book.rename(book.nickname_for(person.name), name.name)
    :old_friend(person, was_helped) => {
      book.set_helped_before_log(book.household_of(book.nickname_for(person.name)), was_helped)
    }
    :move_house(person, area, days_ago) => {
      household = book.household_of(book.nickname_for(person.name))
      move_house(edit book, Move { household, area: area.name, from: day(today - days_ago) }, today)
    }
    :wait => today += 2
  }
}

// A move comes to the same as opening each entry from that day on, and correcting it if it can be.
fn move_house(edit book: Book, move: Move, today: Int) {
  var by_hand = copy book
  for id, entry in book.entries {
    if book.nicknames[entry.help.nickname].household != move.household { continue }
    if entry.help.day < move.from { continue }
    by_hand.correct(id, Help { ..entry.help, area: move.area }, day(today)) catch _ {}
  }

  differing = book.entries.keys().filter(id => by_hand.entries[id] != book.entries[id])
  expect book.entries_to_move(move) == Set.of(differing)
  book.move_household(move, day(today)) catch _ { panic("the move was refused") }
  expect book == by_hand
}

fn is_eligible(terms: Terms, help: Help) -> Bool {
  if help.day < terms.start or help.day > terms.end { return false }
  terms.kinds.has(help.kind) and (terms.areas.size == 0 or terms.areas.has(help.area))
}

fn homes_of(book: Book, entries: [Entry]) -> List<Int> {
  var homes = entries.map(entry => Int(book.nicknames[entry.help.nickname].household)).sorted()
  homes.dedup()
  homes
}

fn figures_of(book: Book, claimed: [Entry], start: Date) -> Figures {
  homes = homes_of(book, claimed)
  earlier_homes = homes_of(book, book.entries.values().filter(entry => entry.help.day < start))
    + book.nicknames.values().filter(it => it.was_helped_before_log).map(it => Int(it.household))
  Figures {
    households: homes.size,
    new_households: homes.count(home => not earlier_homes.has(home)),
    visits: claimed.count(entry => entry.help.kind == :visit),
    parcels: claimed.count(entry => entry.help.kind == :parcel),
  }
}

fn plain_figures(book: Book, grant: GrantId) -> Figures {
  claimed = book.entries.values().filter(entry => entry.grant == grant)
  figures_of(book, claimed, book.grants[grant].terms.start)
}

fn is_open(book: Book, grant: GrantId) -> Bool {
  book.grants[grant].reports.all(report => report.through < book.grants[grant].terms.end)
}

fn is_finishing(book: Book, grant: GrantId, today: Int) -> Bool {
  is_open(book, grant) and book.grants[grant].terms.end <= day(today + 27)
}

// How far each of a grant's promises is from its target.
fn gaps_of(book: Book, grant: GrantId) -> List<Int> {
  figures = plain_figures(book, grant)
  Measure.all.map(it => max(0, book.grants[grant].terms.targets.of(it) - figures.of(it)))
}

fn gaps(book: Book) -> List<Int> { book.grants.keys().flat_map(grant => gaps_of(book, grant)) }

// No entry is left out, or left where a transfer would help some promise and harm none.
fn expect_nothing_wasted(book: Book, id: EntryId, entry: Entry) {
  for grant, it in book.grants {
    if not is_open(book, grant) or not is_eligible(it.terms, entry.help) { continue }
    expect entry.grant is not none
    (before, after) = (gaps(book), gaps(with_transfer(book, id, grant)))
    expect before == after or range_of(after).any(i => after[i] > before[i])
  }
}

// The free entries that a grant could take from another.
fn on_offer(book: Book, grant: GrantId) -> List<(EntryId, GrantId)> {
  book.entries.keys().filter_map(id => {
    entry = book.entries[id]
    holder = try entry.grant
    is_offered = entry.hold == :free and is_eligible(book.grants[grant].terms, entry.help)
    if is_offered and holder != grant { some((id, holder)) } else { none }
  })
}

fn with_transfer(take book: Book, id: EntryId, grant: GrantId) -> Book {
  book.pin(id, grant) catch _ { panic("an eligible grant refused the entry") }
  book
}

fn is_set_back(was: Book, now: Book, grant: GrantId) -> Bool {
  (before, after) = (gaps_of(was, grant), gaps_of(now, grant))
  range_of(after).any(i => after[i] > before[i])
}

// An entry that would bring this grant nearer to a target is never with a grant that ends later,
// nor with one that a later grant could repay in full.
fn expect_first_call(book: Book, grant: GrantId) {
  end = book.grants[grant].terms.end
  for (id, holder) in on_offer(book, grant) {
    moved = with_transfer(book, id, grant)
    if gaps_of(moved, grant) == gaps_of(book, grant) { continue }
    expect book.grants[holder].terms.end <= end
    for (repayment, payer) in on_offer(book, holder) {
      if book.grants[payer].terms.end <= end { continue }
      expect is_set_back(book, with_transfer(moved, repayment, holder), holder)
    }
  }
}

// Shifting sets none of a grant's promises back, unless another open grant ends as soon.
fn expect_nothing_lost(was: Book, now: Book, grant: GrantId) {
  end = now.grants[grant].terms.end
  if now.grants.any((id, it) => id != grant and is_open(now, id) and it.terms.end <= end) { return }
  expect not is_set_back(was, now, grant)
}

fn range_of(numbers: [Int]) -> List<Int> { List.filled_by(numbers.size, i => i) }

// A funder who adds up the reports gets the latest total, and no act is in two of them.
fn expect_reports_add_up(book: Book, id: GrantId) {
  reports = book.grants[id].reports
  for measure in Measure.all {
    added = reports.sum(report => report.line(measure).correction + report.line(measure).added)
    expect added == (reports.last()?.to_date.of(measure) else 0)
  }

  for index, report in reports {
    locked = book.entries.count((_, it) => it.grant == id and it.hold == :reported(index + 1))
    expect report.line(:visits).added + report.line(:parcels).added == locked
  }
}

// Charts and sharing out keep running totals of their own, which no claim covers.
fn expect_charts_agree(book: Book, id: GrantId) {
  start = book.grants[id].terms.start
  claimed = book.entries.values().filter(entry => entry.grant == id)
  for measure in Measure.all {
    steps = progress(book, id, measure)
    for entry in claimed {
      so_far = claimed.filter(it => it.help.day <= entry.help.day)
      drawn = steps.last_where(step => step.day <= time.days_between(start, entry.help.day) + 1)
      expect (drawn?.count else 0) == figures_of(book, so_far, start).of(measure)
    }
  }
}

// The Households screen lists each household once, with the help under all of its nicknames.
fn expect_households_listed(book: Book) {
  listed = all_households(book)
  expect listed.keys().map(id => Int(id)).sorted() == homes_of(book, book.entries.values())
  for id, household in listed {
    nicknames = book.nicknames.filter((_, it) => it.household == id)
    own = book.entries.values().filter(it => nicknames.has(it.help.nickname)).map(it => it.help)
    expect household.names().sorted() == nicknames.map((_, it) => Text(it.name)).sorted()
    expect household.was_helped_before_log == nicknames.any((_, it) => it.was_helped_before_log)
    expect household.visits == own.count(help => help.kind == :visit)
    expect household.parcels == own.count(help => help.kind == :parcel)
    expect household.first_helped == own.map(help => help.day).min()
    expect household.last_helped == own.map(help => help.day).max()

    last_day = book.entries.filter(
      (_, it) => nicknames.has(it.help.nickname) and it.help.day == household.last_helped
    )
    expect last_day.keys().max_by(it => Int(it)).map(it => Text(last_day[it].help.area))
      == household.area
  }
}

test "every history keeps the brief's rules" (
  deals: [Deal; 3],
  past: [Deed; 6],
  steps: List<Step>,
) {
  set_time_limit(120s)
  var book = Book(), today = 5
  for deal in deals { _ = book.add_grant(terms_of(deal)) }
  for deed in past { take_step(edit book, edit today, :give(deed)) }
  for step in steps.first_items(25) {
    sent = book.entries.filter((_, entry) => entry.hold is :reported(_))
    take_step(edit book, edit today, step) catch _ {}
    book.forget_unused_households()
    unshared = copy book
    share_out(edit book, day(today))

    for id, entry in sent { expect book.entries.get(id) == entry }
    for id, entry in book.entries {
      if entry.grant is some(grant) { expect is_eligible(book.grants[grant].terms, entry.help) }
      if entry.hold == :free { expect_nothing_wasted(book, id, entry) }
    }

    for id, grant in book.grants {
      expect book.figures(id, grant.terms.end) == plain_figures(book, id)
      expect_reports_add_up(book, id)
      expect_charts_agree(book, id)
      if is_finishing(book, id, today) {
        expect_first_call(book, id)
        expect_nothing_lost(unshared, book, id)
      }
    }

    expect_households_listed(book)

    // Reading tests the book's claims, and mustn't turn down a book that the page has saved.
    expect json.try_decode<Book>(json.encode(book)) == book

    // Sharing out again moves nothing, so entries don't wander between grants.
    expect share_out(edit book, day(today)) == 0
  }
}

// Three grants compete on day 9 for a few households' entries, none of which has been placed. This
// needs pairs of transfers far more often than a history does.
fn crowded_book(seed: Int) -> Book {
  var book = Book(), rng = random.new(seed)
  for _ in 0..3 {
    var targets: [Few; 4] = [0; 4]
    for _ in 0..2 { targets[rng.below(4)] = rng.below(6) }
    deal = Deal {
      start: rng.below(6),
      length: 3 + rng.below(3),
      is_long: rng.below(3) == 0,
      area: if rng.below(2) == 0 { some(:quay) } else { none },
      kind: none,
      targets,
    }

    _ = book.add_grant(terms_of(deal))
  }

  for _ in 0..10 {
    nickname = book.nickname_for(Person.all[rng.below(4)].name)
    (kind, area) = (Kind.all[rng.below(2)], Area.all[rng.below(2)].name)
    help = Help { day: day(rng.below(10)), nickname, kind, area }
    _ = book.log(help, day(9)) catch _ { panic("the help was refused") }
  }

  book
}

test "in a crowded book, finishing grants have first call, and one run settles it" {
  set_time_limit(120s)
  for seed in 0..3000 {
    var book = crowded_book(seed)
    share_out(edit book, day(9))
    for id in book.grants.keys() {
      if is_finishing(book, id, 9) { expect_first_call(book, id) }
    }

    expect share_out(edit book, day(9)) == 0
  }
}

// Each grant wants just one thing, so one often holds what only another can use.
fn choosy_book(seed: Int) -> Book {
  var book = Book(), rng = random.new(seed)
  for _ in 0..2 + rng.below(2) {
    var targets: [Few; 4] = [0; 4]
    targets[rng.below(4)] = 1 + rng.below(5)
    (start, length, is_long) = (rng.below(3), 3 + rng.below(3), rng.below(4) > 0)
    _ = book.add_grant(terms_of(Deal { start, length, is_long, area: none, kind: none, targets }))
  }

  for _ in 0..7 {
    nickname = book.nickname_for(Person.all[rng.below(4)].name)
    help = Help { day: day(rng.below(10)), nickname, kind: Kind.all[rng.below(2)], area: "quay" }
    _ = book.log(help, day(9)) catch _ { panic("the help was refused") }
  }

  book
}

fn books_one_transfer_from(book: Book) -> List<Book> {
  book.grants.keys()
    .flat_map(grant => on_offer(book, grant).map(it => with_transfer(book, it.0, grant)))
}

test "no two transfers are left that together would help one promise and harm none" {
  set_time_limit(120s)
  for seed in 0..600 {
    var book = choosy_book(seed)
    share_out(edit book, day(9))
    before = gaps(book)
    for moved in books_one_transfer_from(book).flat_map(it => books_one_transfer_from(it)) {
      after = gaps(moved)
      expect before == after or range_of(after).any(i => after[i] > before[i])
    }
  }
}
