// Shares the unreported entries among the grants. The plan that's made here is only a proposal:
// each part of it goes through `Book.assign`, which keeps the book's rules.
import time { Date }
import ./account { Account, Act, Standing }
import ./book { Book, Entry }
import ./finishing { rank_among }
import ./help { EntryId, GrantId, Help, Kind, NicknameId }
import ./need { Benefit }

part sharing/soundness

// An entry that's free to move. `order` follows the book's, and `choices` and `at` are positions in
// the plan's accounts.
type Piece { entry: EntryId, order: Size, act: Act, choices: List<Size>, at: Size }
  claim @choices.has(@at)

// Giving a piece to another of its choices. One that the plan ends up keeping becomes a shift.
data Transfer { piece: Size, to: Size }

// Each account has a rank, at the same position in `ranks`.
type Plan { accounts: List<Account>, ranks: List<Size>, rank_count: Size, pieces: List<Piece> = [] }
  // Looking for a better plan only changes which of its choices each piece is at.
  claim every method except [place, settle] { has_same_choices(old self, self) }

// Gives a grant to each entry that can have one, and shifts entries to where they're needed.
// Returns how many went from one grant to another.
pub fn share_out(edit book: Book, today: Date) -> ignorable Int {
  // It changes nothing about what help was given, and leaves pinned and reported entries alone.
  claim only_shares(old book, book)

  // No help goes unclaimed while an open grant could take it.
  claim every _, entry in book.entries {
    if can_be_placed(book, entry) { entry.grant is not none }
  }

  // The book never has to turn a transfer down, so the panic below is never reached.
  claim Book.assign never failed

  var plan = Plan.of(book, today)
  plan.settle()
  prove plan.is_sound(book)
  prove plan.is_complete(book)
  var shifted = 0
  for index, piece in plan.pieces {
    invariant only_shares(old book, book)
    invariant every done in 0..index { book.entries[plan.pieces[done].entry].grant is not none }

    prove is_allowed(piece, plan.grants(), old book)
    (was, now) = (book.entries[piece.entry].grant, plan.accounts[piece.at].grant)
    if was == now { continue }
    book.assign(piece.entry, now, today) catch _ { panic("the plan broke one of the book's rules") }
    if was is not none { shifted += 1 }
  }

  shifted
}

pub spec fn only_shares(was: Book, now: Book) -> Bool {
  identical(now.grants, was.grants)
    and identical(now.nicknames, was.nicknames)
    and (every id, _ in now.entries { was.entries.has(id) })
    and (every id, entry in was.entries {
      now.entries.get(id) is some(after)
        and after.help == entry.help
        and after.hold == entry.hold
        and (entry.hold == :free or after == entry)
    })
}

// Starts from where the entries are, and gives each one that has no grant the neediest that it can.
fn Plan.of(book: Book, today: Date) -> Plan {
  claim result.is_sound(book) and result.is_complete(book)

  // Where nothing else decides, an entry goes to the grant that ends first.
  grants = book.grants_by_deadline()
  all = book.grants.values()
  ranks = grants.map(id => rank_among(all, book.grants[id], today))
  accounts = grants.map(id => Account.empty(book, id, today))
  var plan = Plan { accounts, ranks, rank_count: (ranks.max() else 0) + 1 }
  var unplaced = List<Piece>()
  for id, entry in book.entries {
    invariant plan.accounts.size == grants.size
      and every index, grant in grants { plan.accounts[index].grant == grant }
    invariant every piece in plan.pieces { is_allowed(piece, grants, book) }
    invariant every piece in unplaced { is_allowed(piece, grants, book) }
    invariant every done, it in book.entries {
      if not _rest.has(done) and can_be_placed(book, it) {
        has_piece(plan.pieces, done) or has_piece(unplaced, done)
      }
    }

    act = Act.of(book, entry.help)
    at = grants.find_where(grant => entry.grant == grant)
    if at is some(account) { plan.accounts[account].add(act) }
    if entry.hold != :free { continue }

    choices = takers(book, grants, entry.help)
    first_choice = choices.first() else continue
    order = plan.pieces.size + unplaced.size
    piece = Piece { entry: id, order, act, choices, at: at else first_choice }
    if at is none { unplaced.push(piece) } else { plan.pieces.push(piece) }
  }

  // Entries that have only one choice go first, so that the others can fill in around them.
  queue = unplaced.sorted_by(piece => piece.choices.size)
  for next, piece in queue {
    invariant plan.accounts.size == grants.size
      and every index, grant in grants { plan.accounts[index].grant == grant }
    invariant every placed in plan.pieces { is_allowed(placed, grants, book) }
    invariant every id, entry in book.entries {
      if can_be_placed(book, entry) { has_piece(plan.pieces, id) or has_piece(queue[next..], id) }
    }

    plan.place(piece)
  }

  prove plan.grants() == grants
  plan
}

// The positions of the grants that can take some help.
fn takers(book: Book, grants: [GrantId], help: Help) -> List<Size> {
  proved require every grant in grants { book.grants.has(grant) }
  claim every at in result { at < grants.size }
  claim every at, grant in grants { result.has(at) == book.grants[grant].can_take(help) }

  var found = List<Size>()
  for at, grant in grants {
    if book.grants[grant].can_take(help) { found.push(at) }
  }

  found
}

fn Plan.place(edit self, take piece: Piece) {
  claim has_same_grants(old self, self)
  claim @pieces.size == old @pieces.size + 1
    and identical(@pieces[..old @pieces.size], old @pieces)
    and is_same_offer(piece, @pieces[@pieces.size - 1])

  for choice in piece.choices {
    if @gain(choice, piece.act) > @gain(piece.at, piece.act) { piece.at = choice }
  }

  @accounts[piece.at].add(piece.act)
  @pieces.push(piece)
}

// Which pairs of transfers are tried depends on the order of the pieces. The next plan will have
// them in the book's order, so this one ends in that order too, and leaves it nothing to find.
fn Plan.settle(edit self) {
  claim has_same_grants(old self, self)
  claim every now in @pieces {
    any was in old @pieces { is_same_offer(was, now) }
  }

  claim every was in old @pieces {
    any now in @pieces { is_same_offer(was, now) }
  }

  @improve()
  is_in_order = every index, piece in @pieces { piece.order == index }
  if is_in_order { return }
  @pieces.sort_by(piece => piece.order)
  @improve()
}

// Each round leaves less need than there was, so this ends.
fn Plan.improve(edit self) {
  loop {
    transfers = @distinct_transfers()
    if @best_transfer(transfers) is some(transfer) {
      _ = @make(transfer)
    } else if not @make_helpful_pair(transfers) and not @pass_on_within_household() {
      return
    }
  }
}

// Two transfers can help where neither would alone. Two grants may swap entries so that each
// reaches another household, or one may pass an entry on and be repaid by a third.
fn Plan.make_helpful_pair(edit self, transfers: [Transfer]) -> Bool {
  proved require every transfer in transfers { @offers(transfer) }

  for first in transfers {
    if @try_pair(first, transfers) { return true }
  }

  false
}

// A grant can pass on its only entry for a household, if it's repaid with another of that
// household's. `distinct_transfers` doesn't tell households apart, so these pairs are looked for
// here.
fn Plan.pass_on_within_household(edit self) -> Bool {
  var households = Map<NicknameId, List<Size>>()
  for index, piece in @pieces {
    households.get_or_insert(piece.act.household, []).push(index)
  }

  for _, indexes in households {
    for index in indexes {
      Piece { act, choices, at, .. } = copy @pieces[index]
      if @accounts[at].standing(act, counted: 1) == :repeat { continue }
      for to in choices {
        if to == at or @accounts[to].gain(act).unmet == 0 { continue }
        repayments = indexes
          .filter(it => @pieces[it].at != at and @pieces[it].choices.has(at))
          .map(it => Transfer { piece: it, to: at })
        if @try_pair(Transfer { piece: index, to }, repayments) { return true }
      }
    }
  }

  false
}

// Makes the first transfer and one of the others, if they're worth it together.
fn Plan.try_pair(edit self, first: Transfer, others: [Transfer]) -> Bool {
  proved require @offers(first) and every transfer in others { @offers(transfer) }

  benefit = @benefit(first)
  back = @make(first)
  second = others.first_where(transfer => {
    transfer.piece != first.piece and benefit.plus(@benefit(transfer)).is_worth_a_shift()
  })

  _ = @make(second else back)
  second is not none
}

// Most transfers have the same effect as many others, so this lists only one of each sort. It takes
// the latest entry, so that older ones stay put.
fn Plan.distinct_transfers(self) -> List<Transfer> {
  claim every transfer in result { @offers(transfer) }

  var transfers = Map<(Size, Size, Kind, Standing, Standing), Transfer>()
  for index, piece in @pieces {
    for to in piece.choices {
      if to == piece.at { continue }
      leaving = @accounts[piece.at].standing(piece.act, counted: 1)
      arriving = @accounts[to].standing(piece.act, counted: 0)
      transfers[(piece.at, to, piece.act.kind, leaving, arriving)] = Transfer { piece: index, to }
    }
  }

  transfers.values()
}

fn Plan.best_transfer(self, transfers: [Transfer]) -> Transfer? {
  transfers
    .filter(transfer => @benefit(transfer).is_worth_a_shift())
    .max_by(transfer => @benefit(transfer))
}

fn Plan.benefit(self, transfer: Transfer) -> Benefit {
  piece = @pieces[transfer.piece]
  @gain(transfer.to, piece.act).less(@ranks[piece.at], @accounts[piece.at].loss(piece.act))
}

fn Plan.gain(self, account: Size, act: Act) -> Benefit {
  Benefit.of_gain(@rank_count, @ranks[account], @accounts[account].gain(act))
}

// Returns the transfer that would take this one back.
fn Plan.make(edit self, transfer: Transfer) -> Transfer {
  proved require @offers(transfer)
  claim @offers(result)

  (act, from) = (@pieces[transfer.piece].act, @pieces[transfer.piece].at)
  @accounts[from].remove(act)
  @accounts[transfer.to].add(act)
  @pieces[transfer.piece].at = transfer.to
  Transfer { ..transfer, to: from }
}
