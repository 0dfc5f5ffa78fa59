// Which grants are in their last days, and so have first call on entries.
import time { Date }
import ./account { Account, Act }
import ./book { Book, Grant }
import ./help { GrantId, Help }

const finishing_days = 28

// Today is one of the days that are left. A grant goes on finishing after its last day, until its
// final report is sent.
fn is_finishing(grant: Grant, today: Date) -> Bool {
  not grant.is_closed() and time.days_between(today, grant.terms.end) + 1 <= finishing_days
}

// A grant's targets come before those of every grant with a higher rank. Grants with the same rank
// share by need.
pub fn rank_among(grants: [Grant], grant: Grant, today: Date) -> Size {
  grants.count(other => is_finishing(other, today) and other.terms.end < grant.terms.end)
}

// Whether the grant that has some help comes before another, and would be further from a target
// without it.
pub fn has_first_call(
  book: Book,
  holder: GrantId,
  other: GrantId,
  help: Help,
  today: Date,
) -> Bool {
  all = book.grants.values()
  if rank_among(all, book.grants[holder], today) >= rank_among(all, book.grants[other], today) {
    return false
  }

  var account = Account.empty(book, holder, today)
  for _, entry in book.entries {
    if entry.grant == holder { account.add(Act.of(book, entry.help)) }
  }

  account.loss(Act.of(book, help)).unmet > 0
}

// One open grant comes before another exactly when it ends first and has 28 days or fewer left.
pub proof fn finishing_grants_come_first(grants: [Grant], a: Grant, b: Grant, today: Date) {
  require grants.has(a) and grants.has(b) and not a.is_closed() and not b.is_closed()
  claim (rank_among(grants, a, today) < rank_among(grants, b, today))
    == (a.terms.end < b.terms.end and time.days_between(today, a.terms.end) < 28)
}
