// Which grants are in their last days, and so have first call on entries.
import time { Date }
import ./book { Grant }

const finishing_days = 28

// Today is one of the days that are left. A grant goes on finishing after its last day, until its
// final report is sent.
fn is_finishing(grant: Grant, today: Date) -> Bool {
  not grant.is_closed() and time.days_between(today, grant.terms.end) + 1 <= finishing_days
}

// A grant's targets come before those of every grant with a higher rank. Grants with the same rank
// share by need.
pub fn rank_among(grants: [Grant], grant: Grant, today: Date) -> Size {
  grants.count(other => is_finishing(other, today) and other.terms.end < grant.terms.end)
}

// One open grant comes before another exactly when it ends first and has 28 days or fewer left.
pub proof fn finishing_grants_come_first(grants: [Grant], a: Grant, b: Grant, today: Date) {
  require grants.has(a) and grants.has(b) and not a.is_closed() and not b.is_closed()
  claim (rank_among(grants, a, today) < rank_among(grants, b, today))
    == (a.terms.end < b.terms.end and time.days_between(today, a.terms.end) < 28)
}
