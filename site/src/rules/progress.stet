// How a grant's figures have grown, for drawing.
import time { Date }
import ./account { Account, Act }
import ./book { Book }
import ./help { GrantId }
import ./terms { Measure }

// The count at the end of a day. A grant's first day is day 1.
pub data Step { day: Int, count: Int }

// Has a step for each day on which the count rose.
pub fn progress(book: Book, grant: GrantId, measure: Measure) -> List<Step> {
  terms = book.grants[grant].terms
  var account = Account.empty(book, grant, terms.start), steps = List<Step>()
  for entry in book.claimed(grant, terms.end).sorted_by(entry => entry.help.day) {
    account.add(Act.of(book, entry.help))
    step = Step {
      day: time.days_between(terms.start, entry.help.day) + 1,
      count: account.count(measure),
    }

    if step.count == (steps.last()?.count else 0) { continue }
    if steps.last()?.day == step.day { steps.pop() }
    steps.push(step)
  }

  steps
}
