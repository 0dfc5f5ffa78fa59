// Says of each grant whether an entry counts toward it, and if not, why not.
import icons { Icon }
import locale
import time { Date }
import ../rules/book { Book, Entry }
import ../rules/finishing { has_first_call }
import ../rules/help { EntryId, GrantId }
import ./grant_name { GrantName }

pub data Verdict { key grant: GrantId, is_counted: Bool, reason: Text }

// The grant that has the entry comes first. Closed grants that never covered it are left out.
pub fn verdicts(book: Book, id: EntryId, today: Date) -> List<Verdict> {
  book.grants_by_deadline()
    .filter(
      it => not book.grants[it].is_closed() or book.grants[it].terms.covers(book.entries[id].help)
    )
    .map(grant => Verdict {
      grant,
      is_counted: book.entries[id].grant == grant,
      reason: reason(book, id, grant, today),
    })
    .sorted_by(verdict => not verdict.is_counted)
}

fn reason(book: Book, id: EntryId, grant: GrantId, today: Date) -> Text {
  (entry, terms) = (book.entries[id], book.grants[grant].terms)
  if entry.grant == grant { return "Counts here, {household_note(book, id, grant)}" }
  obstacle = book.grants[grant].obstacle(entry.help) else {
    if entry.hold != :free { return "Could count here" }
    if entry.grant is some(holder) and has_first_call(book, holder, grant, entry.help, today) {
      return "Could count here, but {book.grants[holder].terms.name} is finishing and needs it"
    }

    return "Could count here, but has no greater need"
  }

  match obstacle {
    :too_early => "Starts on {locale.date(terms.start)}"
    :too_late => "Ended on {locale.date(terms.end)}"
    :wrong_area => "Doesn't cover {entry.help.area}"
    :wrong_kind => "Doesn't pay for {entry.help.kind.plural}"
    :closed => "Its final report has been sent"
  }
}

// Entries are counted a report at a time, and otherwise as they were logged, whatever their days.
fn counting_order(id: EntryId, entry: Entry) -> (Int, Int) {
  (if entry.hold is :reported(number) { number } else { Int.max_value() }, Int(id))
}

// A household is counted for the first of its entries that the grant has.
fn household_note(book: Book, id: EntryId, grant: GrantId) -> Str {
  entry = book.entries[id]
  household = book.household_of(entry.help.nickname)
  has_earlier = book.entries.any((other_id, other) => {
    other.grant == grant
      and book.household_of(other.help.nickname) == household
      and counting_order(other_id, other) < counting_order(id, entry)
  })

  if has_earlier { return "for a household already counted" }
  is_returning = book.returning_households(book.grants[grant].terms.start).has(household)
  if is_returning { "and adds a returning household" } else { "and adds a new household" }
}

pub view Verdicts(verdicts: List<Verdict>) {
  <ul class="verdicts">
    for verdict in verdicts {
      <li class.counted={verdict.is_counted}>
        <Icon name={if verdict.is_counted { icons.circle_check } else { icons.minus }}/>
        <div><GrantName id={verdict.grant}/> " " <small>{verdict.reason}</small></div>
      </li>
    }
  </ul>
}
