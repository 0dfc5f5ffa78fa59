// Asks before two households are merged, and shows what that does to each funder's count.
import locale
import time { Date }
import widgets/dialog
import ../calendar
import ../rules/book { Book }
import ../rules/help { Kind, NicknameId }
import ../rules/sharing { share_out }
import ../rules/terms { Measure }
import ../store

pub data Merge { duplicate: NicknameId, kept: NicknameId }

fn effects(book: Book, merge: Merge, today: Date) -> List<Text> {
  var merged = copy book
  merged.merge(merge.duplicate, merge.kept) catch _ { return [] }
  share_out(edit merged, today)
  var lines = List<Text>()
  for id in book.grants_by_deadline() {
    terms = book.grants[id].terms
    (before, after) = (book.figures(id, terms.end), merged.figures(id, terms.end))
    changes = Measure.all
      .filter(it => before.of(it) != after.of(it))
      .map(it => "{it.plural} {before.of(it)} → {after.of(it)}")
    if not changes.is_empty() { lines.push("{terms.name}: {changes.join(", ")}") }
  }

  lines
}

fn acts_of(book: Book, household: NicknameId) -> Set<(Date, Kind)> {
  entries = book.entries.values().filter(it => book.household_of(it.help.nickname) == household)
  Set.of(entries.map(it => (it.help.day, it.help.kind)))
}

// The same help on the same day under both nicknames may be one act that was logged twice.
fn doubles(book: Book, merge: Merge) -> List<Text> {
  shared = acts_of(book, merge.duplicate).intersection(acts_of(book, merge.kept))
  shared.map(((day, kind)) => "a {kind.noun} on {locale.date(day)}")
}

pub view MergeDialog(merge: Merge, on.close) {
  var problem: Text? = none
  live duplicate = store.households.get(merge.duplicate)?.name else ""
  live kept = store.households.get(merge.kept)?.name else ""
  live changes = effects(store.book, merge, calendar.today)
  live doubled = doubles(store.book, merge)

  fn submit() {
    (from, into) = (merge.duplicate, merge.kept)
    @problem =
      await store.attempt("Merged {@duplicate} into {@kept}.", book => book.merge(from, into))
    if @problem is none { await on.close() }
  }

  <dialog.Dialog class="roomy" aria-label="Merge households" on.close={on.close()}>
    <form on.submit={await submit()}>
      <h2>"Merge {@duplicate} into {@kept}?"</h2>
      if @changes.is_empty() {
        <p class="effects">"No grant's totals would change."</p>
      } else {
        <ul class="effects">
          for line in @changes { <li>{line}</li> }
        </ul>
      }
      if not @doubled.is_empty() {
        <p class="alert warning">
          "Both have {locale.list(@doubled)}. If anything was logged twice, delete the extra entry from the log."
        </p>
      }
      <p class="muted">
        "Reports that you've sent stay as they are, and the next one carries any correction. You can separate the two again later."
      </p>
      if @problem is some(message) { <p class="problem" role="alert">{message}</p> }
      <footer>
        <button type="button" on.click={on.close()}>"Cancel"</button>
        <button class="primary">"Merge them"</button>
      </footer>
    </form>
  </dialog.Dialog>
}
