// The page: its screens, and what none of them may do.
import calls { CallError }
import widgets/dialog
import ./layout { Layout }
import ./rules/book
import ./rules/example
import ./screens/backup
import ./screens/bring_in
import ./screens/grants
import ./screens/households
import ./screens/log
import ./screens/report
import ./screens/reports
import ./screens/today
import ./store
import ./turns

// None of these can be undone, so no screen does one without asking.
claim before store.send_report(_, _) { dialog.confirm returned true }
claim before store.bring_in(_, _, told) { told.is_empty() or dialog.confirm returned true }
claim before store.erase() { dialog.confirm returned true }
claim before store.discard_set_aside() { dialog.confirm returned true }
claim before store.close_example() { dialog.confirm returned true }

// No screen goes around those questions, or around the check that `store.save` makes.
claim never uses Storage.set except [store.save, store.erase, store.discard_set_aside]
claim never uses book.Book.send_report except [store.send_report, example.example_book]
claim never uses book.Book.record_outside_report except [store.bring_in]

// Nor does any write without waiting for its turn, which could undo another tab's save.
claim before Storage.set(_, _, _) { turns.wait_for_turn returned _ }

view NotFound(error: CallError) at else in Layout {
  <title>"Not found · Help Log"</title>
  <div class="empty">
    <h1>{error.message}</h1>
    <a href="/">"Go to today's page"</a>
  </div>
}
