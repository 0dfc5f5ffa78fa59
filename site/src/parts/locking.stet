// Locking a report, and trying again if the browser can't save that.
import router
import widgets/toasts
import ../calendar
import ../rules/help { GrantId }
import ../rules/report { Report }
import ../setback { Setback }
import ../store
import ../words

// The draft that `lock` was last given.
var latest: Report? = none
var failures = 0
var is_retry_wanted = false

// It goes on until the report is saved, refused or given up, so one yes covers every try.
pub action lock(id: GrantId, number: Int, draft: Report) {
  restart if running

  (@latest, @failures) = (draft, 0)
  loop {
    await store.send_report(id, Report { ..draft, sent_on: calendar.today }) catch setback {
      if setback != :not_saved {
        toasts.show(setback.message(), kind: :error)
        return
      }

      (@failures, @is_retry_wanted) = (@failures + 1, false)
      Window.scroll_to("unsaved-report")
      await until @is_retry_wanted or not is_next(id, number)
      if is_next(id, number) { continue }
      return
    }

    router.replace("/reports/{Int(id)}/sent/{number}")
    return
  }
}

fn is_next(id: GrantId, number: Int) -> Bool {
  store.book.grants.get(id)?.reports.size == number - 1
}

pub view UnsavedReport() {
  if not lock.running or @failures == 0 { return }

  draft = @latest else return

  <p id="unsaved-report" class="alert danger" role="alert">
    <span>
      <strong>"Your report to {draft.terms.name} isn't saved. "</strong>
      "{Setback.not_saved.message()} "
      "It covers {words.dates(draft.from, draft.through)}, and stays a draft until it's saved. "
      if @failures > 1 {
        "That try failed too. Free some space, or else reload the page. "
      }
      <button class="link" on.click={@is_retry_wanted = true}>"Try saving again"</button>
      " · "
      <button class="link" on.click={lock.stop()}>"Leave it as a draft"</button>
    </span>
  </p>
}
