// One report: a draft to look over and lock, or one that has been sent.
import browser
import icons { Icon }
import locale
import time { Date }
import widgets/dialog
import widgets/toasts
import ../calendar
import ../layout { Layout }
import ../parts/locking
import ../parts/report_sheet { ReportSheet, as_spreadsheet, as_text }
import ../rules/book { Book, Grant }
import ../rules/help { GrantId, tidy }
import ../rules/report { Report }
import ../store
import ../words

view DraftScreen(grant: Int) at "/reports/{grant}/next" in Layout {
  <title>"Draft report · Help Log"</title>
  if store.book.grants.get(GrantId(grant)) is some(found) and found.can_report(calendar.today) {
    <Draft key={found.reports.size} id={GrantId(grant)} grant={found}/>
  } else {
    <Missing>"There's nothing to report for this grant just now."</Missing>
  }
}

view Draft(id: GrantId, grant: Grant) {
  var through: Date? = [grant.next_period_end() else calendar.today, calendar.today].min()
  var author = latest_author(store.book)
  live draft = draft_of(id, @through, @author)
  live number = grant.reports.size + 1

  // Another try would lock the draft as it was, so editing it withdraws that offer.
  <form
    class="report"
    on.input={locking.lock.stop()}
    on.submit={await send(id, @number, @draft else return)}
  >
    <div class="tools">
      <a href="/reports">"← All reports"</a>
      <h1>"Check, then lock"</h1>
      <p>
        "These figures can still change as entries shift. Marking the report as sent fixes them, and then you can copy, print or download it."
      </p>
      <label>"Your charity's name" <input value={edit @author}/></label>
      <label>"Include help up to" <input type="date" value={edit @through}/></label>
      if not store.likely_pairs.is_empty() {
        <p class="alert warning">
          <span>
            "Some households may be duplicates. " <a href="/households">"Check them first."</a>
          </span>
        </p>
      }
    </div>
    <div class="figures">
      if @draft is some(draft) {
        <ReportSheet report={draft} number={@number} is_draft={true}/>
      } else {
        <p class="card problem" role="alert">{words.choose_a_day(grant, calendar.today)}</p>
      }
    </div>
    <button class="primary send" disabled={@draft is none}>
      <Icon name={icons.lock}/>"Mark as sent"
    </button>
  </form>
}

fn latest_author(book: Book) -> Text {
  reports = book.grants.values().flat_map(grant => grant.reports).filter(it => not it.is_outside)
  reports.max_by(report => report.sent_on)?.author else ""
}

fn draft_of(id: GrantId, through: Date?, author: Str) -> Report? {
  store.book.draft_report(id, try through, calendar.today, author: tidy(author)) catch _ { none }
}

// The draft is the one that was on the screen, which the book refuses if it has gone stale.
fn send(id: GrantId, number: Int, take draft: Report) {
  entries = draft.line(:visits).added + draft.line(:parcels).added
  locks =
    "This locks {entries.with_noun("entry", "entries")} to {draft.terms.name}, and can't be undone."
  closes = if draft.is_final() {
    " It's the final report, so the grant will take no more."
  } else {
    ""
  }

  if not await dialog.confirm(
    "Mark this report as sent?",
    detail: "{locks}{closes}",
    accept: "Lock the report",
  ) {
    return
  }

  locking.lock(id, number, draft)
}

view SentScreen(grant: Int, number: Int) at "/reports/{grant}/sent/{number}" in Layout {
  live found = if number < 1 {
    none
  } else {
    store.book.grants.get(GrantId(grant))?.reports.get(number - 1)
  }

  <title>"Report {number} · Help Log"</title>
  if @found is some(report) {
    <Sent id={GrantId(grant)} report={report} number={number}/>
  } else {
    <Missing>"There's no such report."</Missing>
  }
}

view Sent(id: GrantId, report: Report, number: Int) {
  fn copy_text() {
    is_copied = await Clipboard.write(as_text(report, number))
    toasts.show(
      if is_copied {
        "Copied, ready to paste into an email."
      } else {
        "This browser wouldn't copy it."
      }
    )
  }

  <div class="report">
    <div class="tools">
      <a href="/reports">"← All reports"</a>
      <h1>
        if report.is_outside { "Already with the funder" } else { "Ready for the funder" }
      </h1>
      <p>
        "This report was locked on {locale.date(report.sent_on)}, and will always read as it does now."
      </p>
      <button class="primary" on.click={await copy_text()}>
        <Icon name={icons.clipboard}/>"Copy as text"
      </button>
      <button on.click={Window.print()}><Icon name={icons.printer}/>"Print"</button>
      <button
        on.click={Files.download(File([as_spreadsheet(report)], "report-{report.through}.csv"))}
      >
        <Icon name={icons.download}/>"Download a spreadsheet"
      </button>
      if store.wants_backup_of(id, number) {
        <p class="alert warning">
          "Back this report up. If you had to restore an older backup, its help could be claimed again."
        </p>
        <button on.click={await store.download_backup()}>
          <Icon name={icons.archive}/>"Download a backup"
        </button>
      }
    </div>
    <ReportSheet report={report} number={number} is_draft={false}/>
  </div>
}

view Missing(children: view()) {
  <div class="empty"><p>children()</p><a href="/reports">"All reports"</a></div>
}
