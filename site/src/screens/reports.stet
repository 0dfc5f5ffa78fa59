// Each grant's sent reports, and the one that's next.
import icons { Icon }
import locale
import ../calendar
import ../layout { Layout }
import ../parts/grant_name { GrantName, color_of }
import ../rules/book { Book, Grant }
import ../rules/help { GrantId }
import ../rules/terms { Measure }
import ../store
import ../words

view Reports() at "/reports" in Layout {
  <title>"Reports · Help Log"</title>
  <header>
    <hgroup>
      <h1>"Reports"</h1>
      <p>"Each report picks up where the last one left off, so a funder can add them up."</p>
    </hgroup>
  </header>
  <div class="funders">
    for id in store.book.grants_by_deadline() key Int(id) {
      <Funder id={id} grant={store.book.grants[id]}/>
    }
  </div>
  if store.book.grants.is_empty() {
    <p class="empty">
      <span>"There's nobody to report to until you " <a href="/grants">"add a grant"</a> "."</span>
    </p>
  }
}

// What has changed in the reported figures since the latest report gave them.
fn corrections(book: Book, id: GrantId) -> List<Text> {
  sent = book.grants.get(id)?.reports.last()?.to_date else return []
  now = book.recount(id)
  Measure.all
    .filter(it => now.of(it) != sent.of(it))
    .map(it => "{now.of(it).with_noun(it.noun, it.plural)} (you said {sent.of(it)})")
}

view Funder(id: GrantId, grant: Grant) {
  live corrected = corrections(store.book, id)

  <article class="card stack funder grant-{color_of(id)}">
    <h2><GrantName id={id}/></h2>
    <ol class="trail">
      for index, report in grant.reports key index {
        <li class="sent">
          <Icon name={icons.lock}/>
          <div>
            <a href="/reports/{Int(id)}/sent/{index + 1}">{words.report_name(report, index + 1)}</a>
            " "
            <small>{words.dates(report.from, report.through)}</small>
            if report.is_outside { " " <small>{words.sent_outside}</small> }
          </div>
        </li>
      }
      if grant.next_period_end() is some(end) {
        <li>
          <Icon name={icons.pencil}/>
          <div>
            <strong>"Next report "</strong>
            if grant.is_report_due(calendar.today) { <span class="badge warning">"Due"</span> }
            " "
            <small>{words.dates(grant.unreported_from(), end)}</small>
          </div>
        </li>
      }
    </ol>
    if not @corrected.is_empty() {
      <p class="alert warning">
        "What you've reported now comes to {locale.list(@corrected)}. "
        if grant.is_closed() {
          "The final report has gone, so let the funder know."
        } else {
          "The next report will say so."
        }
      </p>
    }
    if grant.can_report(calendar.today) {
      <a
        class="button"
        class.primary={grant.is_report_due(calendar.today)}
        href="/reports/{Int(id)}/next"
        aria-label="Prepare the report to {grant.terms.name}"
      >
        "Prepare the report"
      </a>
    }
  </article>
}
