// Things that are waiting to be done, each as a link to where they're done.
import icons { Icon }
import time
import ../calendar
import ../store

const days_between_backups = 30

// Until there's been a backup, the days are counted from the first entry.
fn is_backup_due() -> Bool {
  first_entry = store.book.entries.values().map(entry => entry.help.day).min() else return false
  since = store.backed_up_on else first_entry
  not store.is_example and time.days_between(since, calendar.today) >= days_between_backups
}

pub view Reminders() {
  <ul class="reminders" aria-label="To do">
    for id in store.book.grants_by_deadline() key Int(id) {
      grant = store.book.grants[id]
      if grant.is_report_due(calendar.today) {
        <li>
          <a href="/reports/{Int(id)}/next">
            <Icon name={icons.send}/>"Report due to {grant.terms.name}"
          </a>
        </li>
      }
    }
    if not store.likely_pairs.is_empty() {
      <li>
        <a href="/households">
          <Icon name={icons.merge}/>
          {store.likely_pairs.size.with_noun("possible duplicate", "possible duplicates")}
        </a>
      </li>
    }
    if store.wants_backup or is_backup_due() {
      <li><a href="/backup"><Icon name={icons.archive}/>"Time for a backup"</a></li>
    }
  </ul>
}
