// Things that are waiting to be done, each as a link to where they're done.
import icons { Icon }
import ../store

pub view Reminders() {
  <ul class="reminders" aria-label="To do">
    for id in store.book.grants_by_deadline() key Int(id) {
      grant = store.book.grants[id]
      if grant.is_report_due(store.today) {
        <li>
          <a href="/reports/{Int(id)}/next">
            <Icon name={icons.send}/>"Report due to {grant.terms.name}"
          </a>
        </li>
      }
    }
    if not store.likely_pairs.is_empty() {
      <li>
        <a href="/households">
          <Icon name={icons.merge}/>
          {store.likely_pairs.size.with_noun("possible duplicate", "possible duplicates")}
        </a>
      </li>
    }
  </ul>
}
