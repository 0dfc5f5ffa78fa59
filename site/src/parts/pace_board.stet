// Every open grant's promises at a glance, as bars with a mark at what's due.
import ../calendar
import ../rules/pace { Pace, promises }
import ../rules/shifts { recent_shifts }
import ../store
import ../words
import ./grant_name { GrantName, color_of }
import ./pace_words { StatusBadge, advice, count_of_target, time_left }

pub fn headline() -> Text {
  paces = store.book.open_grants().flat_map(id => promises(store.book, id, calendar.today))
  behind = paces.count(pace => pace.status().needs_attention)
  if paces.is_empty() { return "There are no promises to keep." }
  if behind == 0 {
    is_any_closed = store.book.grants.any((_, grant) => grant.is_closed())
    return if is_any_closed { "Every open grant is on pace." } else { "Every promise is on pace." }
  }

  verb = if behind == 1 { "is" } else { "are" }
  "{behind} of {paces.size.with_noun("promise", "promises")} {verb} falling behind."
}

pub view PaceBoard() {
  <div class="card board">
    for id in store.book.open_grants() key Int(id) {
      grant = store.book.grants[id]
      <div class="grant-pace grant-{color_of(id)}">
        <header>
          <h2><GrantName id={id}/></h2>
          <small class="muted">{time_left(grant, calendar.today)}</small>
        </header>
        <p class="coverage muted">{words.coverage(grant.terms)}</p>
        for pace in promises(store.book, id, calendar.today) { <PaceBar pace={pace}/> }
      </div>
    }
    if store.book.open_grants().is_empty() {
      <p class="empty">
        <span>"No grant is open. " <a href="/grants">"Add one"</a> " to follow its pace."</span>
      </p>
    } else {
      <p class="key muted">"The upright mark on each bar is where it should be by today."</p>
    }
    <Shifts/>
  </div>
}

view PaceBar(pace: Pace) {
  <div class="pace {pace.status().name}">
    <span class="measure">{pace.measure.label}</span>
    <span class="number">{count_of_target(pace)}</span>
    <div class="bar" role="img" aria-label="{pace.due()} due by now">
      <div class="short" style.width="{percent(pace.due(), pace)}%"></div>
      <div class="done" style.width="{percent(pace.count, pace)}%"></div>
      <div class="due" style.left="{percent(pace.due(), pace)}%"></div>
    </div>
    <StatusBadge pace={pace}/>
    if pace.status().needs_attention { <small class="advice muted">{advice(pace)}</small> }
  </div>
}

fn percent(count: Int, pace: Pace) -> F64 {
  F64(min(count, pace.target) * 1000 / pace.target) / 10.0
}

view Shifts() {
  live flows = recent_shifts(store.book, calendar.today)

  if @flows.is_empty() { return }
  <div class="shifts">
    <h3>"Shifted this week to where they were needed"</h3>
    for flow in @flows key (Int(flow.from), Int(flow.to)) {
      <p>
        "{flow.entries.with_noun("entry", "entries")} from "
        <GrantName id={flow.from}/>
        " to "
        <GrantName id={flow.to}/>
      </p>
    }
  </div>
}
