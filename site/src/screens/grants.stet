// Each grant, with its terms and a chart for each promise.
import icons { Icon }
import locale
import ../calendar
import ../layout { Layout }
import ../parts/grant_dialog { GrantDialog }
import ../parts/grant_name { GrantName, color_of }
import ../parts/pace_chart { PaceChart }
import ../parts/pace_words { StatusBadge, advice, count_of_target, time_left }
import ../rules/book { Grant }
import ../rules/help { GrantId }
import ../rules/pace { Pace, promises }
import ../rules/progress { progress }
import ../rules/terms { Targets }
import ../store
import ../words

view Grants() at "/grants" in Layout {
  var is_adding = false

  <title>"Grants · Help Log"</title>
  <header>
    <hgroup>
      <h1>"Grants"</h1>
      <p>
        "The solid line is the help that counts so far. The dashed one is the pace you promised."
      </p>
    </hgroup>
    <button class="primary" on.click={@is_adding = true}>
      <Icon name={icons.plus}/>"Add a grant"
    </button>
  </header>
  for id in store.book.grants_by_deadline() key Int(id) {
    <GrantCard id={id} grant={store.book.grants[id]}/>
  }
  if store.book.grants.is_empty() {
    <p class="empty">
      "There are no grants yet. Add one, and help that it covers will count toward it."
    </p>
  }
  if @is_adding { <GrantDialog id={none} on.close={@is_adding = false}/> }
}

view GrantCard(id: GrantId, grant: Grant) {
  var is_editing = false

  terms = grant.terms

  <article class="card stack grant grant-{color_of(id)}">
    <header>
      <hgroup>
        <h2><GrantName id={id}/><span class="badge">{time_left(grant, calendar.today)}</span></h2>
        <p class="terms">"{words.coverage(terms)}, {words.dates(terms.start, terms.end)}"</p>
      </hgroup>
      <button class="ghost" aria-label="Edit {terms.name}" on.click={@is_editing = true}>
        <Icon name={icons.pencil}/>"Edit"
      </button>
    </header>
    <div class="promises">
      for pace in promises(store.book, id, calendar.today) {
        <Promise id={id} grant={grant} pace={pace}/>
      }
    </div>
    if terms.targets == Targets {} {
      <p class="muted">"This grant has no targets, so it takes only what no other grant needs."</p>
    }
  </article>
  if @is_editing { <GrantDialog id={id} on.close={@is_editing = false}/> }
}

view Promise(id: GrantId, grant: Grant, pace: Pace) {
  terms = grant.terms

  <div class="promise {pace.status().name}">
    <header><h3>{pace.measure.label}</h3><StatusBadge pace={pace}/></header>
    <p class="count">
      "{count_of_target(pace)} "
      if not grant.is_closed() {
        <small class="muted">"{pace.due().with_commas()} due by now"</small>
      }
    </p>
    <PaceChart
      pace={pace}
      steps={progress(store.book, id, pace.measure)}
      label="{pace.measure.label} for {terms.name}, over time"
    />
    <p class="ends muted" aria-hidden="true">
      <span>{locale.date(terms.start, :month_and_day)}</span>
      <span>{locale.date(terms.end, :month_and_day)}</span>
    </p>
    <p class="advice">{advice(pace)}</p>
  </div>
}
