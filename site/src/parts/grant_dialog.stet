// The form for a grant's terms.
import time { Date }
import widgets/dialog
import ../calendar
import ../rules/book { Book }
import ../rules/help { GrantId, Kind, Name, name_key, tidy }
import ../rules/terms { Measure, Schedule, Target, Targets, Terms, max_target }
import ../setback { Setback }
import ../store
import ../words { Mistake }
import ./areas_field { AreasField, AreasForm }

// The fields as they stand, which may not make valid terms yet.
data Form {
  name: Text = "",
  start: Date?,
  end: Date?,
  areas: AreasForm = AreasForm {},
  has_visits: Bool = true,
  has_parcels: Bool = true,
  // These are in the order of `Measure.all`.
  targets: List<Int?> = [none, none, none, none],
  schedule: Schedule = :quarterly,
}

fn Form.for_a_year(today: Date) -> Form {
  start = today.with_day(1)
  Form { start, end: start.plus_months(12)?.plus_days(-1) }
}

fn Form.of(terms: Terms) -> Form {
  Form {
    name: terms.name,
    start: terms.start,
    end: terms.end,
    areas: AreasForm { entered: terms.areas },
    has_visits: terms.kinds.has(:visit),
    has_parcels: terms.kinds.has(:parcel),
    targets: Measure.all.map(it => if terms.targets.of(it) > 0 {
      some(Int(terms.targets.of(it)))
    } else {
      none
    }),
    schedule: terms.schedule,
  }
}

fn Form.terms(self, book: Book, id: GrantId?) -> Terms {
  name = Name.of(tidy(@name)) else fail Mistake { message: "Give the grant a name." }
  if book.grants.any((other, it) => id != other and name_key(it.terms.name) == name_key(name)) {
    fail Mistake { message: "Another grant has that name. Try adding the year." }
  }

  (some(start), some(end)) = (@start, @end) else fail Mistake { message: "Give both dates." }
  if end < start {
    fail Mistake { message: "The grant can't end before it starts." }
  }

  kinds = @kinds()
  if kinds.is_empty() {
    fail Mistake { message: "Choose at least one kind of help." }
  }

  targets = Targets {
    households: @target(:households),
    new_households: @target(:new_households),
    visits: @target(:visits),
    parcels: @target(:parcels),
  }

  Terms { name, start, end, areas: @areas.names(book), kinds, targets, schedule: @schedule }
}

fn Form.kinds(self) -> List<Kind> {
  Kind.all.filter(kind => if kind == :visit { @has_visits } else { @has_parcels })
}

fn Form.target(self, measure: Measure) -> Target {
  if not measure.is_paid_for(@kinds()) { return 0 }
  Target.of(@targets[Int(measure)] else 0)
    else fail Mistake { message: "A target has to be from 0 to {max_target.with_commas()}." }
}

fn terms_of(book: Book, id: GrantId?) -> Terms? { book.grants.get(try id)?.terms }

// Terms that end on the latest report's last day close the grant. Returns whether to go ahead.
fn confirm_if_closing(id: GrantId, take terms: Terms) -> Bool {
  var trial = copy store.book
  trial.revise_grant(id, terms) catch _ { return true }
  if store.book.grants[id].is_closed() or not trial.grants[id].is_closed() { return true }

  late =
    store.book.claimed(id, terms.end).count(it => not it.is_reported() and terms.covers(it.help))
  loses = if late == 0 {
    ""
  } else {
    " It will lose {late.with_noun("entry", "entries")} from its dates that {if late == 1 { "hasn't" } else { "haven't" }} been reported."
  }

  await dialog.confirm(
    "Treat report {trial.grants[id].reports.size} as the final one?",
    detail: "It already runs to that day, so the grant will close without another report.{loses}",
    accept: "Close the grant",
    decline: "Keep it open",
  )
}

// With no id, this adds a grant.
pub view GrantDialog(id: GrantId?, on.close) {
  var opened = terms_of(store.book, id)
  var fields = @opened.map(terms => Form.of(terms)) else Form.for_a_year(calendar.today)
  var problem: Text? = none
  live title = if id is none { "Add a grant" } else { "Edit the grant" }

  fn save() {
    terms = @fields.terms(store.book, id) catch mistake {
      @problem = mistake.message
      return
    }

    if id is some(grant) and not await confirm_if_closing(grant, terms) { return }
    (edited, seen) = (id, @opened)
    @problem = await store.attempt("Saved {terms.name}.", book => {
      if terms_of(book, edited) != seen { fail Setback.overtaken(:form) }
      if edited is some(known) {
        book.revise_grant(known, terms)
      } else {
        _ = book.add_grant(terms)
      }
    })

    if @problem is none { await on.close() }
  }

  fn remove(grant: GrantId) {
    done = "Removed the grant. Its entries are still in the log."
    @problem = await store.attempt(done, book => book.remove_grant(grant))
    if @problem is none { await on.close() }
  }

  <dialog.AlertDialog class="roomy" aria-label={@title} on.close={on.close()}>
    <form on.submit={await save()}>
      <h2>{@title}</h2>
      <label>"Funder or grant" <input value={edit @fields.name} autofocus/></label>
      <div class="fields">
        <label>"First day" <input type="date" value={edit @fields.start}/></label>
        <label>"Last day" <input type="date" value={edit @fields.end}/></label>
        <label>
          "Reports"
          <select value={edit @fields.schedule}>
            for schedule in Schedule.all { <option value={schedule.name}>{schedule.label}</option> }
          </select>
        </label>
      </div>
      <AreasField fields={edit @fields.areas}/>
      <fieldset>
        <legend>"It pays for"</legend>
        <div class="row">
          <label><input type="checkbox" checked={edit @fields.has_visits}/>"Visits"</label>
          <label><input type="checkbox" checked={edit @fields.has_parcels}/>"Food parcels"</label>
        </div>
      </fieldset>
      <TargetFields fields={edit @fields}/>
      if @problem is some(message) { <p class="problem" role="alert">{message}</p> }
      <footer>
        if id is some(grant) and store.book.grants.get(grant)?.reports.is_empty() == true {
          <button type="button" class="ghost danger start" on.click={await remove(grant)}>
            "Remove"
          </button>
        }
        <button type="button" on.click={on.close()}>"Cancel"</button>
        <button class="primary">"Save grant"</button>
      </footer>
    </form>
  </dialog.AlertDialog>
}

view TargetFields(edit fields: Form) {
  <fieldset>
    <legend>"You promised, by the last day"</legend>
    <div class="fields targets">
      for measure in Measure.all if measure.is_paid_for(@fields.kinds()) {
        <label>
          {measure.label}
          <input
            inputmode="numeric"
            aria-label="{measure.label} promised"
            placeholder="No target"
            value={edit @fields.targets[Int(measure)]}
          />
        </label>
      }
    </div>
  </fieldset>
}
