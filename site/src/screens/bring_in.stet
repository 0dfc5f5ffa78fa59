// Choosing a spreadsheet of past help, looking it over and saying yes.
import browser
import icons { Icon }
import locale
import router
import time { Date }
import uploads { FileButton }
import widgets/dialog
import widgets/toasts
import ../calendar
import ../layout { Layout }
import ../parts/file_summary { FileSummary, Problems }
import ../parts/told_fields { ToldFields, ToldForm }
import ../rules/help { GrantId }
import ../rules/intake { Problem, Reading }
import ../rules/preview { Preview }
import ../rules/report { Told }
import ../rules/sheet { BadHeading, DayOrder, Sheet, template }
import ../store

fn why_refused(bad: BadHeading) -> Text {
  match bad {
    :missing(columns) => {
      "Its first row has no column for {locale.list(columns.map(it => Text(it.label)), :disjunction)}. It has to be saved as CSV, with commas or semicolons."
    }
    :repeated(column) => "Its first row names {column.label} twice."
  }
}

view BringIn() at "/log/bring-in" in Layout {
  var chosen: Sheet? = none
  var name = ""
  var problem: Text? = none
  var files_read = 0

  action open_file(files: List<File>) {
    restart if running

    file = files.first() else return
    (@chosen, @name, @problem) = (none, Files.name(file), none)
    bytes = await Files.read_bytes(file) else {
      @problem = "That file couldn't be read. Choose it again."
      return
    }

    @files_read += 1
    @chosen = Sheet.read(bytes) catch bad {
      @problem = "This file can't be brought in. {why_refused(bad)}"
      return
    }
  }

  <title>"Bring in a spreadsheet · Help Log"</title>
  <header>
    <hgroup>
      <h1>"Bring in a spreadsheet"</h1>
      <p>"You'll see what it would add, and nothing changes until you say yes."</p>
    </hgroup>
  </header>
  <div class="page stack">
    <div class="row">
      <FileButton accept=".csv,text/csv" multiple={false} on.files={open_file(value)}>
        <Icon name={icons.upload}/>"Choose a spreadsheet"
      </FileButton>
      <span class="muted file-name">{@name}</span>
    </div>
    if @problem is some(message) { <p class="problem" role="alert">{message}</p> }
    if @chosen is some(sheet) { <Review key={@files_read} sheet={sheet}/> }
    <Format/>
  </div>
}

view Format() {
  <div class="card stack format">
    <h2>"What the file needs"</h2>
    <p>"Save it as CSV, with a first row that names these columns. Others aren't kept."</p>
    <ul>
      <li><strong>"Day"</strong>", such as 2027-02-03, or with slashes and a four-digit year"</li>
      <li><strong>"Household"</strong>", by its nickname"</li>
      <li><strong>"Help"</strong>", which is visit, parcel or food parcel"</li>
      <li><strong>"Area"</strong></li>
      <li><strong>"Note"</strong>", if you like"</li>
      <li>
        <strong>"Reported to"</strong>
        ", if a funder already has that act. Give the grant's name, and "
        <a href="/grants">"add the grant"</a>
        " first."
      </li>
    </ul>
    <p>"A file that you downloaded from Log works too."</p>
    <div class="row">
      <button on.click={Files.download(File([template], "help-log-template.csv"))}>
        <Icon name={icons.download}/>"Download a template"
      </button>
    </div>
  </div>
}

// The grants that have rows to lock.
fn funders(preview: Preview) -> List<GrantId> {
  preview.book.grants_by_deadline()
    .filter(id => not preview.intake.to_lock(preview.book, id).is_empty())
}

fn problems_in(preview: Preview, forms: Map<GrantId, ToldForm>) -> List<Problem> {
  var last_days = Map<GrantId, Date>()
  for id in funders(preview) {
    last_days[id] = forms[id].valid_day(preview, id) else continue
  }

  preview.intake.problems_given(preview.book, last_days)
}

// This is none until every report's questions have been answered properly.
fn reports_in(preview: Preview, forms: Map<GrantId, ToldForm>) -> Map<GrantId, Told>? {
  var told = Map<GrantId, Told>()
  for id in funders(preview) {
    told[id] = forms[id].told(try forms[id].draft(preview, id)) catch _ { return none }
  }

  told
}

fn what_it_locks(preview: Preview, told: Map<GrantId, Told>) -> Text {
  locks = told.map((id, it) => {
    terms = preview.book.grants[id].terms
    entries = preview.intake.to_lock(preview.book, id).size.with_noun("entry", "entries")
    "{entries} to {terms.name}{if it.through == terms.end { " in its final report" } else { "" }}"
  })

  locale.list(locks)
}

view Review(sheet: Sheet) {
  var seen = store.book
  var order: DayOrder? = none
  var forms = Map.of(@seen.grants.keys(), id => (id, ToldForm {}))
  var problem: Text? = none
  live slashed_day = sheet.day_with_slashes()
  live reading = Reading.of(sheet, @order)
  live preview = Preview.of(@seen, @reading, calendar.today)
  live problems = problems_in(@preview, @forms)
  live reports = reports_in(@preview, @forms)
  live is_stale = store.book != @seen

  fn look_again() {
    (@seen, @problem) = (store.book, none)
    @forms = Map.of(@seen.grants.keys(), id => (id, @forms.get(id) else ToldForm {}))
  }

  fn say_yes(take told: Map<GrantId, Told>) {
    @problem = none
    locks = what_it_locks(@preview, told)
    if not told.is_empty()
        and not await dialog.confirm(
          "Bring it in for good?",
          detail: "This locks {locks}. A file with a report can't be undone.",
          accept: "Bring it in and lock it",
        ) {
      return
    }

    made = await store.bring_in(@seen, @reading, told) catch setback {
      @problem = if setback == :not_saved {
        "The file wasn't brought in, because its reports couldn't be saved. {setback.message()} Free some space or reload the page, and try again."
      } else {
        "The file wasn't brought in. {setback.message()}"
      }

      return
    }

    added = made.after.entries.size - made.before.entries.size
    done = "Brought in {added.with_noun("new entry", "new entries")}"
    if told.is_empty() {
      store.announce("{done}.", made)
    } else {
      toasts.show("{done}, and locked {locks}.", kind: :success)
    }

    router.push("/log")
  }

  if @slashed_day is some(day) { <OrderQuestion day={day} order={edit @order}/> }
  if @slashed_day is not none and @order is none { return }
  if @is_stale {
    <p class="alert warning" role="alert">
      <span>
        "The log has changed since you looked, so this file hasn't been brought in. "
        <button class="link" on.click={look_again()}>"Look again"</button>
      </span>
    </p>
    return
  }

  <div class="stack">
    if @problems.is_empty() {
      <FileSummary preview={@preview} ignored={sheet.ignored()}/>
    } else {
      <Problems book={@preview.book} problems={@problems}/>
    }
    for id in funders(@preview) key Int(id) {
      <ToldFields
        preview={@preview}
        id={id}
        shows_totals={@problems.is_empty()}
        fields={edit @forms[id]}
      />
    }
    if @problem is some(message) { <p class="problem" role="alert">{message}</p> }
    if @problems.is_empty() {
      if @preview.intake.taken.any(it => it.is_new) or not funders(@preview).is_empty() {
        <button
          class="primary"
          disabled={@reports is none}
          on.click={await say_yes(copy @reports else return)}
        >
          "Yes, bring it in"
        </button>
      } else {
        <p>"There's nothing to bring in."</p>
      }
    }
  </div>
}

view OrderQuestion(day: Str, edit order: DayOrder?) {
  <div class="card stack">
    <h2>"In {day}, which comes first?"</h2>
    <div class="segmented" role="group" aria-label="Which comes first">
      <button aria-pressed={@order == :day_first} on.click={@order = :day_first}>"The day"</button>
      <button aria-pressed={@order == :month_first} on.click={@order = :month_first}>
        "The month"
      </button>
    </div>
  </div>
}
