// What a spreadsheet would bring in, or why it can't be brought in.
import locale
import ../rules/book { Book, OldNameUse }
import ../rules/help { GrantId }
import ../rules/intake { Fault, Intake, Problem }
import ../rules/matching { Clash }
import ../rules/preview { Preview }
import ../rules/sheet { BadRow }

const max_rows_shown_whole = 10

fn row_counts(intake: Intake) -> Text {
  added = intake.taken.count(it => it.is_new)
  logged = intake.taken.size - added
  if intake.taken.is_empty() { return "This file has no rows under its heading." }
  if added == 0 and logged > 1 { return "All {logged.with_commas()} rows are already logged." }
  "{logged.with_noun("row is", "rows are")} already logged and {added.with_noun("is", "are")} new."
}

fn rename_note(book: Book, old_name: OldNameUse) -> Text {
  "{old_name.name} is now {book.nicknames[old_name.means].name}"
}

fn name_warning(book: Book, old_name: OldNameUse) -> Text {
  (had_it, means) = (book.nicknames[old_name.had_it].name, book.nicknames[old_name.means].name)
  "{had_it} was once called {old_name.name}, but this file's rows for {old_name.name} go to the household that's now {means}. Any that was {had_it}'s could be counted twice."
}

pub view FileSummary(preview: Preview, ignored: List<Text>) {
  live repeats = preview.intake.taken.filter(it => it.is_repeat).map(it => it.item)
  live renames = preview.old_names.renames.map(it => rename_note(preview.book, it))
  live warnings = preview.old_names.warnings.map(it => name_warning(preview.book, it))

  <div class="card stack summary">
    <h2>{row_counts(preview.intake)}</h2>
    <Names one="new nickname" many="new nicknames" names={preview.new_nicknames}/>
    <Names one="old nickname" many="old nicknames" names={@renames}/>
    <Names one="new area" many="new areas" names={preview.new_areas}/>
    <Names one="column is ignored" many="columns are ignored" names={ignored}/>
    for warning in @warnings { <p class="alert warning">{warning}</p> }
    if not @repeats.is_empty() {
      <p class="alert warning">
        "{@repeats.size.with_noun("new row repeats", "new rows repeat")} a household's day and kind. Each will count as another act, so take out any that's a slip."
      </p>
      <ScrollHint rows={@repeats.size}/>
      <ul
        class="repeats"
        class.scrolling={@repeats.size > max_rows_shown_whole}
        tabindex="0"
        aria-label="Rows that repeat"
      >
        for item in @repeats key item.number {
          <li>
            <strong>"Row {item.number}: "</strong>
            "another {item.help.kind.noun} for {preview.book.household_name(item.help.nickname)} on {locale.date(item.help.day)}"
          </li>
        }
      </ul>
    }
  </div>
}

// A phone draws no scroll bar until a list is moving.
view ScrollHint(rows: Int) {
  if rows > max_rows_shown_whole {
    <p class="muted">"Scroll the list to see all {rows.with_commas()}."</p>
  }
}

view Names(one: Str, many: Str, names: List<Text>) {
  if names.is_empty() { return }
  <p class="scrolling" tabindex="0">
    <strong>"{names.size.with_noun(one, many)}: "</strong>{names.join(", ")}
  </p>
}

pub view Problems(book: Book, problems: List<Problem>) {
  <div class="card stack">
    <h2 role="alert">"This file can't be brought in."</h2>
    <p>
      "{problems.size.with_noun("row has", "rows have")} a problem, so nothing has changed. Mend the file, and choose it again."
    </p>
    <ScrollHint rows={problems.size}/>
    <ul
      class="problems"
      class.scrolling={problems.size > max_rows_shown_whole}
      tabindex="0"
      aria-label="Rows with a problem"
    >
      for problem in problems {
        <li><strong>"Row {problem.row}: "</strong>{reason(book, problem.fault)}</li>
      }
    </ul>
  </div>
}

fn reason(book: Book, fault: Fault) -> Text {
  match fault {
    :bad_row(bad) => why_unread(bad)
    :in_the_future => "Its day is after today."
    :unknown_grant(name) => "There's no grant named “{name}”."
    :clash(grant, clash) => why_not_locked(book, grant, clash)
    :after_last_day(grant, day) => {
      "It's after {locale.date(day)}, the last day that you gave for {book.grants[grant].terms.name}."
    }
  }
}

fn why_unread(bad: BadRow) -> Text {
  match bad {
    :blank(column) => "{column.label} is blank."
    :unreadable(:day, cell) => "“{cell}” can't be read as a day. Write it like 2027-02-03."
    :unreadable(_, cell) => "“{cell}” isn't visit, parcel or food parcel."
    :too_many_cells => "It has more cells than the heading."
    :two_grants => "Reported to and Counts toward name different grants."
    :garbled =>
      "A quotation mark or a line break is out of place, so nothing from here on can be read."
  }
}

fn why_not_locked(book: Book, grant: GrantId, clash: Clash) -> Text {
  terms = book.grants[grant].terms
  match clash {
    :reported_elsewhere(holder) => {
      "It names {terms.name}, but its entry is in a report to {book.grants[holder].terms.name}."
    }
    :refused(:too_early) => "{terms.name} doesn't cover days before {locale.date(terms.start)}."
    :refused(:too_late) => "{terms.name} doesn't cover days after {locale.date(terms.end)}."
    :refused(:wrong_area) => "{terms.name} doesn't cover its area."
    :refused(:wrong_kind) => "{terms.name} doesn't pay for that kind of help."
    :refused(:closed) => "{terms.name} is closed, and its reports don't have this."
  }
}
