// Every entry, in a table to search and filter.
import browser
import icons { Icon }
import locale
import extra/data_table { DataTable, Query, column }
import ../layout { Layout }
import ../parts/entry_dialog { EntryDialog }
import ../parts/grant_name { CountsToward }
import ../rules/help { EntryId }
import ../rules/log_rows { Row, rows, spreadsheet }
import ../store

view LogScreen(
  edit search: Text = "",
  edit filter: Text = "",
  edit sort: Text = "",
  edit page: Int = 1,
  edit page_size: Int = 25,
) at "/log" in Layout {
  var opened: EntryId? = none
  live columns = [
    column("day", "Day", searchable: false),
    column("household", "Household", cell_class: "wrap", also_shows: ["logged_as", "note"]),
    column("kind", "Help", filter: true),
    column("area", "Area", filter: true),
    column("grant", "Counts toward", filter: true),
    column("state", "State", filter: true),
  ]
  live query = Query {
    search: @search,
    filter: @filter,
    sort: @sort,
    page: @page,
    page_size: @page_size,
  }

  live table = data_table.table(
    rows(store.book),
    row => "{row.id}",
    @columns,
    @query,
    on.query: (@search, @filter, @sort, @page, @page_size) = value.parts(),
  )

  <title>"Log · Help Log"</title>
  <header>
    <hgroup>
      <h1>"The log"</h1>
      <p>"Open an entry to see why it counts where it does, or to correct it."</p>
    </hgroup>
    <div class="row">
      <a class="button" href="/log/bring-in"><Icon name={icons.upload}/>"Bring in a spreadsheet"</a>
      <button
        on.click={Files.download(File([spreadsheet(@table.matching_rows())], "help-log.csv"))}
      >
        <Icon name={icons.download}/>"Download these rows"
      </button>
    </div>
  </header>
  <div class="card">
    <DataTable table={@table} label="Entries" empty="Nothing has been logged yet.">
      view cell(row, field) {
        match field {
          "day" => "{locale.date(row.day)}"
          "household" => <HouseholdCell row={row} on.open={@opened = EntryId(row.id)}/>
          "grant" => <CountsToward grant={store.book.entries.get(EntryId(row.id))?.grant}/>
          "state" => <StateCell row={row}/>
          else => "{@table.cell_text(row, field)}"
        }
      }
    </DataTable>
  </div>
  if @opened is some(id) {
    <EntryDialog key={Int(id)} id={id} on.close={@opened = none}/>
  }
}

view HouseholdCell(row: Row, on.open) {
  <button
    class="link row-link"
    aria-label="{row.kind} for {row.household}, {locale.date(row.day)}"
    on.click={on.open()}
  >
    {row.household}
  </button>
  if row.logged_as != row.household { <small class="muted">" as {row.logged_as}"</small> }
  if not row.note.is_empty() { <small class="muted">" {row.note}"</small> }
}

view StateCell(row: Row) {
  hold = store.book.entries.get(EntryId(row.id))?.hold else return

  <span class="state muted">
    match hold {
      :reported(_) => <Icon name={icons.lock}/>
      :by_hand => <Icon name={icons.pin}/>
      :free => {}
    }
    {row.state}
  </span>
}
