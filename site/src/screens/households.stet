// Every household, and the grants that count it.
import fields
import locale
import time { Date }
import extra/data_table { DataTable, column }
import ../layout { Layout }
import ../parts/duplicates { Duplicates }
import ../parts/grant_name { color_of }
import ../parts/household_dialog { HouseholdDialog }
import ../parts/merge_dialog { Merge, MergeDialog }
import ../parts/move_dialog { MoveDialog }
import ../rules/book { Book }
import ../rules/help { GrantId, NicknameId }
import ../store

pub data Row {
  id: Int,
  name: Text,
  other_names: Text,
  area: Text,
  last_helped: Date,
  visits: Int,
  parcels: Int,
}

pub Row is fields.Fields

fn rows() -> List<Row> {
  store.households.map((id, it) => Row {
    id: Int(id),
    name: it.name,
    other_names: it.other_names.join(", "),
    area: it.area,
    last_helped: it.last_helped,
    visits: it.visits,
    parcels: it.parcels,
  })
}

// The households that a grant counts, and which of those aren't new to it.
data Reach { key grant: GrantId, name: Text, counted: Set<NicknameId>, returning: Set<NicknameId> }

fn reach_of_open_grants(book: Book) -> List<Reach> {
  book.open_grants().map(grant => {
    terms = book.grants[grant].terms
    counted = book.households_in(book.claimed(grant, terms.end))
    Reach { grant, name: terms.name, counted, returning: book.returning_households(terms.start) }
  })
}

view Households() at "/households" in Layout {
  var opened: NicknameId? = none
  var merging: Merge? = none
  var moving: NicknameId? = none
  live reaches = reach_of_open_grants(store.book)
  live columns = [
    column("name", "Household", cell_class: "wrap", also_shows: ["other_names"]),
    column("area", "Area", filter: true),
    column("last_helped", "Last helped", searchable: false),
    column("visits", "Visits", searchable: false),
    column("parcels", "Parcels", searchable: false),
    column("grants", "Counted by", cell_class: "wrap", has_data: false),
  ]
  live table = data_table.table(rows(), row => "{row.id}", @columns, default_sort: "name")

  <title>"Households · Help Log"</title>
  <header>
    <hgroup>
      <h1>"Households"</h1>
      <p>"A household is new to a grant if you hadn't helped it before that grant began."</p>
    </hgroup>
  </header>
  <Duplicates on.merge={@merging = value}/>
  <div class="card">
    <DataTable table={@table} label="Households" empty="Households appear here as you log help.">
      view cell(row, field) {
        match field {
          "name" => {
            <button class="link row-link" on.click={@opened = NicknameId(row.id)}>
              {row.name}
            </button>
            if not row.other_names.is_empty() {
              <small class="muted">" also {row.other_names}"</small>
            }
          }
          "last_helped" => "{locale.date(row.last_helped)}"
          "grants" => <CountedBy household={NicknameId(row.id)} reaches={@reaches}/>
          else => "{@table.cell_text(row, field)}"
        }
      }
    </DataTable>
  </div>
  if @opened is some(id) and store.households.get(id) is some(household) {
    <HouseholdDialog
      key={Int(id)}
      household={household}
      on.merge={(@merging, @opened) = (Merge { duplicate: value, kept: id }, none)}
      on.move={(@moving, @opened) = (id, none)}
      on.close={@opened = none}
    />
  }
  if @merging is some(merge) { <MergeDialog merge={merge} on.close={@merging = none}/> }
  if @moving is some(id) {
    <MoveDialog key={Int(id)} id={id} on.close={@moving = none}/>
  }
}

view CountedBy(household: NicknameId, reaches: [Reach]) {
  <span class="counted-by">
    for reach in reaches if reach.counted.has(household) {
      <span class="grant-name grant-{color_of(reach.grant)}">
        "{reach.name} "
        <span class="muted">
          if reach.returning.has(household) { "returning" } else { "new" }
        </span>
      </span>
    }
  </span>
}
