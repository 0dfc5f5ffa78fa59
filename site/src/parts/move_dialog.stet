// Asks where and when a household moved, and says what that would change before it's done.
import locale
import time { Date }
import widgets/dialog
import ../calendar
import ../rules/book { Book, Move }
import ../rules/help { EntryId, Help, NicknameId }
import ../rules/household { Household, all_households }
import ../setback { Setback }
import ../store
import ../words { Mistake }
import ./help_fields { AreaField }

// The nickname still leads to its household if another tab merges that.
data Form { nickname: NicknameId, area: Text = "", from: Date? = none }

// All that a yes is given to.
data Question { move: Move, entries: Set<EntryId>, title: Text, detail: Text }

fn Form.question(self, book: Book, today: Date) -> Question {
  household = copy (all_households(book).get(book.household_of(@nickname))
    else fail Mistake { message: words.refusal(:gone) })
  area = book.area_named(@area) else fail Mistake { message: "Say which area they moved to." }
  from = @from else fail Mistake { message: "Give their first day there." }
  if from > today { fail Mistake { message: words.refusal(:in_the_future) } }

  move = Move { household: household.id, area, from }
  entries = book.entries_to_move(move)
  if entries.is_empty() {
    reason = why_nothing(book, household, move)
    fail Mistake {
      message: "There's nothing to change. {reason} You can type the new area with their next help.",
    }
  }

  count = entries.size.with_noun("entry", "entries")
  old_areas = Set.of(entries.map(id => Text(book.entries[id].help.area))).into_list().sorted()
  change = "{count} will change from {locale.list(old_areas, :disjunction)} to {area}."
  Question {
    move,
    entries,
    title: "{household.name} moved to {area} on {locale.date(from)}?",
    detail: ([change] + cautions(book, household, move)).join("\n\n"),
  }
}

fn why_nothing(book: Book, household: Household, move: Move) -> Text {
  if left_behind(book, move) is some(reason) { return reason }
  day = locale.date(move.from)
  if household.last_helped < move.from { return "They have no entries from {day} on." }
  "Their entries from {day} on are already in {move.area}."
}

// What else a move would do, or leave undone.
fn cautions(book: Book, household: Household, move: Move) -> List<Text> {
  var lines = List<Text>()
  var moved = copy book
  moved.move_household(move, move.from) catch _ { panic("a move is refused only for its day") }
  let_go = book.entries.count((id, it) => it.hold == :by_hand and moved.entries[id].hold == :free)
  if let_go > 0 {
    lines.push(
      "{let_go.with_noun("entry that you placed by hand leaves its grant", "entries that you placed by hand leave their grants")}, as {move.area} isn't covered."
    )
  }

  if left_behind(book, move) is some(line) { lines.push(line) }
  if all_households(moved)[household.id].area != move.area {
    lines.push(
      "Their latest entry stays in {household.area}, so type {move.area} with their next help."
    )
  }

  lines
}

// Says which entries a sent report keeps from moving, if any.
fn left_behind(book: Book, move: Move) -> Text? {
  locked = book.entries.values().filter(it => it.is_reported() and book.is_misplaced(it.help, move))
  if locked.is_empty() { return none }
  stay = locked.size.with_noun(
    "entry from that day on has been reported, so it keeps its area and grant.",
    "entries from that day on have been reported, so they keep their areas and grants.",
  )
  funders = book.grants.filter((id, grant) => {
    locked.any(it => it.grant == id and not grant.terms.covers(Help { ..it.help, area: move.area }))
  })

  if funders.is_empty() { return stay }
  names = locale.list(funders.map((_, grant) => Text(grant.terms.name)))
  "{stay} {move.area} isn't covered by {names}, so you may need to tell them."
}

pub view MoveDialog(id: NicknameId, on.close) {
  var fields = Form { nickname: id }
  var problem: Text? = none
  live name = store.households.get(store.book.household_of(id))?.name else "This household"

  fn submit() {
    @problem = none
    (filled, today) = (@fields, calendar.today)
    asked = filled.question(store.book, today) catch mistake {
      @problem = mistake.message
      return
    }

    if not await dialog.confirm(asked.title, detail: asked.detail, accept: "Yes, they moved") {
      return
    }

    made = await store.change(book => {
      now = filled.question(book, today) catch _ { fail Setback.overtaken(:move) }
      if now != asked { fail Setback.overtaken(:move) }
      book.move_household(asked.move, today)
    }) catch setback {
      @problem = setback.message()
      return
    }

    count = asked.entries.size.with_noun("entry", "entries")
    store.announce("Changed the area of {count} for {@name}.", made)
    await on.close()
  }

  <dialog.AlertDialog class="roomy" aria-label="Move" on.close={on.close()}>
    <form on.submit={await submit()}>
      <h2>"{@name} has moved"</h2>
      <p class="muted">"Their entries from their first day there will take the new area."</p>
      <div class="fields">
        <AreaField label="New area" typed={@fields.area} on.input={@fields.area = value}/>
        <label>"First day there" <input type="date" value={edit @fields.from}/></label>
      </div>
      if @problem is some(message) { <p class="problem" role="alert">{message}</p> }
      <footer>
        <button type="button" on.click={on.close()}>"Cancel"</button>
        <button class="primary">"See what changes"</button>
      </footer>
    </form>
  </dialog.AlertDialog>
}
