// Asks where and when a household moved, and says what that would change before it's done.
import locale
import time { Date }
import widgets/dialog
import ../rules/book { Book, Move, Refusal }
import ../rules/help { EntryId, NicknameId }
import ../rules/household { Household, all_households }
import ../store
import ../words { Mistake }
import ./help_fields { AreaField }

// The nickname still leads to its household if another tab merges that.
data Form { nickname: NicknameId, area: Text = "", from: Date? = none }

// All that a yes is given to.
data Question { move: Move, entries: Set<EntryId>, title: Text, detail: Text }

fn Form.question(self, book: Book, today: Date) -> Question {
  household = copy (all_households(book).get(book.household_of(@nickname))
    else fail Mistake { message: words.refusal(:gone) })
  area = book.area_named(@area) else fail Mistake { message: "Say which area they moved to." }
  from = @from else fail Mistake { message: "Give their first day there." }
  if from > today { fail Mistake { message: words.refusal(:in_the_future) } }

  move = Move { household: household.id, area, from }
  entries = book.entries_to_move(move)
  if entries.is_empty() {
    reason = why_nothing(household, move)
    fail Mistake {
      message: "There's nothing to change. {reason} You can type the new area with their next help.",
    }
  }

  count = entries.size.with_noun("entry", "entries")
  old_areas = Set.of(entries.map(id => Text(book.entries[id].help.area))).into_list().sorted()
  Question {
    move,
    entries,
    title: "{household.name} moved to {area} on {locale.date(from)}?",
    detail: "{count} will change from {locale.list(old_areas, :disjunction)} to {area}.",
  }
}

fn why_nothing(household: Household, move: Move) -> Text {
  day = locale.date(move.from)
  if household.last_helped < move.from { return "They have no entries from {day} on." }
  "Their entries from {day} on are already in {move.area}."
}

pub view MoveDialog(id: NicknameId, on.close) {
  var fields = Form { nickname: id }
  var problem: Text? = none
  live name = store.households.get(store.book.household_of(id))?.name else "This household"

  fn submit() {
    @problem = none
    (filled, today) = (@fields, store.today)
    asked = filled.question(store.book, today) catch mistake {
      @problem = mistake.message
      return
    }

    if not await dialog.confirm(asked.title, detail: asked.detail, accept: "Yes, they moved") {
      return
    }

    made = store.change(book => {
      now = filled.question(book, today) catch _ { fail Refusal.out_of_date }
      if now != asked { fail Refusal.out_of_date }
      book.move_household(asked.move, today)
    }) catch refusal {
      @problem = if refusal == :out_of_date {
        "The log has changed since you looked, so nothing has moved. Look again at what would change."
      } else {
        words.refusal(refusal)
      }

      return
    }

    count = asked.entries.size.with_noun("entry", "entries")
    store.announce("Changed {count} for {@name} to {asked.move.area}.", made)
    await on.close()
  }

  <dialog.AlertDialog class="roomy" aria-label="Move" on.close={on.close()}>
    <form on.submit={await submit()}>
      <h2>"{@name} has moved"</h2>
      <p class="muted">"Their entries from their first day there will take the new area."</p>
      <div class="fields">
        <AreaField label="New area" typed={@fields.area} on.input={@fields.area = value}/>
        <label>"First day there" <input type="date" value={edit @fields.from}/></label>
      </div>
      if @problem is some(message) { <p class="problem" role="alert">{message}</p> }
      <footer>
        <button type="button" on.click={on.close()}>"Cancel"</button>
        <button class="primary">"See what would change"</button>
      </footer>
    </form>
  </dialog.AlertDialog>
}
