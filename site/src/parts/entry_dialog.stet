// One entry: why it counts where it does, and a form to correct it unless it has been reported.
import locale
import time { Date }
import widgets/dialog
import ../calendar
import ../rules/book { Book, Entry }
import ../rules/help { EntryId, GrantId, Help }
import ../rules/household { Household }
import ../rules/sharing { share_out }
import ../setback { Setback }
import ../store
import ./help_fields { Filled, HelpFields, HelpForm, NewNickname }
import ./verdicts { Verdict, Verdicts, verdicts }

type Placing = automatic | by_hand(GrantId?)

data Choice { placing: Placing, label: Text }

fn placings(book: Book) -> List<Choice> {
  var choices: List<Choice> = [Choice { placing: :automatic, label: "Wherever it's needed" }]
  for id in book.open_grants() {
    name = book.grants[id].terms.name
    choices.push(Choice { placing: :by_hand(id), label: "Keep it with {name}" })
  }

  choices.push(Choice { placing: :by_hand(none), label: "Keep it out of every grant" })
  choices
}

fn Placing.code(self) -> Text {
  match self {
    :automatic => "automatic"
    :by_hand(some(id)) => "{Int(id)}"
    :by_hand(none) => "none"
  }
}

data Form { fields: HelpForm, placing: Placing }

fn Form.of(book: Book, entry: Entry) -> Form {
  help = entry.help
  household = book.household_of(help.nickname)
  fields = HelpForm {
    nickname: book.nicknames[help.nickname].name,
    kind: help.kind,
    logged_area: help.area,
    day: help.day,
    note: help.note,
    // A new nickname here is most likely the same household, with its spelling mended.
    was_helped_before: book.was_helped_before_log(household),
  }

  Form { fields, placing: if entry.hold == :by_hand { :by_hand(entry.grant) } else { :automatic } }
}

// A correction that's held back until someone says which area is right.
data AreaQuestion { filled: Filled, household: Household }

// The household that the form gives the help to, if it lives elsewhere and no area has been typed.
fn household_elsewhere(fields: HelpForm, help: Help) -> Household? {
  if fields.typed_area is not none { return none }
  household = try fields.household()
  is_another = household.id != store.book.household_of(help.nickname)
  if is_another and household.area != help.area { household } else { none }
}

fn correct(edit book: Book, id: EntryId, filled: Filled, placing: Placing, today: Date) {
  book.correct(id, filled.help(edit book), today)
  match placing {
    :automatic => book.unpin(id)
    :by_hand(grant) => book.pin(id, grant)
  }
}

fn preview(id: EntryId, form: Form) -> List<Verdict> {
  var trial = copy store.book
  correct(edit trial, id, form.fields.filled(), form.placing, calendar.today) catch _ { return [] }
  share_out(edit trial, calendar.today)
  verdicts(trial, id, calendar.today)
}

pub view EntryDialog(id: EntryId, on.close) {
  entry = store.book.entries.get(id) else return

  <dialog.AlertDialog class="roomy" aria-label="Entry" on.close={on.close()}>
    if entry.hold is :reported(number) {
      <Locked id={id} entry={entry} number={number} on.close={on.close()}/>
    } else {
      <Correction id={id} entry={entry} on.close={on.close()}/>
    }
  </dialog.AlertDialog>
}

view Locked(id: EntryId, entry: Entry, number: Int, on.close) {
  help = entry.help

  <form on.submit={on.close()}>
    <h2>"{help.kind.label} for {store.book.household_name(help.nickname)}"</h2>
    <p>"{locale.date(help.day, :full)}, in {help.area}"</p>
    if not help.note.is_empty() { <p class="muted">{help.note}</p> }
    <p class="alert">
      "This is in report {number}, which has been sent, so it can't be changed or moved."
    </p>
    <Verdicts verdicts={verdicts(store.book, id, calendar.today).filter(it => it.is_counted)}/>
    <footer><button>"Close"</button></footer>
  </form>
}

view Correction(id: EntryId, entry: Entry, on.close) {
  var opened = Form.of(store.book, entry)
  var form = @opened
  var problem: Text? = none
  var question: AreaQuestion? = none
  live choices = placings(store.book)

  fn choose(code: Str) {
    @form.placing = @choices.first_where(it => it.placing.code() == code)?.placing else return
  }

  fn submit() {
    filled = @form.fields.filled() catch mistake {
      @problem = mistake.message
      return
    }

    if household_elsewhere(@form.fields, entry.help) is some(household) {
      @question = AreaQuestion { filled, household }
    } else {
      await save(filled)
    }
  }

  // The answer doesn't go into the form, so the next try asks again if this one isn't saved.
  fn answer(area: Str) {
    asked = @question.take() else return
    chosen = store.book.area_named(area) else panic("an entry's area is never blank")
    await save(Filled { ..asked.filled, area: chosen })
  }

  fn save(take filled: Filled) {
    if not filled.is_same_act(entry.help) and not await filled.confirm_if_repeated() { return }
    (edited, seen, chosen, today) = (id, @opened, @form.placing, calendar.today)
    @problem = await store.attempt("Saved the entry.", book => {
      if book.entries.get(edited) is some(now) and Form.of(book, now) != seen {
        fail Setback.overtaken(:form)
      }

      correct(edit book, edited, filled, chosen, today)
    })

    if @problem is none { await on.close() }
  }

  fn remove() {
    removed = id
    @problem = await store.attempt("Deleted the entry.", book => book.remove_entry(removed))
    if @problem is none { await on.close() }
  }

  <form on.submit={await submit()}>
    <h2>"Correct this entry"</h2>
    <HelpFields id="entry-household" fields={edit @form.fields}/>
    <NewNickname fields={edit @form.fields}/>
    <label>
      "Where it counts"
      <select value={@form.placing.code()} on.change={choose(value)}>
        for choice in @choices key choice.placing.code() {
          <option value={choice.placing.code()}>{choice.label}</option>
        }
      </select>
    </label>
    <Verdicts verdicts={preview(id, @form)}/>
    if @problem is some(message) { <p class="problem" role="alert">{message}</p> }
    <footer>
      <button type="button" class="ghost danger start" on.click={await remove()}>"Delete"</button>
      <button type="button" on.click={on.close()}>"Cancel"</button>
      <button class="primary">"Save entry"</button>
    </footer>
  </form>
  if @question is some(question) {
    <WhichArea
      question={question}
      logged_in={entry.help.area}
      on.answer={await answer(value)}
      on.close={@question = none}
    />
  }
}

view WhichArea(question: AreaQuestion, logged_in: Str, on.answer: Text, on.close) {
  household = question.household
  title = "Was this {question.filled.kind.noun} in {logged_in} or {household.area}?"

  <dialog.AlertDialog class="which-area" aria-label={title} on.close={on.close()}>
    <form>
      <h2>{title}</h2>
      <p>
        "It was logged in {logged_in}, but {household.name} was last helped in {household.area}."
      </p>
      <footer>
        <button type="button" on.click={on.close()}>"Cancel"</button>
        <button type="button" on.click={on.answer(logged_in)}>{logged_in}</button>
        <button type="button" on.click={on.answer(household.area)}>{household.area}</button>
      </footer>
    </form>
  </dialog.AlertDialog>
}
