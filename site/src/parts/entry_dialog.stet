// One entry: why it counts where it does, and a form to correct it unless it has been reported.
import locale
import time { Date }
import widgets/dialog
import ../calendar
import ../rules/book { Book, Entry }
import ../rules/help { EntryId, GrantId, Help }
import ../rules/household { Household }
import ../rules/sharing { share_out }
import ../setback { Setback }
import ../store
import ./help_fields { Filled, HelpFields, HelpForm, NewNickname }
import ./verdicts { Verdict, Verdicts, verdicts }

type Placing = automatic | by_hand(GrantId?)

// The choices, with what the list calls each.
fn placings(book: Book) -> List<(Placing, Text)> {
  open = book.grants_by_deadline().filter(id => not book.grants[id].is_closed())
  var choices: List<(Placing, Text)> = [(:automatic, "Wherever it's needed")]
  for id in open {
    choices.push((:by_hand(id), "Keep it with {book.grants[id].terms.name}"))
  }

  choices.push((:by_hand(none), "Keep it out of every grant"))
  choices
}

fn Placing.code(self) -> Text {
  match self {
    :automatic => "automatic"
    :by_hand(some(id)) => "{Int(id)}"
    :by_hand(none) => "none"
  }
}

// What the form starts with.
fn form_of(book: Book, entry: Entry) -> (HelpForm, Placing) {
  help = entry.help
  household = book.household_of(help.nickname)
  fields = HelpForm {
    nickname: book.nicknames[help.nickname].name,
    kind: help.kind,
    logged_area: help.area,
    day: help.day,
    note: help.note,
    // A new nickname here is most likely the same household, with its spelling mended.
    was_helped_before: book.was_helped_before_log(household),
  }

  (fields, if entry.hold == :by_hand { :by_hand(entry.grant) } else { :automatic })
}

// The household that the form gives the help to, if it lives elsewhere and no area has been typed.
fn household_elsewhere(fields: HelpForm, help: Help) -> Household? {
  if fields.typed_area is not none { return none }
  household = try fields.household()
  is_another = household.id != store.book.household_of(help.nickname)
  if is_another and household.area != help.area { household } else { none }
}

fn correct(edit book: Book, id: EntryId, filled: Filled, placing: Placing, today: Date) {
  book.correct(id, filled.help(edit book), today)
  match placing {
    :automatic => book.unpin(id)
    :by_hand(grant) => book.pin(id, grant)
  }
}

fn preview(id: EntryId, fields: HelpForm, placing: Placing) -> List<Verdict> {
  var trial = copy store.book
  correct(edit trial, id, fields.filled(), placing, calendar.today) catch _ { return [] }
  share_out(edit trial, calendar.today)
  verdicts(trial, id, calendar.today)
}

pub view EntryDialog(id: EntryId, on.close) {
  entry = store.book.entries.get(id) else return

  <dialog.AlertDialog class="roomy" aria-label="Entry" on.close={on.close()}>
    if entry.hold is :reported(number) {
      <Locked id={id} entry={entry} number={number} on.close={on.close()}/>
    } else {
      <Correction id={id} entry={entry} on.close={on.close()}/>
    }
  </dialog.AlertDialog>
}

view Locked(id: EntryId, entry: Entry, number: Int, on.close) {
  help = entry.help

  <form on.submit={on.close()}>
    <h2>"{help.kind.label} for {store.book.household_name(help.nickname)}"</h2>
    <p>"{locale.date(help.day, :full)}, in {help.area}"</p>
    if not help.note.is_empty() { <p class="muted">{help.note}</p> }
    <p class="alert">
      "This is in report {number}, which has been sent, so it can't be changed or moved."
    </p>
    <Verdicts verdicts={verdicts(store.book, id, calendar.today).filter(it => it.is_counted)}/>
    <footer><button>"Close"</button></footer>
  </form>
}

view Correction(id: EntryId, entry: Entry, on.close) {
  var opened = form_of(store.book, entry)
  var fields = @opened.0
  var placing = @opened.1
  var problem: Text? = none
  var asking_about: Household? = none
  live choices = placings(store.book)

  fn choose(code: Str) {
    @placing = (@choices.first_where(it => it.0.code() == code) else return).0
  }

  // `answer` is the area that's said to be right. It holds only for this try at saving.
  fn save(answer: Text? = none) {
    answered = HelpForm {
      ..@fields,
      typed_area: if answer is none { @fields.typed_area } else { answer },
    }

    filled = answered.filled() catch mistake {
      @problem = mistake.message
      return
    }

    @asking_about = household_elsewhere(answered, entry.help)
    if @asking_about is not none { return }
    if not filled.is_same_act(entry.help) and not await filled.confirm_if_repeated() { return }
    (edited, seen, chosen, today) = (id, @opened, @placing, calendar.today)
    @problem = await store.attempt("Saved the entry.", book => {
      if book.entries.get(edited) is some(now) and form_of(book, now) != seen {
        fail Setback.overtaken(:form)
      }

      correct(edit book, edited, filled, chosen, today)
    })

    if @problem is none { await on.close() }
  }

  fn remove() {
    removed = id
    @problem = await store.attempt("Deleted the entry.", book => book.remove_entry(removed))
    if @problem is none { await on.close() }
  }

  <form on.submit={await save()}>
    <h2>"Correct this entry"</h2>
    <HelpFields id="entry-household" fields={edit @fields}/>
    <NewNickname fields={edit @fields}/>
    <label>
      "Where it counts"
      <select value={@placing.code()} on.change={choose(value)}>
        for (choice, label) in @choices key choice.code() {
          <option value={choice.code()}>{label}</option>
        }
      </select>
    </label>
    <Verdicts verdicts={preview(id, @fields, @placing)}/>
    if @problem is some(message) { <p class="problem" role="alert">{message}</p> }
    <footer>
      <button type="button" class="ghost danger start" on.click={await remove()}>"Delete"</button>
      <button type="button" on.click={on.close()}>"Cancel"</button>
      <button class="primary">"Save entry"</button>
    </footer>
  </form>
  if @asking_about is some(household) {
    <WhichArea
      help={Help { ..entry.help, kind: @fields.kind }}
      household={household}
      on.answer={await save(answer: value)}
      on.close={@asking_about = none}
    />
  }
}

view WhichArea(help: Help, household: Household, on.answer: Text, on.close) {
  live title = "Was this {help.kind.noun} in {help.area} or {household.area}?"

  <dialog.AlertDialog class="which-area" aria-label={@title} on.close={on.close()}>
    <form>
      <h2>{@title}</h2>
      <p>
        "It was logged in {help.area}, but {household.name} was last helped in {household.area}."
      </p>
      <footer>
        <button type="button" on.click={on.close()}>"Cancel"</button>
        <button type="button" on.click={on.answer(help.area)}>{help.area}</button>
        <button type="button" on.click={on.answer(household.area)}>{household.area}</button>
      </footer>
    </form>
  </dialog.AlertDialog>
}
