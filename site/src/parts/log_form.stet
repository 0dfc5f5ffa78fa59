// The form for logging help, which shows where an entry will count before it's saved.
import locale
import ../calendar
import ../rules/book { Book }
import ../rules/sharing { share_out }
import ../store
import ../words
import ./help_fields { Filled, HelpFields, HelpForm, NewNickname }
import ./verdicts { Verdict, Verdicts, verdicts }

// Logs the help in a copy of the book, so the preview can't disagree with what then happens.
fn preview(fields: HelpForm) -> List<Verdict> {
  var trial = copy store.book
  id = trial.log(fields.filled().help(edit trial), calendar.today) catch _ { return [] }
  share_out(edit trial, calendar.today)
  verdicts(trial, id, calendar.today)
}

fn outcome(book: Book, filled: Filled) -> Text {
  logged = "Logged a {filled.kind.noun} for {filled.nickname}"
  newest = book.entries.keys().max_by(id => Int(id)) else panic("an entry was just logged")
  grant = book.entries[newest].grant else return "{logged}. No grant covers it."
  "{logged}, toward {book.grants[grant].terms.name}."
}

pub view LogForm() {
  var fields = HelpForm { day: calendar.today }
  var problem: Text? = none

  task move_to_the_new_day {
    restart on calendar.today

    // An entry that has been begun keeps its day, which the button then names.
    if @fields.nickname.is_blank() { @fields.day = calendar.today }
  }

  fn submit() {
    @problem = none
    filled = @fields.filled() catch mistake {
      @problem = mistake.message
      return
    }

    if not await filled.confirm_if_repeated() { return }
    (submitted, today) = (@fields, calendar.today)
    made = await store.change(book => _ = book.log(filled.help(edit book), today)) catch setback {
      @problem = setback.message()
      return
    }

    store.announce(outcome(made.after, filled), made)

    // The next entry may have been begun while this one waited for another tab.
    if @fields != submitted { return }

    // The kind and the day stay, since several households are often logged in one sitting.
    @fields = HelpForm { kind: filled.kind, day: filled.day }
    Window.focus("household")
  }

  <form class="card log-form" on.submit={await submit()}>
    <h2>"Who did you help?"</h2>
    <HelpFields id="household" fields={edit @fields}/>
    if not @fields.nickname.is_blank() {
      <div class="preview">
        if @fields.household() is some(known) {
          <p class="history">"You last helped {known.name} on {locale.date(known.last_helped)}."</p>
        }
        <NewNickname fields={edit @fields}/>
        <Verdicts verdicts={preview(@fields)}/>
      </div>
    }
    if @problem is some(message) { <p class="problem" role="alert">{message}</p> }
    <button class="primary">
      if @fields.day is some(day) and day != calendar.today {
        "Log it for {words.short_date(day, calendar.today)}"
      } else {
        "Log it"
      }
    </button>
  </form>
}
