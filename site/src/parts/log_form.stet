// The form for logging help, which shows where an entry will count before it's saved.
import locale
import time { Date }
import widgets/dialog
import ../rules/book { Book }
import ../rules/help { EntryId }
import ../rules/likeness { lookalike }
import ../rules/sharing { share_out }
import ../store
import ../words
import ./help_fields { Filled, HelpFields, HelpForm }
import ./verdicts { Verdict, Verdicts, verdicts }

fn log(edit book: Book, filled: Filled, was_helped_before: Bool, today: Date) -> EntryId {
  help = filled.help(edit book)
  if was_helped_before {
    book.set_helped_before_log(book.household_of(help.nickname), true)
  }

  book.log(help, today)
}

// Logs the help in a copy of the book, so the preview can't disagree with what then happens.
fn preview(fields: HelpForm, was_helped_before: Bool) -> List<Verdict> {
  var trial = copy store.book
  id = log(edit trial, fields.filled(), was_helped_before, store.today) catch _ { return [] }
  share_out(edit trial, store.today)
  verdicts(trial, id)
}

fn is_logged_already(book: Book, filled: Filled) -> Bool {
  household = book.household_of(book.find_nickname(filled.nickname) else return false)
  book.entries.any((_, it) => {
    (it.help.day, it.help.kind, book.household_of(it.help.nickname))
      == (filled.day, filled.kind, household)
  })
}

fn outcome(book: Book, filled: Filled) -> Text {
  logged = "Logged a {filled.kind.noun} for {filled.nickname}"
  newest = book.entries.keys().max_by(id => Int(id)) else panic("an entry was just logged")
  grant = book.entries[newest].grant else return "{logged}. No grant covers it."
  "{logged}, toward {book.grants[grant].terms.name}."
}

pub view LogForm() {
  var fields = HelpForm { day: store.today }
  var is_old_friend = false
  var problem: Text? = none
  live household = @fields.household()
  live was_helped_before = @is_old_friend and @household is none

  task move_to_the_new_day {
    restart on store.today

    @fields.day = store.today
  }

  fn submit() {
    @problem = none
    filled = @fields.filled() catch mistake {
      @problem = mistake.message
      return
    }

    if is_logged_already(store.book, filled) and not await confirm_repeat(filled) { return }
    (was_helped, today) = (@was_helped_before, store.today)
    made = store.change(book => _ = log(edit book, filled, was_helped, today)) catch refusal {
      @problem = words.refusal(refusal)
      return
    }

    store.announce(outcome(made.after, filled), made)

    // The kind and the day stay, since several households are often logged in one sitting.
    (@fields, @is_old_friend) = (HelpForm { kind: filled.kind, day: filled.day }, false)
    Window.focus("household")
  }

  <form class="card log-form" on.submit={await submit()}>
    <h2>"Who did you help?"</h2>
    <HelpFields id="household" fields={edit @fields}/>
    if not @fields.nickname.is_blank() {
      <div class="preview">
        if @household is some(known) {
          <p class="history">"You last helped {known.name} on {locale.date(known.last_helped)}."</p>
        } else {
          <p class="history">
            "This nickname is new to the log. "
            if lookalike(@fields.nickname, store.households.values()) is some(similar) {
              <button type="button" class="link" on.click={@fields.nickname = similar.name}>
                "Did you mean {similar.name}?"
              </button>
            }
          </p>
          <label>
            <input type="checkbox" checked={edit @is_old_friend}/>
            "We helped them before this log began"
          </label>
        }
        <Verdicts verdicts={preview(@fields, @was_helped_before)}/>
      </div>
    }
    if @problem is some(message) { <p class="problem" role="alert">{message}</p> }
    <button class="primary">
      if @fields.day is some(day) and day != store.today {
        "Log it for {words.short_date(day, store.today)}"
      } else {
        "Log it"
      }
    </button>
  </form>
}

// One act that's logged twice could end up under two grants.
fn confirm_repeat(filled: Filled) -> Bool {
  await dialog.confirm(
    "Log a second {filled.kind.noun} for {filled.nickname}?",
    detail: "This household already has one on {locale.date(filled.day)}.",
    accept: "Log another",
  )
}
