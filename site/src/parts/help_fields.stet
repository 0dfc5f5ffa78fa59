// The fields for an act of help, which are used both to log one and to correct one.
import icons { Icon }
import locale
import text_search
import time { Date }
import widgets/combobox { Combobox }
import widgets/dialog
import ../calendar
import ../rules/book { Book }
import ../rules/help { Help, Kind, Name, tidy }
import ../rules/household { Household }
import ../rules/likeness { lookalike }
import ../store
import ../words { Mistake }

const max_suggestions = 8

pub data HelpForm {
  nickname: Text = "",
  kind: Kind = :parcel,
  // Until an area is typed, the entry's own stands in, or for new help the household's latest.
  typed_area: Text? = none,
  logged_area: Text? = none,
  day: Date?,
  note: Text = "",
  // This is asked only about a nickname that's new to the log.
  was_helped_before: Bool = false,
}

// A form that has been filled in properly.
pub data Filled {
  nickname: Name,
  kind: Kind,
  area: Name,
  day: Date,
  note: Text,
  was_helped_before: Bool,
}

pub fn HelpForm.household(self) -> Household? {
  store.households.get(store.book.household_of(try store.book.find_nickname(@nickname)))
}

fn HelpForm.usual_area(self) -> Text { @logged_area else @household()?.area else "" }

pub fn HelpForm.filled(self) -> Filled {
  nickname = Name.of(tidy(@nickname))
    else fail Mistake { message: "Give the household a nickname." }
  area = store.book.area_named(@typed_area else @usual_area())
    else fail Mistake { message: "Say which area they live in." }
  day = @day else fail Mistake { message: "Give the day of the help." }
  if day > calendar.today { fail Mistake { message: words.refusal(:in_the_future) } }
  Filled {
    nickname,
    kind: @kind,
    area,
    day,
    note: @note.trim(),
    was_helped_before: @was_helped_before,
  }
}

// Adds the nickname to the book if it's a new one.
pub fn Filled.help(self, edit book: Book) -> Help {
  is_new = book.find_nickname(@nickname) is none
  nickname = book.nickname_for(@nickname)
  if is_new and @was_helped_before { book.set_helped_before_log(nickname, true) }
  Help { day: @day, nickname, kind: @kind, area: @area, note: @note }
}

pub fn Filled.is_same_act(self, help: Help) -> Bool {
  (help.day, help.kind) == (@day, @kind)
    and store.book.find_nickname(@nickname) is some(nickname)
    and store.book.household_of(nickname) == store.book.household_of(help.nickname)
}

// One act that's logged twice could end up under two grants. Returns whether to go ahead.
pub fn Filled.confirm_if_repeated(self) -> Bool {
  if not store.book.entries.any((_, entry) => @is_same_act(entry.help)) { return true }
  await dialog.confirm(
    "Log a second {@kind.noun} for {@nickname}?",
    detail: "This household already has one on {locale.date(@day)}.",
    accept: "Log another",
  )
}

// Those who were helped lately come first.
fn suggestions(typed: Str) -> List<Household> {
  matches = store.households.values().filter(household => {
    household.names().any(name => text_search.contains(name, typed.trim()))
  })

  // A list with nothing to add would only cover the next fields.
  if matches is [only] and only.name == typed { return [] }
  matches.sorted_by(it => -it.last_helped.day_number()).first_items(max_suggestions).list()
}

pub view HelpFields(id: HtmlName, edit fields: HelpForm) {
  <label>
    "Household"
    <Combobox
      id={id}
      placeholder="A nickname, such as Blue door"
      no_options=""
      text={@fields.nickname}
      options={suggestions(@fields.nickname)}
      on.input={@fields.nickname = value}
      on.pick={@fields.nickname = value.name}
    >
      view row(household) {
        <span>
          "{household.names().join(" / ")} "
          <small class="muted">
            "{household.area}, {words.short_date(household.last_helped, calendar.today)}"
          </small>
        </span>
      }
    </Combobox>
  </label>
  <div class="kinds" role="group" aria-label="Kind of help">
    for kind in Kind.all {
      <button type="button" aria-pressed={@fields.kind == kind} on.click={@fields.kind = kind}>
        <KindIcon kind={kind}/>{kind.label}
      </button>
    }
  </div>
  <div class="fields">
    <AreaField
      label="Area"
      typed={@fields.typed_area}
      usual={@fields.usual_area()}
      on.input={@fields.typed_area = value}
    />
    <label>"Day" <input type="date" value={edit @fields.day}/></label>
  </div>
  <label>
    "Note" <input placeholder="Optional, and never in a report" value={edit @fields.note}/>
  </label>
}

// `usual` shows until something is typed, and doesn't narrow the suggestions.
pub view AreaField(label: Str, typed: Text?, usual: Str = "", on.input: Text) {
  live areas = store.book.areas_containing(typed else "")

  <label>
    {label}
    <Combobox
      no_options=""
      text={typed else usual}
      options={@areas}
      on.input={on.input(value)}
      on.pick={on.input(value)}
    >
      view row(name) { {name} }
    </Combobox>
  </label>
}

// What to check before a nickname starts a household.
pub view NewNickname(edit fields: HelpForm) {
  if @fields.nickname.is_blank() or @fields.household() is not none { return }
  <p class="new-nickname">
    "This nickname is new to the log. "
    if lookalike(@fields.nickname, store.households.values()) is some(similar) {
      <button type="button" class="link" on.click={@fields.nickname = similar.name}>
        "Did you mean {similar.name}?"
      </button>
    }
  </p>
  <HelpedBefore is_ticked={edit @fields.was_helped_before}/>
}

pub view HelpedBefore(edit is_ticked: Bool) {
  <label>
    <input type="checkbox" checked={edit @is_ticked}/>
    "We helped them before this log began"
  </label>
  if @is_ticked {
    <p class="muted" role="status">
      "This household will be returning for every grant. If you first helped them after a grant began, untick this and log that help with its own day."
    </p>
  }
}

pub view KindIcon(kind: Kind) {
  <Icon name={if kind == :visit { icons.door_open } else { icons.shopping_basket }}/>
}
