// The field for a grant's areas, which go in one at a time.
import icons { Icon }
import widgets/combobox { Combobox }
import ../rules/book { Book }
import ../rules/help { area_key }
import ../store

// The areas that have been entered, and whatever is still in the field.
pub data AreasForm { entered: List<Text> = [], typed: Text = "" }

// All of them, each spelled as it would be when logging.
pub fn AreasForm.names(self, book: Book) -> List<Text> {
  in_use = book.areas()
  var names = List<Text>()
  for area in @entered + [@typed] {
    name = book.area_named(area) else continue

    // If the log already has two spellings of an area, a grant may need both.
    is_repeat = if in_use.has(name) {
      names.has(name)
    } else {
      names.any(other => area_key(other) == area_key(name))
    }

    if not is_repeat { names.push(name) }
  }

  names
}

pub view AreasField(edit fields: AreasForm) {
  live suggestions =
    store.book.areas_containing(@fields.typed).filter(area => not @fields.entered.has(area))

  fn enter(area: Str) {
    @fields = AreasForm { entered: AreasForm { ..@fields, typed: area }.names(store.book) }
  }

  // This doesn't hear an Enter that picks a suggestion.
  fn press(key: KeyEvent) {
    match key.key {
      "Enter" if not @fields.typed.is_blank() => {
        key.prevent_default()
        enter(@fields.typed)
      }
      "Tab" => enter(@fields.typed)
      "Backspace" if @fields.typed.is_empty() and not key.repeat => {
        key.prevent_default()
        @fields.typed = @fields.entered.pop() else ""
      }
      else => {}
    }
  }

  fn remove(area: Str) {
    @fields.entered.retain(other => other != area)
    Window.focus("areas")
  }

  <div class="field">
    <label for="areas">"Areas"</label>
    <div class="input areas" on.keydown={if event.in_text_field { press(event) }}>
      for area in @fields.entered {
        <span class="chip">
          {area}
          <button type="button" class="plain" aria-label="Remove: {area}" on.click={remove(area)}>
            <Icon name={icons.x}/>
          </button>
        </span>
      }
      <Combobox
        id="areas"
        aria-describedby="areas-hint"
        no_options=""
        text={@fields.typed}
        options={@suggestions}
        on.input={@fields.typed = value}
        on.pick={enter(value)}
      >
        view row(name) { {name} }
      </Combobox>
    </div>
    <small id="areas-hint" class="muted">
      "Add one area at a time, and press Enter after each. Leave it empty if any area counts."
    </small>
  </div>
}
