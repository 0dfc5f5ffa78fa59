// One household: its nicknames, and whether it was helped before the log began.
import locale
import widgets/dialog
import ../rules/book { Book }
import ../rules/help { Name, NicknameId, tidy }
import ../rules/household { Household }
import ../setback { Setback }
import ../store
import ./help_fields { HelpedBefore }

fn others_by_name(id: NicknameId) -> List<Household> {
  var others = store.households.values().filter(it => it.id != id)
  locale.sort_by(edit others, it => it.name)
  others
}

data Form { name: Text, was_helped_before: Bool }

fn Form.of(book: Book, id: NicknameId) -> Form {
  Form { name: book.household_name(id), was_helped_before: book.was_helped_before_log(id) }
}

// `on.merge` sends another household that's said to be this one.
pub view HouseholdDialog(household: Household, on.merge: NicknameId, on.move, on.close) {
  var opened = Form.of(store.book, household.id)
  var fields = @opened
  var duplicate: Int? = none
  var problem: Text? = none

  // Moving, merging and separating all close the form.
  live has_changes = @fields != @opened

  fn save() {
    new_name = Name.of(tidy(@fields.name)) else {
      @problem = "Give the household a nickname."
      return
    }

    (id, seen, was_helped) = (household.id, @opened, @fields.was_helped_before)
    @problem = await store.attempt("Saved {new_name}.", book => {
      if book.nicknames.has(id) and Form.of(book, id) != seen { fail Setback.overtaken(:form) }
      book.rename(id, new_name)

      // The other nicknames keep their own answers unless this one is changed.
      if was_helped != seen.was_helped_before { book.set_helped_before_log(id, was_helped) }
    })

    if @problem is none { await on.close() }
  }

  fn separate(id: NicknameId, nickname: Str) {
    @problem =
      await store.attempt("Separated {nickname} from {household.name}.", book => book.separate(id))
    if @problem is none { await on.close() }
  }

  <dialog.AlertDialog class="roomy" aria-label="Household" on.close={on.close()}>
    <form on.submit={await save()}>
      <h2>{household.name}</h2>
      <p class="muted">
        "{household.visits.with_noun("visit", "visits")} and {household.parcels.with_noun("food parcel", "food parcels")} since {locale.date(household.first_helped)}. "
        <a href="/log?search={household.name}">"Find them in the log"</a>
      </p>
      <label>"Nickname" <input value={edit @fields.name}/></label>
      <HelpedBefore is_ticked={edit @fields.was_helped_before}/>
      <div class="moved">
        <span>"Last helped in " <strong>{household.area}</strong></span>
        <button type="button" disabled={@has_changes} on.click={on.move()}>"They've moved…"</button>
      </div>
      for id, nickname in store.book.nicknames
          if nickname.household == household.id and id != household.id
          key Int(id) {
        <div class="row">
          <span>"Also known as " <strong>{nickname.name}</strong></span>
          <button
            type="button"
            class="small end"
            aria-label="Separate {nickname.name}"
            disabled={@has_changes}
            on.click={await separate(id, nickname.name)}
          >
            "Separate"
          </button>
        </div>
      }
      <div class="merge">
        <label>
          "Also logged under another nickname?"
          <select value={edit @duplicate}>
            <option value="">"Choose a household"</option>
            for other in others_by_name(household.id) key Int(other.id) {
              <option value={Int(other.id)}>"{other.name} ({other.area})"</option>
            }
          </select>
        </label>
        <button
          type="button"
          disabled={@duplicate is none or @has_changes}
          on.click={on.merge(NicknameId(@duplicate else return))}
        >
          "Merge…"
        </button>
      </div>
      if @has_changes {
        <p class="muted">
          "Save your changes before you merge, separate or say that they've moved."
        </p>
      }
      if @problem is some(message) { <p class="problem" role="alert">{message}</p> }
      <footer>
        <button type="button" on.click={on.close()}>"Cancel"</button>
        <button class="primary">"Save household"</button>
      </footer>
    </form>
  </dialog.AlertDialog>
}
