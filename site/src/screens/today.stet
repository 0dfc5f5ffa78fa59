// The day's page: log help, and see which promises need it.
import locale
import ../calendar
import ../layout { Layout }
import ../parts/entry_dialog { EntryDialog }
import ../parts/grant_dialog { GrantDialog }
import ../parts/grant_name { CountsToward }
import ../parts/help_fields { KindIcon }
import ../parts/log_form { LogForm }
import ../parts/pace_board { PaceBoard, headline }
import ../parts/reminders { Reminders }
import ../parts/welcome { Welcome }
import ../rules/help { EntryId }
import ../store
import ../words

view Today() at "/" in Layout {
  var is_adding_grant = false

  <title>"Today · Help Log"</title>
  if store.book.is_empty() { <Welcome on.begin={@is_adding_grant = true}/> } else { <Day/> }
  if @is_adding_grant {
    <GrantDialog id={none} on.close={@is_adding_grant = false}/>
  }
}

view Day() {
  <header>
    <hgroup><p>{locale.date(calendar.today, :full)}</p><h1>{headline()}</h1></hgroup>
    <Reminders/>
  </header>
  <div class="day">
    <LogForm/>
    <PaceBoard/>
    if not store.book.entries.is_empty() { <Latest/> }
  </div>
}

view Latest() {
  var opened: EntryId? = none
  live latest = store.book.entries_newest_first().first_items(4).list()

  <div class="card stack latest">
    <h2>"Latest"</h2>
    <ul class="list">
      for id in @latest key Int(id) {
        entry = store.book.entries.get(id) else continue
        <li>
          <KindIcon kind={entry.help.kind}/>
          <div>
            <button class="link" on.click={@opened = id}>
              {store.book.household_name(entry.help.nickname)}
            </button>
            " "
            <small>
              "{entry.help.kind.label}, {words.short_date(entry.help.day, calendar.today)}"
            </small>
          </div>
          <small><CountsToward grant={entry.grant}/></small>
        </li>
      }
    </ul>
  </div>
  if @opened is some(id) {
    <EntryDialog key={Int(id)} id={id} on.close={@opened = none}/>
  }
}
