// The day's page.
import locale
import ../app { Layout }
import ../parts/grant_dialog { GrantDialog }
import ../parts/log_form { LogForm }
import ../parts/welcome { Welcome }
import ../store

view Today() at "/" in Layout {
  var is_adding_grant = false

  <title>"Today · Help Log"</title>
  if store.book.is_empty() { <Welcome on.begin={@is_adding_grant = true}/> } else { <Day/> }
  if @is_adding_grant {
    <GrantDialog id={none} on.close={@is_adding_grant = false}/>
  }
}

view Day() {
  <h1>{locale.date(store.today, :full)}</h1>
  <LogForm/>
}
