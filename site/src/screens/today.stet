// The day's page.
import locale
import ../app { Layout }
import ../parts/log_form { LogForm }
import ../store

view Today() at "/" in Layout {
  <title>"Today · Help Log"</title>
  <h1>{locale.date(store.today, :full)}</h1>
  <LogForm/>
}
