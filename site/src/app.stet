// The frame around every screen.
import calls { CallError }
import icons { Icon }
import router
import widgets/dialog
import widgets/toasts
import ./screens/grants
import ./screens/households
import ./screens/log
import ./screens/report
import ./screens/reports
import ./screens/today
import ./store

pub view Layout(children: view()) {
  <div class="shell">
    <header>
      <a class="brand" href="/"><img src="/icon.svg" alt=""/>"Help Log"</a>
      <nav aria-label="Screens">
        <NavLink to="/" section=""><Icon name={icons.sun}/>"Today"</NavLink>
        <NavLink to="/log" section="log"><Icon name={icons.notebook_pen}/>"Log"</NavLink>
        <NavLink to="/households" section="households">
          <Icon name={icons.house}/>"Households"
        </NavLink>
        <NavLink to="/grants" section="grants"><Icon name={icons.target}/>"Grants"</NavLink>
        <NavLink to="/reports" section="reports"><Icon name={icons.file_text}/>"Reports"</NavLink>
      </nav>
    </header>
    <main class="flow">
      if store.has_save_failed {
        <p class="alert danger" role="alert">
          "This browser couldn't save your last change. Download a backup before you close the page."
        </p>
      }
      if store.is_example { <ExampleBanner/> }
      children()
    </main>
  </div>
  <dialog.ConfirmDialog/>
  <toasts.ToastList/>
}

view NavLink(to: Href, section: Str, children: view()) {
  <a href={to} aria-current={if (router.segments().first() else "") == section { "page" }}>
    children()
  </a>
}

view ExampleBanner() {
  fn leave() {
    detail = "Anything that you've added to it goes too."
    if await dialog.confirm("Clear the example?", detail: detail, accept: "Clear the example") {
      store.close_example()
      router.push("/")
    }
  }

  <aside class="example">
    <p><strong>"This is a made-up charity. "</strong>"Try anything you like."</p>
    <button class="small" on.click={await leave()}>"Start my own log"</button>
  </aside>
}

view NotFound(error: CallError) at else in Layout {
  <title>"Not found · Help Log"</title>
  <div class="empty">
    <h1>{error.message}</h1>
    <a href="/">"Go to today's page"</a>
  </div>
}
