// The frame around every screen.
import icons { Icon }
import locale
import router
import widgets/dialog
import widgets/toasts
import ./parts/locking { UnsavedReport }
import ./store
import ./turns

pub view Layout(children: view()) {
  <div class="shell">
    <header>
      <a class="brand" href="/"><img src="/icon.svg" alt=""/>"Help Log"</a>
      <nav aria-label="Screens">
        <NavLink to="/" section=""><Icon name={icons.sun}/>"Today"</NavLink>
        <NavLink to="/log" section="log"><Icon name={icons.notebook_pen}/>"Log"</NavLink>
        <NavLink to="/households" section="households">
          <Icon name={icons.house}/>"Households"
        </NavLink>
        <NavLink to="/grants" section="grants"><Icon name={icons.target}/>"Grants"</NavLink>
        <NavLink to="/reports" section="reports"><Icon name={icons.file_text}/>"Reports"</NavLink>
      </nav>
      <a class="button ghost" href="/backup"><Icon name={icons.archive}/>"Backup"</a>
    </header>
    <main class="flow">
      <UnsavedReport/>
      <StorageProblems/>
      <RestoredWarning/>
      if store.is_example { <ExampleBanner/> }
      children()
    </main>
  </div>
  <dialog.ConfirmDialog/>
  <toasts.ToastList/>
}

view NavLink(to: Href, section: Str, children: view()) {
  <a href={to} aria-current={if (router.segments().first() else "") == section { "page" }}>
    children()
  </a>
}

view StorageProblems() {
  if store.has_save_failed {
    <p class="alert danger" role="alert">
      "This browser couldn't save your last change. Download a backup before you close the page."
    </p>
  }
  if not turns.has_locks {
    <p class="alert warning">
      "Keep the log open in just one tab. This browser can't stop two from saving over each other, which it can do only for a site that uses https."
    </p>
  }
  if store.is_unreadable {
    <p class="alert danger" role="alert">
      <span>
        "The log in this browser can't be read. "
        <button class="link" on.click={store.download_unreadable()}>"Download it as it is"</button>
        " for safekeeping, and then restore a backup."
      </span>
    </p>
  }
  if store.set_aside is not none { <SetAside/> }
}

view SetAside() {
  fn discard() {
    if await dialog.confirm(
      "Discard the log that couldn't be read?",
      detail: "Unless you've downloaded it, nobody will be able to mend it.",
      accept: "Discard it for good",
      is_destructive: true,
    ) {
      await store.discard_set_aside()
    }
  }

  <p class="alert warning">
    <span>
      "An earlier log couldn't be read, and may have entries or sent reports that this one lacks. "
      <button class="link" on.click={store.download_set_aside()}>"Download it as it is"</button>
      " · "
      <button class="link" on.click={await discard()}>"Discard it"</button>
    </span>
  </p>
}

view RestoredWarning() {
  restored = store.restored else return

  <p id="restored" class="alert warning" role="alert">
    <span>
      if restored.made_on is some(day) {
        "You restored a backup that was made on {locale.date(day, :long)}. "
      } else {
        "You restored a backup that doesn't say when it was made. "
      }
      "Help in any report that you've sent since then could be claimed again. "
      <button class="link" on.click={await store.dismiss_restored()}>"Dismiss"</button>
    </span>
  </p>
}

view ExampleBanner() {
  fn leave() {
    detail = "Anything that you've added to it goes too."
    if await dialog.confirm("Clear the example?", detail: detail, accept: "Clear the example") {
      await store.close_example()
      router.push("/")
    }
  }

  <aside class="example">
    <p><strong>"This is a made-up charity. "</strong>"Try anything you like."</p>
    <button class="small" on.click={await leave()}>"Start my own log"</button>
  </aside>
}
