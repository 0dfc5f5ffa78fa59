// Backing the log up, restoring it and erasing it.
import browser
import icons { Icon }
import locale
import router
import uploads { FileButton }
import widgets/dialog
import widgets/toasts
import ../layout { Layout }
import ../rules/book { Book }
import ../rules/saved { Saved }
import ../setback { Setback }
import ../store

fn contents(book: Book) -> Text {
  reports = book.grants.values().sum(grant => grant.reports.size)
  locale.list([
    book.grants.size.with_noun("grant", "grants"),
    book.entries.size.with_noun("entry", "entries"),
    reports.with_noun("sent report", "sent reports"),
  ])
}

fn why_not_restored(setback: Setback) -> Text {
  match setback {
    :refused(_) => "That backup lacks a report that you've sent, so its entries could be claimed again. If you're sure, erase this log first."
    :overtaken(_) => setback.message()
    :not_saved => "That backup wasn't restored, because its sent reports couldn't be saved. {setback.message()} Free some space or reload the page, and choose it again."
  }
}

fn ask_to_erase() {
  var detail = "It has {contents(store.book)}. Only a backup can bring them back."
  if store.is_unreadable or store.set_aside is not none {
    detail.add(" The log that can't be read goes too.")
  }

  if await dialog.confirm(
    "Erase this log?",
    detail: detail,
    accept: "Erase it",
    is_destructive: true,
  ) {
    await store.erase()
    router.push("/")
  }
}

view Backup() at "/backup" in Layout {
  var chosen: Saved? = none
  var problem: Text? = none

  action open_file(files: List<File>) {
    skip if running

    text = await Files.read_text(files.first() else return) else ""
    @chosen = store.read_backup(text)
    @problem = if @chosen is none {
      "That file isn't a Help Log backup, or it's damaged."
    } else {
      none
    }

    if store.book.is_empty() { await restore_chosen() }
  }

  fn restore_chosen() {
    backup = @chosen.take() else return
    await store.restore(backup) catch setback {
      @problem = why_not_restored(setback)
      return
    }

    toasts.show("Restored {contents(backup.book)}.", kind: :success)
    Window.scroll_to("restored")
  }

  <title>"Backup · Help Log"</title>
  <header>
    <hgroup>
      <h1>"Backup"</h1>
      <p>"Your log is kept only in this browser, and clearing its data would erase it."</p>
    </hgroup>
  </header>
  <div class="choices">
    <div class="card">
      <h2>"Keep a copy"</h2>
      <p class="contents">"The log has {contents(store.book)}."</p>
      <p class="muted">
        if store.backed_up_on is some(day) {
          "Your last backup was on {locale.date(day)}."
        } else {
          "You haven't made a backup yet."
        }
        " The file has your nicknames and notes in it, so keep it somewhere private."
      </p>
      if store.wants_backup {
        <p class="alert warning">"You've sent a report that needs backing up."</p>
      }
      <button
        class="primary"
        disabled={store.is_unreadable and store.book.is_empty()}
        on.click={await store.download_backup()}
      >
        <Icon name={icons.download}/>"Download a backup"
      </button>
    </div>
    <div class="card">
      <h2>"Restore a copy"</h2>
      <p>
        "Bring a backup into this browser, in place of the log that's here. It's also the way to move to a new computer."
      </p>
      if @problem is some(message) { <p class="problem" role="alert">{message}</p> }
      <FileButton accept=".json,application/json" multiple={false} on.files={open_file(value)}>
        <Icon name={icons.upload}/>"Choose a backup"
      </FileButton>
    </div>
    <div class="card">
      <h2>"Start again"</h2>
      <p>"Remove every grant, household, entry and report from this browser."</p>
      <button class="danger" on.click={await ask_to_erase()}>"Erase this log"</button>
    </div>
  </div>
  if @chosen is some(backup) {
    <dialog.AlertDialog aria-label="Replace this log?" on.close={@chosen = none}>
      <form on.submit={await restore_chosen()}>
        <h2>"Replace this log?"</h2>
        <p>"The backup has {contents(backup.book)}. This log has {contents(store.book)}."</p>
        <footer>
          <button type="button" on.click={@chosen = none}>"Cancel"</button>
          <button class="danger">"Replace it"</button>
        </footer>
      </form>
    </dialog.AlertDialog>
  }
}
