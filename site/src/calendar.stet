// Today's date, kept up for as long as the page is open.
import browser
import locale
import time { Date }

pub var today = local_today()

fn local_today() -> Date { locale.local_date(Clock.now()) else time.date(Clock.now()) }

// Setting it even to the same day would have all that depends on it worked out again.
pub fn read_the_date() {
  day = local_today()
  if day != @today { @today = day }
}

// The page may be left open overnight, and what each promise needs changes with the date.
task follow_the_date {
  loop {
    read_the_date()
    await sleep(1m)
  }
}

// A timer doesn't run while a laptop sleeps, so the date is also read at any sign of life.
task catch_up_with_the_date {
  loop {
    await Window.wait_for(["visibilitychange", "focus", "click", "keydown"])
    read_the_date()
  }
}
