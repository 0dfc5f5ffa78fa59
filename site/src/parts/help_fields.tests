// The box for a household that was helped before the log began, in each form that has it.
import test_tabs
import ../testing/logs { open_small, open_with, small_book }
import ../testing/steps { open_household }

with test_tabs

const helped_before = "We helped them before this log began"

const its_cost = "This household will be returning for every grant. If you first helped them after a grant began, untick this and log that help with its own day."

test "ticking that a household was helped before the log says what that costs" {
  tab = open_small("/")
  tab.type("Household", "Old friend")
  tab.click(helped_before)
  expect tab.is_visible(its_cost)
}

type Asker = logging | correcting | household

test "each form that has the box explains it just while it's ticked, even from before" {
  var book = small_book()
  was_ticked = each(false, true)
  book.set_helped_before_log(book.nickname_for("Mrs B"), was_ticked)
  tab = open_with(book, "/")
  match each(Asker.all) {
    :logging => tab.type("Household", "Old friend")
    :correcting => {
      tab.click("Log")
      tab.click("Food parcel for Mrs B, Jan 20, 2027")
      tab.type("Household", "Old friend")
    }
    :household => open_household(tab, "Mrs B")
  }

  for _ in 0..2 {
    expect tab.is_visible(its_cost) == tab.is_checked(helped_before)
    tab.click(helped_before)
  }
}
