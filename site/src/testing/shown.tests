// What the page shows or has saved, for any page test to read back.
import json
import test_tabs { BrowserTab, css }
import ../rules/book { Book }
import ../rules/saved { Saved }
import ./steps { go_to_today }

pub fn saved_book(tab: BrowserTab) -> Book? {
  json.try_decode<Saved>(try tab.stored(:unsent, "help-log"))?.book
}

pub fn entry_count(tab: BrowserTab) -> Int? { saved_book(tab)?.entries.size }

pub fn problems(tab: BrowserTab) -> List<Text> { tab.texts(css(".problem")) }

// The sentence on Backup that counts grants, entries and sent reports.
pub fn log_contents(tab: BrowserTab) -> List<Text> { tab.texts(css(".contents")) }

// Whether an element is all between the bars at the top and the bottom of a phone's screen.
pub fn is_in_sight(tab: BrowserTab, target: Str) -> Bool {
  (box, top) = (tab.bounding_box(target), tab.bounding_box(css(".shell > header")))
  top.y + top.height <= box.y and box.y + box.height <= tab.bounding_box(css(".shell nav")).y
}

// Each promise's count, as in "2 of 10", with the grant that ends first coming first.
pub fn counts_on_today(tab: BrowserTab) -> List<Text> {
  go_to_today(tab)
  tab.texts(css(".pace .number"))
}

// The row for parcels in the report that's open.
pub fn parcels_in_report(tab: BrowserTab) -> List<Text> {
  tab.texts(css(".sheet tr", showing: "Food parcels"))
}

// What the chosen spreadsheet would bring in.
pub fn summary_of_file(tab: BrowserTab) -> List<Text> {
  tab.texts(css(".summary > :not(ul), .summary li"))
}

// The rows that keep the chosen spreadsheet out, each with its reason.
pub fn refused_rows(tab: BrowserTab) -> List<Text> { tab.texts(css(".problems li")) }
