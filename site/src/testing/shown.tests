// What the page shows or has saved, for any page test to read back.
import json
import test_tabs { BrowserTab, css }
import ../rules/book { Book }
import ../rules/saved { Saved }

pub fn saved_book(tab: BrowserTab) -> Book? {
  json.try_decode<Saved>(try tab.stored(:unsent, "help-log"))?.book
}

pub fn problems(tab: BrowserTab) -> List<Text> { tab.texts(css(".problem")) }

pub fn summary(tab: BrowserTab) -> List<Text> { tab.texts(css(".contents")) }

// Whether an element is all between the bars at the top and the bottom of a phone's screen.
pub fn is_in_sight(tab: BrowserTab, target: Str) -> Bool {
  (box, top) = (tab.bounding_box(target), tab.bounding_box(css(".shell > header")))
  top.y + top.height <= box.y and box.y + box.height <= tab.bounding_box(css(".shell nav")).y
}

// Parish's parcels, and then County's.
pub fn parcels_counted(tab: BrowserTab) -> List<Text> {
  tab.click("Today")
  tab.texts(css(".pace .number"))
}
