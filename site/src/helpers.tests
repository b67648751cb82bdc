// Helpers for the page tests, which use the small timetable in rules/fixtures.tests.
import json
import test_tabs { BrowserTab, css, open_tab }
import ./rules/book { Book }
import ./rules/fixtures { book_with, cargo, million }

// Chips take Early to be on time, so Tea has to wait at Singapore for Late. No limit is broken.
pub fn chips_and_tea() -> Book {
  var book = book_with([cargo("Chips", 7 * million, due: 22), cargo("Tea", 5 * million)])
  book.set_limit(fixtures.feeder, 15 * million)
  book.set_limit(fixtures.singapore, 12 * million)
  book
}

pub fn open_book(book: Book) -> BrowserTab {
  tab = open_tab("/")
  tab.store(:local, "book", json.encode(book))
  tab.reload()
  tab
}

// The texts of the elements that match `part`, in the timeline's lane of this name.
pub fn in_lane(tab: BrowserTab, name: Str, part: Str) -> List<Text> {
  tab.texts(css(".lane[aria-label='{name}'] {part}"))
}

// Each broken limit's name, followed by the raise that it needs.
pub fn raises(tab: BrowserTab) -> List<Text> { tab.texts(css(".verdict h3, .verdict .raise")) }

// The table's cells, a row after another, without the buttons at the end of each.
pub fn cells(tab: BrowserTab) -> List<Text> { tab.texts(css("tbody tr > :not(:last-child)")) }
