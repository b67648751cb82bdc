// Helpers for the page tests, which use the small timetable in rules/fixtures.tests.
import json
import test_tabs { BrowserTab, css, open_tab }
import ./rules/book { Book, Shipment }
import ./rules/fixtures { book_with, cargo, cargo_from, march, million, roomy_book, singapore }

// Chips take Early to be on time, so Tea has to wait at Singapore for Late. No limit is broken.
pub fn chips_and_tea() -> Book {
  var book = book_with([cargo("Chips", 7 * million, due: 22), cargo("Tea", 5 * million)])
  book.set_limit(fixtures.feeder, 15 * million)
  book.set_limit(fixtures.singapore, 12 * million)
  book
}

// It's 11 March. Singapore held both Chips and Tea from the 5th to the 10th, and Early leaves
// today.
pub fn after_the_peak(more: List<Shipment> = []) -> Book {
  both = [cargo_from(singapore, "Chips", 9, 1), cargo_from(singapore, "Tea", 19, 5)]
  var book = Book { ..roomy_book(both + more), today: march(11) }
  book.remove(fixtures.feeder)
  book.set_limit(fixtures.early, 18 * million)
  book
}

pub fn open_book(book: Book) -> BrowserTab {
  tab = open_tab("/")
  tab.store(:local, "book", json.encode(book))
  tab.reload()
  tab
}

// The texts of the elements that match `part`, in the timeline's lane of this name.
pub fn in_lane(tab: BrowserTab, name: Str, part: Str) -> List<Text> {
  tab.texts(css(".lane[aria-label='{name}'] {part}"))
}

// Each broken limit's name, followed by the raise that it needs.
pub fn raises(tab: BrowserTab) -> List<Text> { tab.texts(css(".verdict h3, .verdict .raise")) }

// Each breach of this limit: its dates and total, each shipment with its value, and any badge.
pub fn breach_lines(tab: BrowserTab, name: Str) -> List<Text> {
  tab.texts(css("[aria-label='{name} limit'] :is(dt, dd, .badge)"))
}

pub fn summary(tab: BrowserTab) -> List<Text> { tab.texts(css(".verdict [role=status] > *")) }

pub fn earlier_lines(tab: BrowserTab, name: Str) -> List<Text> {
  tab.texts(css("[aria-label='{name} on earlier days'] :is(dt, dd, .badge)"))
}

pub const pinned_alone = "Broken by pinned cargo alone"

pub fn toggle_origins(tab: BrowserTab) {
  tab.click("Book")
  tab.click("Client and currency…")
  tab.click("Count cargo at its origin")
  tab.click("Save")
}

pub fn move_date(tab: BrowserTab, date: Str) {
  tab.click(css(".toolbar .row button:first-child"))
  tab.type("Planning date", date)
  tab.click("Replan")
}

// Adds a £4m shipment for Felixstowe that's ready on this day of March, and goes back to the plan.
pub fn add_shipment(tab: BrowserTab, name: Str, origin: Str, ready: Int) {
  tab.click("Shipments")
  tab.click("Paste rows")
  tab.type("Rows", "{name},4m,{origin},Felixstowe,{ready}/3/2027,31/3/2027")
  tab.click("Add them")
  tab.click("Plan")
}

// Fills in the form for a new delay, and leaves it open.
pub fn enter_delay(tab: BrowserTab, vessel: Str, movement: Str, days: Int) {
  tab.click("Add a delay")
  tab.type("Vessel", vessel)
  tab.type("What's late", movement)
  tab.type("Days late", "{days}")
}

// Saves the book to a file, and opens that in another browser.
pub fn open_elsewhere(tab: BrowserTab) -> BrowserTab {
  tab.click("Book")
  tab.click("Save to a file")
  open_file(tab.downloads()[0].body)
}

pub fn open_file(contents: [u8]) -> BrowserTab {
  tab = open_tab("/", browser: "laptop")
  tab.add_file("book.json", "application/json", contents)
  tab.type(css("input[type=file]"), "book.json")
  tab.click("Open")
  tab
}

// The cells under this heading, in the table that's on the screen.
pub fn column(tab: BrowserTab, heading: Str) -> List<Text> {
  at = headings(tab).find(heading) else panic("the table has no column called {heading}")
  tab.texts(css("tbody tr > :nth-child({at + 1})"))
}

// The cell under this heading, in the row for the port, vessel or shipment that has this name.
pub fn cell(tab: BrowserTab, name: Str, heading: Str) -> Text {
  names = tab.texts(css("tbody tr > :first-child"))
  column(tab, heading)[names.find(name) else panic("the table has no row for {name}")]
}

// Each cell between the name and the buttons, as in "Limit: £5,000,000".
pub fn row(tab: BrowserTab, name: Str) -> List<Text> {
  headings(tab)[1..].filter(it => it != "Actions").map(it => "{it}: {cell(tab, name, it)}")
}

fn headings(tab: BrowserTab) -> List<Text> { tab.texts(css("thead th")) }
