// What the page tests share: books to start from, then steps to take, then ways to read the page.
import json
import test_tabs { BrowserTab, css, open_tab }
import ./rules/book { Book, Shipment }
import ./rules/checks
import ./rules/fixtures { book_with, cargo, march, million, roomy_book, set_limit, singapore }

// Chips take Early to be on time, so Tea has to wait at Singapore for Late. No limit is broken.
pub fn chips_and_tea() -> Book {
  var book = book_with([cargo("Chips", 7 * million, due: 24), cargo("Tea", 5 * million)])
  set_limit(edit book, fixtures.feeder, 15 * million)
  set_limit(edit book, fixtures.singapore, 12 * million)
  book
}

// Both shipments have to take Early to be on time, which puts £12m on it and then in Felixstowe.
pub fn both_in_a_hurry() -> Book {
  var book = chips_and_tea()
  book.shipments[1].due = march(27)
  set_limit(edit book, fixtures.felixstowe, 11 * million)
  book
}

// It's 11 March. Singapore held both Chips and Tea from the 5th to the 10th, and Early leaves
// today.
pub fn after_the_peak(more: List<Shipment> = []) -> Book {
  both = [
    cargo("Chips", 9 * million, from: singapore),
    cargo("Tea", 19 * million, from: singapore, ready: 5),
  ]
  var book = Book { ..roomy_book(both + more), today: march(11) }
  book.remove(fixtures.feeder)
  set_limit(edit book, fixtures.early, 18 * million)
  book
}

// With Silk to come as well, Chips and Tea swap ships, and Early is £1m short.
pub fn with_silk() -> Book {
  after_the_peak(more: [cargo("Silk", 4 * million, from: singapore, ready: 13)])
}

pub fn open_book(book: Book) -> BrowserTab {
  tab = open_tab("/")
  store_book(tab, book)
  tab.reload()
  tab
}

// The page takes this for another tab's save.
pub fn store_book(tab: BrowserTab, book: Book, is_heard: Bool = true) {
  tab.store(:local, "book", json.encode(book), is_heard: is_heard)
}

pub fn choose_from_menu(tab: BrowserTab, item: Str) {
  tab.click("Book")
  tab.click(item)
}

// Replaces this tab's book with the one in a file.
pub fn open_file(tab: BrowserTab, contents: [u8]) {
  tab.add_file("book.json", "application/json", contents)
  tab.type(css("input[type=file]"), "book.json")
  tab.click("Open")
}

// Saves the book to a file, and opens that in another browser.
pub fn open_elsewhere(tab: BrowserTab) -> BrowserTab {
  choose_from_menu(tab, "Save to a file")
  other = open_tab("/", browser: "laptop")
  open_file(other, tab.downloads()[0].body)
  other
}

// Fills in the form for a new client, and leaves it open.
pub fn enter_new_client(tab: BrowserTab, name: Str, keeps_timetable: Bool = false) {
  choose_from_menu(tab, "New client…")
  tab.type("Client", name)
  if keeps_timetable { tab.click("Keep the ports, sailings, delays and limits") }
}

pub fn toggle_origins(tab: BrowserTab) {
  choose_from_menu(tab, "Client and currency…")
  tab.click("Count cargo at its origin")
  tab.click("Save")
}

pub fn move_date(tab: BrowserTab, date: Str) {
  tab.click(css(".toolbar .row button:first-child"))
  tab.type("Planning date", date)
  tab.click("Replan")
}

// Fills in the form for a new delay, and leaves it open.
pub fn enter_delay(tab: BrowserTab, vessel: Str, movement: Str, days: Int) {
  tab.click("Add a delay")
  tab.type("Vessel", vessel)
  tab.type("What's late", movement)
  tab.type("Days late", "{days}")
}

pub fn open_booking(tab: BrowserTab, shipment: Str) {
  tab.click(css(".journey .cargo-name", text: shipment))
}

// Changes one field of a port, a vessel or a shipment, and goes back to the plan.
pub fn edit_entry(tab: BrowserTab, screen: Str, name: Str, field: Str, typed: Str) {
  tab.click(screen)
  tab.click("Edit {name}")
  tab.type(field, typed)
  tab.click("Save")
  tab.click("Plan")
}

// Fills in the form for £250k of Silk from Singapore to Colombo, and leaves it open.
pub fn enter_silk(tab: BrowserTab) {
  tab.click("Add a shipment")
  tab.type("Name", "Silk")
  tab.type("Insured value", "250k")
  tab.type("Origin", "Singapore")
  tab.type("Destination", "Colombo")
  tab.type("Deliver by", "2027-03-14")
}

// The form stays open if the rows are refused.
pub fn paste(tab: BrowserTab, rows: Str) {
  tab.click("Shipments")
  tab.click("Paste rows")
  tab.type("Rows", rows)
  tab.click("Add them")
}

// Adds a £4m shipment for Felixstowe that's ready on this day of March, and goes back to the plan.
pub fn add_shipment(tab: BrowserTab, name: Str, origin: Str, ready: Int) {
  paste(tab, "{name},4m,{origin},Felixstowe,{ready}/3/2027,31/3/2027")
  tab.click("Plan")
}

pub fn stored_book(tab: BrowserTab) -> Book {
  checks.read_book(tab.stored(:local, "book") else "") else panic("the browser has a good book")
}

pub fn summary(tab: BrowserTab) -> List<Text> { tab.texts(css(".verdict [role=status] > *")) }

// Each broken limit's name, followed by the raise that it needs.
pub fn raises(tab: BrowserTab) -> List<Text> { tab.texts(css(".verdict h3, .verdict .raise")) }

// Each breach of this limit: its dates and total, each shipment with its value, and any badge.
pub fn breach_lines(tab: BrowserTab, name: Str) -> List<Text> {
  tab.texts(css("[aria-label='{name} limit'] :is(dt, dd, .badge)"))
}

pub fn earlier_lines(tab: BrowserTab, name: Str) -> List<Text> {
  tab.texts(css("[aria-label='{name} on earlier days'] :is(dt, dd, .badge)"))
}

pub const pinned_alone = "Broken by pinned cargo alone"

// Each shipment that's listed as moved, followed by how it's booked now and how it was.
pub fn moved(tab: BrowserTab) -> List<Text> { tab.texts(css(".changes .cargo-name, .changes p")) }

// The texts of the elements that match `part`, in the timeline's lane of this name.
pub fn in_lane(tab: BrowserTab, name: Str, part: Str) -> List<Text> {
  tab.texts(css(".lane[aria-label='{name}'] {part}"))
}

// The ships that each shipment takes, in the order that the shipments were entered.
pub fn ships(tab: BrowserTab) -> List<List<Text>> {
  tab.texts(css(".journey .cargo-name")).map(name => in_lane(tab, name, ".aboard"))
}

// The cells under this heading, in the table that's on the screen.
pub fn column(tab: BrowserTab, heading: Str) -> List<Text> {
  at = headings(tab).find(heading) else panic("the table has no column called {heading}")
  tab.texts(css("tbody tr > :nth-child({at + 1})"))
}

// The cell under this heading, in the row for the port, vessel or shipment that has this name.
pub fn cell(tab: BrowserTab, name: Str, heading: Str) -> Text {
  names = tab.texts(css("tbody tr > :first-child"))
  column(tab, heading)[names.find(name) else panic("the table has no row for {name}")]
}

// Each cell between the name and the buttons, as in "Limit: £5,000,000".
pub fn row(tab: BrowserTab, name: Str) -> List<Text> {
  headings(tab)[1..].filter(it => it != "Actions").map(it => "{it}: {cell(tab, name, it)}")
}

fn headings(tab: BrowserTab) -> List<Text> { tab.texts(css("thead th")) }
