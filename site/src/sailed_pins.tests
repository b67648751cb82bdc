// What the page shows for cargo that's pinned to a ship that has left.
import test_tabs { BrowserTab, css }
import ./helpers {
  after_the_peak, breach_lines, edit_entry, in_lane, move_date, open_book, open_booking,
  pinned_alone, raises, ships,
}
import ./rules/book { Book }
import ./rules/example { example_book }
import ./rules/fixtures {
  book_with, cargo, feeder_late_by, march, million, on_early, on_feeder, set_limit,
}
import ./rules/route { ConnectionDays }

with test_tabs

const early = "Early, Singapore 11 Mar → Felixstowe 22 Mar"

const three_of_four =
  "Had 3 days at Singapore where 4 are needed. Unpin it from Early if it missed the ship."

// On 14 March, Chips and Tea are pinned aboard Early, which they had three days to catch. Here she
// doesn't call at Colombo, and hers is the only limit that's too low for both.
fn both_on_early() -> Book {
  var book = book_with([
    cargo("Chips", 7 * million, pins: [on_feeder, on_early]),
    cargo("Tea", 5 * million, pins: [on_feeder, on_early]),
  ])
  book.today = march(14)
  book.vessels[1].calls.retain(it => it.port != fixtures.colombo)
  for edit port in book.ports { port.limit = 20 * million }
  for id in [fixtures.feeder, fixtures.late] { set_limit(edit book, id, 20 * million) }
  book
}

fn chips_on_feeder_only(days_at_singapore: ConnectionDays) -> Book {
  var book = both_on_early()
  book.ports[1].connection_days = days_at_singapore
  book.shipments[0].pins = [on_feeder]
  book
}

fn set_connection(tab: BrowserTab, port: Str, days: Int) {
  edit_entry(tab, "Ports", port, "Days to change ships", "{days}")
}

// Each shipment to watch, followed by what's said of it.
fn watched(tab: BrowserTab) -> List<Text> { tab.texts(css(".troubles .cargo-name, .troubles p")) }

fn expect_both_on_early(tab: BrowserTab) {
  expect ships(tab) == [["Feeder", "Early"], ["Feeder", "Early"]]
  expect raises(tab) == ["Early", "+£2,000,000"]
  expect breach_lines(tab, "Early")
    == ["11–21 Mar", "£12,000,000", "Chips", "£7,000,000", "Tea", "£5,000,000", pinned_alone]
  expect watched(tab) == ["Chips", three_of_four, "Tea", three_of_four]
}

test "congestion at Shanghai doesn't hide the example's breach on Northern Tern" {
  tab = open_book(example_book(march(1)))
  move_date(tab, "2027-03-20")
  set_connection(tab, "Shanghai", 4)
  expect raises(tab) == ["Northern Tern", "+£600,000"]
  expect breach_lines(tab, "Northern Tern") == [
    "17 Mar – 10 Apr", "£15,600,000", "Semiconductors", "£6,200,000", "EV batteries", "£5,500,000",
    "Phone displays", "£3,900,000", pinned_alone,
  ]
  expect watched(tab) == [
    "EV batteries",
    "Had 3 days at Shanghai where 4 are needed. Unpin it from Northern Tern if it missed the ship.",
  ]
}

test "a longer connection time leaves cargo on a ship that has left" {
  tab = open_book(both_on_early())
  set_connection(tab, "Singapore", 3)
  expect watched(tab).is_empty()
  set_connection(tab, "Singapore", 4)
  expect_both_on_early(tab)
}

test "a ship that was caught in less than the port's time can be pinned, but isn't proposed" {
  tab = open_book(chips_on_feeder_only(4))
  expect ships(tab) == [["Feeder", "Late"], ["Feeder", "Early"]]
  expect tab.is_visible("Every limit holds")
  open_booking(tab, "Chips")
  tab.click("Pin {early}")
  tab.click("Close")
  expect_both_on_early(tab)
}

test "a ship that's still to leave is neither proposed nor offered without the port's time" {
  tab = open_book(chips_on_feeder_only(11))
  expect ships(tab) == [["Feeder"], ["Feeder", "Early"]]
  expect tab.texts(css(".journey .badge")) == ["Stranded", "On time"]
  expect tab.count(css("[aria-label=Singapore] [data-tip='Chips, £7,000,000, 8 Mar onward']")) == 1
  open_booking(tab, "Chips")
  expect tab.texts(css("dialog ul strong")) == ["Early"]
}

test "a pinned ship that leaves on the planning date needs the port's full time" {
  tab = open_book(Book { ..both_on_early(), today: march(11) })
  set_connection(tab, "Singapore", 4)
  expect tab.texts(css(".changes .now")) == List.filled(
    2,
    "Now: Feeder to Singapore (4–8 Mar), then Late (18–29 Mar), delivered 30 Mar.",
  )
  expect tab.is_visible("Every limit holds")
}

test "a day in port is enough for a ship that has left, and none isn't" {
  var book = both_on_early()
  book.put_delay(feeder_late_by(2))
  tab = open_book(book)
  expect ships(tab) == [["Feeder", "Early"], ["Feeder", "Early"]]
  expect tab.count(css("[aria-label=Singapore] path[data-tip$=', 10 Mar']")) == 2
  tight = "Had 1 day at Singapore where 2 are needed. Unpin it from Early if it missed the ship."
  expect watched(tab) == ["Chips", tight, "Tea", tight]

  tab.click("Edit the delay: Feeder reaches Singapore 2 days late")
  tab.type("Days late", "3")
  tab.click("Replan")
  expect ships(tab) == [["Feeder", "Late"], ["Feeder", "Late"]]
  missed = "Misses its pinned connection with Early at Singapore."
  expect watched(tab) == ["Chips", missed, "Tea", missed]
}

test "a booking warns of a tight connection, and unpinning it rebooks the cargo" {
  tab = open_book(chips_on_feeder_only(4))
  open_booking(tab, "Tea")
  expect tab.texts(css("dialog .alert")) == [three_of_four]
  tab.click("Unpin {early}")
  expect tab.count(css("dialog .alert")) == 0
  tab.click("Close")
  expect ships(tab) == [["Feeder", "Late"], ["Feeder", "Late"]] and watched(tab).is_empty()
}

test "each of a shipment's tight connections is given with its own port's days" {
  pins = [on_feeder, fixtures.to_colombo, fixtures.from_colombo]
  var book = Book { ..book_with([cargo("Tea", million, pins: pins)]), today: march(17) }
  (book.ports[1].connection_days, book.ports[2].connection_days) = (4, 5)
  second = "Had 1 day at Colombo where 5 are needed. Unpin it from Early if it missed the ship."
  expect watched(open_book(book)) == ["Tea", "{three_of_four} {second}"]
}

test "moving the date past a missed ship doesn't put the cargo aboard" {
  var book = Book { ..both_on_early(), today: march(6) }
  book.put_delay(feeder_late_by(2))
  tab = open_book(book)
  expect ships(tab) == [["Feeder", "Late"], ["Feeder", "Late"]]
  move_date(tab, "2027-03-14")
  if each(false, true) { tab.reload() }
  expect tab.texts(css(".cursor-date")) == ["14 Mar 2027"]
  expect ships(tab) == [["Feeder", "Late"], ["Feeder", "Late"]]
  expect in_lane(tab, "Singapore", ".figure") == ["£12,000,000"]
  expect in_lane(tab, "Early", ".figure").is_empty()
}

const left_too_soon = "Pinned to a ship that left before it was ready. Unpin it if it missed the ship, or correct its ready date."

// Chips are pinned to Early, which leaves on the 11th, but aren't ready until the 14th.
fn chips_not_ready() -> BrowserTab {
  var book = after_the_peak()
  (book.shipments[0].pins, book.shipments[0].ready) = ([on_early], march(14))
  open_book(book)
}

test "cargo that wasn't ready for its pinned ship is still flagged once she has left" {
  tab = chips_not_ready()
  expect watched(tab) == ["Chips", "Pinned to a ship that leaves before it's ready."]
  move_date(tab, "2027-03-12")
  expect tab.is_visible("Every limit holds") and ships(tab) == [["Early"], ["Late"]]
  expect watched(tab) == ["Chips", left_too_soon]
  open_booking(tab, "Chips")
  expect tab.texts(css("dialog .alert")) == [left_too_soon]
  tab.click("Unpin Early, Singapore 11 Mar → Felixstowe 22 Mar")
  tab.click("Close")
  expect raises(tab) == ["Singapore", "+£8,000,000", "Late", "+£3,000,000"]
  expect watched(tab).is_empty()
}

test "the warning that cargo wasn't ready goes when its ready date is corrected" {
  set_time_limit(120s)
  tab = chips_not_ready()
  move_date(tab, "2027-03-12")
  edit_entry(tab, "Shipments", "Chips", "Ready to sail", "2027-03-11")
  expect watched(tab).is_empty() and ships(tab) == [["Early"], ["Late"]]
}
