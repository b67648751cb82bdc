// What the page shows when a book counts cargo at its origin.
import test_tabs { BrowserTab, css, open_tab }
import ./helpers {
  breach_lines, choose_from_menu, enter_delay, enter_new_client, in_lane, open_book, open_booking,
  open_elsewhere, open_file, pinned_alone, raises, ships, toggle_origins,
}
import ./rules/book { Book }
import ./rules/checks
import ./rules/fixtures { cargo, million, on_early, on_late, roomy_book, set_limit, singapore }

with test_tabs

// The page saved this before it had the tick. Otherwise it's the same as `crowded_origin()`.
const old_book: [u8] = embed "old_book.json"

fn crowded_origin() -> Book {
  roomy_book([
    cargo("Chips", 9 * million, from: singapore),
    cargo("Tea", 19 * million, from: singapore, ready: 5),
  ])
}

fn chips_and_silk() -> Book {
  roomy_book([
    cargo("Chips", 12 * million, from: singapore),
    cargo("Silk", 10 * million, from: singapore, ready: 13),
  ])
}

fn is_ticked(tab: BrowserTab) -> Bool {
  choose_from_menu(tab, "Client and currency…")
  answer = tab.is_checked("Count cargo at its origin")
  tab.click("Cancel")
  answer
}

test "cargo that's waiting to load breaks its port's limit, until the tick is taken off" {
  tab = open_book(crowded_origin())
  expect ships(tab).flatten().sorted() == ["Early", "Late"]
  expect raises(tab) == ["Singapore", "+£8,000,000"]
  lines: List<Text> = ["5–10 Mar", "£28,000,000", "Tea", "£19,000,000", "Chips", "£9,000,000"]
  expect breach_lines(tab, "Singapore") == lines
  toggle_origins(tab)
  expect tab.is_visible("Every limit holds")
  tab.click("Undo")
  expect breach_lines(tab, "Singapore") == lines
}

test "a book that was saved before the tick for origins opens without it, from the browser or a file" {
  text = old_book.utf8_lossy()
  expect checks.read_book(text) == Book { ..crowded_origin(), counts_at_origin: false }
  stored = open_tab("/")
  stored.store(:local, "book", text)
  stored.reload()
  from_file = open_tab("/", browser: "laptop")
  open_file(from_file, old_book)
  for tab in [stored, from_file] {
    expect tab.texts(css("h1, .verdict h2")) == ["Test client", "Every limit holds"]
    expect not is_ticked(tab)
  }
}

test "the tick for origins is kept in the browser and in a file, on or off" {
  was_ticked = each(false, true)
  tab = open_book(Book { ..crowded_origin(), counts_at_origin: was_ticked })
  toggle_origins(tab)
  tab.reload()
  for it in [tab, open_elsewhere(tab)] {
    expect is_ticked(it) != was_ticked and raises(it).is_empty() == was_ticked
  }
}

test "a new client starts with the tick for origins, whatever the last one had" {
  (keeps_ports, unticks) = (each(false, true), each(false, true))
  tab = open_book(Book { ..crowded_origin(), counts_at_origin: false })
  enter_new_client(tab, "Acme", keeps_timetable: keeps_ports)
  if unticks { tab.click("Count cargo at its origin") }
  tab.click("Save")
  expect is_ticked(tab) != unticks
}

test "the planner takes a smaller raise on a ship over a larger one at the origin" {
  var book = Book { ..chips_and_silk(), counts_at_origin: false }
  set_limit(edit book, fixtures.early, 11 * million)
  tab = open_book(book)
  expect ships(tab) == [["Late"], ["Late"]] and tab.is_visible("Every limit holds")
  toggle_origins(tab)
  expect ships(tab) == [["Early"], ["Late"]]
  expect raises(tab) == ["Early", "+£1,000,000"]
  expect breach_lines(tab, "Early") == ["11–21 Mar", "£12,000,000", "Chips", "£12,000,000"]
}

test "a late departure lengthens the wait at the origin, which is pinned if the sailing is" {
  var book = chips_and_silk()
  (book.shipments[0].pins, book.shipments[1].pins) = ([on_early], [on_late])
  tab = open_book(book)
  enter_delay(tab, "Early", "Departure from Singapore, 11 Mar", 2)
  tab.click("Replan")
  expect tab.is_visible("Every limit holds")
  tab.click("Edit the delay: Early leaves Singapore 2 days late")
  tab.type("Days late", "4")
  tab.click("Replan")
  expect raises(tab) == ["Singapore", "+£2,000,000"]
  expect breach_lines(tab, "Singapore")
    == ["13–14 Mar", "£22,000,000", "Chips", "£12,000,000", "Silk", "£10,000,000", pinned_alone]
}

test "cargo with no route counts at its origin with no end, and nothing says that it doesn't" {
  wool = cargo("Wool", 21 * million, from: fixtures.colombo, to: fixtures.busan, ready: 5)
  tab = open_book(roomy_book([wool]))
  expect raises(tab) == ["Colombo", "+£1,000,000"]
  expect breach_lines(tab, "Colombo") == ["5 Mar onward", "£21,000,000", "Wool", "£21,000,000"]
  expect tab.texts(css(".journey :is(.stay, .badge)")) == ["Colombo", "No route"]
  no_way = "No sailings that it can still catch lead from Colombo to Busan"
  warning = "{no_way}, so it counts at Colombo from 5 Mar onward. If it has sailed, pin it."
  expect tab.texts(css(".troubles p")) == [warning]
  open_booking(tab, "Wool")
  expect tab.texts(css("dialog :is(.alert, .wait)"))
    == [warning, "Waits at Colombo from 5 Mar onward."]
  tab.click("Close")

  // This covers the verdict and a delay's preview.
  tab.click("Add a delay")
  expect not tab.screen().contains("leaves out") and not tab.screen().contains("isn't counted")
  tab.click("Cancel")
  toggle_origins(tab)
  expect tab.is_visible("Every limit holds")
  expect tab.is_visible("That leaves out 1 shipment with no route.")
  expect tab.screen().contains("isn't counted")
}

test "the wait at the origin shows in the port's chart, on the shipment's bar and in its booking" {
  tab = open_book(roomy_book([cargo("Chips", 12 * million, from: singapore)]))
  expect tab.count(css("[aria-label=Singapore] [data-tip='Chips, £12,000,000, 1–10 Mar']")) == 1
  expect tab.texts(css(".cursor-totals")) == ["£0 afloat, £12m in port"]
  expect in_lane(tab, "Chips", ".stay") == ["Singapore", "Early", "Felixstowe"]
  expect in_lane(tab, "Chips", "[data-tip='Singapore, 1–10 Mar']") == ["Singapore"]
  open_booking(tab, "Chips")
  expect tab.texts(css(".wait"))
    == ["Waits 10 days at Singapore, 1–10 Mar.", "Delivered from Felixstowe on 23 Mar."]
}

test "there's no wait at the origin if the ship leaves on or before the ready date" {
  tab = open_book(roomy_book([
    cargo("Chips", 12 * million, from: singapore, ready: each(11, 12), pins: [on_early]),
  ]))
  expect tab.texts(css(".place strong")) == ["Felixstowe", "Early"]
  expect in_lane(tab, "Chips", "[data-tip='Early, 11–21 Mar']") == ["Early"]
  open_booking(tab, "Chips")
  expect tab.texts(css(".wait")) == ["Delivered from Felixstowe on 23 Mar."]
}
