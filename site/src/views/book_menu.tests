import test_tabs { css }
import ../helpers {
  after_the_peak, chips_and_tea, choose_from_menu, open_book, open_elsewhere, paste,
}
import ../rules/fixtures { on_feeder }

with test_tabs

test "a saved file opens in another browser, and Undo brings back what it replaced" {
  other = open_elsewhere(open_book(chips_and_tea()))
  expect other.texts(css("h1, .legend .cargo-name")) == ["Test client", "Chips", "Tea"]
  other.click("Undo")
  expect other.is_visible("Harrow & Finch (example)")
}

test "a file that isn't a book changes nothing" {
  tab = open_book(chips_and_tea())
  tab.add_file("other.json", "application/json", "[1, 2]".bytes)
  tab.type(css("input[type=file]"), "other.json")
  expect tab.has_text(css(".toast"), "That file isn't a book") and tab.is_disabled("Undo")
}

test "the export has each sailing, and each value once" {
  var book = chips_and_tea()
  book.shipments[0].pins = [on_feeder]
  tab = open_book(book)
  choose_from_menu(tab, "Export bookings as CSV")
  expect tab.downloads()[0].body.utf8_lossy().lines()[1..] == [
    "Chips,7000000,On time,Feeder,Busan,2027-03-04,Singapore,2027-03-08,Yes",
    "Chips,,On time,Early,Singapore,2027-03-11,Felixstowe,2027-03-22,No",
    "Tea,5000000,On time,Feeder,Busan,2027-03-04,Singapore,2027-03-08,No",
    "Tea,,On time,Late,Singapore,2027-03-18,Felixstowe,2027-03-29,No",
  ]
}

test "the export has a row for a shipment with no route" {
  set_time_limit(120s)
  tab = open_book(after_the_peak())
  paste(tab, "Wool,4m,Colombo,Busan,12/3/2027,31/3/2027")
  choose_from_menu(tab, "Export bookings as CSV")
  expect tab.downloads()[0].body.utf8_lossy().lines().last() == "Wool,4000000,No route,,,,,,"
}
