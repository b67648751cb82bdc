import test_tabs { css }
import ../helpers { chips_and_tea, in_lane, open_book, open_booking, raises }
import ../rules/book { Book }
import ../rules/fixtures { feeder_late_by, march, on_early, on_feeder }

with test_tabs

const feeder = "Feeder, Busan 4 Mar → Singapore 8 Mar"
const early = "Early, Singapore 11 Mar → Felixstowe 22 Mar"

test "a pin is kept even though it breaks a limit, and unpinning mends that" {
  var book = chips_and_tea()
  book.shipments[0].pins = [on_feeder, on_early]
  tab = open_book(book)
  open_booking(tab, "Tea")
  expect tab.is_visible("£5,000,000 from Busan to Felixstowe. Ready 1 Mar, due 31 Mar.")
  expect tab.texts(css(".wait")) == [
    "Waits 10 days at Singapore, where a connection needs 2.",
    "Delivered from Felixstowe on 30 Mar.",
  ]

  tab.click("Pin {feeder}")
  tab.click("Pin {early}")
  tab.click("Close")
  expect raises(tab) == ["Early", "+£2,000,000", "Felixstowe", "+£2,000,000"]
  expect tab.texts(css(".breach:has(.badge) .total dt")) == ["11–21 Mar", "22–23 Mar"]

  open_booking(tab, "Tea")
  tab.click("Unpin {early}")
  expect tab.is_visible("Unpin {feeder}")
  tab.press("escape")
  expect raises(tab).is_empty()
}

test "cargo that's already afloat is pinned to a ship that has left" {
  tab = open_book(Book { ..chips_and_tea(), today: march(6) })
  open_booking(tab, "Chips")
  tab.click("Pin {feeder}")
  tab.click("Close")
  expect tab.texts(css(".journey .badge")) == ["On time", "No route"]
  expect in_lane(tab, "Feeder", ".figure") == ["£7,000,000"]
}

test "a pinned connection that a delay has broken isn't used" {
  var book = chips_and_tea()
  book.shipments[1].pins = [on_feeder, on_early]
  book.put_delay(feeder_late_by(2))
  tab = open_book(book)
  expect in_lane(tab, "Tea", ".aboard") == ["Feeder", "Late"]
  missed = "Misses its pinned connection with Early at Singapore."
  expect tab.is_visible(missed)
  open_booking(tab, "Tea")
  tab.click("Unpin the missed sailing")
  expect tab.is_visible("Unpin Feeder, Busan 4 Mar → Singapore 10 Mar")
  expect not tab.is_visible(missed)
}

test "a pin on a ship that leaves too early is kept, with a warning" {
  var book = chips_and_tea()
  book.shipments[0].ready = march(5)
  tab = open_book(book)
  open_booking(tab, "Chips")
  tab.click("Pin {feeder}")
  expect tab.texts(css("dialog .alert")) == ["Pinned to a ship that leaves before it's ready."]
}
