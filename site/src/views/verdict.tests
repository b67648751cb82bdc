import test_tabs { css }
import ../helpers { chips_and_tea, open_book }
import ../rules/fixtures { feeder_late_by, million, on_feeder }

with test_tabs

test "a plan within its limits names the tightest" {
  var book = chips_and_tea()
  book.set_limit(fixtures.singapore, 13 * million)
  tab = open_book(book)
  expect tab.texts(css(".verdict h2, .verdict p"))
    == ["Every limit holds", "The tightest is Singapore, with £1,000,000 to spare."]
}

test "a limit that pinned cargo breaks comes first, with its dates and its shipments" {
  var book = chips_and_tea()
  book.shipments[0].pins = [on_feeder]
  book.set_limit(fixtures.singapore, 6 * million)
  book.set_limit(fixtures.early, 500_000)
  tab = open_book(book)
  expect tab.texts(css(".verdict h3, .raise"))
    == ["Singapore", "+£6,000,000", "Early", "+£6,500,000"]
  expect tab.texts(css(".breach dt:has([aria-label=Pinned])")) == ["Chips"]
  expect tab.has_text(css(".verdict"), "By £12,500,000 in all.")
  expect tab.texts(css(".breach dt, .breach dd, .breach .badge")) == [
    "6–8 Mar", "£12,000,000", "Chips", "£7,000,000", "Tea", "£5,000,000",
    "Broken by pinned cargo alone", "9–19 Mar", "£7,000,000", "Chips", "£7,000,000",
  ]
}

test "stranded cargo breaks a limit with no end, and cargo with no route is owned up to" {
  var book = chips_and_tea()
  book.shipments[0].pins = [on_feeder]
  book.set_limit(fixtures.singapore, 6 * million)
  book.put_delay(feeder_late_by(9))
  tab = open_book(book)
  expect tab.texts(css(".breach dt")) == ["15 Mar onward", "Chips"]
  expect tab.is_visible("That leaves out 1 shipment with no route.")
  expect tab.has_text(css(".troubles"), "to Felixstowe, so it goes on counting at Singapore.")
  expect tab.has_text(css(".troubles"), "from Busan to Felixstowe, so it isn't counted.")
  expect tab.texts(css(".journey .badge")) == ["Stranded", "No route"]
}
