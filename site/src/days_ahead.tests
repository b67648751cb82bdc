// What the page asks for once some of the days over a limit have passed.
import test_tabs { BrowserTab, css }
import ./helpers {
  after_the_peak, breach_lines, earlier_lines, enter_delay, in_lane, move_date, open_book,
  pinned_alone, raises, row, ships, summary, with_silk,
}
import ./rules/book { Book }
import ./rules/fixtures {
  busan, cargo, colombo, early, march, million, on_early, set_limit, set_limit_with_ships,
  singapore,
}

with test_tabs

const the_peak: List<Text> = [
  "5–10 Mar", "£28,000,000", "Tea", "£19,000,000", "Chips", "£9,000,000",
]

fn raise_buttons(tab: BrowserTab) -> List<Text> { tab.texts(css(".findings article > button")) }

test "a limit that was only over on earlier days is still shown, but has no raise and no button" {
  tab = open_book(after_the_peak())
  expect ships(tab) == [["Early"], ["Late"]]
  expect summary(tab)
    == ["No limit needs raising", "The tightest is Singapore, with £1,000,000 to spare."]
  expect raises(tab).is_empty() and raise_buttons(tab).is_empty()
  expect earlier_lines(tab, "Singapore") == the_peak
  expect in_lane(tab, "Singapore", "small.danger") == ["Peak £28m of £20m"]
  expect tab.count(css("[aria-label=Singapore] .over")) == 1
  tab.click("Ports")
  expect row(tab, "Singapore") == [
    "Connection days: 2", "Delivery days: 1", "Limit: £20,000,000", "Planned peak: £28,000,000",
    "Limit with ships: None", "Peak with ships alongside: £28,000,000",
  ]

  expect tab.count(css(".toolbar .link")) == 0
}

test "moving the planning date either way applies at once" {
  tab = open_book(after_the_peak())
  move_date(tab, "2027-03-10")
  expect raises(tab) == ["Singapore", "+£8,000,000"] and breach_lines(tab, "Singapore") == the_peak
  expect tab.count(css(".earlier")) == 0
  if each(false, true) { tab.click("Undo") } else { move_date(tab, "2027-03-11") }
  expect tab.is_visible("No limit needs raising") and earlier_lines(tab, "Singapore") == the_peak
}

test "a peak that has passed makes no room for new cargo" {
  tab = open_book(with_silk())
  expect ships(tab) == [["Late"], ["Early"], ["Late"]]
  expect summary(tab)
    == ["1 limit needs raising", "By £1,000,000 in all. No plan needs less without more late days."]
  expect raises(tab) == ["Early", "+£1,000,000"]
  expect breach_lines(tab, "Early") == ["11–21 Mar", "£19,000,000", "Tea", "£19,000,000"]
  tab.click("Ports")
  expect tab.texts(css(".toolbar .link")) == ["1 limit needs raising"]
}

test "a raise and its button are for the highest day ahead" {
  var book = with_silk()
  set_limit(edit book, early, 15 * million)
  tab = open_book(book)
  expect ships(tab) == [["Early"], ["Late"], ["Late"]]
  expect raises(tab) == ["Singapore", "+£3,000,000"]
  expect breach_lines(tab, "Singapore")
    == ["13–17 Mar", "£23,000,000", "Tea", "£19,000,000", "Silk", "£4,000,000"]
  expect earlier_lines(tab, "Singapore") == the_peak
  tab.click("Raise Singapore to £23,000,000")
  expect summary(tab) == ["No limit needs raising", "The tightest is Singapore, with £0 to spare."]
  expect raises(tab).is_empty() and earlier_lines(tab, "Singapore") == the_peak
  expect in_lane(tab, "Singapore", "small") == ["Peak £28m of £20m", "Raised to £23m"]
}

test "a second limit needs raising while the ship is still alongside" {
  var book = after_the_peak()
  set_limit_with_ships(edit book, singapore, 25 * million)
  tab = open_book(book)
  name = "Singapore with ships alongside"
  expect raises(tab) == [name, "+£3,000,000"]
  expect breach_lines(tab, name)
    == ["11 Mar", "£28,000,000", "Tea ashore", "£19,000,000", "Chips aboard Early", "£9,000,000"]
  move_date(tab, "2027-03-12")
  expect raises(tab).is_empty()
  expect tab.texts(css(".earlier :is(h3, .total dt)"))
    == ["Singapore", "5–10 Mar", name, "5–10 Mar", "11 Mar"]
}

test "a delay's preview only asks for a raise if the peak would reach the planning date" {
  tab = open_book(after_the_peak())
  enter_delay(tab, "Early", "Departure from Singapore, 11 Mar", 1)
  expect tab.texts(css(".preview > *"))
    == ["With this delay: 1 limit needs raising", "Singapore, by £8,000,000"]
  tab.click("Cancel")
  enter_delay(tab, "Late", "Arrival at Felixstowe, 29 Mar", 1)
  expect tab.texts(css(".preview > *")) == ["With this delay: no limit needs raising"]
}

test "a breach with no end always needs its raise, and keeps the day that it began" {
  wool = cargo("Wool", 21 * million, from: colombo, to: busan, ready: 5)
  tab = open_book(after_the_peak(more: [wool]))
  if each(false, true) { move_date(tab, "2027-12-31") }
  expect summary(tab)
    == ["1 limit needs raising", "By £1,000,000 in all. No plan needs less without more late days."]
  expect raises(tab) == ["Colombo", "+£1,000,000"]
  expect breach_lines(tab, "Colombo") == ["5 Mar onward", "£21,000,000", "Wool", "£21,000,000"]
}

test "a vessel that pinned cargo put over her limit is still shown once it has landed" {
  var book = Book { ..after_the_peak(), today: march(21) }
  book.shipments.remove(0)
  book.shipments[0].pins = [on_early]
  tab = open_book(book)
  aboard: List<Text> = ["11–21 Mar", "£19,000,000", "Tea", "£19,000,000", pinned_alone]
  expect raises(tab) == ["Early", "+£1,000,000"] and breach_lines(tab, "Early") == aboard
  move_date(tab, "2027-03-22")
  expect raise_buttons(tab).is_empty() and earlier_lines(tab, "Early") == aboard
}

test "the tightest limit goes by the days ahead, until nothing counts on any" {
  (headline, early_limit) = each(("Every limit holds", 18), ("No limit needs raising", 8))
  var book = Book { ..after_the_peak(), today: march(23) }
  book.shipments.remove(1)
  book.shipments[0].pins = [on_early]
  set_limit(edit book, early, early_limit * million)
  tab = open_book(book)
  expect summary(tab) == [headline, "The tightest is Felixstowe, with £31,000,000 to spare."]
  move_date(tab, "2027-03-24")
  expect summary(tab) == [headline, "Nothing counts from the planning date on."]
}

test "a book whose cargo never counts still says that nothing is booked" {
  tab = open_book(Book { ..after_the_peak(), today: march(19), counts_at_origin: false })
  expect summary(tab)
    == ["Every limit holds", "Nothing is booked yet.", "That leaves out 2 shipments with no route."]
}

test "pinned cargo that has left doesn't put a smaller raise first" {
  var book = Book { ..with_silk(), today: march(12) }
  for edit it in book.shipments[..2] { it.pins = [on_early] }
  set_limit(edit book, early, 28 * million)
  set_limit(edit book, singapore, 3 * million)
  set_limit(edit book, fixtures.late, 2 * million)
  expect raises(open_book(book)) == ["Late", "+£2,000,000", "Singapore", "+£1,000,000"]
}
