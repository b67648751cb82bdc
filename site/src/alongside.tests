// What the page shows for a port's second limit, with ships alongside.
import test_tabs { BrowserTab, css }
import ./helpers {
  breach_lines, cell, enter_delay, enter_new_client, in_lane, open_book, open_booking,
  open_elsewhere, pinned_alone, raises, toggle_origins,
}
import ./rules/book { Book, Vessel }
import ./rules/fixtures {
  busan, cargo, colombo, from_colombo, million, on_early, on_feeder, roomy_book, set_limit,
  set_limit_with_ships, singapore,
}

with test_tabs

const at_colombo = "Colombo with ships alongside"
const at_singapore = "Singapore with ships alongside"

// Chips pass through Colombo aboard Early, and Tea joins them there.
fn meeting_at_colombo() -> Book {
  var book = roomy_book([
    cargo("Chips", 12 * million, from: singapore, pins: [on_early]),
    cargo("Tea", 7 * million, from: colombo, ready: 12, pins: [from_colombo]),
  ])
  set_limit_with_ships(edit book, colombo, 15 * million)
  book
}

// A breach's lines for those two, with Tea in this place.
fn both(dates: Str, tea: Str) -> List<Text> {
  [dates, "£19,000,000", "Chips aboard Early", "£12,000,000", tea, "£7,000,000", pinned_alone]
}

// Colombo's own limit and peak, and then those with ships alongside, from the Ports screen.
fn colombo_figures(tab: BrowserTab) -> List<Text> {
  tab.click("Ports")
  headings = ["Limit", "Planned peak", "Limit with ships", "Peak with ships alongside"]
  headings.map(heading => cell(tab, "Colombo", heading))
}

test "cargo that only passes through a port breaks its second limit, and no other" {
  tab = open_book(meeting_at_colombo())
  expect raises(tab) == [at_colombo, "+£4,000,000"]
  expect breach_lines(tab, at_colombo)
    == both("15 Mar", "Tea ashore") + both("16 Mar", "Tea aboard Early")
  expect in_lane(tab, "Colombo", "small") == ["Peak £7m of £20m"]
  toggle_origins(tab)
  expect breach_lines(tab, at_colombo) == both("16 Mar", "Tea aboard Early")
}

test "the second limit has its own chart, and adds nothing to the day's totals" {
  tab = open_book(meeting_at_colombo())
  expect tab.texts(css(".place strong"))
    == ["Singapore", "Colombo", "Felixstowe", at_colombo, "Early"]
  expect in_lane(tab, at_colombo, "small") == ["Peak £19m of £15m"]
  tips: List<Text> = [
    "Tea ashore, £7,000,000, 12–15 Mar",
    "Chips aboard Early, £12,000,000, 15–16 Mar",
    "Tea aboard Early, £7,000,000, 16 Mar",
  ]
  lane = "[aria-label='{at_colombo}']"
  expect tab.count(css("{lane} path")) == 3
  for tip in tips { expect tab.count(css("{lane} [data-tip='{tip}']")) == 1 }

  // The axis starts on 28 February, so this is 15 March.
  tab.type("Day to read", "15")
  expect tab.texts(css(".place .figure")) == ["–", "£7,000,000", "–", "£19,000,000", "£12,000,000"]
  expect tab.texts(css(".cursor-totals")) == ["£12m afloat, £7m in port"]
}

test "a late arrival moves the days alongside, and a late departure adds to them" {
  (movement, first, last) = each(
    ("Arrival at Colombo, 15 Mar", "17 Mar", "18 Mar"),
    ("Departure from Colombo, 16 Mar", "15–17 Mar", "18 Mar"),
  )
  tab = open_book(meeting_at_colombo())
  enter_delay(tab, "Early", movement, 2)
  expect tab.texts(css(".preview p")) == ["{at_colombo}, by £4,000,000"]
  tab.click("Replan")
  expect breach_lines(tab, at_colombo) == both(first, "Tea ashore") + both(last, "Tea aboard Early")
}

test "a port's two limits are raised apart, and both raises go into the sum" {
  var book = meeting_at_colombo()
  set_limit(edit book, colombo, 6 * million)
  tab = open_book(book)
  expect raises(tab) == [at_colombo, "+£4,000,000", "Colombo", "+£1,000,000"]
  expect tab.has_text(css(".verdict"), "By £5,000,000 in all.")
  enter_delay(tab, "Late", "Arrival at Singapore, 17 Mar", 1)
  expect tab.texts(css(".preview p")) == ["{at_colombo}, by £4,000,000", "Colombo, by £1,000,000"]
  tab.click("Cancel")
  tab.click("Raise Colombo to £7,000,000")
  expect raises(tab) == [at_colombo, "+£4,000,000"]
  tab.click("Undo")
  tab.click("Raise {at_colombo} to £19,000,000")
  expect raises(tab) == ["Colombo", "+£1,000,000"]
}

test "cargo that changes ships in a port is counted there once, and 0 is a limit" {
  var book = roomy_book([cargo("Chips", 12 * million, pins: [on_feeder, on_early])])
  set_limit_with_ships(edit book, singapore, 12 * million)
  tab = open_book(book)
  expect tab.is_visible("Every limit holds")
  expect in_lane(tab, at_singapore, "small") == ["Peak £12m of £12m"]
  set_limit_with_ships(edit book, singapore, 0)
  strict = open_book(book)
  expect raises(strict) == [at_singapore, "+£12,000,000"]
  expect breach_lines(strict, at_singapore) == [
    "8–10 Mar", "£12,000,000", "Chips ashore", "£12,000,000", pinned_alone,
    "11 Mar", "£12,000,000", "Chips aboard Early", "£12,000,000", pinned_alone,
  ]
}

test "a ship's cargo counts at each of her calls at a port, and not between them" {
  var book = roomy_book([cargo("Chips", 12 * million)])
  ports = [busan, colombo, singapore, colombo, fixtures.felixstowe]
  calls = List.filled_by(ports.size, i => fixtures.call(ports[i], 2 + 3 * i, 3 + 3 * i))
  book.vessels.clear()
  book.put_vessel(Vessel { ..fixtures.vessel("Shuttle", calls), limit: 25 * million })
  set_limit_with_ships(edit book, colombo, 11 * million)
  tab = open_book(book)
  expect tab.texts(css(".breach .total dt")) == ["5–6 Mar", "11–12 Mar"]
  for dates in ["5–6 Mar", "11–12 Mar"] {
    expect tab.count(css("[data-tip='Chips aboard Shuttle, £12,000,000, {dates}']")) == 1
  }
}

test "a second limit's button raises only that limit, which is kept in the browser and in a file" {
  tab = open_book(meeting_at_colombo())
  tab.click("Raise {at_colombo} to £19,000,000")
  tab.reload()
  for it in [tab, open_elsewhere(tab)] {
    expect it.is_visible("Every limit holds")
    expect colombo_figures(it) == ["£20,000,000", "£7,000,000", "£19,000,000", "£19,000,000"]
  }
}

test "the planner keeps to a second limit, and the peak is still given once it's cleared" {
  tab = open_book(meeting_at_colombo())
  open_booking(tab, "Chips")
  tab.click("Unpin Early, Singapore 11 Mar → Felixstowe 22 Mar")
  tab.click("Close")
  expect in_lane(tab, "Chips", ".aboard") == ["Late"] and tab.is_visible("Every limit holds")
  expect colombo_figures(tab) == ["£20,000,000", "£7,000,000", "£15,000,000", "£7,000,000"]
  tab.click("Edit Colombo")
  tab.type("Most value with ships alongside", "")
  tab.click("Save")
  expect colombo_figures(tab) == ["£20,000,000", "£7,000,000", "None", "£19,000,000"]
  tab.click("Plan")
  expect in_lane(tab, "Chips", ".aboard") == ["Early"]
  expect in_lane(tab, at_colombo, "strong").is_empty()
  tab.click("Undo")
  expect in_lane(tab, "Chips", ".aboard") == ["Late"]
  expect in_lane(tab, at_colombo, "strong") == [at_colombo]
}

test "a new client that keeps the ports keeps their second limits" {
  tab = open_book(meeting_at_colombo())
  enter_new_client(tab, "Acme", keeps_timetable: true)
  tab.click("Save")
  expect colombo_figures(tab) == ["£20,000,000", "£0", "£15,000,000", "£0"]
}
