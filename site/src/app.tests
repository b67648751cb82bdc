import test_tabs { css, open_tab, role }
import ./helpers { chips_and_tea, in_lane, moved, open_book, open_booking, raises }
import ./rules/book { Book, Delay, Vessel }
import ./rules/fixtures { march, million }

with test_tabs

// Both shipments have to take Early to be on time, which puts £12m on it and then in Felixstowe.
fn both_in_a_hurry() -> Book {
  var book = chips_and_tea()
  book.shipments[1].due = march(25)
  book.set_limit(fixtures.felixstowe, 11 * million)
  book
}

const both_raises: List<Text> = ["Early", "+£2,000,000", "Felixstowe", "+£1,000,000"]

test "a raise is just enough, can be undone, and outlasts a reload" {
  tab = open_book(both_in_a_hurry())
  tab.click("Raise Early to £12,000,000")
  expect raises(tab) == ["Felixstowe", "+£1,000,000"]
  tab.press("ctrl+z")
  expect raises(tab) == both_raises and tab.is_disabled("Undo")
  tab.click("Redo")
  tab.click("Raise Felixstowe to £12,000,000")
  tab.reload()
  expect tab.is_visible("Every limit holds")
}

test "keeping to limits makes a shipment late, and the page says what moved" {
  tab = open_book(both_in_a_hurry())
  tab.click("Keep to limits")
  expect raises(tab).is_empty() and tab.is_visible("Due 25 Mar, and 3 days late.")
  expect moved(tab) == [
    "Tea",
    "Now: Feeder to Singapore (2–6 Mar), then Late (16–27 Mar), delivered 28 Mar.",
    "Was: Feeder to Singapore (2–6 Mar), then Early (9–20 Mar), delivered 21 Mar.",
  ]
}

test "two tabs build on each other's changes, and neither undoes the other's" {
  first = open_book(both_in_a_hurry())
  second = open_tab("/")
  first.click("Raise Early to £12,000,000")
  second.click("Raise Felixstowe to £12,000,000")
  expect first.is_visible("Every limit holds") and first.is_disabled("Undo")
}

test "a saved book that's damaged is reported" {
  tab = open_book(Book { ..chips_and_tea(), ports: [] })
  expect tab.has_text(role(:alert), "can't be read") and tab.is_visible("Harrow & Finch (example)")
}

test "every screen fits a phone" {
  tab = open_tab("/")
  tab.resize(390, 800)
  for name in ["Shipments", "Sailings", "Ports", "Plan"] {
    tab.click(name)
    expect not tab.overflows_horizontally(css("html"))
  }
}

test "a large book is planned, and the page doesn't call that plan the best" {
  set_time_limit(120s)
  tab = open_book(fixtures.random_book(1, 15, 60, 150))
  expect tab.count(css(".journey")) == 150
  expect tab.has_text(css(".verdict"), "not every plan was tried")
}

test "a booking doesn't move back for a plan that's no better" {
  var book = chips_and_tea()
  calls = [fixtures.call(fixtures.singapore, 15, 16), fixtures.call(fixtures.felixstowe, 27, 27)]
  book.put_vessel(fixtures.vessel("Twin", calls))
  book.put_delay(Delay { call: fixtures.on_late.load, stage: :departure, days: 1 })
  tab = open_book(book)
  tab.click("Remove the delay: Late leaves Singapore 1 day late")
  expect in_lane(tab, "Tea", ".aboard") == ["Feeder", "Twin"]
}

test "clicking and typing at random breaks nothing" {
  set_time_limit(120s)
  open_tab("/").run_random_steps(120)
}

test "cargo that moves to a later voyage of the same ship is listed as moved" {
  var book = fixtures.book_with([fixtures.cargo("Tea", million)])
  book.remove(fixtures.early)
  again = [fixtures.call(fixtures.busan, 8, 9), fixtures.call(fixtures.singapore, 13, 13)]
  book.put_vessel(Vessel { ..book.vessels[0], calls: book.vessels[0].calls + again })
  tab = open_book(book)
  tab.click("Planning on 1 Mar 2027")
  tab.type("Planning date", "2027-03-05")
  tab.click("Pin the cargo that has sailed as proposed")
  tab.click("Replan")
  expect moved(tab) == [
    "Tea",
    "Now: Feeder to Singapore (9–13 Mar), then Late (16–27 Mar), delivered 28 Mar.",
    "Was: Feeder to Singapore (2–6 Mar), then Late (16–27 Mar), delivered 28 Mar.",
  ]
}

// The charts' ticks are left out. They are a scale, and the cursor beside them gives the year.
test "when the planning date is in another year, every date on every screen has its own" {
  set_time_limit(120s)
  tab = open_book(Book { ..both_in_a_hurry(), today: march(-70) })
  tab.click("Keep to limits")
  tab.click("Undo")
  for screen in ["Shipments", "Sailings", "Plan"] {
    tab.click(screen)
    expect_years(tab.texts(css("tbody, .findings")))
  }

  expect tab.count(css("[data-tip$=' Mar']")) == 0 and tab.count(css("[data-tip$=' Mar 2027']")) > 0
  open_booking(tab, "Tea")
  expect_years(tab.texts(css("dialog")))
  tab.click("Close")
  tab.click("Add a delay")
  expect_years(tab.texts(css("dialog option")))
}

fn expect_years(texts: [Text]) {
  after_each_march = texts.join(" ").split_text(" Mar").list()[1..]
  expect not after_each_march.is_empty() and after_each_march.all(it => it.starts_with(" 2027"))
}

test "a saved book whose ids have run out is reported, and doesn't break the next form" {
  tab = open_book(Book { ..chips_and_tea(), last_id: 1_000_000_000 })
  tab.click("Add a delay")
  expect tab.has_text(role(:alert), "can't be read")
}
