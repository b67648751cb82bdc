// What becomes of the days before the planning date when a limit is raised.
import test_tabs { BrowserTab, css, in_row }
import ./helpers {
  add_shipment, after_the_peak, breach_lines, cell, earlier_lines, edit_entry, enter_new_client,
  in_lane, move_date, open_book, open_booking, open_elsewhere, pinned_alone, raises, stored_book,
  summary,
}
import ./rules/book { Book }
import ./rules/fixtures {
  cargo, early, late, march, million, on_early, set_limit, set_limit_with_ships, singapore,
}
import ./rules/model

with test_tabs

// It's 12 March. Chips and Tea have left on Early, and Gold is ready at Singapore tomorrow.
fn with_gold() -> Book {
  var book = Book {
    ..after_the_peak(more: [cargo("Gold", 29 * million, from: singapore, ready: 13)]),
    today: march(12),
  }

  for edit it in book.shipments[..2] { it.pins = [on_early] }
  set_limit(edit book, early, 30 * million)
  set_limit(edit book, late, 40 * million)
  book
}

fn raised_for_gold() -> BrowserTab {
  tab = open_book(with_gold())
  tab.click("Raise Singapore to £29,000,000")
  tab
}

fn chips_and_tea_on(dates: Str) -> List<Text> {
  [dates, "£28,000,000", "Tea", "£19,000,000", "Chips", "£9,000,000", pinned_alone]
}

// The limits that are given for the earlier breaches, each followed by its dates.
fn earlier_limits(tab: BrowserTab) -> List<Text> {
  tab.texts(css(".earlier article :is(h3, p, .total dt)"))
}

const broke_twenty: List<Text> = ["Singapore", "The limit was £20,000,000.", "5–10 Mar"]

test "a raise leaves an earlier breach as it was, here and in a saved file" {
  set_time_limit(120s)
  tab = raised_for_gold()
  if each(false, true) { tab.reload() }
  for it in [tab, open_elsewhere(tab)] {
    expect summary(it) == ["No limit needs raising", "The tightest is Singapore, with £0 to spare."]
    expect earlier_lines(it, "Singapore") == chips_and_tea_on("5–10 Mar")
    expect earlier_limits(it) == broke_twenty
  }
}

test "the days ahead have the latest figure, and each earlier day keeps its own" {
  set_time_limit(120s)
  tab = raised_for_gold()
  move_date(tab, "2027-03-08")
  expect tab.is_visible("No limit needs raising")
  expect earlier_lines(tab, "Singapore") == chips_and_tea_on("5–7 Mar")
  move_date(tab, "2027-03-15")
  expect earlier_limits(tab) == broke_twenty
  add_shipment(tab, "Silk", "Singapore", 15)
  expect raises(tab) == ["Singapore", "+£4,000,000"]
  expect breach_lines(tab, "Singapore")[..2] == ["15–17 Mar", "£33,000,000"]
  tab.click("Raise Singapore to £33,000,000")
  expect tab.is_visible("No limit needs raising") and earlier_limits(tab) == broke_twenty
}

// It's 13 March, and Tea has been aboard Early, who is £1m short, since the 11th.
fn tea_on_early() -> Book {
  var book = Book { ..after_the_peak(), today: march(13) }
  book.shipments[1].pins = [on_early]
  book
}

test "a vessel's breach ends where her raise begins" {
  tab = open_book(tea_on_early())
  expect raises(tab) == ["Early", "+£1,000,000"] and breach_lines(tab, "Early")[0] == "11–21 Mar"
  tab.click("Raise Early to £19,000,000")
  expect tab.is_visible("No limit needs raising")
  expect earlier_lines(tab, "Early")
    == ["11–12 Mar", "£19,000,000", "Tea", "£19,000,000", pinned_alone]
  expect earlier_limits(tab) == [
    "Early", "The limit was £18,000,000.", "11–12 Mar",
    "Singapore", "The limit is £20,000,000.", "5–10 Mar",
  ]
}

// The axis runs from 28 February to 31 March, so a day of March is that far along it, out of 32.
test "a chart draws and marks each day against that day's limit" {
  tab = open_book(tea_on_early())
  tab.click("Raise Early to £19,000,000")
  lane = "[aria-label=Early]"
  expect tab.attribute(css("{lane} .over"), "style") == "left: 34.375%; width: 6.25%;"

  // The peak of £19m is 900 units high, so £18m is 852.
  expect tab.count(css("{lane} .limit")) == 2
  expect tab.count(css("{lane} .limit[x1='0'][x2='13'][y1='148'][y2='148']")) == 1
  expect tab.count(css("{lane} .limit[x1='13'][x2='32'][y1='100'][y2='100']")) == 1
  tab.type("Day to read", "12")
  expect in_lane(tab, "Early", ".danger") == ["Peak £19m of £18m", "£19,000,000"]
  tab.type("Day to read", "13")
  expect in_lane(tab, "Early", ".figure:not(.danger)") == ["£19,000,000"]
}

test "a second limit keeps its own earlier figures, and a breach splits at each" {
  var book = Book { ..after_the_peak(), today: march(7) }
  set_limit(edit book, singapore, 30 * million)
  set_limit_with_ships(edit book, singapore, 25 * million)
  book.raise_limit(:with_ships(singapore), 27 * million)
  book.today = march(9)
  tab = open_book(book)
  name = "Singapore with ships alongside"
  expect tab.texts(css(".verdict .total dt")) == ["7–10 Mar", "11 Mar"]
  tab.click("Raise {name} to £28,000,000")
  expect earlier_limits(tab)
    == [name, "The limit was £25,000,000.", "5–6 Mar", "The limit was £27,000,000.", "7–8 Mar"]
}

const correction = "Typing a different limit is a correction, which applies to every day"

test "a port's form keeps the earlier figures, unless another limit is typed" {
  set_time_limit(120s)
  tab = raised_for_gold()
  tab.click("Ports")
  expect cell(tab, "Singapore", "Limit") == "£29,000,000"
  tab.click("Edit Singapore")
  expect tab.value("Most value in port") == "29,000,000" and tab.has_text(css("dialog"), correction)
  tab.type("Days from landing to delivery", "2")
  tab.click("Save")
  tab.click("Plan")
  expect earlier_limits(tab) == broke_twenty
  edit_entry(tab, "Ports", "Singapore", "Most value in port", "30m")
  expect tab.is_visible("Every limit holds")
  tab.click("Undo")
  expect earlier_limits(tab) == broke_twenty
}

test "a vessel's form keeps her earlier figures, however the same limit is written" {
  set_time_limit(120s)
  (typed, is_kept) = each(("19m", true), ("20m", false))
  tab = open_book(tea_on_early())
  tab.click("Raise Early to £19,000,000")
  tab.click("Sailings")
  tab.click("Edit Early")
  expect tab.value("Most value aboard") == "19,000,000" and tab.has_text(css("dialog"), correction)
  tab.type("Name", "Early II")
  tab.type("Most value aboard", typed)
  tab.click("Save")
  tab.click("Plan")
  expect earlier_lines(tab, "Early II").has("11–12 Mar") == is_kept
}

test "a new client that keeps the limits has the latest figures on every day" {
  var book = tea_on_early()
  set_limit_with_ships(edit book, singapore, 25 * million)
  for id in [early, singapore] { book.raise_limit(:own(id), 30 * million) }
  book.raise_limit(:with_ships(singapore), 35 * million)
  tab = open_book(book)
  enter_new_client(tab, "Acme", keeps_timetable: true)
  tab.click("Save")
  caps = model.limits(stored_book(tab))
  expect caps.map(it => it.amount / million) == [30, 25, 20, 30, 20, 40, 35]
  expect caps.all(it => it.earlier.is_empty())
}

test "a raise that's made with the date moved back replaces the later one, and no earlier figure" {
  set_time_limit(120s)
  tab = open_book(after_the_peak())
  open_booking(tab, "Tea")
  tab.click("Pin Early, Singapore 11 Mar → Felixstowe 22 Mar")
  tab.click("Close")
  move_date(tab, "2027-03-13")
  tab.click("Raise Early to £19,000,000")
  expect in_lane(tab, "Early", "small") == ["Peak £19m of £18m", "Raised to £19m"]
  tab.click("Sailings")
  expect cell(tab, "Early", "Planned peak") == "£19,000,000"
  expect tab.count(in_row("Early", css(".usage:not(.danger)"))) == 1

  move_date(tab, "2027-03-12")
  edit_entry(tab, "Shipments", "Tea", "Insured value", "20m")
  tab.click("Raise Early to £20,000,000")
  move_date(tab, "2027-03-15")
  expect tab.is_visible("No limit needs raising")
  expect tab.texts(css("[aria-label='Early on earlier days'] :is(p, .total > *)"))
    == ["The limit was £18,000,000.", "11 Mar", "£20,000,000"]
}

test "a port's two limits keep their earlier figures under a new name, and are corrected apart" {
  set_time_limit(120s)
  (own, second) = ("Most value in port", "Most value with ships alongside")
  tab = open_book(after_the_peak())
  move_date(tab, "2027-03-08")
  edit_entry(tab, "Ports", "Singapore", second, "25m")
  expect summary(tab) == [
    "2 limits need raising",
    "By £11,000,000 in all. No plan needs less without more late days.",
  ]
  tab.click("Raise Singapore to £28,000,000")
  tab.click("Raise Singapore with ships alongside to £28,000,000")
  edit_entry(tab, "Ports", "Singapore", "Name", "Tuas")
  in_port: List<Text> = ["Tuas", "The limit was £20,000,000.", "5–7 Mar"]
  with_ships: List<Text> = ["Tuas with ships alongside", "The limit was £25,000,000.", "5–7 Mar"]
  expect earlier_limits(tab) == in_port + with_ships

  edit_entry(tab, "Ports", "Tuas", own, "30m")
  expect earlier_limits(tab) == with_ships
  tab.click("Undo")
  for typed in ["", "28m"] { edit_entry(tab, "Ports", "Tuas", second, typed) }
  expect earlier_limits(tab) == in_port
}
