import test_tabs { css, open_tab, role }
import ../helpers { chips_and_tea, open_book, store_book, stored_book }
import ../rules/fixtures { march, on_early, on_feeder }
import ../rules/book { Book }
import ../rules/generators { disrupted_book }

with test_tabs

test "cargo that has sailed is pinned, unless she says otherwise" {
  pins = each(true, false)
  tab = open_book(chips_and_tea())
  tab.click("Planning on 1 Mar 2027")
  tab.type("Planning date", "2027-03-12")
  expect tab.texts(css(".preview")) == ["Chips, Tea"]
  if not pins { tab.click("Pin the cargo that has sailed as proposed") }
  tab.click("Replan")
  outlook = if pins { "On time" } else { "No route" }
  expect tab.texts(css(".journey .badge")) == [outlook, outlook]
  expect tab.count(css(".stay svg")) == if pins { 3 } else { 0 }
}

test "a mistyped year is refused" {
  tab = open_book(chips_and_tea())
  tab.click("Planning on 1 Mar 2027")

  // The field itself stops a year that's half typed.
  tab.type("Planning date", "0027-03-10")
  tab.click("Replan")
  expect tab.is_focused("Planning date")

  tab.type("Planning date", "2207-03-10")
  tab.click("Replan")
  expect tab.has_text(role(:dialog), "Dates have to be in the years 2000 to 2099.")
}

test "a planning date that has passed is pointed out until it's moved" {
  var book = chips_and_tea()
  book.today -= 3
  tab = open_book(book)
  expect tab.has_text(css(".old-date"), "The planning date was 3 days ago")
  tab.click("Move the date")
  tab.click("Use today")
  tab.click("Replan")
  expect tab.count(css(".old-date")) == 0
}

test "looking at an earlier date and coming back doesn't unpin cargo without a warning" {
  var book = chips_and_tea()
  (book.today, book.ports[1].connection_days) = (march(14), 4)
  book.shipments[0].pins = [on_feeder, on_early]
  tab = open_book(book)
  tab.click("Planning on 14 Mar 2027")
  tab.type("Planning date", "2027-03-10")
  expect tab.count(css("dialog .warning")) == 0
  tab.click("Replan")
  tab.click("Planning on 10 Mar 2027")
  tab.type("Planning date", "2027-03-14")
  expect tab.texts(css("dialog .warning li")) == ["Chips, from Early at Singapore"]
}

test "the date form names just the shipments that lose a pin" {
  set_time_limit(120s)
  (tab, pins_sailed) = (open_tab("/"), each(true, false))
  var losses = 0
  for seed in 0..25 {
    book = Book { ..disrupted_book(seed, :due_dates), today: march(1) }
    store_book(tab, book)
    tab.click("Planning on 1 Mar 2027")
    tab.type("Planning date", "2027-03-{15 + seed % 15}")
    if not pins_sailed and tab.count(css("dialog [type=checkbox]")) == 1 {
      tab.click(css("dialog [type=checkbox]"))
    }

    named = tab.texts(css("dialog .warning li")).map(line => Text(line.cut(',').0))
    tab.click("Replan")
    replanned = stored_book(tab)
    unpinned = book.shipments.filter(was => {
      was.pins.any(pin => replanned.shipment(was.id)?.pins.has(pin) != true)
    })

    expect named == unpinned.map(it => it.name)
    losses += unpinned.size
  }

  expect losses >= 5
}
