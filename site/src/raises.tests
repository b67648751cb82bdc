// What becomes of the days before the planning date when a limit is raised.
import test_tabs { BrowserTab, css }
import ./helpers { after_the_peak, earlier_lines, open_book, pinned_alone, summary }
import ./rules/book { Book }
import ./rules/fixtures { cargo_from, early, late, march, million, on_early, singapore }

with test_tabs

// It's 12 March. Chips and Tea have left on Early, and Gold is ready at Singapore tomorrow.
fn with_gold() -> Book {
  var book = Book {
    ..after_the_peak(more: [cargo_from(singapore, "Gold", 29, 13)]),
    today: march(12),
  }

  for edit it in book.shipments[..2] { it.pins = [on_early] }
  book.set_limit(early, 30 * million)
  book.set_limit(late, 40 * million)
  book
}

fn raised_for_gold() -> BrowserTab {
  tab = open_book(with_gold())
  tab.click("Raise Singapore to £29,000,000")
  tab
}

fn chips_and_tea_on(dates: Str) -> List<Text> {
  [dates, "£28,000,000", "Tea", "£19,000,000", "Chips", "£9,000,000", pinned_alone]
}

// The limits that are given for the earlier breaches, each followed by its dates.
fn earlier_limits(tab: BrowserTab) -> List<Text> {
  tab.texts(css(".earlier article :is(h3, p, .total dt)"))
}

const broke_twenty: List<Text> = ["Singapore", "The limit was £20,000,000.", "5–10 Mar"]

test "a raise leaves an earlier breach as it was, here and in a saved file" {
  tab = raised_for_gold()
  if each(false, true) { tab.reload() }
  for it in [tab, helpers.open_elsewhere(tab)] {
    expect summary(it) == ["No limit needs raising", "The tightest is Singapore, with £0 to spare."]
    expect earlier_lines(it, "Singapore") == chips_and_tea_on("5–10 Mar")
    expect earlier_limits(it) == broke_twenty
  }
}
