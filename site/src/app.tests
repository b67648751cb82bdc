import test_tabs { css, open_tab, role }
import ./helpers { both_in_a_hurry, chips_and_tea, open_book, open_booking, raises }
import ./rules/book { Book }
import ./rules/fixtures { march }
import ./rules/generators { fresh_book }

with test_tabs

const both_raises: List<Text> = ["Early", "+£2,000,000", "Felixstowe", "+£1,000,000"]

test "a raise is just enough, can be undone, and outlasts a reload" {
  tab = open_book(both_in_a_hurry())
  tab.click("Raise Early to £12,000,000")
  expect raises(tab) == ["Felixstowe", "+£1,000,000"]
  tab.press("ctrl+z")
  expect raises(tab) == both_raises and tab.is_disabled("Undo")
  tab.click("Redo")
  tab.click("Raise Felixstowe to £12,000,000")
  tab.reload()
  expect tab.is_visible("Every limit holds")
}

test "a saved book that's damaged is reported" {
  tab = open_book(Book { ..chips_and_tea(), ports: [] })
  expect tab.has_text(role(:alert), "can't be read") and tab.is_visible("Harrow & Finch (example)")
}

test "every screen fits a phone" {
  tab = open_tab("/")
  tab.resize(390, 800)
  for name in ["Shipments", "Sailings", "Ports", "Plan"] {
    tab.click(name)
    expect not tab.overflows_horizontally(css("html"))
  }
}

test "a large book is planned, and the page doesn't call that plan the best" {
  set_time_limit(120s)
  tab = open_book(fresh_book(1, :due_dates, ports: 15, vessels: 60, shipments: 150))
  expect tab.count(css(".journey")) == 150
  expect tab.has_text(css(".verdict"), "not every plan was tried")
}

test "clicking and typing at random breaks nothing" {
  set_time_limit(120s)
  open_tab("/").run_random_steps(120)
}

// The charts' ticks are left out. They are a scale, and the cursor beside them gives the year.
test "when the planning date is in another year, every date on every screen has its own" {
  set_time_limit(120s)
  tab = open_book(Book { ..both_in_a_hurry(), today: march(-70) })
  tab.click("Keep to limits")
  tab.click("Undo")
  for screen in ["Shipments", "Sailings", "Plan"] {
    tab.click(screen)
    expect_years(tab.texts(css("tbody, .findings")))
  }

  expect tab.count(css("[data-tip$=' Mar']")) == 0 and tab.count(css("[data-tip$=' Mar 2027']")) > 0
  open_booking(tab, "Tea")
  expect_years(tab.texts(css("dialog")))
  tab.click("Close")
  tab.click("Add a delay")
  expect_years(tab.texts(css("dialog option")))
}

fn expect_years(texts: [Text]) {
  after_each_march = texts.join(" ").split_text(" Mar").list()[1..]
  expect not after_each_march.is_empty() and after_each_march.all(it => it.starts_with(" 2027"))
}

test "a saved book whose ids have run out is reported, and doesn't break the next form" {
  tab = open_book(Book { ..chips_and_tea(), last_id: 1_000_000_000 })
  tab.click("Add a delay")
  expect tab.has_text(role(:alert), "can't be read")
}
