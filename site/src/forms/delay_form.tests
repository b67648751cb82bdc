import test_tabs { css, role }
import ../helpers { chips_and_tea, enter_delay, in_lane, open_book, raises }
import ../rules/fixtures { feeder_late_by, set_limit }
import ../rules/generators { Extras, disrupted_book }

with test_tabs

test "a delay is previewed, replans around the missed connection, and can be removed" {
  tab = open_book(chips_and_tea())
  enter_delay(tab, "Feeder", "Arrival at Singapore, 8 Mar", 1)
  expect tab.texts(css(".preview > *")) == ["With this delay: every limit holds"]
  tab.type("Days late", "2")
  expect tab.texts(css(".preview p"))
    == ["Late, by £2,000,000", "Felixstowe, by £2,000,000", "1 shipment won't be on time"]

  tab.click("Replan")
  expect raises(tab) == ["Late", "+£2,000,000", "Felixstowe", "+£2,000,000"]
  expect in_lane(tab, "Chips", ".aboard") == ["Feeder", "Late"]
  tab.click("Remove the delay: Feeder reaches Singapore 2 days late")
  expect raises(tab).is_empty()
}

test "changing a delay replaces it, even on a vessel with fewer calls" {
  var book = chips_and_tea()
  book.put_delay(Delay { call: fixtures.on_early.discharge, stage: :arrival, days: 5 })
  tab = open_book(book)
  tab.click("Edit the delay: Early reaches Felixstowe 5 days late")
  tab.type("Days late", "4")
  tab.click("Replan")
  tab.click("Edit the delay: Early reaches Felixstowe 4 days late")
  tab.type("Vessel", "Late")
  tab.click("Replan")
  expect tab.texts(css(".delays li")) == ["Late reaches Singapore 4 days late"]
}

test "a delay that's refused or canceled changes nothing" {
  var book = chips_and_tea()
  book.put_delay(feeder_late_by(1))
  tab = open_book(book)
  tab.click("Add a delay")
  tab.type("Vessel", "Feeder")
  tab.type("Days late", "365")
  tab.click("Replan")
  expect tab.has_text(role(:dialog), "Feeder can't be more than a year late in all.")
  tab.press("escape")
  expect tab.count(css(".delays li")) == 1 and tab.is_disabled("Undo")
  tab.click("Add a delay")
  expect tab.value("Days late") == "3" and not tab.has_text(role(:dialog), "a year late")
}

test "a preview doesn't say that the limits hold without saying what it leaves out" {
  var book = chips_and_tea()
  set_limit(edit book, fixtures.feeder, 5)
  tab = open_book(book)
  enter_delay(tab, "Feeder", "Arrival at Singapore, 8 Mar", 12)
  expect tab.texts(css(".preview > *")) == [
    "With this delay: every limit holds",
    "That leaves out 2 shipments with no route.",
    "2 shipments won't be on time",
  ]
}

test "a preview gives the raises and the warnings that the plan then does" {
  set_time_limit(120s)
  is_all_counted = each(false, true)
  extras = Extras { origins: is_all_counted, ships_alongside: is_all_counted }
  tab = open_book(disrupted_book(each(0..8), :due_dates, extras: extras))
  tab.click("Add a delay")
  tab.type("Days late", "9")
  lines = tab.texts(css(".preview p")).filter(line => not line.ends_with("won't be on time"))
  tab.click("Replan")
  by_limit = raises(tab).chunks(2).map(it => "{it[0]}, by {it[1][1..]}")
  expect lines == tab.texts(css(".verdict [role=status] .danger")) + by_limit
}
