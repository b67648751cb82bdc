// What a form does when another tab changes the book while it's open.
import test_tabs { open_tab, role }
import ./helpers { chips_and_tea, open_book, raises }

with test_tabs

test "renaming a vessel doesn't put back a limit that another tab has lowered" {
  first = open_book(chips_and_tea())
  first.click("Sailings")
  first.click("Edit Feeder")
  second = open_tab("/")
  second.click("Sailings")
  second.click("Edit Feeder")
  second.type("Most value aboard", "3m")
  second.click("Save")
  second.click("Plan")
  first.type("Name", "Feeder II")
  first.click("Save")
  expect raises(second) == ["Feeder", "+£9,000,000"]
  expect first.has_text(role(:dialog), "Another tab has changed this since you opened it.")
}
