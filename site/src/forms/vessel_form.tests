import test_tabs { BrowserTab, css, in_row, role }
import ../helpers { cell, chips_and_tea, column, in_lane, open_book }
import ../rules/book { Delay }
import ../rules/fixtures { feeder_late_by, on_feeder }

with test_tabs

fn call_dates(tab: BrowserTab, vessel: Str) -> List<Text> {
  tab.texts(in_row(vessel, css(".voyage small")))
}

test "a new vessel is used at once" {
  tab = open_book(chips_and_tea())
  tab.click("Sailings")
  tab.click("Add a vessel")
  tab.type("Name", "Express")
  tab.type("Most value aboard", "6m")
  tab.type("Port of call 1", "Busan")
  tab.type("Departure 1", "2027-03-05")
  tab.click("Save")
  expect tab.has_text(role(:dialog), "Choose a port for every call.")
  tab.type("Port of call 2", "Felixstowe")
  tab.type("Arrival 2", "2027-03-17")
  tab.click("Save")
  expect column(tab, "Ship") == ["Feeder", "Early", "Late", "Express"]
  expect column(tab, "Planned peak") == ["£7,000,000", "£7,000,000", "£0", "£5,000,000"]
  expect cell(tab, "Express", "Limit") == "£6,000,000"
  expect tab.attribute(in_row("Express", css(".bar span")), "style") == "width: 83%;"
  tab.click("Plan")
  expect in_lane(tab, "Tea", ".aboard") == ["Express"]
}

test "pins and delays stay with their calls as a voyage is edited" {
  var book = chips_and_tea()
  book.shipments[0].pins = [on_feeder]
  book.put_delay(feeder_late_by(1))
  tab = open_book(book)
  tab.click("Sailings")
  tab.click("Edit Feeder")
  tab.click("Add a call after call 1")
  tab.type("Port of call 2", "Colombo")
  tab.type("Arrival 2", "2027-03-06")
  tab.click("Save")
  expect call_dates(tab, "Feeder") == ["3–4 Mar", "6 Mar", "9 Mar, 1 day late"]

  tab.click("Edit Feeder")
  tab.click("Remove call 3")
  tab.click("Save")
  expect tab.has_text(role(:dialog), "That would undo the pin on Chips. Unpin it first.")
}

test "removing a call doesn't quietly put a late ship back on time" {
  var book = chips_and_tea()
  book.put_delay(Delay { call: fixtures.to_colombo.discharge, stage: :arrival, days: 5 })
  tab = open_book(book)
  tab.click("Sailings")
  tab.click("Edit Early")
  tab.click("Remove call 2")
  tab.click("Save")
  expect call_dates(tab, "Early") == ["10–11 Mar", "20–21 Mar, 5 days late", "27 Mar, 5 days late"]
  expect tab.has_text(role(:dialog), "A call that has a delay can't be removed.")
}
