import test_tabs { css, role }
import ../helpers { cell, chips_and_tea, column, enter_silk, open_book, row }
import ../rules/fixtures { on_feeder }

with test_tabs

test "a new shipment is booked and listed, and a double click removes only one" {
  tab = open_book(chips_and_tea())
  tab.click("Shipments")
  enter_silk(tab)
  tab.click("Save")
  expect column(tab, "Shipment") == ["Chips", "Tea", "Silk"]
  expect row(tab, "Silk") == [
    "Value: £250,000",
    "From: Singapore",
    "To: Colombo",
    "Proposed booking: Early",
    "Due: 14 Mar",
    "Outlook: 2 days late",
  ]

  expect tab.is_visible("3 shipments, insured for £12,250,000 in all.")
  tab.double_click("Remove Chips")
  expect tab.is_visible("2 shipments, insured for £5,250,000 in all.")
}

test "editing a shipment keeps its pin, and leaves nothing behind in the next form" {
  var book = chips_and_tea()
  book.shipments[0].pins = [on_feeder]
  tab = open_book(book)
  tab.click("Shipments")
  tab.click("Edit Chips")
  tab.type("Deliver by", "2027-02-01")
  tab.click("Save")
  expect tab.has_text(role(:dialog), "Chips can't be due before it's ready.")
  tab.type("Deliver by", "2027-03-25")
  tab.click("Save")
  expect column(tab, "Shipment") == ["Chips", "Tea"] and cell(tab, "Chips", "Value") == "£7,000,000"
  expect tab.count(css("[aria-label=Pinned]")) == 1
  tab.click("Add a shipment")
  expect tab.value("Name") == ""
}
