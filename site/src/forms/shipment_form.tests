import test_tabs { BrowserTab, css, open_tab, role }
import ../helpers { cell, chips_and_tea, column, enter_new_client, open_book, row }
import ../rules/fixtures { on_feeder }

with test_tabs

fn fill_in_silk(tab: BrowserTab) {
  tab.click("Add a shipment")
  tab.type("Name", "Silk")
  tab.type("Insured value", "250k")
  tab.type("Origin", "Singapore")
  tab.type("Destination", "Colombo")
  tab.type("Deliver by", "2027-03-12")
}

test "a new shipment is booked and listed, and a double click removes only one" {
  tab = open_book(chips_and_tea())
  tab.click("Shipments")
  fill_in_silk(tab)
  tab.click("Save")
  expect column(tab, "Shipment") == ["Chips", "Tea", "Silk"]
  expect row(tab, "Silk") == [
    "Value: £250,000",
    "From: Singapore",
    "To: Colombo",
    "Proposed booking: Early",
    "Due: 12 Mar",
    "Outlook: 2 days late",
  ]

  expect tab.is_visible("3 shipments, insured for £12,250,000 in all.")
  tab.double_click("Remove Chips")
  expect tab.is_visible("2 shipments, insured for £5,250,000 in all.")
}

test "an edit keeps the pin, and leaves nothing behind in the next form" {
  var book = chips_and_tea()
  book.shipments[0].pins = [on_feeder]
  tab = open_book(book)
  tab.click("Shipments")
  tab.click("Edit Chips")
  tab.type("Deliver by", "2027-02-01")
  tab.click("Save")
  expect tab.has_text(role(:dialog), "Chips can't be due before it's ready.")
  tab.type("Deliver by", "2027-03-23")
  tab.click("Save")
  expect column(tab, "Shipment") == ["Chips", "Tea"] and cell(tab, "Chips", "Value") == "£7,000,000"
  expect tab.count(css("[aria-label=Pinned]")) == 1
  tab.click("Add a shipment")
  expect tab.value("Name") == ""
}

test "a new client starts with nothing, or with the same timetable" {
  keeps = each(true, false)
  tab = open_book(chips_and_tea())
  enter_new_client(tab, "Acme", keeps_timetable: keeps)
  tab.type("Currency", "US dollars ($)")
  tab.click("Save")
  if keeps {
    fill_in_silk(tab)
    tab.click("Save")
    expect tab.is_visible("The tightest is Early, with $9,750,000 to spare.")
  } else {
    expect tab.is_visible("0 ports so far") and tab.is_disabled("Add a shipment")
  }
}

test "a form isn't saved into a book that another tab has opened since" {
  first = open_book(chips_and_tea())
  first.click("Add a delay")
  second = open_tab("/")
  enter_new_client(second, "Acme")
  second.click("Save")
  first.click("Replan")
  expect first.has_text(role(:dialog), "Another tab has changed the client.")
}
