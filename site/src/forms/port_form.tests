import test_tabs { css, role }
import ../helpers { chips_and_tea, column, in_lane, open_book, row }

with test_tabs

test "a longer connection time is listed, and moves cargo to a later ship" {
  tab = open_book(chips_and_tea())
  tab.click("Ports")
  tab.click("Edit Singapore")
  tab.type("Days to change ships", "4")
  tab.type("Most value in port", "12.5m")
  expect tab.is_visible("Read as £12,500,000")
  tab.click("Save")
  expect column(tab, "Port") == ["Busan", "Singapore", "Colombo", "Felixstowe"]
  expect row(tab, "Singapore") == [
    "Connection days: 4", "Delivery days: 1", "Limit: £12,500,000", "Planned peak: £12,000,000",
    "Limit with ships: None", "Peak with ships alongside: £12,000,000",
  ]

  // The broken limits are announced here too, and not only on the plan.
  tab.click("2 limits need raising")
  expect in_lane(tab, "Chips", ".aboard") == ["Feeder", "Late"]
}

test "a mistake in a port is explained, and the form keeps what was typed" {
  tab = open_book(chips_and_tea())
  tab.click("Ports")
  tab.click("Add a port")
  tab.type("Name", "busan")
  tab.type("Most value in port", "1,5m")
  tab.click("Save")
  expect tab.has_text(role(:dialog), "Enter a whole amount")
  tab.type("Most value in port", "1.5m")
  tab.click("Save")
  expect tab.has_text(role(:dialog), "There's already a port called busan.")
  tab.type("Name", "Tilbury")
  tab.click("Save")
  expect column(tab, "Port") == ["Busan", "Singapore", "Colombo", "Felixstowe", "Tilbury"]
  expect row(tab, "Tilbury") == [
    "Connection days: 2", "Delivery days: 2", "Limit: £1,500,000", "Planned peak: £0",
    "Limit with ships: None", "Peak with ships alongside: £0",
  ]
}

test "a port that's in use can't be removed" {
  tab = open_book(chips_and_tea())
  tab.click("Ports")
  tab.click("Remove Colombo")
  expect tab.has_text(css(".toast"), "Early calls at that port.") and tab.is_visible("Edit Colombo")
}

test "a second limit may be blank or 0, and a mistyped one isn't taken for blank" {
  tab = open_book(chips_and_tea())
  tab.click("Ports")
  for (typed, listed, reopened) in [
    ("0", "£0", "0"), ("30m", "£30,000,000", "30,000,000"), (" ", "None", ""),
  ] {
    tab.click("Edit Busan")
    tab.type("Most value with ships alongside", "1,5m")
    tab.click("Save")
    expect tab.has_text(role(:dialog), "Enter a whole amount")
    tab.type("Most value with ships alongside", typed)
    tab.click("Save")
    expect row(tab, "Busan") == [
      "Connection days: 2", "Delivery days: 1", "Limit: £10,000,000", "Planned peak: £0",
      "Limit with ships: {listed}", "Peak with ships alongside: £12,000,000",
    ]

    tab.click("Edit Busan")
    expect tab.value("Most value with ships alongside") == reopened
    tab.click("Cancel")
  }
}
