// What a new client starts with. What it keeps of second limits, of raises and of the tick for
// origins is tested beside those.
import test_tabs
import ../helpers { chips_and_tea, enter_new_client, enter_silk, open_book }

with test_tabs

test "a new client starts with nothing, or with the same timetable" {
  keeps = each(true, false)
  tab = open_book(chips_and_tea())
  enter_new_client(tab, "Acme", keeps_timetable: keeps)
  tab.type("Currency", "US dollars ($)")
  tab.click("Save")
  if keeps {
    enter_silk(tab)
    tab.click("Save")
    expect tab.is_visible("The tightest is Early, with $9,750,000 to spare.")
  } else {
    expect tab.is_visible("0 ports so far") and tab.is_disabled("Add a shipment")
  }
}
