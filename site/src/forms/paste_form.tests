import test_tabs { css, role }
import ../helpers { after_the_peak, chips_and_tea, open_book, paste }

with test_tabs

const wrapped_heading = "Name,\"Insured\nvalue\",From,To,Ready,Due"
const journey = "Singapore,Felixstowe,13/3/2027,31/3/2027"

test "rows that ditto marks would join are refused, with the line where that starts" {
  set_time_limit(120s)
  rows = "Silk,1m,{journey}\n\",2m,{journey}\n\",3m,{journey}"
  tab = open_book(after_the_peak())
  paste(tab, rows.replace(",", each(",", "\t")))
  expect tab.texts(css("dialog .alert"))
    == ["Line 2 has a quotation mark that joins it to the next. Keep each shipment to one line."]
  tab.click("Cancel")
  expect tab.is_visible("2 shipments, insured for £28,000,000 in all.")
}

test "a heading may wrap, and a quoted cell may hold a comma" {
  set_time_limit(120s)
  tab = open_book(after_the_peak())
  paste(tab, "{wrapped_heading}\n\"Silk, raw\",\"1,000,000\",{journey}")
  expect tab.is_visible("3 shipments, insured for £29,000,000 in all.")
  expect tab.is_visible("Edit Silk, raw")
}

test "pasted shipments are added all together or not at all" {
  tab = open_book(chips_and_tea())
  silk = "Silk,250k,Busan,Colombo,1/3/2027,20/3/2027"
  paste(tab, "{silk}\nWool,1m,Hull,Colombo,1/3/2027,20/3/2027")
  expect tab.has_text(role(:dialog), "Row 2: there's no port called “Hull”.")
  tab.type("Rows", silk)
  tab.click("Add them")
  expect tab.is_visible("3 shipments, insured for £12,250,000 in all.")
}

test "a refusal counts a wrapped heading as one row, and an empty row as another" {
  set_time_limit(120s)
  tab = open_book(after_the_peak())
  paste(tab, "{wrapped_heading}\n,,,,,\nSilk,1m,Hull,Felixstowe,13/3/2027,31/3/2027")
  expect tab.texts(css("dialog .alert")) == ["Row 3: there's no port called “Hull”."]
}
