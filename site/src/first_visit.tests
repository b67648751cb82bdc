// The book that a first visit opens, taken through README.md's four steps.
import test_tabs { css, open_tab }
import ./helpers { enter_delay, open_booking, raises, summary }

with test_tabs

const three_raises: List<Text> = [
  "Singapore with ships alongside",
  "+£1,200,000",
  "Singapore",
  "+£800,000",
  "Northern Tern",
  "+£600,000",
]

test "the example needs three raises for its delay, and two once Semiconductors are pinned" {
  set_time_limit(120s)
  tab = open_tab("/")
  expect summary(tab)
    == ["3 limits need raising", "By £2,600,000 in all. No plan needs less without more late days."]
  expect raises(tab) == three_raises
  tab.click("Remove the delay: Jade Meridian reaches Singapore 4 days late")
  expect tab.is_visible("Every limit holds")
  enter_delay(tab, "Jade Meridian", "Arrival at Singapore, 5 Mar", 4)
  expect tab.texts(css(".preview p")) == [
    "Singapore with ships alongside, by £1,200,000",
    "Singapore, by £800,000",
    "Northern Tern, by £600,000",
  ]
  tab.click("Replan")
  expect raises(tab) == three_raises

  open_booking(tab, "Semiconductors")
  tab.click("Pin Cape Solander, Singapore 24 Mar → Felixstowe 17 Apr")
  tab.click("Close")
  expect raises(tab)
    == ["Singapore with ships alongside", "+£1,200,000", "Cape Solander", "+£1,000,000"]
  expect tab.texts(css(".troubles li")) == ["Semiconductors Due 17 Apr, and 3 days late."]
}
