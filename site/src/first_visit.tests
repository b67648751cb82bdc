// The example that a first visit opens.
import test_tabs { open_tab }
import ./helpers { enter_delay, raises, summary }

with test_tabs

const three_raises: List<Text> = [
  "Singapore with ships alongside",
  "+£1,200,000",
  "Singapore",
  "+£800,000",
  "Northern Tern",
  "+£600,000",
]

test "the example needs three raises, and only because of its delay" {
  set_time_limit(120s)
  tab = open_tab("/")
  expect summary(tab)
    == ["3 limits need raising", "By £2,600,000 in all. No plan needs less without more late days."]
  expect raises(tab) == three_raises
  tab.click("Remove the delay: Jade Meridian reaches Singapore 4 days late")
  expect tab.is_visible("Every limit holds")
  enter_delay(tab, "Jade Meridian", "Arrival at Singapore, 5 Mar", 4)
  tab.click("Replan")
  expect raises(tab) == three_raises
}
