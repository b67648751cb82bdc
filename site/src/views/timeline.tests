import test_tabs { css }
import ../rules/fixtures { million, set_limit }
import ../helpers { chips_and_tea, in_lane, open_book }

with test_tabs

// The axis runs from 28 February to 31 March, so a day of March is that far along it, out of 32.

test "each place that's used has its peak and its limit" {
  tab = open_book(chips_and_tea())
  expect tab.texts(css(".place strong")) == ["Singapore", "Felixstowe", "Feeder", "Early", "Late"]
  expect tab.texts(css(".place small")) == [
    "Peak £12m of £12m", "Peak £7m of £10m", "Peak £12m of £15m", "Peak £7m of £10m",
    "Peak £5m of £10m",
  ]
}

test "the cursor finds each value in one place, even on the days that it moves" {
  tab = open_book(chips_and_tea())
  tab.type("Day to read", "8")
  expect tab.texts(css(".place .figure")) == ["£12,000,000", "–", "–", "–", "–"]
  expect tab.count(css(".place .danger")) == 0
  tab.type("Day to read", "11")
  expect tab.texts(css(".place .figure")) == ["£5,000,000", "–", "–", "£7,000,000", "–"]
  expect tab.texts(css(".cursor-date, .cursor-totals"))
    == ["11 Mar 2027", "£7m afloat, £5m in port"]
  tab.type("Day to read", "30")
  expect in_lane(tab, "Felixstowe", ".figure") == ["£5,000,000"]
  tab.type("Day to read", "31")
  expect in_lane(tab, "Felixstowe", ".figure") == ["–"]
}

test "a chart stacks the cargo to scale, and marks the days over the limit" {
  var book = chips_and_tea()
  set_limit(edit book, fixtures.singapore, 8 * million)
  tab = open_book(book)
  lane = "[aria-label=Singapore]"

  // The peak of £12m is 900 units high, so £1m is 75.
  expect tab.attribute(css("{lane} [data-tip='Tea, £5,000,000, 8–17 Mar']"), "d")
    == "M8 1000V625H11V1000ZM11 1000V625H18V1000Z"
  expect tab.attribute(css("{lane} [data-tip^=Chips]"), "d") == "M8 625V100H11V625Z"
  expect tab.attribute(css("{lane} .limit"), "y1") == "400"
  expect tab.attribute(css(".over"), "style") == "left: 25%; width: 9.375%;"
  tab.type("Day to read", "10")
  expect tab.texts(css(".place .danger")) == ["Peak £12m of £8m", "£12,000,000"]
}

test "a booking shows each ship and each wait" {
  tab = open_book(chips_and_tea())
  expect in_lane(tab, "Tea", ".stay") == ["Feeder", "Singapore", "Late", "Felixstowe"]
  wait_at_singapore = css("[aria-label=Chips] [data-tip='Singapore, 8–10 Mar']")
  expect tab.attribute(wait_at_singapore, "style") == "left: 25%; width: 9.375%;"
}

test "pointing at a shipment dims the other one" {
  tab = open_book(chips_and_tea())
  tab.hover(css("[aria-label=Tea] .cargo-name"))
  expect tab.count(css("path.dimmed")) == 4 and tab.count(css("path.dimmed[data-tip^=Chips]")) == 4
  tab.hover(css("h1"))
  expect tab.count(css("path.dimmed")) == 0
}

test "the ticks are Mondays, and a click on a chart reads that day" {
  tab = open_book(chips_and_tea())
  expect tab.texts(css(".tick")) == ["1 Mar", "8 Mar", "15 Mar", "22 Mar"]
  track = css("[aria-label=Singapore] .track")
  tab.point_at(track, tab.bounding_box(track).width * 12.5 / 32.0, 10.0)
  tab.pointer_down()
  tab.pointer_up()
  expect tab.texts(css(".cursor-date")) == ["12 Mar 2027"]
}

test "the keyboard can pick out a shipment in the charts" {
  tab = open_book(chips_and_tea())
  tab.focus("Day to read")
  for other in ["Tea", "Chips"] {
    tab.press("tab")
    expect tab.count(css("path.dimmed")) == 4
    expect tab.count(css("path.dimmed[data-tip^={other}]")) == 4
  }

  tab.focus("Day to read")
  expect tab.count(css("path.dimmed")) == 0
}

test "a booking that's opened and closed with the mouse leaves nothing dimmed" {
  tab = open_book(chips_and_tea())
  tab.click(css("[aria-label=Tea] .cargo-name"))
  tab.click("Close")
  tab.hover(css("h1"))
  expect tab.count(css("path.dimmed")) == 0
}
