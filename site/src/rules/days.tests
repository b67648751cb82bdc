fn day_of(text: Str) -> EnteredDay? { from_date(try Date.parse(text)) }

fn dates(from: Str, until: Str) -> Text? {
  Span { from: try day_of(from), until: try day_of(until) }.dates()
}

test "only days in this century can be entered" {
  expect day_of("1999-12-31") is none and day_of("2100-01-01") is none
  expect day_of("2000-01-01").map(day => long(day)) == "1 Jan 2000"
  expect day_of("2099-12-31").map(day => long(day)) == "31 Dec 2099"
}

test "a span is named by its first and last days" {
  expect dates("2027-03-04", "2027-03-05") == "4 Mar"
  expect dates("2027-03-04", "2027-04-01") == "4–31 Mar"
  expect dates("2027-03-04", "2027-04-05") == "4 Mar – 4 Apr"
  expect dates("2027-03-04", "2028-03-05") == "4 Mar 2027 – 4 Mar 2028"
  expect Span { from: 10_957, until: forever }.dates() == "1 Jan onward"
}
