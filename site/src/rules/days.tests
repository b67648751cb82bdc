fn day_of(text: Str) -> EnteredDay? { from_date(try Date.parse(text)) }

fn dates(from: Str, until: Str) -> Text? {
  Span { from: try day_of(from), until: try day_of(until) }.dates(try day_of("2027-12-31"))
}

test "only days in this century can be entered" {
  expect day_of("1999-12-31") is none and day_of("2100-01-01") is none
  expect day_of("2000-01-01").map(day => long(day)) == "1 Jan 2000"
  expect day_of("2099-12-31").map(day => long(day)) == "31 Dec 2099"
}

test "a span is named by its first and last days" {
  expect dates("2027-03-04", "2027-03-05") == "4 Mar"
  expect dates("2027-03-04", "2027-04-01") == "4–31 Mar"
  expect dates("2027-03-04", "2027-04-05") == "4 Mar – 4 Apr"
  expect dates("2027-03-04", "2028-03-05") == "4 Mar 2027 – 4 Mar 2028"
  expect Span { from: 10_957, until: forever }.dates(10_957) == "1 Jan onward"
}

test "a span in another year than the planning date's says which" {
  expect dates("2028-01-01", "2028-01-02") == "1 Jan 2028"
  expect dates("2026-03-04", "2026-04-05") == "4 Mar – 4 Apr 2026"
  expect Span { from: 10_957, until: forever }.dates(20_000) == "1 Jan 2000 onward"
}
