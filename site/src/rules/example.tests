import ./checks
import ./findings
import ./fixtures { march }
import ./plan { Plan }

test "the example is within its limits until its delay" {
  var book = example_book(march(1))
  checks.check(book)
  expect book.counts_at_origin
  delayed = Plan.of(book)
  expect delayed.is_best and delayed.proposals.all(it => it.outlook() == :on_time)

  // Singapore holds 6.2 + 4.8 + 3.2 + 1.6 = 15.8 million, and the Tern 6.2 + 5.5 + 3.9 = 15.6. She
  // comes alongside with the last two of those, which makes 25.2.
  expect findings.broken_ahead(delayed).map(it => "{it.limit.name} {it.raise()}")
    == ["Singapore with ships alongside 1200000", "Singapore 800000", "Northern Tern 600000"]

  book.delays.clear()
  expect findings.broken_ahead(Plan.of(book)).is_empty()
}
