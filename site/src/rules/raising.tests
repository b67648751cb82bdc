// What making the raises does to the plans of generated books.
import ./book { Priority }
import ./days { Day }
import ./findings
import ./fixtures { march, million }
import ./generators { Extras, disrupted_book, fresh_book }
import ./plan { Plan }
import ./proposing
import ./route { Id }

test "making the raises that are asked for leaves no limit broken" (
  seed: u8,
  priority: Priority,
  extras: Extras,
) {
  var book = fresh_book(seed, priority, extras: extras)
  for it in findings.broken_ahead(Plan.of(book)) {
    it.limit.raise_in(edit book, it.limit.history.latest + it.raise())
  }

  expect findings.broken_ahead(Plan.of(book)).is_empty()
}

test "the raises that are asked for are enough in mid-voyage" (
  seed: u16,
  priority: Priority,
  extras: Extras,
) {
  var book = disrupted_book(seed, priority, extras: extras)
  plan = Plan.of(book)
  proposing.remember(edit book, plan)
  for it in findings.broken_ahead(plan) {
    it.limit.raise_in(edit book, it.limit.history.latest + it.raise())
  }

  expect findings.broken_ahead(Plan.of(book)).is_empty()
}

test "the raises are enough even when a book is too large to search in full" {
  set_time_limit(120s)
  (seed, is_all_counted) = (each(1, 2, 3), each(false, true))
  extras = Extras { origins: is_all_counted, ships_alongside: is_all_counted }
  var book = fresh_book(seed, :due_dates, extras: extras, ports: 8, vessels: 30, shipments: 80)
  plan = Plan.of(book)
  expect not plan.is_best
  proposing.remember(edit book, plan)
  for it in findings.broken_ahead(plan) { it.limit.raise_in(edit book, it.peak_ahead) }
  expect findings.broken_ahead(Plan.of(book)).is_empty()
}

// Each day before `today` that's shown as over a limit, with the cargo there and whether it's
// marked as pinned.
fn days_over(plan: Plan, today: Day) -> List<(Text, Int, List<Id>, Bool)> {
  var found = List<(Text, Int, List<Id>, Bool)>()
  for exposure in plan.exposures {
    for it in exposure.breaches {
      shipments = it.period.cargo.map(stay => stay.shipment)
      for day in it.period.span.from..min(it.period.span.until, today) {
        found.push((exposure.limit.name, day, shipments, it.is_pinned))
      }
    }
  }

  found
}

type DayOfMarch = Int where 1 <= it <= 31

test "no raise changes what was over a limit before the planning date" (
  seed: u16,
  extras: Extras,
  dates: (DayOfMarch, DayOfMarch, DayOfMarch),
) {
  var book = disrupted_book(seed, :limits, extras: extras)
  for day in [dates.0, dates.1, dates.2] {
    book.today = march(day)
    plan = Plan.of(book)
    for it in findings.broken_ahead(plan) { it.limit.raise_in(edit book, it.peak_ahead) }
    expect days_over(Plan.of(book), book.today) == days_over(plan, book.today)

    // More cargo, so that the same limits need raising again.
    for edit it in book.shipments { it.value += million }
  }
}
