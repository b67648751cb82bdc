import ./checks
import ./fixtures {
  book_with, cargo, feeder_late_by, march, million, on_early, on_feeder, on_late, routes, two_large,
}
import ./generators { pinned_book }
import ./route { Sailing }

test "pinning what has sailed keeps the plan as the date moves on" {
  var book = two_large()
  day = march(each(1..=31))
  move_to(edit book, Plan.of(two_large()), day, pins_sailed: true)
  expect routes(book) == routes(two_large())
  if day == march(18) { expect book.shipments.map(it => it.pins.size) == [2, 1] }
}

test "a missed pin is kept while its ship is still to leave, or if it left by the landing day" {
  (late_by, day, is_kept) = each((2, 11, true), (2, 12, false), (3, 12, true))
  var book = book_with([cargo("Tea", million, pins: [on_feeder, on_early])])
  book.put_delay(feeder_late_by(late_by))
  shown = Plan.of(book)
  move_to(edit book, shown, march(day), pins_sailed: true)
  expect routes(book) == [[on_feeder, on_late]]
  expect book.shipments[0].pins.has(on_early) == is_kept
}

fn sailed_before(plan: Plan, day: Day, only_pinned: Bool = false) -> List<List<Sailing>> {
  plan.proposals.map(it => {
    route = it.booking.route.sailings
    count = if only_pinned { it.booking.pinned } else { route.size }
    route[..count].filter(sailing => sailing.departs < day)
  })
}

test "moving the date on only puts cargo aboard ships that it was shown as catching" (
  seed: u16,
  pins_sailed: Bool,
) {
  var book = pinned_book(seed)
  book.today = march(0)
  while book.today < march(40) {
    shown = Plan.of(book)
    day = book.today + 1 + seed % 9
    move_to(edit book, shown, day, pins_sailed)
    checks.check(book)
    expect sailed_before(Plan.of(book), day)
      == sailed_before(shown, day, only_pinned: not pins_sailed)
  }
}
