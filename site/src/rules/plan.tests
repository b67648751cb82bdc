import ./fixtures { book_with, cargo, feeder_late_by, march, million, on_early, on_feeder, on_late }
import ./route { Leg }

// The feeder and Singapore have room for both of these, but neither ship from there has.
fn two_large(due: Int = 31) -> Book {
  var book = book_with([cargo("Chips", 7 * million, due: 22), cargo("Tea", 6 * million, due: due)])
  for id in [fixtures.feeder, fixtures.singapore] { book.set_limit(id, 13 * million) }
  book
}

fn routes(book: Book) -> List<List<Leg>> {
  Plan.of(book).proposals.map(it => it.booking.route.legs())
}

fn outlooks(book: Book) -> List<Outlook> { Plan.of(book).proposals.map(it => it.outlook()) }

fn raises(book: Book) -> List<Text> {
  Plan.of(book).broken().map(it => "{it.limit.name} {it.raise() / million}")
}

test "cargo that has time waits for a later ship" {
  expect routes(two_large()) == [[on_feeder, on_early], [on_feeder, on_late]]
  expect raises(two_large()).is_empty()
}

test "the priority decides between a raise and a late delivery" {
  var book = two_large(due: 25)
  expect raises(book) == ["Early 3", "Felixstowe 3"] and outlooks(book) == [:on_time, :on_time]
  book.priority = :limits
  expect raises(book).is_empty() and outlooks(book) == [:on_time, :late(3)]
}

test "a delay crowds cargo onto the later ship" {
  var book = two_large()
  book.put_delay(feeder_late_by(2))
  expect raises(book) == ["Late 3", "Felixstowe 3"] and outlooks(book) == [:late(6), :on_time]
}

test "stranded cargo is still counted, and unbooked cargo isn't" {
  var book = book_with([cargo("Chips", 11 * million, pins: [on_feeder]), cargo("Tea", million)])
  book.put_delay(feeder_late_by(20))
  expect outlooks(book) == [:stranded, :unbooked]
  expect raises(book) == ["Feeder 1", "Singapore 1"]
}

test "pinning what has sailed keeps the plan as the date moves on" {
  var book = two_large()
  day = march(each(1..=31))
  Plan.of(two_large()).pin_sailed(edit book, day)
  book.today = day
  expect routes(book) == routes(two_large())
  if day == march(16) { expect book.shipments.map(it => it.pins.size) == [2, 1] }
}

test "an empty book has an empty plan" {
  plan = Plan.of(Book { client: "Nobody", today: march(1) })
  expect plan.proposals.is_empty() and plan.exposures.is_empty() and plan.is_best
}
