// Cases that were worked out by hand. against_model.tests has the generated ones.
import ./findings
import ./fixtures {
  book_with, cargo, feeder_late_by, march, million, on_early, on_feeder, on_late, routes, two_large,
}
import ./proposal { Outlook }

fn outlooks(book: Book) -> List<Outlook> { Plan.of(book).proposals.map(it => it.outlook()) }

fn raises(book: Book) -> List<Text> {
  findings.broken_ahead(Plan.of(book)).map(it => "{it.limit.name} {it.raise() / million}")
}

test "cargo that has time waits for a later ship" {
  expect routes(two_large()) == [[on_feeder, on_early], [on_feeder, on_late]]
  expect raises(two_large()).is_empty()
}

test "the priority decides between a raise and a late delivery" {
  var book = two_large(due: 27)
  expect raises(book) == ["Early 3", "Felixstowe 3"] and outlooks(book) == [:on_time, :on_time]
  book.priority = :limits
  expect raises(book).is_empty() and outlooks(book) == [:on_time, :late(3)]
}

test "a delay crowds cargo onto the later ship" {
  var book = two_large()
  book.put_delay(feeder_late_by(2))
  expect raises(book) == ["Late 3", "Felixstowe 3"] and outlooks(book) == [:late(6), :on_time]
}

test "stranded cargo is still counted, and unbooked cargo isn't" {
  var book = book_with([cargo("Chips", 11 * million, pins: [on_feeder]), cargo("Tea", million)])
  book.put_delay(feeder_late_by(20))
  expect outlooks(book) == [:stranded, :unbooked]
  expect raises(book) == ["Feeder 1", "Singapore 1"]
}

test "an empty book has an empty plan" {
  plan = Plan.of(Book { client: "Nobody", today: march(1) })
  expect plan.proposals.is_empty() and plan.exposures.is_empty() and plan.is_best
}

test "cargo that's pinned to land can go on by the same ship, if she's in port long enough" {
  var book = book_with([cargo("Tea", million, pins: [on_feeder, fixtures.to_colombo])])
  expect outlooks(book) == [:stranded]
  book.ports[2].connection_days = 1
  expect routes(book) == [[on_feeder, fixtures.to_colombo, fixtures.from_colombo]]
  expect outlooks(book) == [:on_time]
}
