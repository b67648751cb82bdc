import ./book { Book }
import ./fixtures { book_with, call, cargo, feeder_late_by, march, on_early, on_feeder, on_late }
import ./route { Leg }
import ./timetable

fn options_in(book: Book) -> Options {
  options(book.shipments[0], timetable.sailings(book), book.today, book.counts_at_origin)
}

fn routes_in(book: Book) -> List<List<Leg>> { options_in(book).bookings.map(it => it.route.legs()) }

fn pinnable_in(book: Book) -> List<Leg> {
  pinnable(book.shipments[0], timetable.sailings(book), book.today).map(it => it.leg)
}

test "a connection is offered with exactly the days needed, and not with one less" {
  var book = book_with([cargo("Tea", 5)])
  book.put_delay(feeder_late_by(1))
  expect routes_in(book) == [[on_feeder, on_early], [on_feeder, on_late]]
  book.put_delay(feeder_late_by(1))
  expect routes_in(book) == [[on_feeder, on_late]]
}

test "nothing is booked before the cargo is ready, or on a ship that has left" {
  book = book_with([cargo("Tea", 5, ready: 4)])
  expect routes_in(Book { ..book, today: march(4) }).size == 2
  expect routes_in(Book { ..book, today: march(5) }) == [[]]
  expect routes_in(book_with([cargo("Tea", 5, ready: 5)])) == [[]]
}

test "pinned cargo stays on a ship that has left, and is booked onward" {
  book = Book { ..book_with([cargo("Tea", 5, pins: [on_feeder])]), today: march(12) }
  expect routes_in(book) == [[on_feeder, on_late]]
}

test "a pinned connection that's missed is rebooked, or else the cargo is stranded" {
  var book = book_with([cargo("Tea", 5, pins: [on_feeder, on_early])])
  expect routes_in(book) == [[on_feeder, on_early]] and options_in(book).missed is none
  book.put_delay(feeder_late_by(2))
  expect routes_in(book) == [[on_feeder, on_late]] and options_in(book).missed?.leg == on_early
  book.put_delay(feeder_late_by(7))
  expect routes_in(book) == [[on_feeder]]
}

test "a shipment's options say when routes were left out" {
  var book = book_with([cargo("Tea", 5)])
  for i in 0..=routes_per_port {
    expect options_in(book).is_complete
    calls = [call(fixtures.busan, 2, 2), call(fixtures.felixstowe, 30, 30)]
    book.put_vessel(fixtures.vessel("Direct {i}", calls))
  }

  expect not options_in(book).is_complete
}

test "only a sailing that connects can be pinned next" {
  var book = book_with([cargo("Tea", 5, pins: [on_feeder])])
  book.put_delay(feeder_late_by(2))
  expect pinnable_in(book) == [on_late]
}

test "a ship that has left can be pinned if it left at least a day after the cargo landed" {
  var book = book_with([cargo("Tea", 5, pins: [on_feeder])])
  book.put_delay(feeder_late_by(2))
  expect pinnable_in(Book { ..book, today: march(11) }) == [on_late]
  book.today = march(12)
  expect pinnable_in(book) == [fixtures.to_colombo, on_early, on_late]
  book.put_delay(feeder_late_by(1))
  expect pinnable_in(book) == [on_late]
}

test "the ship that landed the cargo needs the port's time too, until it has left" {
  book = book_with([cargo("Tea", 5, pins: [on_feeder, fixtures.to_colombo])])
  expect pinnable_in(Book { ..book, today: march(16) }).is_empty()
  expect pinnable_in(Book { ..book, today: march(17) }) == [fixtures.from_colombo]
}

test "the ship that landed the cargo can be pinned again if it allows the port's time" {
  var book = book_with([cargo("Tea", 5, pins: [on_feeder, fixtures.to_colombo])])
  book.ports[2].connection_days = 1
  expect pinnable_in(book) == [fixtures.from_colombo]
}
