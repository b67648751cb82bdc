import ./fixtures { book_with, early, feeder, feeder_late_by, march }
import ./generators { disrupted_book }
import ./model

fn dates_of_early(book: Book) -> List<(Int, Int)> {
  hers = sailings(book).filter(it => it.vessel == early)
  hers.map(it => (it.departs - march(0), it.arrives - march(0)))
}

const colombo_call = 10

test "there's a sailing from each call to each later one" {
  expect dates_of_early(book_with([])) == [(11, 15), (11, 22), (16, 22)]
}

test "delays add up along a voyage, and leave its earlier dates alone" {
  var book = book_with([])
  book.put_delay(Delay { call: colombo_call, stage: :departure, days: 3 })
  expect dates_of_early(book) == [(11, 15), (11, 25), (19, 25)]
  book.put_delay(Delay { call: colombo_call, stage: :arrival, days: 2 })
  expect dates_of_early(book) == [(11, 17), (11, 27), (21, 27)]
}

test "a delay belongs to its own vessel, and goes when that does" {
  var book = book_with([])
  book.put_delay(feeder_late_by(5))
  expect dates_of_early(book) == [(11, 15), (11, 22), (16, 22)]
  book.remove(feeder)
  expect book.delays.is_empty()
}

test "editing or removing a vessel leaves the delays at every call that's still made" {
  var book = book_with([])
  for stage in Stage.all { book.put_delay(Delay { call: colombo_call, stage, days: 2 }) }
  book.put_vessel(Vessel { ..book.vessels[1], name: "Renamed" })
  book.remove(feeder)
  expect dates_of_early(book) == [(11, 17), (11, 26), (20, 26)]
}

test "the sailings are those of a plain model, whatever the delays" (seed: u16) {
  book = disrupted_book(seed, :due_dates)
  expect sailings(book).sorted_by(it => (it.leg.load, it.leg.discharge)) == model.sailings(book)
}

test "a vessel can be a year late at the end of the century" {
  var book = book_with([])
  book.vessels[0].calls[1] = Call {
    ..book.vessels[0].calls[1],
    arrives: days.last_entered,
    departs: days.last_entered,
  }

  book.put_delay(feeder_late_by(365))
  expect sailings(book).filter(it => it.vessel == feeder).map(it => days.long(it.arrives))
    == ["31 Dec 2100"]
}
