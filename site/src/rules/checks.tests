import ./fixtures { book_with, cargo, colombo, feeder, feeder_late_by, march, on_early, on_feeder }
import ./plan { Plan }

fn sound_book() -> Book { book_with([cargo("Tea", 500, pins: [on_feeder])]) }

fn refusal(spoil: fn(edit Book)) -> Text {
  var book = sound_book()
  spoil(edit book)
  check(book) catch e { return e.reason }
  "accepted"
}

test "names are needed, and differ by more than their case" {
  expect refusal(it => it.ports[0].name = "Pusan") == "accepted"
  expect refusal(it => it.ports[0].name = " ") == "A port needs a name."
  expect refusal(it => it.ports[1].name = "BUSAN") == "There's already a port called BUSAN."
}

test "a voyage runs forward in time" {
  expect refusal(it => it.vessels[0].calls[0].arrives = march(5))
    == "Feeder can't leave Busan before arriving there."
  expect refusal(it => it.vessels[0].calls[1].arrives = march(4))
    == "Feeder has to reach Singapore at least a day after leaving Busan."
  expect refusal(it => for _ in 0..2 { it.put_delay(feeder_late_by(183)) })
    == "Feeder can't be more than a year late in all."
}

test "a port that's in use stays" {
  expect refusal(it => it.remove(colombo)) == "Early calls at that port."
}

test "no edit makes pinned cargo vanish" {
  unpin = "That would undo the pin on Tea. Unpin it first."
  expect refusal(it => it.remove(feeder)) == unpin
  expect refusal(it => it.shipments[0].origin = colombo) == unpin
  expect refusal(it => it.vessels[0].calls[0].port = colombo) == unpin
}

test "a saved book reads back, and a damaged one doesn't" {
  expect read_book(json.encode(sound_book())) == sound_book()
  expect read_book(json.encode(Book { ..sound_book(), last_id: 3 })) is none
  expect read_book("[]") is none
}

test "no two entries share an id, even in a file that was edited by hand" {
  damaged = "The book is damaged."
  expect refusal(it => it.ports[3].id = it.ports[2].id) == damaged
  expect refusal(it => it.vessels[2].id = it.vessels[1].id) == damaged
  expect refusal(it => it.vessels[2].id = colombo) == damaged
  expect refusal(it => it.vessels[2].calls[0].id = on_feeder.load) == damaged
  expect refusal(it => it.shipments.push(Shipment { ..it.shipments[0], name: "Chips" })) == damaged
}

test "pins lead from port to port, along one vessel each, and stop at the destination" {
  unpin = "That would undo the pin on Tea. Unpin it first."
  expect refusal(it => it.shipments[0].pins = [on_feeder, on_early]) == "accepted"
  expect refusal(it => it.shipments[0].pins = [on_feeder, fixtures.from_colombo]) == unpin
  expect refusal(it => it.shipments[0].pins[0].discharge = on_early.discharge) == unpin
  expect refusal(it => {
    it.shipments[0].pins = [on_feeder, on_early]
    it.shipments[0].destination = fixtures.singapore
  }) == unpin

  expect refusal(it => {
    it.shipments[0].origin = fixtures.singapore
    it.shipments[0].pins = [Leg { load: on_feeder.discharge, discharge: on_feeder.load }]
  }) == unpin
}

// Puts `number` in place of each number in the text, one at a time.
fn damaged_copies(text: Str, number: Int) -> List<Text> {
  var copies = List<Text>()
  for at in 1..text.size {
    if text[at - 1] != ':' or not text[at].is_digit() { continue }
    end = text.bytes.skip(at, ascii_set("0123456789"))
    copies.push("{text[..at]}{number}{text[end..]}")
  }

  copies
}

test "a file with any one number changed is refused, or can be planned and added to" {
  var book = book_with([cargo("Tea", 500, pins: [on_feeder, on_early]), cargo("Chips", 700)])
  book.put_delay(feeder_late_by(1))
  number =
    each(-1, 0, 1, 3, 7, 10, 90, 365, 10_957, march(11), 47_481, 1_000_000_000, 10_000_000_000)
  for text in damaged_copies(json.encode(book), number) {
    var opened = read_book(text) else continue
    expect Plan.of(opened).proposals.size == 2
    opened.put_shipment(cargo("Silk", 5))
    expect opened.shipments.size == 3
  }
}
