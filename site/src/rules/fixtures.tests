// The one timetable that the worked cases share. Its dates are all in March 2027.
//
//   Feeder   Busan 3–4 → Singapore 8
//   Early    Singapore 10–11 → Colombo 15–16 → Felixstowe 22
//   Late     Singapore 17–18 → Felixstowe 29
//
// Each port needs two days for a connection and one for delivery.
import ./book { Book, Call, Delay, DelayDays, Port, Shipment, Vessel }
import ./days { EnteredDay }
import ./money { Amount }
import ./plan { Plan }
import ./route { Id, Leg }

pub const million = 1_000_000

pub const busan = 1
pub const singapore = 2
pub const colombo = 3
pub const felixstowe = 4
pub const feeder = 5
pub const early = 8
pub const late = 12

pub const on_feeder = Leg { load: 6, discharge: 7 }
pub const on_early = Leg { load: 9, discharge: 11 }
pub const on_late = Leg { load: 13, discharge: 14 }

// Early's voyage, in two parts.
pub const to_colombo = Leg { load: 9, discharge: 10 }
pub const from_colombo = Leg { load: 10, discharge: 11 }

pub fn march(day: Int) -> EnteredDay { 20_877 + day }

expect days.long(march(1)) == "1 Mar 2027"

pub fn call(port: Id, arrives: Int, departs: Int) -> Call {
  Call { port, arrives: march(arrives), departs: march(departs) }
}

pub fn vessel(name: Str, calls: [Call]) -> Vessel { Vessel { name, limit: 10 * million, calls } }

// `ready` and `due` are days of March.
pub fn cargo(
  name: Str,
  value: Amount,
  from: Id = busan,
  to: Id = felixstowe,
  ready: Int = 1,
  due: Int = 31,
  pins: List<Leg> = [],
) -> Shipment {
  Shipment {
    name,
    value,
    origin: from,
    destination: to,
    ready: march(ready),
    due: march(due),
    pins,
  }
}

pub fn feeder_late_by(days: DelayDays) -> Delay {
  Delay { call: on_feeder.discharge, stage: :arrival, days }
}

// It's 1 March, every limit is £10m, and cargo isn't counted at its origin.
pub fn book_with(shipments: [Shipment]) -> Book {
  var book = Book { client: "Test client", today: march(1) }
  for name in ["Busan", "Singapore", "Colombo", "Felixstowe"] {
    book.put_port(Port { name, limit: 10 * million, connection_days: 2, clearance_days: 1 })
  }

  book.put_vessel(vessel("Feeder", [call(busan, 3, 4), call(singapore, 8, 8)]))
  book.put_vessel(vessel("Early", [
    call(singapore, 10, 11),
    call(colombo, 15, 16),
    call(felixstowe, 22, 22),
  ]))
  book.put_vessel(vessel("Late", [call(singapore, 17, 18), call(felixstowe, 29, 29)]))
  for shipment in shipments { book.put_shipment(shipment) }
  book
}

// The same book with higher limits, which counts cargo at its origin. Each vessel's limit is £25m,
// Felixstowe's is £40m, and the other ports' are £20m.
pub fn roomy_book(shipments: [Shipment]) -> Book {
  var book = Book { ..book_with(shipments), counts_at_origin: true }
  for edit port in book.ports { port.limit = 20 * million }
  set_limit(edit book, felixstowe, 40 * million)
  for edit ship in book.vessels { ship.limit = 25 * million }
  book
}

// The feeder and Singapore have room for both of these, but neither ship from there has.
pub fn two_large(due: Int = 31) -> Book {
  var book = book_with([cargo("Chips", 7 * million, due: 24), cargo("Tea", 6 * million, due: due)])
  for id in [feeder, singapore] { set_limit(edit book, id, 13 * million) }
  book
}

// Types a figure for the port or the vessel that has this id, so it applies to every day.
pub fn set_limit(edit book: Book, id: Id, limit: Amount) {
  match book.vessel(id) {
    some(ship) => book.put_vessel(Vessel { ..ship, limit })
    none => book.put_port(Port { ..port_of(book, id), limit })
  }
}

pub fn set_limit_with_ships(edit book: Book, id: Id, limit: Amount) {
  book.put_port(Port { ..port_of(book, id), limit_with_ships: limit })
}

fn port_of(book: Book, id: Id) -> Port { book.port(id) else panic("the book has this port") }

// The legs that each shipment is booked on.
pub fn routes(book: Book) -> List<List<Leg>> {
  Plan.of(book).proposals.map(it => it.booking.route.legs())
}
