// A book that's small enough to work out by hand. Its dates are all in March 2027.
//
//   Feeder   Busan 2 → Singapore 6
//   Early    Singapore 9 → Colombo 13–14 → Felixstowe 20
//   Late     Singapore 16 → Felixstowe 27
//
// Each port needs two days for a connection and one for delivery. Every limit is £10m.
import ./book { Book, Call, Delay, DelayDays, Port, Shipment, Vessel }
import ./days { EnteredDay }
import ./money { Amount }
import ./route { Id, Leg }

pub const million = 1_000_000

pub const busan = 1
pub const singapore = 2
pub const colombo = 3
pub const felixstowe = 4
pub const feeder = 5
pub const early = 8
pub const late = 12

pub const on_feeder = Leg { load: 6, discharge: 7 }
pub const on_early = Leg { load: 9, discharge: 11 }
pub const on_late = Leg { load: 13, discharge: 14 }

pub fn march(day: Int) -> EnteredDay { 20_877 + day }

pub fn call(port: Id, arrives: Int, departs: Int) -> Call {
  Call { port, arrives: march(arrives), departs: march(departs) }
}

pub fn vessel(name: Str, calls: [Call]) -> Vessel { Vessel { name, limit: 10 * million, calls } }

pub fn cargo(name: Str, value: Amount, due: Int = 31, pins: List<Leg> = []) -> Shipment {
  (origin, destination) = (busan, felixstowe)
  Shipment { name, value, origin, destination, ready: march(1), due: march(due), pins }
}

pub fn feeder_late_by(days: DelayDays) -> Delay {
  Delay { call: on_feeder.discharge, stage: :arrival, days }
}

pub fn book_with(shipments: [Shipment]) -> Book {
  var book = Book { client: "Test client", today: march(1) }
  for name in ["Busan", "Singapore", "Colombo", "Felixstowe"] {
    book.put_port(Port { name, limit: 10 * million, connection_days: 2, clearance_days: 1 })
  }

  book.put_vessel(vessel("Feeder", [call(busan, 1, 2), call(singapore, 6, 6)]))
  book.put_vessel(vessel("Early", [
    call(singapore, 8, 9),
    call(colombo, 13, 14),
    call(felixstowe, 20, 20),
  ]))
  book.put_vessel(vessel("Late", [call(singapore, 15, 16), call(felixstowe, 27, 27)]))
  for shipment in shipments { book.put_shipment(shipment) }
  book
}

expect days.long(march(1)) == "1 Mar 2027"
