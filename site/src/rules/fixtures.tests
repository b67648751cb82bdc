// A book that's small enough to work out by hand. Its dates are all in March 2027.
//
//   Feeder   Busan 2 → Singapore 6
//   Early    Singapore 9 → Colombo 13–14 → Felixstowe 20
//   Late     Singapore 16 → Felixstowe 27
//
// Each port needs two days for a connection and one for delivery. Every limit is £10m.
import random
import ./book { Book, Call, Delay, DelayDays, Port, Priority, Shipment, Stage, Vessel, new_id }
import ./checks
import ./days { EnteredDay }
import ./money { Amount }
import ./plan { Plan }
import ./route { Id, Leg }
import ./timetable

pub const million = 1_000_000

pub const busan = 1
pub const singapore = 2
pub const colombo = 3
pub const felixstowe = 4
pub const feeder = 5
pub const early = 8
pub const late = 12

pub const on_feeder = Leg { load: 6, discharge: 7 }
pub const on_early = Leg { load: 9, discharge: 11 }
pub const on_late = Leg { load: 13, discharge: 14 }

// Early's voyage, in two parts.
pub const to_colombo = Leg { load: 9, discharge: 10 }
pub const from_colombo = Leg { load: 10, discharge: 11 }

pub fn march(day: Int) -> EnteredDay { 20_877 + day }

pub fn call(port: Id, arrives: Int, departs: Int) -> Call {
  Call { port, arrives: march(arrives), departs: march(departs) }
}

pub fn vessel(name: Str, calls: [Call]) -> Vessel { Vessel { name, limit: 10 * million, calls } }

pub fn cargo(name: Str, value: Amount, due: Int = 31, pins: List<Leg> = []) -> Shipment {
  (origin, destination) = (busan, felixstowe)
  Shipment { name, value, origin, destination, ready: march(1), due: march(due), pins }
}

pub fn feeder_late_by(days: DelayDays) -> Delay {
  Delay { call: on_feeder.discharge, stage: :arrival, days }
}

pub fn book_with(shipments: [Shipment]) -> Book {
  var book = Book { client: "Test client", today: march(1) }
  for name in ["Busan", "Singapore", "Colombo", "Felixstowe"] {
    book.put_port(Port { name, limit: 10 * million, connection_days: 2, clearance_days: 1 })
  }

  book.put_vessel(vessel("Feeder", [call(busan, 1, 2), call(singapore, 6, 6)]))
  book.put_vessel(vessel("Early", [
    call(singapore, 8, 9),
    call(colombo, 13, 14),
    call(felixstowe, 20, 20),
  ]))
  book.put_vessel(vessel("Late", [call(singapore, 15, 16), call(felixstowe, 27, 27)]))
  for shipment in shipments { book.put_shipment(shipment) }
  book
}

// The feeder and Singapore have room for both of these, but neither ship from there has.
pub fn two_large(due: Int = 31) -> Book {
  var book = book_with([cargo("Chips", 7 * million, due: 22), cargo("Tea", 6 * million, due: due)])
  for id in [feeder, singapore] { set_limit(edit book, id, 13 * million) }
  book
}

// Types a figure for the port or the vessel that has this id, so it applies to every day.
pub fn set_limit(edit book: Book, id: Id, limit: Amount) {
  match book.vessel(id) {
    some(ship) => book.put_vessel(Vessel { ..ship, limit })
    none => book.put_port(Port { ..port_of(book, id), limit })
  }
}

pub fn set_limit_with_ships(edit book: Book, id: Id, limit: Amount) {
  book.put_port(Port { ..port_of(book, id), limit_with_ships: limit })
}

fn port_of(book: Book, id: Id) -> Port { book.port(id) else panic("the book has this port") }

// The same voyages on other dates, in a book that counts cargo at its origin.
//
//   Feeder   Busan 3–4 → Singapore 8
//   Early    Singapore 10–11 → Colombo 15–16 → Felixstowe 22
//   Late     Singapore 17–18 → Felixstowe 29
//
// Each vessel's limit is £25m, Felixstowe's is £40m, and the other ports' are £20m.
pub fn roomy_book(shipments: [Shipment]) -> Book {
  var book = Book { ..book_with(shipments), counts_at_origin: true }
  for edit port in book.ports { port.limit = 20 * million }
  set_limit(edit book, felixstowe, 40 * million)
  dates: List<List<(Int, Int)>> = [
    [(3, 4), (8, 8)],
    [(10, 11), (15, 16), (22, 22)],
    [(17, 18), (29, 29)],
  ]
  for i, voyage in dates {
    edit ship = book.vessels[i]
    ship.limit = 25 * million
    for j, stop in voyage {
      (ship.calls[j].arrives, ship.calls[j].departs) = (march(stop.0), march(stop.1))
    }
  }

  book
}

pub fn cargo_from(
  origin: Id,
  name: Str,
  millions: Int,
  ready: Int,
  pins: List<Leg> = [],
) -> Shipment {
  Shipment { ..cargo(name, millions * million, pins: pins), origin, ready: march(ready) }
}

expect days.long(march(1)) == "1 Mar 2027"

// A book with tight limits, some delays, and some cargo pinned to its first sailing.
pub fn random_book(seed: Int, ports: Size, vessels: Size, shipments: Size) -> Book {
  var dice = random.new(seed)
  var book = Book { client: "Random", today: march(dice.below(6)) }
  for i in 0..ports {
    (connection_days, clearance_days) = (1 + dice.below(3), dice.below(3))
    book.put_port(Port {
      name: "Port {i}",
      limit: dice.below(20) * million,
      connection_days,
      clearance_days,
    })
  }

  for i in 0..vessels {
    book.put_vessel(vessel("Vessel {i}", random_calls(edit dice, ports)))
  }

  for it in copy book.vessels {
    delay = Delay { call: it.calls[1].id, stage: Stage.all[dice.below(2)], days: 1 + dice.below(5) }
    if dice.below(3) == 0 { book.put_delay(delay) }
  }

  for i in 0..shipments {
    calls = book.vessels[dice.below(vessels)].calls
    var shipment = cargo("Cargo {i}", (1 + dice.below(9)) * million, due: 15 + dice.below(30))
    shipment.origin = calls[0].port
    shipment.destination = another_port(edit dice, ports, shipment.origin)
    if dice.below(3) == 0 {
      shipment.pins = [Leg { load: calls[0].id, discharge: calls[1].id }]
    }

    book.put_shipment(shipment)
  }

  book
}

// A book in mid-voyage. Its cargo is pinned to up to three ships in a row with no regard to
// connection times, so that some connections are ample, some tight and some impossible.
pub fn random_pinned_book(seed: Int) -> Book {
  var dice = random.new(seed)
  var book = Book { ..random_book(seed, 4, 8, 5), today: march(dice.below(30)) }
  sailings = timetable.sailings(book)
  for edit shipment in book.shipments {
    shipment.pins.clear()
    var port = shipment.origin, landed = 0
    for _ in 0..1 + dice.below(3) {
      onward = sailings.filter(it => it.from == port and it.departs >= landed - 1)
      if port == shipment.destination or onward.is_empty() { break }
      next = onward.sorted_by(it => it.departs)[dice.below(min(4, onward.size))]
      shipment.pins.push(next.leg)
      (port, landed) = (next.to, next.arrives)
    }
  }

  book
}

// The same, with more delays entered after the pins. They fall on any call, often on the same one.
pub fn random_delayed_book(seed: Int) -> Book {
  var dice = random.new(seed + 1)
  var book = random_pinned_book(seed)
  for _ in 0..dice.below(12) {
    calls = book.vessels[dice.below(book.vessels.size)].calls
    (late_call, stage) = (calls[dice.below(calls.size)].id, Stage.all[dice.below(2)])
    book.put_delay(Delay { call: late_call, stage, days: 1 + dice.below(3) })
  }

  book
}

// What a generated book has, beyond the cargo that's on its way in each place.
pub data Extras { origins: Bool = false, ships_alongside: Bool = false, raises: Bool = false }

// Cargo that's counted at its origin is ready on various days, some after its pinned ship has left.
// Most ports get a second limit, which may be 0, and may be higher or lower than the first.
pub fn with_extras(take book: Book, seed: Int, extras: Extras) -> Book {
  var dice = random.new(seed + 2)
  if extras.origins {
    book.counts_at_origin = true
    for edit shipment in book.shipments { shipment.ready = march(dice.below(12)) }
  }

  for edit port in book.ports {
    if extras.ships_alongside and dice.below(4) > 0 {
      port.limit_with_ships = dice.below(20) * million
    }
  }

  if extras.raises { raise_at_random(edit book, edit dice) }
  book
}

// Raises some limits on each of three dates, which may be before or after the planning date.
fn raise_at_random(edit book: Book, edit dice: random.Rng) {
  today = book.today
  for _ in 0..3 {
    book.today = march(dice.below(30))
    for it in copy book.vessels {
      if dice.below(2) == 0 { book.raise_limit(:own(it.id), it.limit + million) }
    }

    for it in copy book.ports {
      if dice.below(2) == 0 { book.raise_limit(:own(it.id), it.limit + 2 * million) }
      if it.limit_with_ships is some(limit) and dice.below(2) == 0 {
        book.raise_limit(:with_ships(it.id), limit + 3 * million)
      }
    }
  }

  book.today = today
}

// A delayed book, with one more shipment that isn't pinned and may not be ready yet.
pub fn disrupted_book(seed: Int, priority: Priority, extras: Extras = Extras {}) -> Book {
  var book = Book { ..with_extras(random_delayed_book(seed), seed, extras), priority }
  open = Shipment {
    ..book.shipments[0],
    id: new_id,
    name: "Open",
    ready: march(seed % 15),
    pins: [],
  }

  book.put_shipment(open)
  checks.check(book)
  book
}

fn random_calls(edit dice: random.Rng, ports: Size) -> List<Call> {
  var calls = List<Call>(), day = dice.below(20), port = 1 + dice.below(ports)
  for _ in 0..2 + dice.below(4) {
    departs = day + dice.below(3)
    calls.push(call(port, day, departs))
    day = departs + 1 + dice.below(4)
    port = another_port(edit dice, ports, port)
  }

  calls
}

fn another_port(edit dice: random.Rng, ports: Size, port: Id) -> Id {
  1 + (port + dice.below(ports - 1)) % ports
}

// The legs that each shipment is booked on.
pub fn routes(book: Book) -> List<List<Leg>> {
  Plan.of(book).proposals.map(it => it.booking.route.legs())
}
