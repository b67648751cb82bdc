// Books for generated tests. There are three to choose from:
//
//   disrupted_book   Use this unless you have a reason not to. It has every kind of trouble.
//   pinned_book      For a test about tight connections, which it has more of.
//   fresh_book       For a book whose voyages have hardly begun, or one of a size that you choose.
//
// The tests at the end check that the trouble is really there.
import random
import ./book { Book, Call, Delay, Port, Priority, Shipment, Stage, new_id }
import ./checks
import ./days
import ./findings
import ./fixtures { call, cargo, march, million, vessel }
import ./plan { Plan }
import ./route { Id, Leg, Sailing }
import ./timetable

// What a book has, beyond the cargo that's on its way in each place.
pub data Extras { origins: Bool = false, ships_alongside: Bool = false, raises: Bool = false }

// A pinned book that has had more delays since, which fall on any call and often on the same one.
// It has one more shipment, which isn't pinned and may not be ready yet.
pub fn disrupted_book(seed: Int, priority: Priority, extras: Extras = Extras {}) -> Book {
  var dice = random.new(seed + 1)
  var book = Book { ..with_extras(pinned_book(seed), seed, extras), priority }
  for _ in 0..dice.below(12) {
    calls = book.vessels[dice.below(book.vessels.size)].calls
    (late_call, stage) = (calls[dice.below(calls.size)].id, Stage.all[dice.below(2)])
    book.put_delay(Delay { call: late_call, stage, days: 1 + dice.below(3) })
  }

  book.put_shipment(Shipment {
    ..book.shipments[0],
    id: new_id,
    name: "Open",
    ready: march(seed % 15),
    pins: [],
  })

  checks.check(book)
  book
}

// A book in mid-voyage. Its cargo is pinned to up to three ships in a row with no regard to
// connection times, so that some connections are ample, some tight and some impossible.
pub fn pinned_book(seed: Int) -> Book {
  var dice = random.new(seed)
  var book = Book { ..fresh_book(seed, :due_dates, vessels: 8), today: march(dice.below(30)) }
  sailings = timetable.sailings(book)
  for edit shipment in book.shipments {
    shipment.pins.clear()
    var port = shipment.origin, landed = 0
    for _ in 0..1 + dice.below(3) {
      onward = sailings.filter(it => it.from == port and it.departs >= landed - 1)
      if port == shipment.destination or onward.is_empty() { break }
      next = onward.sorted_by(it => it.departs)[dice.below(min(4, onward.size))]
      shipment.pins.push(next.leg)
      (port, landed) = (next.to, next.arrives)
    }
  }

  checks.check(book)
  book
}

// A book with tight limits, some delays, and some cargo pinned to its first sailing.
pub fn fresh_book(
  seed: Int,
  priority: Priority,
  extras: Extras = Extras {},
  ports: Size = 4,
  vessels: Size = 6,
  shipments: Size = 5,
) -> Book {
  var dice = random.new(seed)
  var book = Book { client: "Random", today: march(dice.below(6)), priority }
  for i in 0..ports {
    (connection_days, clearance_days) = (1 + dice.below(3), dice.below(3))
    book.put_port(Port {
      name: "Port {i}",
      limit: dice.below(20) * million,
      connection_days,
      clearance_days,
    })
  }

  for i in 0..vessels {
    book.put_vessel(vessel("Vessel {i}", random_calls(edit dice, ports)))
  }

  for it in copy book.vessels {
    delay = Delay { call: it.calls[1].id, stage: Stage.all[dice.below(2)], days: 1 + dice.below(5) }
    if dice.below(3) == 0 { book.put_delay(delay) }
  }

  for i in 0..shipments {
    calls = book.vessels[dice.below(vessels)].calls
    var shipment = cargo("Cargo {i}", (1 + dice.below(9)) * million, due: 15 + dice.below(30))
    shipment.origin = calls[0].port
    shipment.destination = another_port(edit dice, ports, shipment.origin)
    if dice.below(3) == 0 {
      shipment.pins = [Leg { load: calls[0].id, discharge: calls[1].id }]
    }

    book.put_shipment(shipment)
  }

  book = with_extras(book, seed, extras)
  checks.check(book)
  book
}

// Cargo that's counted at its origin is ready on various days, some after its pinned ship has left.
// Most ports get a second limit, which may be 0, and may be higher or lower than the first.
fn with_extras(take book: Book, seed: Int, extras: Extras) -> Book {
  var dice = random.new(seed + 2)
  if extras.origins {
    book.counts_at_origin = true
    for edit shipment in book.shipments { shipment.ready = march(dice.below(12)) }
  }

  for edit port in book.ports {
    if extras.ships_alongside and dice.below(4) > 0 {
      port.limit_with_ships = dice.below(20) * million
    }
  }

  if extras.raises { raise_at_random(edit book, edit dice) }
  book
}

// Raises some limits on each of three dates, which may be before or after the planning date.
fn raise_at_random(edit book: Book, edit dice: random.Rng) {
  today = book.today
  for _ in 0..3 {
    book.today = march(dice.below(30))
    for it in copy book.vessels {
      if dice.below(2) == 0 { book.raise_limit(:own(it.id), it.limit + million) }
    }

    for it in copy book.ports {
      if dice.below(2) == 0 { book.raise_limit(:own(it.id), it.limit + 2 * million) }
      if it.limit_with_ships is some(limit) and dice.below(2) == 0 {
        book.raise_limit(:with_ships(it.id), limit + 3 * million)
      }
    }
  }

  book.today = today
}

fn random_calls(edit dice: random.Rng, ports: Size) -> List<Call> {
  var calls = List<Call>(), day = dice.below(20), port = 1 + dice.below(ports)
  for _ in 0..2 + dice.below(4) {
    departs = day + dice.below(3)
    calls.push(call(port, day, departs))
    day = departs + 1 + dice.below(4)
    port = another_port(edit dice, ports, port)
  }

  calls
}

fn another_port(edit dice: random.Rng, ports: Size, port: Id) -> Id {
  1 + (port + dice.below(ports - 1)) % ports
}

test "disrupted books have every kind of trouble, so the tests that draw them meet it" {
  plans = List.filled_by(100, seed => Plan.of(disrupted_book(seed, :due_dates)))
  expect plans.count(it => it.is_best) >= 90
  breaches = plans.flat_map(plan => findings.broken_ahead(plan).flat_map(it => it.breaches))
  expect breaches.count(it => it.is_pinned) >= 10 and breaches.count(it => not it.is_pinned) >= 10
  proposals = plans.flat_map(it => it.proposals)
  missed = proposals.filter(it => it.missed is not none)
  expect missed.count(it => it.outlook() == :stranded) >= 10
  expect missed.count(it => it.outlook() != :stranded) >= 10
  expect proposals.count(it => has_tight_connection(it.booking.route.sailings)) >= 10
  expect proposals.count(it => it.booking.pinned >= 2) >= 10
  expect proposals.count(it => it.booking.route.sailings.size >= it.booking.pinned + 2) >= 10
  expect proposals.count(it => it.outlook() == :unbooked) >= 10
  passed = plans.flat_map(it => findings.broken_earlier(it))
  expect passed.count(it => it.raise() == 0) >= 10
  expect passed.count(it => it.raise() > 0 and it.peak_ahead < it.peak) >= 10
}

fn has_tight_connection(route: [Sailing]) -> Bool {
  for i in 1..route.size {
    if route[i].departs - route[i - 1].arrives < route[i - 1].connection_days { return true }
  }

  false
}

test "disrupted books that count origins have every kind of wait there" {
  extras = Extras { origins: true }
  plans = List.filled_by(100, seed => Plan.of(disrupted_book(seed, :due_dates, extras: extras)))
  expect plans.count(it => it.is_best) >= 90
  bookings = plans.flat_map(plan => plan.proposals.map(it => it.booking))
  waits = bookings.filter_map(it => it.at_origin())
  expect bookings.size - waits.size >= 10 and waits.count(it => it.is_pinned) >= 10
  expect waits.count(it => it.span.until == days.forever) >= 10
  expect waits.count(it => not it.is_pinned and it.span.until < days.forever) >= 10
}

test "disrupted books with second limits have every kind of breach of them" {
  extras = Extras { ships_alongside: true }
  plans = List.filled_by(100, seed => Plan.of(disrupted_book(seed, :due_dates, extras: extras)))
  expect plans.count(it => it.is_best) >= 90
  second = plans.flat_map(plan => plan.exposures.filter(it => it.limit.scope is :with_ships(_, _)))
  breaches = second.flat_map(it => it.breaches)
  expect breaches.count(it => it.is_pinned) >= 10 and breaches.count(it => not it.is_pinned) >= 10
  expect breaches.count(it => Set.of(it.period.cargo.map(stay => stay.place)).size >= 3) >= 10
}

test "disrupted books with raises have breaches of earlier figures, and ones that a raise splits" {
  extras = Extras { origins: true, ships_alongside: true, raises: true }
  plans = List.filled_by(100, seed => Plan.of(disrupted_book(seed, :due_dates, extras: extras)))
  exposures = plans.flat_map(it => it.exposures)
  expect exposures.count(it => it.breaches.any(one => one.period.value <= it.limit.history.latest))
    >= 10
  expect exposures.count(it => it.breaches.any(one => it.breaches.any(next => {
    one.period.span.until == next.period.span.from and one.period.cargo == next.period.cargo
  }))) >= 10
}
