// What has to be true of a book before it's planned. Every edit and every file is checked here, and
// a refusal is a sentence for the underwriter.
import json
import unicode
import ./book { Book, Shipment, Vessel, max_delay, new_id }
import ./route { Id, Leg }

// This is half the range of an Id, so that no one edit can use up the rest.
const max_last_id = 500_000_000

pub data Refusal { reason: Text }

pub fn needed<T>(take entry: T?, reason: Str) -> T { entry else fail Refusal { reason } }

fn insist(holds: Bool, reason: Str) {
  if not holds { fail Refusal { reason } }
}

// No two ports, vessels, calls or shipments share an id, so a pin or a delay means one thing.
pub spec fn has_distinct_ids(book: Book) -> Bool {
  book.ports.all_distinct(it => it.id)
    and are_distinct(book.vessels)
    and book.shipments.all_distinct(it => it.id)
}

pub spec fn are_distinct(vessels: [Vessel]) -> Bool {
  every i, vessel in vessels {
    vessel.calls.all_distinct(it => it.id) and every j in 0..i { are_apart(vessel, vessels[j]) }
  }
}

pub spec fn are_apart(one: Vessel, other: Vessel) -> Bool {
  one.id != other.id and every a in one.calls {
    every b in other.calls { a.id != b.id }
  }
}

// A shipment's first pin loads it at its origin.
pub spec fn is_pinned_from_origin(shipment: Shipment, book: Book) -> Bool {
  pin = shipment.pins.first() else return true
  is_call_at(book, pin.load, shipment.origin)
}

pub spec fn is_call_at(book: Book, call: Id, port: Id) -> Bool {
  every vessel in book.vessels {
    every it in vessel.calls { it.id != call or it.port == port }
  }
}

pub spec fn has_port(book: Book, id: Id) -> Bool {
  any port in book.ports { port.id == id }
}

// What the claims on a plan need of a book, beyond its types.
pub spec fn is_sound(book: Book) -> Bool {
  has_distinct_ids(book) and every it in book.shipments {
    has_port(book, it.origin) and is_pinned_from_origin(it, book)
  }
}

pub fn check(book: Book) {
  claim if succeeds { is_sound(book) }

  insist(not book.client.is_blank(), "The client needs a name.")
  check_ids(book)
  check_names("port", book.ports.map(it => it.name))
  check_names("vessel", book.vessels.map(it => it.name))
  check_names("shipment", book.shipments.map(it => it.name))
  for vessel in book.vessels { check_vessel(book, vessel) }
  for shipment in book.shipments { check_shipment(book, shipment) }
  for delay in book.delays {
    insist(
      book.vessel_making(delay.call) is not none,
      "A call that has a delay can't be removed. Move the delay to another call, or remove it first.",
    )
  }
}

// Reads a book from the browser's storage or a file, either of which may have been edited by hand.
pub fn read_book(text: Str) -> Book? {
  claim if result is some(book) { is_sound(book) }

  book = try json.try_decode<Book>(text)
  check(book) catch _ { return none }
  book
}

pub fn is_same_name(a: Str, b: Str) -> Bool { unicode.name_key(a) == unicode.name_key(b) }

fn check_ids(book: Book) {
  claim if succeeds { has_distinct_ids(book) }

  ids = book.ports.map(it => it.id)
    + book.vessels.flat_map(ids_of)
    + book.shipments.map(it => it.id)
    + book.delays.map(it => it.id)
  are_issued = book.last_id <= max_last_id and ids.all(id => new_id < id <= book.last_id)
  insist(are_issued and Set.of(ids).size == ids.size, "The book is damaged.")
  proof distinct_voyages(book.vessels)
}

fn ids_of(vessel: Vessel) -> List<Id> { [vessel.id] + vessel.calls.map(it => it.id) }

// If no id is repeated in the joined list, none is within a vessel or between two of them.
proof fn distinct_voyages(vessels: [Vessel]) {
  require every it in vessels { ids_of(it) returns _ }
  require vessels.flat_map(ids_of).all_distinct(id => id)
  claim are_distinct(vessels)

  last = vessels.last() else return
  earlier = vessels[..vessels.size - 1]
  distinct_voyages(earlier)
  prove every id in ids_of(last) { not earlier.flat_map(ids_of).has(id) }
}

// Breaches are reported by name, so each name has to mean one thing.
fn check_names(kind: Str, names: [Text]) {
  var seen = Set<Text>()
  for name in names {
    insist(not name.is_blank(), "A {kind} needs a name.")
    insist(seen.add(unicode.name_key(name)), "There's already a {kind} called {name}.")
  }
}

fn check_vessel(book: Book, vessel: Vessel) {
  name = vessel.name
  insist(vessel.calls.size >= 2, "{name} needs at least two calls.")
  for i, call in vessel.calls {
    insist(book.port(call.port) is not none, "{name} calls at that port.")
    port = book.port_name(call.port)
    insist(call.arrives <= call.departs, "{name} can't leave {port} before arriving there.")
    if i == 0 { continue }
    before = vessel.calls[i - 1]
    insist(before.port != call.port, "{name} calls at {port} twice in a row.")
    insist(
      before.departs < call.arrives,
      "{name} has to reach {port} at least a day after leaving {book.port_name(before.port)}.",
    )
  }

  delays = book.delays.filter(delay => vessel.position_of(delay.call) is not none)
  insist(delays.sum(it => it.days) <= max_delay, "{name} can't be more than a year late in all.")
}

fn check_shipment(book: Book, shipment: Shipment) {
  claim if succeeds { has_port(book, shipment.origin) }
  claim if succeeds and are_distinct(book.vessels) { is_pinned_from_origin(shipment, book) }

  name = shipment.name
  insist(book.port(shipment.origin) is not none, "{name} is shipped from that port.")
  insist(book.port(shipment.destination) is not none, "{name} is shipped to that port.")
  insist(shipment.origin != shipment.destination, "{name} has to go to a different port.")
  insist(shipment.value > 0, "{name} needs an insured value.")
  insist(shipment.ready <= shipment.due, "{name} can't be due before it's ready.")
  insist(do_pins_join(book, shipment), "That would undo the pin on {name}. Unpin it first.")
}

// The pinned legs have to lead from the origin, port to port, and stop if they reach the
// destination. Their dates aren't checked, since a delay is free to break a connection.
fn do_pins_join(book: Book, shipment: Shipment) -> Bool {
  claim if result and are_distinct(book.vessels) { is_pinned_from_origin(shipment, book) }

  var at = shipment.origin
  for i, leg in shipment.pins {
    invariant if i == 0 {
      at == shipment.origin
    } else {
      not are_distinct(book.vessels) or is_pinned_from_origin(shipment, book)
    }

    (from, to) = ports_of(book, leg) else return false
    if from != at or from == to or from == shipment.destination { return false }
    at = to
  }

  true
}

fn ports_of(book: Book, leg: Leg) -> (Id, Id)? {
  claim if result is some(ports) and are_distinct(book.vessels) {
    is_call_at(book, leg.load, ports.0)
  }

  vessel = try book.vessel_making(leg.load)
  (start, end) = (try vessel.position_of(leg.load), try vessel.position_of(leg.discharge))
  if start >= end { return none }
  (vessel.calls[start].port, vessel.calls[end].port)
}
