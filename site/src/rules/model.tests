// A slow, plain version of README.md's rules, for generated tests to compare the planner with. It
// reads only what was entered in the book, and has to call none of the code that it checks.
import ./book { Book, Call, Shipment, Vessel }
import ./booking { Place }
import ./fixtures { march }
import ./history { EarlierLimit }
import ./plan { Plan }
import ./route { Id, Leg, Sailing }

// Takes one delay at a time, and moves every date from there to the end of the voyage.
fn delayed_calls(book: Book, vessel: Vessel) -> List<Call> {
  var calls = vessel.calls
  for delay in book.delays {
    var is_behind = false
    for edit call in calls {
      if call.id == delay.call and delay.stage == :arrival { is_behind = true }
      if is_behind { call.arrives += delay.days }
      if call.id == delay.call { is_behind = true }
      if is_behind { call.departs += delay.days }
    }
  }

  calls
}

pub fn sailings(book: Book) -> List<Sailing> {
  var all = List<Sailing>()
  for vessel in book.vessels {
    calls = delayed_calls(book, vessel)
    for start in calls {
      for end in calls {
        if end.arrives <= start.departs or end.port == start.port { continue }
        port = book.ports.first_where(it => it.id == end.port) else panic("the book has this port")
        all.push(Sailing {
          leg: Leg { load: start.id, discharge: end.id },
          vessel: vessel.id,
          from: start.port,
          to: end.port,
          departs: start.departs,
          arrives: end.arrives,
          connection_days: port.connection_days,
          clearance_days: port.clearance_days,
        })
      }
    }
  }

  all
}

// The pinned sailings that the cargo takes, and the first that it misses.
pub fn pinned_sailings(book: Book, shipment: Shipment) -> (List<Sailing>, Sailing?) {
  all = sailings(book)
  var taken = List<Sailing>()
  for leg in shipment.pins {
    next = all.first_where(it => it.leg == leg) else panic("the book has this sailing")
    if taken.last() is some(landed) {
      days_ashore = next.departs - landed.arrives
      has_left = next.departs < book.today
      if days_ashore < 1 or not has_left and days_ashore < landed.connection_days {
        return (taken, next)
      }
    }

    taken.push(next)
  }

  (taken, none)
}

// The first day on which any chain of sailings that follows the pins could deliver the cargo.
pub fn earliest_delivery(book: Book, shipment: Shipment) -> Int? {
  (all, (pinned, _)) = (sailings(book), pinned_sailings(book, shipment))
  landed = pinned.last()
    else return earliest_from(all, shipment.origin, max(book.today, shipment.ready), shipment)
  if landed.to == shipment.destination { return landed.arrives + landed.clearance_days }
  free_from = max(book.today, landed.arrives + landed.connection_days)
  earliest_from(all, landed.to, free_from, shipment)
}

fn earliest_from(all: [Sailing], port: Id, day: Int, shipment: Shipment) -> Int? {
  deliveries = all.filter(it => it.from == port and it.departs >= day).filter_map(it => {
    if it.to == shipment.destination { return it.arrives + it.clearance_days }
    earliest_from(all, it.to, it.arrives + it.connection_days, shipment)
  })

  deliveries.min()
}

// A shipment on one day.
pub data Position { shipment: Shipment, place: Place, is_pinned: Bool }

// Follows the cargo along these legs, on the model's own dates.
fn position(book: Book, shipment: Shipment, legs: [Leg], day: Int) -> Position? {
  (all, (pinned, _)) = (sailings(book), pinned_sailings(book, shipment))
  var found: Position? = none
  if book.counts_at_origin and day >= shipment.ready {
    found = Position { shipment, place: :port(shipment.origin), is_pinned: not pinned.is_empty() }
  }

  for leg in legs {
    sailing = all.first_where(it => it.leg == leg) else panic("the book has this sailing")
    if day < sailing.departs { break }
    if sailing.to == shipment.destination and day > sailing.arrives + sailing.clearance_days {
      return none
    }

    place: Place = if day < sailing.arrives { :vessel(sailing.vessel) } else { :port(sailing.to) }
    found = Position { shipment, place, is_pinned: pinned.has(sailing) }
  }

  found
}

// Every voyage in a generated book is over before this many days have passed, counting from 28
// February. Only cargo with no way onward is left.
pub const day_count = 100

// Where the shipments are on each of those days. All that it takes from the plan is which legs were
// chosen.
pub fn daily_positions(book: Book, plan: Plan) -> List<List<Position>> {
  List.filled_by(day_count, day => {
    plan.proposals.filter_map(it => {
      position(book, it.shipment, it.booking.route.sailings.map(sailing => sailing.leg), march(day))
    })
  })
}

// A limit on one place, or on a port with its ships alongside.
pub data Cap {
  name: Text,
  amount: Int,
  earlier: List<EarlierLimit> = [],
  place: Place,
  has_ships: Bool = false,
}

// Starts from the latest figure, and for a day that has passed, takes back each raise since.
pub fn limit_on(book: Book, cap: Cap, day: Int) -> Int {
  var amount = cap.amount
  for it in reverse cap.earlier {
    if day < book.today and day < it.until { amount = it.amount }
  }

  amount
}

pub fn limits(book: Book) -> List<Cap> {
  var all = List<Cap>()
  for it in book.vessels {
    all.push(Cap {
      name: it.name,
      amount: it.limit,
      earlier: it.earlier_limits,
      place: :vessel(it.id),
    })
  }

  for it in book.ports {
    all.push(Cap {
      name: it.name,
      amount: it.limit,
      earlier: it.earlier_limits,
      place: :port(it.id),
    })
  }

  for it in book.ports {
    amount = it.limit_with_ships else continue
    all.push(Cap {
      name: "{it.name} with ships alongside",
      amount,
      earlier: it.earlier_limits_with_ships,
      place: :port(it.id),
      has_ships: true,
    })
  }

  all
}

// Whether cargo that's in this place on this day counts against the limit.
pub fn counts(book: Book, cap: Cap, place: Place, day: Int) -> Bool {
  place == cap.place
    or cap.has_ships and book.vessels.any(vessel => {
      place == :vessel(vessel.id) and delayed_calls(book, vessel).any(call => {
        cap.place == :port(call.port) and call.arrives <= day <= call.departs
      })
    })
}

// Every route that the planner may choose. With no way onward, that's just the pins.
fn routes(book: Book, shipment: Shipment) -> List<List<Sailing>> {
  (pinned, _) = pinned_sailings(book, shipment)
  open = sailings(book).filter(it => it.departs >= book.today)
  start = pinned.last()?.to else shipment.origin
  found = routes_from(pinned, [start], open, shipment)
  if found.is_empty() { return [pinned] }
  if book.priority == :limits { return found }
  least = found.map(it => days_late(it, shipment)).min()
  found.filter(it => days_late(it, shipment) == least)
}

// The cargo is at the last of the `visited` ports, and isn't sent back to any of them. It's only
// reloaded in the call that landed it if a pin put it there.
fn routes_from(
  route: [Sailing],
  visited: [Id],
  open: [Sailing],
  shipment: Shipment,
) -> List<List<Sailing>> {
  port = visited[visited.size - 1]
  if port == shipment.destination { return [route] }
  onward = open.filter(
    it => it.from == port and not visited.has(it.to) and match route.last() {
      some(landed) => it.departs >= landed.arrives + landed.connection_days
        and (visited.size == 1 or it.leg.load != landed.leg.discharge)
      none => it.departs >= shipment.ready
    }
  )

  onward.flat_map(it => routes_from(route + [it], visited + [it.to], open, shipment))
}

fn days_late(route: [Sailing], shipment: Shipment) -> Int {
  last = route[route.size - 1]
  max(0, last.arrives + last.clearance_days - shipment.due)
}

// The limits and days ahead that a shipment counts against on one of its routes. A limit is given
// by its position among `limits`.
pub type Footprint { value: Int, filled: List<(Int, Int)> }

pub fn footprints(book: Book, shipment: Shipment) -> List<Footprint> {
  caps = limits(book)
  routes(book, shipment).map(route => {
    legs = route.map(it => it.leg)
    var filled = List<(Int, Int)>()
    for day in book.today..march(day_count) {
      found = position(book, shipment, legs, day) else continue
      for i, cap in caps {
        if counts(book, cap, found.place, day) { filled.push((i, day)) }
      }
    }

    Footprint { value: shipment.value, filled }
  })
}

// Tries every way of booking the `rest`, on top of the cargo that's `held`. Returns the least sum
// of raises, and the least value over a limit that goes with it.
pub fn least_raises(book: Book, held: Map<(Int, Int), Int>, rest: [List<Footprint>]) -> (Int, Int) {
  ways = rest.first() else {
    caps = limits(book)
    var needed = List.filled(caps.size, 0), excess = 0
    for at, value in held {
      over = max(0, value - caps[at.0].amount)
      needed[at.0] = max(needed[at.0], over)
      excess += over
    }

    return (needed.sum(), excess)
  }

  totals = ways.map(way => {
    var more = copy held
    for at in way.filled { more.get_or_insert(at, 0) += way.value }
    least_raises(book, more, rest[1..])
  })

  totals.min() else panic("there's always a route, if only an empty one")
}
