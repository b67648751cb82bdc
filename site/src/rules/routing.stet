// Finds the ways that one shipment could go, without regard to any limit.
import ./book { Shipment }
import ./booking { Booking }
import ./days { Day }
import ./route { Id, Leg, Route, Sailing, is_missed }

// A dense timetable has too many routes to list. For each number of ships, this many of the
// earliest into each port are followed up.
const routes_per_port = 24

pub data Options {
  // There's always one. If nothing reaches the destination, it ends where the pins do.
  bookings: List<Booking>,
  // The first pinned sailing that the cargo can no longer connect with.
  missed: Sailing?,
  // This is false if some routes were left out.
  is_complete: Bool,
}

// A booking begins with the shipment's pins, and only gives them up at one that's missed.
pub spec fn keeps_pins(booking: Booking, pins: [Leg], sailings: [Sailing], today: Day) -> Bool {
  (route, kept) = (booking.route.sailings, booking.pinned)
  if kept > pins.size or kept > route.size { return false }
  if any i in 0..kept { route[i].leg != pins[i] } { return false }
  kept == pins.size
    or kept > 0 and any next in sailings {
      next.leg == pins[kept] and is_missed(route[kept - 1], next, today)
    }
}

// The booking is for this shipment, at its full value and from its origin to its destination. It
// waits from its ready date just if the book counts cargo at its origin.
pub spec fn is_for(booking: Booking, shipment: Shipment, counts_at_origin: Bool) -> Bool {
  booking.shipment == shipment.id
    and booking.value == shipment.value
    and booking.origin == shipment.origin
    and (if counts_at_origin {
      booking.waits_from == shipment.ready
    } else {
      booking.waits_from is none
    })
    and booking.destination == shipment.destination
}

// What the planner adds to the pins ends at the destination, and has only ships that are still to
// leave. If nothing is pinned, it starts from the origin once the cargo is ready.
pub spec fn is_fit_to_book(booking: Booking, shipment: Shipment, today: Day) -> Bool {
  route = booking.route.sailings
  if route.size <= booking.pinned { return true }
  route[route.size - 1].to == shipment.destination
    and (booking.pinned > 0
      or route[0].from == shipment.origin and route[0].departs >= shipment.ready)
    and every i in booking.pinned..route.size { route[i].departs >= today }
}

// `missed` is the first pin that the booking gives up, and is none only if it keeps them all.
pub spec fn is_first_missed(missed: Sailing?, booking: Booking, pins: [Leg]) -> Bool {
  match missed {
    some(sailing) => booking.pinned < pins.size and sailing.leg == pins[booking.pinned]
    none => booking.pinned == pins.size
  }
}

// This is `start`, followed only by sailings from `open`.
spec fn is_onward_from(route: Route, start: Route, open: [Sailing]) -> Bool {
  route.today == start.today
    and route.sailings.size >= start.sailings.size
    and every i in 0..route.sailings.size {
      if i < start.sailings.size {
        route.sailings[i] == start.sailings[i]
      } else {
        open.has(route.sailings[i])
      }
    }
}

// The part of the route after `start` goes from one of these ports to the other.
spec fn leads(route: Route, start: Route, from: Id, to: Id) -> Bool {
  (all, pinned) = (route.sailings, start.sailings.size)
  if all.size <= pinned {
    from == to
  } else {
    all[pinned].from == from and all[all.size - 1].to == to
  }
}

spec fn are_onward_from(
  reached: Map<Id, List<Route>>,
  start: Route,
  from: Id,
  open: [Sailing],
) -> Bool {
  every port, routes in reached {
    every route in routes {
      is_onward_from(route, start, open) and leads(route, start, from, port)
    }
  }
}

// A connection has the port's full time, unless it's pinned and its ship has left.
pub spec fn has_time_to_connect(booking: Booking, today: Day) -> Bool {
  route = booking.route.sailings
  every i in 1..route.size {
    i < booking.pinned and route[i].departs < today
      or route[i].departs - route[i - 1].arrives >= route[i - 1].connection_days
  }
}

// The cargo is at the end of `route`, and could still catch `next`.
pub spec fn can_catch(next: Sailing, route: [Sailing], shipment: Shipment, today: Day) -> Bool {
  next.departs >= today and match route.last() {
    some(landed) =>
      next.from == landed.to and next.departs >= landed.arrives + landed.connection_days
    none => next.from == shipment.origin and next.departs >= shipment.ready
  }
}

// Cargo isn't left behind while a ship that it could catch goes straight to its destination.
pub spec fn misses_no_direct_ship(
  booking: Booking,
  shipment: Shipment,
  sailings: [Sailing],
  today: Day,
) -> Bool {
  route = booking.route.sailings
  (route.last()?.to else shipment.origin) == shipment.destination or every it in sailings {
    it.to != shipment.destination or not can_catch(it, route, shipment, today)
  }
}

// `sailings` has to be in order of arrival.
pub fn options(
  shipment: Shipment,
  sailings: [Sailing],
  today: Day,
  counts_at_origin: Bool,
) -> Options {
  claim not result.bookings.is_empty()
  claim every it in result.bookings {
    is_for(it, shipment, counts_at_origin) and is_fit_to_book(it, shipment, today)
  }

  claim every it in result.bookings {
    every sailing in it.route.sailings { sailings.has(sailing) }
  }

  claim every it in result.bookings { is_first_missed(result.missed, it, shipment.pins) }
  claim every it in result.bookings { keeps_pins(it, shipment.pins, sailings, today) }
  claim every it in result.bookings { has_time_to_connect(it, today) }
  claim every it in result.bookings { misses_no_direct_ship(it, shipment, sailings, today) }

  (start, missed) = follow_pins(shipment, sailings, today)
  first_day = if start.sailings.is_empty() { max(today, shipment.ready) } else { today }
  from = end_of(start, shipment)
  open = sailings.filter(it => it.departs >= first_day and it.to != from)
  (found, is_complete) = complete(start, from, shipment.destination, open)
  routes: List<Route> = if found.is_empty() { [start] } else { found }
  bookings = routes.map(route => Booking {
    shipment: shipment.id,
    value: shipment.value,
    origin: shipment.origin,
    waits_from: if counts_at_origin { shipment.ready } else { none },
    destination: shipment.destination,
    route,
    pinned: start.sailings.size,
  })

  Options { bookings, missed, is_complete }
}

// Returns the pinned legs as far as their connections hold, and the first one that's missed.
fn follow_pins(shipment: Shipment, sailings: [Sailing], today: Day) -> (Route, Sailing?) {
  var route = Route.empty(today)
  for i, leg in shipment.pins {
    invariant route.today == today and route.sailings.size == i
    invariant every j in 0..i { route.sailings[j].leg == shipment.pins[j] }
    invariant every it in route.sailings { sailings.has(it) }

    next = sailings.first_where(it => it.leg == leg) else panic("a checked book has every pin")
    route = route.followed_by(next) else return (route, next)
  }

  (route, none)
}

// One of the `open` sailings takes cargo from the end of `start` to `to`.
spec fn is_one_ship_away(start: Route, from: Id, to: Id, open: [Sailing]) -> Bool {
  from != to and any next in open {
    next.from == from
      and next.to == to
      and not (start.sailings.last() is some(last) and is_missed(last, next, start.today))
  }
}

spec fn has_route_into(reached: Map<Id, List<Route>>, port: Id) -> Bool {
  reached.get(port) is some(routes) and not routes.is_empty()
}

// Adds one ship at a time to `start`, which ends at `from`, and collects the routes that reach
// `to`.
fn complete(start: Route, from: Id, to: Id, open: [Sailing]) -> (List<Route>, Bool) {
  claim every route in result.0 {
    is_onward_from(route, start, open) and leads(route, start, from, to)
  }

  claim if is_one_ship_away(start, from, to, open) { not result.0.is_empty() }

  var found = List<Route>(), is_complete = true
  var reached = Map<Id, List<Route>>()
  reached[from] = [start]
  while not reached.is_empty() {
    // Each route found so far follows the pins, and then leads to the destination.
    invariant every route in found {
      is_onward_from(route, start, open) and leads(route, start, from, to)
    }

    invariant are_onward_from(reached, start, from, open)
    invariant if is_one_ship_away(start, from, to, open) {
      reached.get(from) == [start] or has_route_into(reached, to) or not found.is_empty()
    }

    found.append(reached.swap_remove(to) else [])
    reached = add_a_ship(reached, open, start, from, edit is_complete)
  }

  (found, is_complete)
}

// Takes the routes into each port, and returns those that are one ship longer.
fn add_a_ship(
  reached: Map<Id, List<Route>>,
  open: [Sailing],
  start: Route,
  from: Id,
  edit is_complete: Bool,
) -> Map<Id, List<Route>> {
  proved require are_onward_from(reached, start, from, open)
  claim are_onward_from(result, start, from, open)
  claim every to: Id {
    if reached.get(from) == [start] and is_one_ship_away(start, from, to, open) {
      has_route_into(result, to)
    }
  }

  pinned = start.sailings.size
  var further = Map<Id, List<Route>>()
  for i, next in open {
    invariant every to: Id {
      if reached.get(from) == [start] and is_one_ship_away(start, from, to, open[..i]) {
        has_route_into(further, to)
      }
    }

    routes = reached.get(next.from) else continue
    for route in routes {
      // The routes are in order of arrival, so if this one lands too late, the rest do.
      if route.sailings.last() is some(landed) and landed.arrives >= next.departs { break }
      if is_detour(route.sailings[pinned..], next) { continue }
      longer = route.followed_by(next) else continue
      edit kept = further.get_or_insert(next.to, [])
      if kept.size == routes_per_port {
        is_complete = false
        break
      }

      kept.push(longer)
    }
  }

  further
}

// The planner doesn't send cargo back to a port, or land it only to go back aboard in the same
// call, when it could take the through sailing. `chosen` leaves out the pins, whose landings are
// fixed.
fn is_detour(chosen: [Sailing], next: Sailing) -> Bool {
  chosen.last()?.leg.discharge == next.leg.load or chosen.any(it => it.to == next.to)
}

pub fn end_of(route: Route, shipment: Shipment) -> Id {
  route.sailings.last()?.to else shipment.origin
}

// The sailings that could be pinned next. Those that have left are among them, since the cargo may
// be aboard one.
pub fn pinnable(shipment: Shipment, sailings: [Sailing], today: Day) -> List<Sailing> {
  (route, _) = follow_pins(shipment, sailings, today)
  port = end_of(route, shipment)
  if port == shipment.destination { return [] }
  onward = sailings.filter(it => it.from == port and route.followed_by(it) is not none)
  onward.sorted_by(it => it.departs)
}
