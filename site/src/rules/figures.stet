// What a plan's figures have to be, given its bookings. None of this runs. The claims on Plan.of
// are written in these terms, so keep them apart from the code that works the figures out.
import ./book { Book }
import ./booking { Booking, Place, Stay, is_at_risk, is_pinned_on, is_true_to, place_on }
import ./checks
import ./days { Day, forever }
import ./exposure { Exposure, Limit, are_end_to_end, cargo_at, pinned_value_at, value_at }
import ./history { LimitHistory }
import ./proposal { Proposal }
import ./route { Id }
import ./scope { Scope }
import ./timetable

pub spec fn entered_limits(book: Book) -> [Limit] { own_limits(book) + second_limits(book) }

// There's one of these for each place.
pub spec fn own_limits(book: Book) -> [Limit] {
  vessels = book.vessels.map(it => Limit {
    scope: :vessel(it.id),
    name: it.name,
    history: LimitHistory { latest: it.limit, earlier: it.earlier_limits },
  })

  ports = book.ports.map(it => Limit {
    scope: :port(it.id),
    name: it.name,
    history: LimitHistory { latest: it.limit, earlier: it.earlier_limits },
  })

  vessels + ports
}

spec fn second_limits(book: Book) -> [Limit] {
  book.ports.filter_map(it => Limit {
    scope: with_ships(book, it.id),
    name: it.name_with_ships(),
    history: LimitHistory {
      latest: try it.limit_with_ships,
      earlier: it.earlier_limits_with_ships,
    },
  })
}

pub spec fn with_ships(book: Book, port: Id) -> Scope {
  :with_ships(port, timetable.berths(book, port))
}

spec fn is_within(booking: Booking, scope: Scope, day: Int) -> Bool {
  place_on(booking, day) is some(place) and scope.takes_in(place, day)
}

// The cargo is in just one of these places on each day that it's at risk, and otherwise in none.
pub spec fn is_in_one_place(booking: Booking, limits: [Limit]) -> Bool {
  every day: Int {
    limits.count(it => is_within(booking, it.scope, day))
      == if is_at_risk(booking, day) { 1 } else { 0 }
  }
}

// On each day from the shipment's ready date until it's delivered, its booking has it somewhere.
// Until its first ship leaves, that's its origin.
pub spec fn is_counted_once_ready(proposal: Proposal) -> Bool {
  (shipment, booking) = (proposal.shipment, proposal.booking)
  every day in shipment.ready..=(booking.delivery() else (forever - 1)) {
    has_sailed = any it in booking.route.sailings { it.departs <= day }
    is_at_risk(booking, day) and (has_sailed or place_on(booking, day) == :port(shipment.origin))
  }
}

// The cargo is in this port, or aboard a ship that the book's timetable has alongside there.
spec fn is_in_or_alongside(booking: Booking, book: Book, port: Id, day: Int) -> Bool {
  place = place_on(booking, day) else return false
  match place {
    :port(id) => id == port
    :vessel(id) => timetable.is_alongside(book, id, port, day)
  }
}

// A figure with ships alongside lists each shipment that one fire could take, once, and no other.
pub spec fn has_all_alongside(exposure: Exposure, proposals: [Proposal], book: Book) -> Bool {
  :with_ships(port, _) = exposure.limit.scope else return true
  every period in exposure.periods {
    every day in period.span.from..period.span.until {
      exposed =
        proposals.map(it => it.booking).filter(it => is_in_or_alongside(it, book, port, day))
      period.cargo.map(it => it.shipment) == exposed.map(it => it.shipment)
        and period.value == exposed.sum(it => it.value)
    }
  }
}

// What's said of a shipment that's in some place.
pub spec data Held { shipment: Id, value: Int, place: Place?, is_pinned: Bool }

// The shipments that count against a limit on a day, by their bookings' sailings.
pub spec fn held_at(proposals: [Proposal], scope: Scope, day: Int) -> [Held] {
  proposals.map(it => it.booking).filter(it => is_within(it, scope, day)).map(it => Held {
    shipment: it.shipment,
    value: it.value,
    place: place_on(it, day),
    is_pinned: is_pinned_on(it, day),
  })
}

pub spec fn total_at(proposals: [Proposal], scope: Scope, day: Int) -> Int {
  held_at(proposals, scope, day).sum(it => it.value)
}

pub spec fn pinned_total_at(proposals: [Proposal], scope: Scope, day: Int) -> Int {
  held_at(proposals, scope, day).sum(it => if it.is_pinned { it.value } else { 0 })
}

pub spec fn as_held(cargo: [Stay]) -> [Held] {
  cargo.map(it => Held {
    shipment: it.shipment,
    value: it.value,
    place: it.place,
    is_pinned: it.is_pinned,
  })
}

// Each day is in one period, which names the shipments that are there and adds up their values.
pub spec fn has_true_periods(exposure: Exposure, proposals: [Proposal]) -> Bool {
  scope = exposure.limit.scope
  are_end_to_end(exposure.periods, forever) and every period in exposure.periods {
    every day in period.span.from..period.span.until {
      as_held(period.cargo) == held_at(proposals, scope, day)
        and period.value == total_at(proposals, scope, day)
    }
  }
}

// The breaches are the periods over their days' limit, which each gives. Each is marked just if its
// pinned cargo is over too.
pub spec fn has_true_breaches(exposure: Exposure, proposals: [Proposal], today: Day) -> Bool {
  (scope, limit) = (exposure.limit.scope, exposure.limit)
  are_all_reported = every day in 0..forever {
    total_at(proposals, scope, day) <= limit.history.on(day, today)
      or any breach in exposure.breaches { breach.period.span.covers(day) }
  }

  are_all_reported and every breach in exposure.breaches {
    exposure.periods.has(breach.period)
      and every day in breach.period.span.from..breach.period.span.until {
        breach.period.limit == limit.history.on(day, today)
          and total_at(proposals, scope, day) > limit.history.on(day, today)
          and breach.is_pinned
            == (pinned_total_at(proposals, scope, day) > limit.history.on(day, today))
      }
  }
}

pub spec fn owns_up_to_pins(exposure: Exposure, proposals: [Proposal], today: Day) -> Bool {
  every day in 0..forever {
    pinned_total_at(proposals, exposure.limit.scope, day) <= exposure.limit.history.on(day, today)
      or any breach in exposure.breaches { breach.is_pinned and breach.period.span.covers(day) }
  }
}

// The highest total on the `first` day or after it.
pub spec fn is_peak(peak: Int, scope: Scope, proposals: [Proposal], first: Day) -> Bool {
  is_enough = every day in first..forever { total_at(proposals, scope, day) <= peak }
  is_enough and (peak == 0 or any day in first..forever { total_at(proposals, scope, day) == peak })
}

pub spec fn is_least_raise(raise: Int, limit: Limit, proposals: [Proposal], today: Day) -> Bool {
  raised = limit.history.latest + raise
  is_enough = every day in today..forever { total_at(proposals, limit.scope, day) <= raised }
  is_reached = any day in today..forever { total_at(proposals, limit.scope, day) == raised }
  is_enough and (raise == 0 or raise > 0 and is_reached)
}

// A breach is marked as ahead just if it has such a day, and then its limit has a raise to show it
// under.
pub spec fn has_true_days_ahead(exposure: Exposure, today: Day) -> Bool {
  every breach in exposure.breaches {
    last_day = breach.period.span.until - 1
    breach.is_ahead == (last_day >= today) and (last_day < today or exposure.raise() > 0)
  }
}

// She's only asked for a raise if a breach shows her a day ahead that it's for.
pub spec fn has_cause_for_raise(exposure: Exposure, today: Day) -> Bool {
  exposure.raise() == 0 or any breach in exposure.breaches {
    breach.period.span.until > today
      and breach.period.value == exposure.limit.history.latest + exposure.raise()
  }
}

// The rest of this file is proof.

// Measuring these stays gives the proposals' figures.
pub spec fn are_stays_of(stays: [Stay], proposals: [Proposal]) -> Bool {
  every scope: Scope {
    every day in 0..forever {
      as_held(cargo_at(stays, scope, day)) == held_at(proposals, scope, day)
        and value_at(stays, scope, day) == total_at(proposals, scope, day)
        and pinned_value_at(stays, scope, day) == pinned_total_at(proposals, scope, day)
    }
  }
}

// This is what Booking.stays claims of its result.
pub spec fn are_stays_of_one(own: [Stay], booking: Booking) -> Bool {
  is_one_a_day = every day: Int {
    own.count(it => it.span.from <= day < it.span.until)
      == if is_at_risk(booking, day) { 1 } else { 0 }
  }

  is_one_a_day and every it in own {
    it.shipment == booking.shipment and it.value == booking.value and is_true_to(it, booking)
  }
}

pub proof fn one_more_booking(stays: [Stay], proposals: [Proposal], own: [Stay], next: Proposal) {
  require are_stays_of(stays, proposals) and are_stays_of_one(own, next.booking)
  claim are_stays_of(stays + own, proposals + [next])

  prove every scope: Scope {
    every day in 0..forever {
      as_held(cargo_at(stays + own, scope, day)) == held_at(proposals + [next], scope, day)
    }
  } by {
    one_booking(own, next, scope, day)
    prove cargo_at(stays + own, scope, day)
      == cargo_at(stays, scope, day) + cargo_at(own, scope, day)
    prove held_at(proposals + [next], scope, day)
      == held_at(proposals, scope, day) + held_at([next], scope, day)
  }
}

proof fn one_booking(own: [Stay], next: Proposal, scope: Scope, day: Day) {
  require are_stays_of_one(own, next.booking)
  claim as_held(cargo_at(own, scope, day)) == held_at([next], scope, day)

  spec that_day = own.filter(it => it.span.from <= day < it.span.until)
  prove cargo_at(own, scope, day) == that_day.filter(it => scope.takes_in(it.place, day))
}

pub proof fn in_one_place(booking: Booking, book: Book) {
  require checks.has_distinct_ids(book) and checks.has_port(book, booking.origin)
  require every it in booking.route.sailings { timetable.is_timetabled(it, book) }
  claim is_in_one_place(booking, own_limits(book))

  spec limits = own_limits(book)

  // Each place on the route is listed, and no place is listed twice.
  prove limits.all_distinct(it => it.scope)
  prove any limit in limits { limit.scope == :port(booking.origin) }
  prove every it in booking.route.sailings {
    any limit in limits { limit.scope == :vessel(it.vessel) }
  }

  prove every it in booking.route.sailings {
    any limit in limits { limit.scope == :port(it.to) }
  }

  prove every day: Int {
    limits.count(it => is_within(booking, it.scope, day))
      == if is_at_risk(booking, day) { 1 } else { 0 }
  } by {
    listed_once(limits, place_on(booking, day).map(scope_of))
  }
}

spec fn scope_of(place: Place) -> Scope {
  match place {
    :vessel(id) => :vessel(id)
    :port(id) => :port(id)
  }
}

proof fn listed_once(limits: [Limit], scope: Scope?) {
  require limits.all_distinct(it => it.scope)
  claim limits.count(it => scope == it.scope)
    == if any it in limits { scope == it.scope } { 1 } else { 0 }

  if not limits.is_empty() { listed_once(limits[..limits.size - 1], scope) }
}

pub proof fn all_alongside(exposure: Exposure, proposals: [Proposal], book: Book) {
  require has_true_periods(exposure, proposals) and has_true_berths(exposure.limit.scope, book)
  claim has_all_alongside(exposure, proposals, book)

  scope = exposure.limit.scope
  :with_ships(port, _) = scope else return
  prove every period in exposure.periods {
    every day in period.span.from..period.span.until {
      exposed =
        proposals.map(it => it.booking).filter(it => is_in_or_alongside(it, book, port, day))
      period.cargo.map(it => it.shipment) == exposed.map(it => it.shipment)
        and period.value == exposed.sum(it => it.value)
    }
  } by {
    filter_same(
      proposals.map(it => it.booking),
      it => is_within(it, scope, day),
      it => is_in_or_alongside(it, book, port, day),
    )
  }
}

pub spec fn has_true_berths(scope: Scope, book: Book) -> Bool {
  :with_ships(port, _) = scope else return true
  every vessel: Id {
    every day: Int {
      scope.takes_in(:vessel(vessel), day) == timetable.is_alongside(book, vessel, port, day)
    }
  }
}
