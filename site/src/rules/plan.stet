// The plan for a book: a proposal for each shipment, and the exposure that results for each limit.
// The claims on Plan.of lead from the book as it was entered to the plan's figures.
import ./book { Book, Port }
import ./booking { Booking, Stay }
import ./checks
import ./exposure { Exposure, Limit, measure }
import ./figures
import ./history { LimitHistory }
import ./proposal { Proposal }
import ./proposing
import ./route { Id }
import ./routing
import ./scope { Scope }
import ./timetable

pub data Plan {
  proposals: List<Proposal>,
  exposures: List<Exposure>,
  // This is true if every other plan was tried or ruled out.
  is_best: Bool,
}

pub fn Plan.of(book: Book) -> Plan {
  // Every shipment has one proposal, for its full value and from its own origin and ready date to
  // its own destination.
  claim is_one_each(result.proposals, book)

  // Every sailing is in the book's timetable, with its delays and the times entered for its port.
  claim every it in result.proposals { is_on_timetable(it.booking, book) }

  // The planner only books cargo from where it is to where it's going, on ships that it can take.
  claim every it in result.proposals { routing.is_fit_to_book(it.booking, it.shipment, book.today) }

  // Cargo stays on its pinned sailings, and counts as pinned there, unless it misses one. Then
  // the proposal says which.
  claim are_pins_kept(result.proposals, book)
  claim every it in result.proposals {
    routing.is_first_missed(it.missed, it.booking, it.shipment.pins)
  }

  // No connection that's still to be made, and none that the planner chose, is too short.
  claim every it in result.proposals { routing.has_time_to_connect(it.booking, book.today) }

  // Cargo isn't called stranded or unbooked while it could catch a ship straight to its
  // destination.
  claim every it in result.proposals { misses_no_direct_ship(it, book) }

  // Every vessel and port is measured against its own limit, and each port against any second one.
  // Nothing else is.
  claim result.exposures.map(it => it.limit) == figures.entered_limits(book)

  // In a checked book, every route starts at its shipment's origin, even if it's pinned.
  claim if checks.is_sound(book) {
    every it in result.proposals {
      it.booking.route.sailings.is_empty()
        or it.booking.route.sailings[0].from == it.shipment.origin
    }
  }

  // In a checked book, cargo is in exactly one vessel or port on each day that it's at risk.
  claim if checks.is_sound(book) {
    every it in result.proposals {
      figures.is_in_one_place(it.booking, figures.own_limits(book))
    }
  }

  // If the book counts cargo at its origin, none is left out on any day once it's ready.
  claim if book.counts_at_origin {
    every it in result.proposals { figures.is_counted_once_ready(it) }
  }

  // Each limit has one figure for each day, made of just the cargo that the bookings put there.
  claim every it in result.exposures { figures.has_true_periods(it, result.proposals) }

  // With ships alongside, that's the cargo in the port and on the ships that are there that day.
  claim every it in result.exposures { figures.has_all_alongside(it, result.proposals, book) }

  // No day over its limit goes unreported, whether or not pinned cargo alone is to blame.
  claim every it in result.exposures { figures.has_true_breaches(it, result.proposals, book.today) }

  // The harm in the brief's third rule: pinned cargo is over a limit, and she isn't told so.
  claim every it in result.exposures { figures.owns_up_to_pins(it, result.proposals, book.today) }

  // Each peak is the highest day's total, among all days or among the days ahead.
  claim every it in result.exposures {
    figures.is_peak(it.peak, it.limit.scope, result.proposals, 0)
  }

  claim every it in result.exposures {
    figures.is_peak(it.peak_ahead, it.limit.scope, result.proposals, book.today)
  }

  // Each raise is enough for the planning date and every day after it, and no smaller one would be.
  claim every it in result.exposures {
    figures.is_least_raise(it.raise(), it.limit, result.proposals, book.today)
  }

  // The harms: a breach that's still to come is passed off as over, or she's asked for a raise that
  // no day ahead needs.
  claim every it in result.exposures { figures.has_true_days_ahead(it, book.today) }
  claim every it in result.exposures { figures.has_cause_for_raise(it, book.today) }

  limits = limits_of(book)
  (proposals, is_best) = proposing.propose(book, limits)
  prove every it in proposals {
    if checks.is_sound(book) {
      figures.is_in_one_place(it.booking, figures.own_limits(book))
    }
  } by {
    figures.in_one_place(it.booking, book)
  }

  stays = stays_of(proposals)
  exposures = limits.map(it => measure(it, stays, book.today))
  prove every it in exposures { figures.has_all_alongside(it, proposals, book) } by {
    figures.all_alongside(it, proposals, book)
  }

  Plan { exposures, proposals, is_best }
}

pub spec fn is_one_each(proposals: [Proposal], book: Book) -> Bool {
  proposals.size == book.shipments.size and every i, shipment in book.shipments {
    proposals[i].shipment == shipment
      and routing.is_for(proposals[i].booking, shipment, book.counts_at_origin)
  }
}

pub spec fn is_on_timetable(booking: Booking, book: Book) -> Bool {
  every sailing in booking.route.sailings { timetable.is_timetabled(sailing, book) }
}

pub spec fn are_pins_kept(proposals: [Proposal], book: Book) -> Bool {
  proposals.size == book.shipments.size and every i in 0..book.shipments.size {
    (booking, pins) = (proposals[i].booking, book.shipments[i].pins)
    routing.keeps_pins(booking, pins, timetable.sailings(book), book.today)
  }
}

pub spec fn misses_no_direct_ship(proposal: Proposal, book: Book) -> Bool {
  sailings = timetable.sailings(book)
  routing.misses_no_direct_ship(proposal.booking, proposal.shipment, sailings, book.today)
}

fn limits_of(book: Book) -> List<Limit> {
  claim result == figures.entered_limits(book)
  claim every it in result { figures.has_true_berths(it.scope, book) }

  vessels =
    book.vessels.map(it => Limit { scope: :vessel(it.id), name: it.name, history: it.history() })
  ports = book.ports.map(it => Limit { scope: :port(it.id), name: it.name, history: it.history() })
  seconds = book.ports.filter_map(it => limit_with_ships(book, it, try it.history_with_ships()))
  vessels + ports + seconds
}

pub fn limit_with_ships(book: Book, port: Port, history: LimitHistory) -> Limit {
  scope = Scope.with_ships(port.id, timetable.berths(book, port.id))
  Limit { scope, name: port.name_with_ships(), history }
}

pub fn stays_of(proposals: [Proposal]) -> List<Stay> {
  claim figures.are_stays_of(result, proposals)

  var stays = List<Stay>()
  for i, it in proposals {
    // Each booking adds its shipment to one place on each of its days, and changes no other.
    invariant figures.are_stays_of(stays, proposals[..i])

    own = it.booking.stays()
    proof figures.one_more_booking(stays, proposals[..i], own, it)
    stays.append(own)
  }

  stays
}

pub fn Plan.proposal(self, shipment: Id) -> read Proposal? {
  @proposals.first_where(it => it.shipment.id == shipment)
}
