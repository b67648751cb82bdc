// The plan for a book: a proposal for each shipment, and the exposure that results for each limit.
import ./book { Book, Port, Shipment }
import ./booking { Booking, Stay }
import ./checks
import ./days
import ./exposure { Exposure, Limit, measure }
import ./figures
import ./history { LimitHistory }
import ./proposing
import ./route { Id, Sailing }
import ./routing
import ./scope { Scope }
import ./timetable

// `missed` is a pinned sailing that the cargo can no longer connect with.
pub data Proposal { shipment: Shipment, booking: Booking, missed: Sailing? }

pub data Plan {
  proposals: List<Proposal>,
  exposures: List<Exposure>,
  // This is true if every other plan was tried or ruled out.
  is_best: Bool,
}

pub fn Plan.of(book: Book) -> Plan {
  // Every shipment has one proposal, for its full value and from its own origin and ready date to
  // its own destination.
  claim is_one_each(result.proposals, book)

  // Every sailing is in the book's timetable, with its delays and the times entered for its port.
  claim every it in result.proposals { is_on_timetable(it.booking, book) }

  // The planner only books cargo from where it is to where it's going, on ships that it can take.
  claim every it in result.proposals { routing.is_fit_to_book(it.booking, it.shipment, book.today) }

  // Cargo stays on its pinned sailings, and counts as pinned there, unless it misses one. Then
  // the proposal says which.
  claim are_pins_kept(result.proposals, book)
  claim every it in result.proposals {
    routing.is_first_missed(it.missed, it.booking, it.shipment.pins)
  }

  // No connection that's still to be made, and none that the planner chose, is too short.
  claim every it in result.proposals { routing.has_time_to_connect(it.booking, book.today) }

  // Cargo isn't called stranded or unbooked while it could catch a ship straight to its
  // destination.
  claim every it in result.proposals { misses_no_direct_ship(it, book) }

  // Every vessel and port is measured against its own limit, and each port against any second one.
  // Nothing else is.
  claim result.exposures.map(it => it.limit) == figures.entered_limits(book)

  // In a checked book, every route starts at its shipment's origin, even if it's pinned.
  claim if checks.is_sound(book) {
    every it in result.proposals {
      it.booking.route.sailings.is_empty()
        or it.booking.route.sailings[0].from == it.shipment.origin
    }
  }

  // In a checked book, cargo is in exactly one vessel or port on each day that it's at risk.
  claim if checks.is_sound(book) {
    every it in result.proposals {
      figures.is_in_one_place(it.booking, figures.own_limits(book))
    }
  }

  // If the book counts cargo at its origin, none is left out on any day once it's ready.
  claim if book.counts_at_origin {
    every it in result.proposals { figures.is_counted_once_ready(it) }
  }

  // Each limit has one figure for each day, made of just the cargo that the bookings put there.
  claim every it in result.exposures { figures.has_true_periods(it, result.proposals) }

  // With ships alongside, that's the cargo in the port and on the ships that are there that day.
  claim every it in result.exposures { figures.has_all_alongside(it, result.proposals, book) }

  // No day over its limit goes unreported, whether or not pinned cargo alone is to blame.
  claim every it in result.exposures { figures.has_true_breaches(it, result.proposals, book.today) }

  // The harm in the brief's third rule: pinned cargo is over a limit, and she isn't told so.
  claim every it in result.exposures { figures.owns_up_to_pins(it, result.proposals, book.today) }

  // Each peak is the highest day's total, among all days or among the days ahead.
  claim every it in result.exposures {
    figures.is_peak(it.peak, it.limit.scope, result.proposals, 0)
  }

  claim every it in result.exposures {
    figures.is_peak(it.peak_ahead, it.limit.scope, result.proposals, book.today)
  }

  // Each raise is enough for the planning date and every day after it, and no smaller one would be.
  claim every it in result.exposures {
    figures.is_least_raise(it.raise(), it.limit, result.proposals, book.today)
  }

  // The harms: a breach that's still to come is passed off as over, or she's asked for a raise that
  // no day ahead needs.
  claim every it in result.exposures { figures.has_true_days_ahead(it, book.today) }
  claim every it in result.exposures { figures.has_cause_for_raise(it, book.today) }

  limits = limits_of(book)
  (proposals, is_best) = proposing.propose(book, limits)
  prove every it in proposals {
    if checks.is_sound(book) {
      figures.is_in_one_place(it.booking, figures.own_limits(book))
    }
  } by {
    figures.in_one_place(it.booking, book)
  }

  stays = stays_of(proposals)
  exposures = limits.map(it => measure(it, stays, book.today))
  prove every it in exposures { figures.has_all_alongside(it, proposals, book) } by {
    figures.all_alongside(it, proposals, book)
  }

  Plan { exposures, proposals, is_best }
}

pub spec fn is_one_each(proposals: [Proposal], book: Book) -> Bool {
  proposals.size == book.shipments.size and every i, shipment in book.shipments {
    proposals[i].shipment == shipment
      and routing.is_for(proposals[i].booking, shipment, book.counts_at_origin)
  }
}

pub spec fn is_on_timetable(booking: Booking, book: Book) -> Bool {
  every sailing in booking.route.sailings { timetable.is_timetabled(sailing, book) }
}

pub spec fn are_pins_kept(proposals: [Proposal], book: Book) -> Bool {
  proposals.size == book.shipments.size and every i in 0..book.shipments.size {
    (booking, pins) = (proposals[i].booking, book.shipments[i].pins)
    routing.keeps_pins(booking, pins, timetable.sailings(book), book.today)
  }
}

pub spec fn misses_no_direct_ship(proposal: Proposal, book: Book) -> Bool {
  sailings = timetable.sailings(book)
  routing.misses_no_direct_ship(proposal.booking, proposal.shipment, sailings, book.today)
}

fn limits_of(book: Book) -> List<Limit> {
  claim result == figures.entered_limits(book)
  claim every it in result { figures.has_true_berths(it.scope, book) }

  vessels =
    book.vessels.map(it => Limit { scope: :vessel(it.id), name: it.name, history: it.history() })
  ports = book.ports.map(it => Limit { scope: :port(it.id), name: it.name, history: it.history() })
  seconds = book.ports.filter_map(it => limit_with_ships(book, it, try it.history_with_ships()))
  vessels + ports + seconds
}

fn limit_with_ships(book: Book, port: Port, history: LimitHistory) -> Limit {
  scope = Scope.with_ships(port.id, timetable.berths(book, port.id))
  Limit { scope, name: port.name_with_ships(), history }
}

fn stays_of(proposals: [Proposal]) -> List<Stay> {
  claim figures.are_stays_of(result, proposals)

  var stays = List<Stay>()
  for i, it in proposals {
    // Each booking adds its shipment to one place on each of its days, and changes no other.
    invariant figures.are_stays_of(stays, proposals[..i])

    own = it.booking.stays()
    proof figures.one_more_booking(stays, proposals[..i], own, it)
    stays.append(own)
  }

  stays
}

// Stranded cargo is pinned to a ship, but no sailing can take it the rest of the way.
pub type Outlook = on_time | late(days: Int) | stranded | unbooked

pub fn Outlook.label(self) -> Text {
  match self {
    :on_time => "On time"
    :late(late) => "{days.count(late)} late"
    :stranded => "Stranded"
    :unbooked => "No route"
  }
}

pub fn Proposal.outlook(self) -> Outlook {
  if @booking.route.sailings.is_empty() { return :unbooked }
  if @booking.delivery() is none { return :stranded }
  late = @booking.days_late(@shipment.due)
  if late > 0 { :late(late) } else { :on_time }
}

pub fn Plan.proposal(self, shipment: Id) -> read Proposal? {
  @proposals.first_where(it => it.shipment.id == shipment)
}

pub fn Plan.peak_at(self, scope: Scope) -> Int {
  @exposures.first_where(it => it.limit.scope == scope)?.peak else panic("every place is measured")
}

// This is measured on request, since a port that has no second limit has no such exposure.
pub fn Plan.peak_with_ships(self, book: Book, port: Port) -> Int {
  claim figures.is_peak(result, figures.with_ships(book, port.id), @proposals, 0)

  measure(
    limit_with_ships(book, port, LimitHistory { latest: 0 }),
    stays_of(@proposals),
    book.today,
  ).peak
}

// The limits that are broken on a day ahead, and so need raising. Those that pinned cargo breaks
// then come first, then the worst.
pub fn Plan.broken(self) -> List<Exposure> {
  claim every it in @exposures { it.raise() == 0 or result.has(it) }
  claim every it in result { it.raise() > 0 and @exposures.has(it) }
  claim result.size == @exposures.count(it => it.raise() > 0)

  over = @exposures.filter(it => it.raise() > 0)
  over.sorted_by(it => (not it.is_broken_by_pins(), -it.raise()))
}

// The limits with a breach that ended before the planning date. Some may need raising too.
pub fn Plan.broken_earlier(self) -> List<Exposure> {
  claim every it in @exposures {
    result.has(it) == any breach in it.breaches { not breach.is_ahead }
  }

  claim every it in result { @exposures.has(it) }

  @exposures.filter(it => not it.earlier_breaches().is_empty())
}

// The limit with the least to spare, of those that any cargo counts against on a day ahead.
pub fn Plan.tightest(self) -> Exposure? {
  claim (result is none) == every it in @exposures { it.peak_ahead <= 0 }
  claim if result is some(tightest) {
    @exposures.has(tightest) and tightest.peak_ahead > 0 and every it in @exposures {
      it.peak_ahead <= 0 or tightest.spare() <= it.limit.history.latest - it.peak_ahead
    }
  }

  @exposures.filter(it => it.peak_ahead > 0).min_by(it => it.spare())
}
