// Proposes a booking for each shipment. It lists the ways that each could go, says what each way
// costs, and has the search pick among them.
import ./book { Book, Shipment }
import ./booking { Booking, Stay }
import ./days { Day, Span, forever }
import ./exposure { Limit }
import ./ledger { Cost }
import ./plan { Plan, are_pins_kept, is_on_timetable, is_one_each, misses_no_direct_ship }
import ./proposal { Proposal }
import ./route { Sailing }
import ./routing
import ./search { Choice }
import ./timetable

// Changing ships has its own risks, so it's only worth it if it saves more than this many days.
const days_per_change = 2

// Also returns whether every other plan was tried or ruled out.
pub fn propose(book: Book, limits: [Limit]) -> (List<Proposal>, Bool) {
  claim is_one_each(result.0, book)
  claim every it in result.0 { routing.has_time_to_connect(it.booking, book.today) }
  claim are_pins_kept(result.0, book)
  claim every it in result.0 { misses_no_direct_ship(it, book) }
  claim every it in result.0 { is_on_timetable(it.booking, book) }
  claim every it in result.0 { routing.is_fit_to_book(it.booking, it.shipment, book.today) }
  claim every it in result.0 {
    routing.is_first_missed(it.missed, it.booking, it.shipment.pins)
  }

  sailings = timetable.sailings(book)
  options = book.shipments.map(it => shortlist(it, sailings, book))
  prove every it in options {
    every booking in it.bookings { is_on_timetable(booking, book) }
  }

  choices = List.filled_by(options.size, i => {
    options[i].bookings.map(booking => as_choice(booking, book.shipments[i].due, book))
  })

  outcome = search.choose(choices, limits)
  proposals = List.filled_by(options.size, i => Proposal {
    shipment: book.shipments[i],
    booking: options[i].bookings[outcome.picks[i]],
    missed: options[i].missed,
  })

  (proposals, outcome.is_best and options.all(it => it.is_complete))
}

// When due dates come first, a shipment may be no later than it has to be.
fn shortlist(shipment: Shipment, sailings: [Sailing], book: Book) -> routing.Options {
  claim every it in result.bookings {
    routing.is_for(it, shipment, book.counts_at_origin)
      and routing.is_fit_to_book(it, shipment, book.today)
      and routing.keeps_pins(it, shipment.pins, sailings, book.today)
      and routing.is_first_missed(result.missed, it, shipment.pins)
      and routing.has_time_to_connect(it, book.today)
      and routing.misses_no_direct_ship(it, shipment, sailings, book.today)
      and every sailing in it.route.sailings { sailings.has(sailing) }
  }

  var options = routing.options(shipment, sailings, book.today, book.counts_at_origin)
  if book.priority == :due_dates {
    least = options.bookings.map(it => it.days_late(shipment.due)).min()
    options.bookings.retain(it => it.days_late(shipment.due) == least)
  }

  options
}

// The search is only given the days ahead, so a peak that has passed makes no room for new cargo.
fn as_choice(booking: Booking, due: Day, book: Book) -> Choice {
  ahead = Span { from: book.today, until: forever }
  slowness = (booking.delivery() else 0) + days_per_change * booking.route.sailings.size
  Choice {
    stays: booking.stays().filter_map(it => Stay { ..it, span: try it.span.overlap(ahead) }),
    own_cost: Cost { days_late: booking.days_late(due), slowness },
    is_current: book.last_routes.get(booking.shipment) == booking.route.legs(),
  }
}

// Has the book's next plan start from this one. Otherwise, once a large book's limits were raised,
// the search might not find its way back to the plan that they were raised for.
pub fn remember(edit book: Book, plan: Plan) {
  book.last_routes = Map.of(plan.proposals, it => (it.shipment.id, it.booking.route.legs()))
}
