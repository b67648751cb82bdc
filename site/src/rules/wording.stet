// Puts a plan into words.
import ./book { Book, Delay }
import ./booking { Booking, Place }
import ./days { Span }
import ./proposal { Proposal }
import ./routing

pub fn place_name(book: Book, place: Place) -> Text {
  match place {
    :vessel(id) => book.vessel_name(id)
    :port(id) => book.port_name(id)
  }
}

// Where cargo is, among a port and its ships alongside.
pub fn whereabouts(book: Book, place: Place) -> Text {
  match place {
    :vessel(id) => "aboard {book.vessel_name(id)}"
    :port(_) => "ashore"
  }
}

// All that's wrong with a proposal apart from limits, which is nothing if this is empty.
pub fn troubles(book: Book, proposal: Proposal) -> Text {
  shipment = proposal.shipment
  var sentences = tight_connections(book, proposal.booking)
  if proposal.missed is some(missed) {
    (vessel, port) = (book.vessel_name(missed.vessel), book.port_name(missed.from))
    sentences.push("Misses its pinned connection with {vessel} at {port}.")
  }

  if proposal.booking.route.sailings.first() is some(first) and first.departs < shipment.ready {
    if first.departs < book.today {
      sentences.push("Pinned to a ship that left before it was ready.")
      sentences.push("Unpin it if it missed the ship, or correct its ready date.")
    } else {
      sentences.push("Pinned to a ship that leaves before it's ready.")
    }
  }

  port = book.port_name(routing.end_of(proposal.booking.route, shipment))
  no_way =
    "No sailings that it can still catch lead from {port} to {book.port_name(shipment.destination)}"
  match proposal.outlook() {
    :on_time => {}
    :late(late) =>
      sentences.push("Due {days.short(shipment.due, book.today)}, and {days.count(late)} late.")
    :stranded => sentences.push("{no_way}, so it goes on counting at {port}.")
    :unbooked => {
      counting = match proposal.booking.at_origin() {
        some(wait) => "it counts at {port} from {wait.span.dates(book.today)}"
        none => "it isn't counted"
      }

      sentences.push("{no_way}, so {counting}. If it has sailed, pin it.")
    }
  }

  sentences.join(" ")
}

// Only a pin to a ship that has left can have less than the port's time, and only she can know
// whether the cargo caught it.
fn tight_connections(book: Book, booking: Booking) -> List<Text> {
  var sentences = List<Text>()
  for i in 1..booking.route.sailings.size {
    (landed, next) = (booking.route.sailings[i - 1], booking.route.sailings[i])
    (had, needed) = (next.departs - landed.arrives, landed.connection_days)
    if had >= needed { continue }
    (vessel, port) = (book.vessel_name(next.vessel), book.port_name(next.from))
    sentences.push("Had {days.count(had)} at {port} where {needed} are needed.")
    sentences.push("Unpin it from {vessel} if it missed the ship.")
  }

  sentences
}

// Such as "Jade Meridian to Singapore, then Albion Trader".
pub fn itinerary(book: Book, booking: Booking, has_dates: Bool = false) -> Text {
  if booking.route.sailings.is_empty() { return "Not booked" }
  steps = booking.route.sailings.map(sailing => {
    var step = book.vessel_name(sailing.vessel)
    if sailing.to != booking.destination { step += " to {book.port_name(sailing.to)}" }
    passage = Span { from: sailing.departs, until: sailing.arrives + 1 }
    if has_dates { step += " ({passage.dates(book.today)})" }
    step
  })

  steps.join(", then ")
}

// Such as "Early (11–22 Mar), delivered 23 Mar".
pub fn itinerary_and_delivery(book: Book, booking: Booking) -> Text {
  delivered = booking.delivery().map(day => ", delivered {days.short(day, book.today)}") else ""
  "{itinerary(book, booking, has_dates: true)}{delivered}"
}

pub fn delay(book: Book, late: Delay) -> Text {
  vessel = book.vessel_making(late.call) else panic("a checked book has the call of every delay")
  call = vessel.calls.first_where(it => it.id == late.call) else panic("this vessel makes the call")
  "{vessel.name} {late.stage.verb} {book.port_name(call.port)} {days.count(late.days)} late"
}

// This is none if the cargo doesn't count at its origin on any day.
pub fn wait_at_origin(book: Book, booking: Booking) -> Text? {
  (span, port) = ((try booking.at_origin()).span, book.port_name(booking.origin))
  dates = span.dates(book.today)
  if booking.route.sailings.is_empty() { return "Waits at {port} from {dates}." }
  "Waits {days.count(span.length())} at {port}, {dates}."
}

// What happens to the cargo between one of its sailings and whatever comes next.
pub fn wait_after(book: Book, booking: Booking, index: Size) -> Text {
  sailing = booking.route.sailings[index]
  port = book.port_name(sailing.to)
  if index + 1 < booking.route.sailings.size {
    wait = days.count(booking.ashore(index).span.length())
    return "Waits {wait} at {port}, where a connection needs {sailing.connection_days}."
  }

  match booking.delivery() {
    some(day) => "Delivered from {port} on {days.short(day, book.today)}."
    none => "Stays at {port}, with no way onward."
  }
}
