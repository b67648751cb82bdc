// A shipment on its route, and where its value sits on each day.
import ./days { Day, EnteredDay, Span, forever }
import ./money { Amount }
import ./route { Id, Route }

pub type Place = vessel(Id) | port(Id)

// A shipment's time in one place. It's pinned if a pinned sailing puts the cargo there, or is the
// first to take it from its origin.
pub data Stay { shipment: Id, value: Amount, place: Place, span: Span, is_pinned: Bool }

// The first `pinned` of the route's sailings were fixed by the underwriter. The route may stop
// short of the destination, or be empty, if no sailing can take the cargo further.
pub data Booking {
  shipment: Id,
  value: Amount,
  origin: Id,
  // The cargo's ready date, or none if the book doesn't count cargo at its origin.
  waits_from: EnteredDay?,
  destination: Id,
  route: Route,
  pinned: Size,
}

// Cargo is delivered once its last ship has landed it at its destination, and it's been cleared.
pub fn Booking.delivery(self) -> Day? {
  claim (result is none) == (@route.sailings.last()?.to != @destination)
  claim if result is some(day) and @route.sailings.last() is some(last) {
    day - last.arrives == last.clearance_days
  }

  last = try @route.sailings.last()
  if last.to != @destination { return none }
  last.arrives + last.clearance_days
}

// Cargo that's never delivered isn't called late.
pub fn Booking.days_late(self, due: Day) -> Int { max(0, (@delivery() else due) - due) }

// Cargo is at risk once it has begun to wait at its origin or has sailed, and until the day that
// it's delivered, if it ever is.
pub spec fn is_at_risk(booking: Booking, day: Int) -> Bool {
  is_ready = booking.waits_from is some(ready) and ready <= day
  has_sailed = booking.route.sailings.first() is some(first) and first.departs <= day
  (is_ready or has_sailed) and day <= (booking.delivery() else (forever - 1))
}

// Cargo that's at risk is aboard the latest of its ships to have left, or where that one landed it.
// If none has left, it's at its origin.
pub spec fn place_on(booking: Booking, day: Int) -> Place? {
  claim (result is not none) == is_at_risk(booking, day)

  if not is_at_risk(booking, day) { return none }
  latest = booking.route.sailings.last_where(it => it.departs <= day)
    else return Place.port(booking.origin)
  if day < latest.arrives { Place.vessel(latest.vessel) } else { Place.port(latest.to) }
}

// A pin covers a sailing and the wait after it, and the first covers the wait at the origin too. So
// cargo that has a pin is pinned until an unpinned ship takes it.
pub spec fn is_pinned_on(booking: Booking, day: Int) -> Bool {
  route = booking.route.sailings
  booking.pinned > 0 and (booking.pinned >= route.size or day < route[booking.pinned].departs)
}

pub spec fn is_true_to(stay: Stay, booking: Booking) -> Bool {
  every day in stay.span.from..stay.span.until {
    place_on(booking, day) == stay.place and stay.is_pinned == is_pinned_on(booking, day)
  }
}

// Cargo counts on a ship from the day that it sails, and in a port from the day that it lands.
pub fn Booking.stays(self) -> List<Stay> {
  // On each day that it's at risk, the full value is in exactly one place, and otherwise in none.
  claim every day: Int {
    result.count(stay => stay.span.from <= day < stay.span.until)
      == if is_at_risk(self, day) { 1 } else { 0 }
  }

  claim every stay in result { stay.shipment == @shipment and stay.value == @value }

  // That place is the right one, and the cargo is marked as pinned on just the days that it is.
  claim every stay in result { is_true_to(stay, self) }

  var stays = List<Stay>()
  if @at_origin() is some(wait) { stays.push(wait) }
  first = @route.sailings.first() else return stays
  for i in 0..@route.sailings.size {
    invariant every day: Int {
      is_waiting = @waits_from is some(ready) and ready <= day < first.departs
      is_covered = is_waiting or i > 0 and first.departs <= day < @ashore(i - 1).span.until
      stays.count(stay => stay.span.from <= day < stay.span.until) == if is_covered { 1 } else { 0 }
    }

    stays.push(@aboard(i))
    stays.push(@ashore(i))
  }

  stays
}

// The wait for the first ship, which has no end if there's no route.
pub fn Booking.at_origin(self) -> Stay? {
  claim if result is some(wait) { is_true_to(wait, self) }

  span = Span { from: try @waits_from, until: @route.sailings.first()?.departs else forever }
  if span.until <= span.from { return none }
  @stay(0, :port(@origin), span)
}

pub fn Booking.aboard(self, index: Size) -> Stay {
  claim result.span.covers(@route.sailings[index].departs) and is_true_to(result, self)

  sailing = @route.sailings[index]
  @stay(index, :vessel(sailing.vessel), Span { from: sailing.departs, until: sailing.arrives })
}

// The wait after a sailing, which lasts until the next one or until delivery.
pub fn Booking.ashore(self, index: Size) -> Stay {
  claim result.span.covers(@route.sailings[index].arrives) and is_true_to(result, self)

  sailing = @route.sailings[index]
  until = if @route.sailings.get(index + 1) is some(next) {
    next.departs
  } else if @delivery() is some(day) {
    day + 1
  } else {
    forever
  }

  @stay(index, :port(sailing.to), Span { from: sailing.arrives, until })
}

fn Booking.stay(self, index: Size, place: Place, span: Span) -> Stay {
  Stay { shipment: @shipment, value: @value, place, span, is_pinned: index < @pinned }
}
