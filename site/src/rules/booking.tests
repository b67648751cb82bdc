import ./fixtures { march }
import ./route { Leg, Sailing }

// Every port here needs three days for a connection, and two for delivery.
fn sailing(vessel: Id, from: Id, to: Id, departs: Day, arrives: Day) -> Sailing {
  leg = Leg { load: 0, discharge: 0 }
  Sailing { leg, vessel, from, to, departs, arrives, connection_days: 3, clearance_days: 2 }
}

const feeder = sailing(10, 1, 2, 100, 105)

fn booked(sailings: [Sailing]) -> Booking? {
  var route = Route.empty(feeder.departs)
  for next in sailings { route = try route.followed_by(next) }
  Booking { shipment: 7, value: 500, origin: 1, waits_from: none, destination: 3, route, pinned: 1 }
}

fn whereabouts(sailings: [Sailing]) -> List<(Place, Int, Int, Bool)> {
  booking = booked(sailings) else panic("these sailings connect")
  booking.stays()
    .map(stay => (stay.place, Int(stay.span.from), Int(stay.span.until), stay.is_pinned))
}

test "a connection needs the port's days, and the same port" {
  expect booked([feeder, sailing(11, 2, 3, 108, 120)]) is not none
  expect booked([feeder, sailing(11, 2, 3, 107, 120)]) is none
  expect booked([feeder, sailing(11, 4, 3, 110, 120)]) is none
}

test "value moves from ship to quay to ship, and stays through the day of delivery" {
  expect whereabouts([feeder, sailing(11, 2, 3, 109, 120)]) == [
    (:vessel(10), 100, 105, true),
    (:port(2), 105, 109, true),
    (:vessel(11), 109, 120, false),
    (:port(3), 120, 123, false),
  ]
}

test "cargo with no way onward stays where it landed" {
  expect whereabouts([feeder]) == [(:vessel(10), 100, 105, true), (:port(2), 105, forever, true)]
  expect whereabouts([]).is_empty()
}

test "each pin covers its sailing and the wait after it, and no more" {
  (pinned, stays_pinned) = each((0, 0), (1, 2), (2, 4), (3, 6))
  booking = booked([feeder, sailing(11, 2, 4, 109, 120), sailing(12, 4, 3, 123, 130)])
    else panic("these sailings connect")
  expect Booking { ..booking, pinned }.stays().map(it => it.is_pinned)
    == List.filled_by(6, i => i < stays_pinned)
}

test "cargo waits at its origin until the day before it sails, and is pinned there by a first pin" {
  (ready, pinned) = (march(each(1, 4, 5, 6)), each(0, 1))
  booking = booked([sailing(10, 1, 3, march(5), march(9))]) else panic("one sailing connects")
  waiting = Booking { ..booking, waits_from: ready, pinned }
  span = Span { from: ready, until: march(5) }
  wait = Stay { shipment: 7, value: 500, place: :port(1), span, is_pinned: pinned == 1 }
  sailed = Booking { ..booking, pinned }.stays()
  expect waiting.stays() == if ready < march(5) { [wait] + sailed } else { sailed }
}

test "cargo with no route waits at its origin with no end, and isn't pinned" {
  booking = Booking { ..booked([]) else panic("nothing has to connect"), pinned: 0 }
  expect Booking { ..booking, waits_from: march(5) }.stays()
      .map(it => (it.place, it.span, it.is_pinned))
    == [(Place.port(1), Span { from: march(5), until: forever }, false)]
}
