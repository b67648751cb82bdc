// What counts as a move, for "Moved by your last change".
import ./book { Book }
import ./booking { Booking }
import ./days { Day }
import ./plan { Plan }
import ./route { Id, Leg }
import ./wording

// A booking has moved just if this differs. Each leg has its two ports, since a call's can be
// edited. Names aren't here, so renaming a ship moves nothing.
type Course { legs: List<(Leg, Id, Id)>, delivery: Day? }

// How a shipment was booked. It's put into words at once, since its ship may be gone from the next
// book.
pub type Snapshot { course: Course, words: Text }

pub data Move { key shipment: Id, was: Text, now: Text }

pub fn snapshots(book: Book, plan: Plan) -> Map<Id, Snapshot> {
  Map.of(plan.proposals, it => (it.shipment.id, snapshot(book, it.booking)))
}

fn snapshot(book: Book, booking: Booking) -> Snapshot {
  legs = booking.route.sailings.map(it => (it.leg, it.from, it.to))
  Snapshot {
    course: Course { legs, delivery: booking.delivery() },
    words: wording.itinerary_and_delivery(book, booking),
  }
}

// A shipment that has been added or removed since `before` isn't listed.
pub fn since(before: Map<Id, Snapshot>, book: Book, plan: Plan) -> List<Move> {
  var found = List<Move>()
  for shipment, now in snapshots(book, plan) {
    if before.get(shipment) is some(was) and was.course != now.course {
      found.push(Move { shipment, was: was.words, now: now.words })
    }
  }

  found
}
