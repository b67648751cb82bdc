// Turns the vessels' calls and their delays into the sailings that cargo can take.
import ./book { Book, Call, Delay, Stage, Vessel }
import ./days { Day }
import ./route { Id, Leg, Sailing }

// A call, with the dates that are now expected.
pub data Visit { call: Call, arrives: Day, departs: Day }

pub fn visits(vessel: Vessel, delays: [Delay]) -> List<Visit> {
  var expected = List<Visit>(), behind = 0
  for call in vessel.calls {
    behind += days_lost(delays, call.id, :arrival)
    arrives = call.arrives + behind
    behind += days_lost(delays, call.id, :departure)
    expected.push(Visit { call, arrives, departs: call.departs + behind })
  }

  expected
}

// An arrival or a departure, which is what a delay can happen to.
pub data Movement { call: Call, stage: Stage, day: Day }

pub fn movements(vessel: Vessel, delays: [Delay]) -> List<Movement> {
  visits(vessel, delays).flat_map(visit => [
    Movement { call: visit.call, stage: :arrival, day: visit.arrives },
    Movement { call: visit.call, stage: :departure, day: visit.departs },
  ])
}

fn days_lost(delays: [Delay], call: Id, stage: Stage) -> Int {
  delays.filter(delay => delay.call == call and delay.stage == stage).sum(delay => delay.days)
}

// Cargo can be loaded at any call and stay aboard until any later one. The first to arrive is
// first.
pub fn sailings(book: Book) -> List<Sailing> {
  var found = List<Sailing>()
  for vessel in book.vessels {
    voyage = visits(vessel, book.delays)
    for i, start in voyage {
      for end in voyage[i + 1..] {
        if start.call.port != end.call.port { found.push(sailing(book, vessel.id, start, end)) }
      }
    }
  }

  found.sorted_by(it => it.arrives)
}

fn sailing(book: Book, vessel: Id, start: Visit, end: Visit) -> Sailing {
  // The connection time that a route is held to is the one that was entered for that port.
  claim any port in book.ports {
    port.id == result.to and port.connection_days == result.connection_days
  }

  port = book.port(end.call.port) else panic("a checked book has the port of every call")
  Sailing {
    leg: Leg { load: start.call.id, discharge: end.call.id },
    vessel,
    from: start.call.port,
    to: port.id,
    departs: start.departs,
    arrives: end.arrives,
    connection_days: port.connection_days,
    clearance_days: port.clearance_days,
  }
}
