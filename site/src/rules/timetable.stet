// Turns the vessels' calls and their delays into the sailings that cargo can take.
import ./book { Book, Call, Delay, Stage, Vessel }
import ./days { Day, Span }
import ./route { Id, Leg, Sailing }
import ./scope { Berth }

// A call, with the dates that are now expected.
pub data Visit { call: Call, arrives: Day, departs: Day }

// All the delays at these calls, added up.
spec fn delay_over(calls: [Call], delays: [Delay]) -> Int {
  calls.sum(call => delays.sum(delay => if delay.call == call.id { delay.days } else { 0 }))
}

// A vessel is late reaching a call by all its delays at earlier calls, and any to that arrival.
pub spec fn arrival_day(calls: [Call], at: Int, delays: [Delay]) -> Int {
  require 0 <= at < calls.size

  own = delays.sum(it => if it.call == calls[at].id and it.stage == :arrival { it.days } else { 0 })
  calls[at].arrives + delay_over(calls[..at], delays) + own
}

// It's late leaving by all its delays so far, since no time is made up.
pub spec fn departure_day(calls: [Call], at: Int, delays: [Delay]) -> Int {
  require 0 <= at < calls.size

  calls[at].departs + delay_over(calls[..at + 1], delays)
}

pub fn visits(vessel: Vessel, delays: [Delay]) -> List<Visit> {
  claim result.size == vessel.calls.size
  claim every at, visit in result {
    visit.call == vessel.calls[at]
      and visit.arrives == arrival_day(vessel.calls, at, delays)
      and visit.departs == departure_day(vessel.calls, at, delays)
  }

  // A delay never brings a date forward, or shortens a call or a passage.
  claim every visit in result {
    0 <= visit.arrives - visit.call.arrives <= visit.departs - visit.call.departs
  }

  claim every at in 1..result.size {
    result[at].arrives - result[at - 1].departs
      >= vessel.calls[at].arrives - vessel.calls[at - 1].departs
  }

  var expected = List<Visit>(), behind = 0
  for at, call in vessel.calls {
    invariant behind == delay_over(vessel.calls[..at], delays)

    behind += days_lost(delays, call.id, :arrival)
    arrives = call.arrives + behind
    behind += days_lost(delays, call.id, :departure)
    expected.push(Visit { call, arrives, departs: call.departs + behind })
  }

  expected
}

// A ship is alongside from the day that she arrives through the day that she departs, at every
// call.
spec fn is_in_port(calls: [Call], port: Id, day: Int, delays: [Delay]) -> Bool {
  any at in 0..calls.size {
    calls[at].port == port
      and arrival_day(calls, at, delays) <= day <= departure_day(calls, at, delays)
  }
}

pub spec fn is_alongside(book: Book, vessel: Id, port: Id, day: Int) -> Bool {
  any it in book.vessels {
    it.id == vessel and is_in_port(it.calls, port, day, book.delays)
  }
}

// There's one for each call at this port.
pub fn berths(book: Book, port: Id) -> List<Berth> {
  claim every vessel: Id {
    every day: Int {
      (any it in result { it.vessel == vessel and it.span.covers(day) })
        == is_alongside(book, vessel, port, day)
    }
  }

  book.vessels.flat_map(vessel => berths_of(vessel, port, book.delays))
}

fn berths_of(vessel: Vessel, port: Id, delays: [Delay]) -> List<Berth> {
  claim every it in result { it.vessel == vessel.id }
  claim every day: Int {
    (any it in result { it.span.covers(day) }) == is_in_port(vessel.calls, port, day, delays)
  }

  here = visits(vessel, delays).filter(it => it.call.port == port)
  here.map(it => Berth {
    vessel: vessel.id,
    span: Span { from: it.arrives, until: it.departs + 1 },
  })
}

// An arrival or a departure, which is what a delay can happen to.
pub data Movement { call: Call, stage: Stage, day: Day }

pub fn movements(vessel: Vessel, delays: [Delay]) -> List<Movement> {
  visits(vessel, delays).flat_map(visit => [
    Movement { call: visit.call, stage: :arrival, day: visit.arrives },
    Movement { call: visit.call, stage: :departure, day: visit.departs },
  ])
}

fn days_lost(delays: [Delay], call: Id, stage: Stage) -> Int {
  delays.filter(delay => delay.call == call and delay.stage == stage).sum(delay => delay.days)
}

// The sailing is this vessel's, from one of its calls to a later one, on the dates after delays.
spec fn is_passage(
  sailing: Sailing,
  vessel: Vessel,
  start: Int,
  end: Int,
  delays: [Delay],
) -> Bool {
  calls = vessel.calls
  0 <= start < end < calls.size
    and sailing.vessel == vessel.id
    and sailing.leg.load == calls[start].id
    and sailing.leg.discharge == calls[end].id
    and sailing.from == calls[start].port
    and sailing.to == calls[end].port
    and sailing.departs == departure_day(calls, start, delays)
    and sailing.arrives == arrival_day(calls, end, delays)
}

// The times that cargo needs after the sailing are those that were entered for its port.
spec fn has_times_entered(sailing: Sailing, book: Book) -> Bool {
  any port in book.ports {
    port.id == sailing.to
      and port.connection_days == sailing.connection_days
      and port.clearance_days == sailing.clearance_days
  }
}

// Everything about the sailing is as the book has it.
pub spec fn is_timetabled(sailing: Sailing, book: Book) -> Bool {
  opaque

  has_times_entered(sailing, book) and any vessel in book.vessels {
    any start in 0..vessel.calls.size {
      any end in 0..vessel.calls.size { is_passage(sailing, vessel, start, end, book.delays) }
    }
  }
}

spec fn has_passage(
  found: [Sailing],
  vessel: Vessel,
  start: Int,
  end: Int,
  delays: [Delay],
) -> Bool {
  vessel.calls[start].port == vessel.calls[end].port
    or any it in found { is_passage(it, vessel, start, end, delays) }
}

// Every passage from one of the vessel's first `count` calls has been found.
spec fn has_passages(found: [Sailing], vessel: Vessel, count: Int, delays: [Delay]) -> Bool {
  every start in 0..count {
    every end in start + 1..vessel.calls.size { has_passage(found, vessel, start, end, delays) }
  }
}

// Cargo can be loaded at any call and stay aboard until any later one. The first to arrive is
// first.
pub fn sailings(book: Book) -> List<Sailing> {
  claim every it in result { is_timetabled(it, book) }
  claim every i in 1..result.size { result[i - 1].arrives <= result[i].arrives }

  // No passage between two different ports is left out.
  claim every vessel in book.vessels {
    every start in 0..vessel.calls.size {
      every end in start + 1..vessel.calls.size {
        vessel.calls[start].port == vessel.calls[end].port
          or any it in result { is_passage(it, vessel, start, end, book.delays) }
      }
    }
  }

  var found = List<Sailing>()
  for done, vessel in book.vessels {
    // Without these three, the proof that no passage is left out needs the longest search.
    invariant every it in book.vessels[..done] {
      has_passages(found, it, it.calls.size, book.delays)
    }

    voyage = visits(vessel, book.delays)
    for i, start in voyage {
      invariant has_passages(found, vessel, i, book.delays)

      for j in i + 1..voyage.size {
        invariant every end in i + 1..j { has_passage(found, vessel, i, end, book.delays) }

        if start.call.port == voyage[j].call.port { continue }
        next = sailing(book, vessel.id, start, voyage[j])
        prove is_passage(next, vessel, i, j, book.delays)
        prove is_timetabled(next, book)
        found.push(next)
      }
    }
  }

  found.sorted_by(it => it.arrives)
}

fn sailing(book: Book, vessel: Id, start: Visit, end: Visit) -> Sailing {
  claim has_times_entered(result, book)

  port = book.port(end.call.port) else panic("a checked book has the port of every call")
  Sailing {
    leg: Leg { load: start.call.id, discharge: end.call.id },
    vessel,
    from: start.call.port,
    to: port.id,
    departs: start.departs,
    arrives: end.arrives,
    connection_days: port.connection_days,
    clearance_days: port.clearance_days,
  }
}
