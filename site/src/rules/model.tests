// A slow, plain version of README.md's rules, for generated tests to compare the planner with. It
// reads only what was entered in the book, and has to call none of the code that it checks.
import ./book { Book, Call, Vessel }
import ./route { Leg, Sailing }

// Takes one delay at a time, and moves every date from there to the end of the voyage.
fn delayed_calls(book: Book, vessel: Vessel) -> List<Call> {
  var calls = vessel.calls
  for delay in book.delays {
    var is_behind = false
    for edit call in calls {
      if call.id == delay.call and delay.stage == :arrival { is_behind = true }
      if is_behind { call.arrives += delay.days }
      if call.id == delay.call { is_behind = true }
      if is_behind { call.departs += delay.days }
    }
  }

  calls
}

pub fn sailings(book: Book) -> List<Sailing> {
  var all = List<Sailing>()
  for vessel in book.vessels {
    calls = delayed_calls(book, vessel)
    for start in calls {
      for end in calls {
        if end.arrives <= start.departs or end.port == start.port { continue }
        port = book.ports.first_where(it => it.id == end.port) else panic("the book has this port")
        all.push(Sailing {
          leg: Leg { load: start.id, discharge: end.id },
          vessel: vessel.id,
          from: start.port,
          to: end.port,
          departs: start.departs,
          arrives: end.arrives,
          connection_days: port.connection_days,
          clearance_days: port.clearance_days,
        })
      }
    }
  }

  all
}
