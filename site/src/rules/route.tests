import ./book { Port }
import ./fixtures { march }
import ./generators { pinned_book }
import ./plan { Plan }

// The vessels' pinned cargo on `day`, and the limits that it breaks.
fn pinned_aboard(plan: Plan, day: Day) -> List<(List<Id>, Bool)> {
  plan.exposures
    .filter(it => it.limit.scope is :vessel(_))
    .map(
      vessel => (
        vessel.on(day).cargo.filter(it => it.is_pinned).map(it => it.shipment),
        vessel.breaches.any(it => it.is_pinned and it.period.span.covers(day)),
      )
    )
}

test "no connection time changes what has sailed, or the limits that it breaks aboard" (
  seed: u16,
  needed: ConnectionDays,
) {
  book = pinned_book(seed)
  plan = Plan.of(book)
  for port in book.ports {
    var changed = copy book
    changed.put_port(Port { ..port, connection_days: needed })
    replan = Plan.of(changed)
    for day in march(0)..book.today {
      expect pinned_aboard(replan, day) == pinned_aboard(plan, day)
    }
  }
}
