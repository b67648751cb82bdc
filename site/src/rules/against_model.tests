// Compares the plans of generated books with the model in model.tests.
import ./book { Book, Priority }
import ./findings
import ./fixtures { march }
import ./generators { Extras, disrupted_book, fresh_book }
import ./model
import ./plan { Plan }
import ./proposal { Outlook }
import ./routing
import ./scope { Scope }
import ./timetable

test "each booking is its pins, and then a way onward that the cargo could take" (
  seed: u16,
  priority: Priority,
) {
  book = disrupted_book(seed, priority)
  (plan, timetabled) = (Plan.of(book), model.sailings(book))
  expect plan.proposals.map(it => it.shipment) == book.shipments
  for it in plan.proposals {
    (pinned, missed) = model.pinned_sailings(book, it.shipment)
    route = it.booking.route.sailings
    expect route[..it.booking.pinned] == pinned and it.missed == missed
    var port = it.shipment.origin, free_from: Int = it.shipment.ready
    for i, sailing in route {
      expect timetabled.has(sailing) and sailing.from == port and port != it.shipment.destination
      if i >= pinned.size { expect sailing.departs >= max(book.today, free_from) }
      (port, free_from) = (sailing.to, sailing.arrives + sailing.connection_days)
    }

    expect port == it.shipment.destination or route == pinned
  }
}

test "open cargo is booked if it can be, and is no later than it has to be" (seed: u8) {
  book = fresh_book(seed, :due_dates)
  for it in Plan.of(book).proposals {
    expect it.booking.route.legs().starts_with(it.shipment.pins)
    if not it.shipment.pins.is_empty() { continue }
    expect it.booking.delivery().map(day => max(0, day - it.shipment.due))
      == model.earliest_delivery(book, it.shipment).map(day => max(0, day - it.shipment.due))
  }
}

fn expect_no_needless_trouble(book: Book) {
  for it in Plan.of(book).proposals {
    late = model.earliest_delivery(book, it.shipment).map(day => day - it.shipment.due)
    best: Outlook = match late {
      none => if it.shipment.pins.is_empty() { :unbooked } else { :stranded }
      some(days_over) => if days_over > 0 { :late(days_over) } else { :on_time }
    }

    // Keeping to limits may make cargo later, but never leaves it behind.
    expect it.outlook() == best
      or book.priority == :limits and late is not none and it.outlook() is :late(_)
  }
}

test "cargo is only stranded, unbooked or late if it has to be" (
  seed: u16,
  priority: Priority,
  extras: Extras,
) {
  expect_no_needless_trouble(disrupted_book(seed, priority, extras: extras))
}

test "cargo is only stranded, unbooked or late if it has to be, even with too many routes to list" {
  books = List.filled_by(30, seed => fresh_book(seed, :due_dates, vessels: 20, shipments: 3))
  for book in books { expect_no_needless_trouble(book) }
  are_cut_short = books.map(book => book.shipments.any(it => {
    not routing.options(it, timetable.sailings(book), book.today, book.counts_at_origin).is_complete
  }))

  expect are_cut_short.count(it => it) >= 15
}

test "when the page says that no plan needs less, none does" (
  seed: u16,
  priority: Priority,
  extras: Extras,
) {
  set_time_limit(120s)
  var book = disrupted_book(seed, priority, extras: extras)

  // The model tries every plan, so the book keeps as many shipments as make 500 plans or fewer.
  var plans = 1, choices = List<List<model.Footprint>>()
  for shipment in book.shipments {
    ways = model.footprints(book, shipment)
    plans *= ways.size
    if plans > 500 { break }
    choices.push(ways)
  }

  book.shipments.truncate(choices.size)
  plan = Plan.of(book)
  if plan.is_best {
    var excess = 0
    for day in book.today..march(model.day_count) {
      excess += plan.exposures.sum(it => max(0, it.on(day).value - it.limit.history.latest))
    }

    expect (findings.broken_ahead(plan).sum(it => it.raise()), excess)
      == model.least_raises(book, Map(), choices)
  }
}

test "each day, the exposures have each shipment just where it is" (seed: u8, priority: Priority) {
  book = fresh_book(seed, priority)
  plan = Plan.of(book)
  for day, all in model.daily_positions(book, plan) {
    for shipment in book.shipments {
      holders = plan.exposures.filter(it => {
        it.on(march(day)).cargo.any(stay => stay.shipment == shipment.id)
      })

      expected = all.filter(it => it.shipment.id == shipment.id).map(it => match it.place {
        :vessel(id) => Scope.vessel(id)
        :port(id) => Scope.port(id)
      })

      expect holders.map(it => it.limit.scope) == expected
    }
  }
}

test "a disrupted plan's daily cargo, breaches and raises are the model's" (
  seed: u16,
  priority: Priority,
  extras: Extras,
) {
  book = disrupted_book(seed, priority, extras: extras)
  plan = Plan.of(book)

  positions = model.daily_positions(book, plan)
  caps = model.limits(book)
  expect plan.exposures.map(it => (it.limit.name, Int(it.limit.history.latest)))
    == caps.map(it => (it.name, it.amount))
  for i, exposure in plan.exposures {
    var highest = 0, highest_ahead = 0
    for day, all in positions {
      here = all.filter(it => model.counts(book, caps[i], it.place, march(day)))
      value = here.sum(it => it.shipment.value)
      pinned_value = here.filter(it => it.is_pinned).sum(it => it.shipment.value)
      shown = exposure.on(march(day))
      expect shown.cargo.map(it => (it.shipment, it.value, it.place, it.is_pinned))
        == here.map(it => (it.shipment.id, it.shipment.value, it.place, it.is_pinned))
      limit = model.limit_on(book, caps[i], march(day))
      expect shown.value == value and shown.limit == limit
      breaches =
        exposure.breaches.filter(it => it.period.span.from <= march(day) < it.period.span.until)
      expect breaches.size == if value > limit { 1 } else { 0 }
      expect breaches.all(it => it.period == shown and it.is_pinned == (pinned_value > limit))
      expect breaches.all(it => it.is_ahead == (shown.span.until - 1 >= book.today))
      expect breaches.all(it => {
        (if it.is_ahead { findings.broken_ahead(plan) } else { findings.broken_earlier(plan) }).has(
          exposure
        )
      })

      highest = max(highest, value)
      if march(day) >= book.today { highest_ahead = max(highest_ahead, value) }
    }

    expect exposure.peak == highest and exposure.peak_ahead == highest_ahead
    expect exposure.raise() == max(0, highest_ahead - exposure.limit.history.latest)
    expect findings.broken_ahead(plan).has(exposure)
      == (highest_ahead > exposure.limit.history.latest)
  }
}

test "a port's peak with ships alongside is the model's, with or without such a limit" (
  seed: u16,
  extras: Extras,
) {
  book = disrupted_book(seed, :limits, extras: extras)
  plan = Plan.of(book)
  positions = model.daily_positions(book, plan)
  for port in book.ports {
    cap = model.Cap { name: "", amount: 0, place: :port(port.id), has_ships: true }
    totals = List.filled_by(positions.size, day => {
      positions[day]
        .filter(it => model.counts(book, cap, it.place, march(day)))
        .sum(it => it.shipment.value)
    })

    expect findings.peak_with_ships(plan, book, port) == totals.max()
  }
}
