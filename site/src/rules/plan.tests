import ./book { Port, Priority, Shipment }
import ./days { Day }
import ./findings
import ./fixtures {
  book_with, cargo, feeder_late_by, march, million, on_early, on_feeder, on_late, routes, two_large,
}
import ./generators { Extras, disrupted_book, fresh_book, pinned_book }
import ./model
import ./proposal { Outlook }
import ./proposing
import ./route { ConnectionDays, Sailing }

fn outlooks(book: Book) -> List<Outlook> { Plan.of(book).proposals.map(it => it.outlook()) }

fn raises(book: Book) -> List<Text> {
  findings.broken_ahead(Plan.of(book)).map(it => "{it.limit.name} {it.raise() / million}")
}

test "cargo that has time waits for a later ship" {
  expect routes(two_large()) == [[on_feeder, on_early], [on_feeder, on_late]]
  expect raises(two_large()).is_empty()
}

test "the priority decides between a raise and a late delivery" {
  var book = two_large(due: 25)
  expect raises(book) == ["Early 3", "Felixstowe 3"] and outlooks(book) == [:on_time, :on_time]
  book.priority = :limits
  expect raises(book).is_empty() and outlooks(book) == [:on_time, :late(3)]
}

test "a delay crowds cargo onto the later ship" {
  var book = two_large()
  book.put_delay(feeder_late_by(2))
  expect raises(book) == ["Late 3", "Felixstowe 3"] and outlooks(book) == [:late(6), :on_time]
}

test "stranded cargo is still counted, and unbooked cargo isn't" {
  var book = book_with([cargo("Chips", 11 * million, pins: [on_feeder]), cargo("Tea", million)])
  book.put_delay(feeder_late_by(20))
  expect outlooks(book) == [:stranded, :unbooked]
  expect raises(book) == ["Feeder 1", "Singapore 1"]
}

test "an empty book has an empty plan" {
  plan = Plan.of(Book { client: "Nobody", today: march(1) })
  expect plan.proposals.is_empty() and plan.exposures.is_empty() and plan.is_best
}

// Where the cargo is, found by walking its route and with no use of stays.
fn whereabouts(booking: Booking, day: Day) -> List<Scope> {
  latest = booking.route.sailings.last_where(it => it.departs <= day) else return []
  if day < latest.arrives { return [:vessel(latest.vessel)] }
  if latest.to == booking.destination and day > latest.arrives + latest.clearance_days { return [] }
  [:port(latest.to)]
}

test "each day, the exposures have each shipment just where it is" (seed: u8, priority: Priority) {
  plan = Plan.of(fresh_book(seed, priority))
  for it in plan.proposals {
    for day in march(0)..march(60) {
      holders = plan.exposures.filter(place => {
        place.on(day).cargo.any(stay => stay.shipment == it.shipment.id)
      })

      expect holders.map(place => place.limit.scope) == whereabouts(it.booking, day)
    }
  }
}

// The first day on which any chain of sailings lands at the destination.
fn earliest_landing(book: Book, sailings: [Sailing], from: Id, day: Int, destination: Id) -> Int? {
  landings = sailings.filter(it => it.from == from and it.departs >= day).filter_map(it => {
    if it.to == destination { return Int(it.arrives) }
    ready = it.arrives + (try book.port(it.to)).connection_days
    earliest_landing(book, sailings, it.to, ready, destination)
  })

  landings.min()
}

test "open cargo is booked if it can be, and is no later than it has to be" (seed: u8) {
  book = fresh_book(seed, :due_dates)
  for it in Plan.of(book).proposals {
    shipment = it.shipment
    expect it.booking.route.legs().starts_with(shipment.pins)
    if not shipment.pins.is_empty() { continue }
    first_day = max(book.today, shipment.ready)
    landing =
      earliest_landing(book, model.sailings(book), shipment.origin, first_day, shipment.destination)
    clearance = book.port(shipment.destination)?.clearance_days else 0
    expect it.booking.delivery().map(day => max(0, day - shipment.due))
      == landing.map(day => max(0, day + clearance - shipment.due))
  }
}

test "each booking is its pins, and then a way onward that the cargo could take" (
  seed: u16,
  priority: Priority,
) {
  book = disrupted_book(seed, priority)
  (plan, timetabled) = (Plan.of(book), model.sailings(book))
  expect plan.proposals.map(it => it.shipment) == book.shipments
  for it in plan.proposals {
    (pinned, missed) = model.pinned_sailings(book, it.shipment)
    route = it.booking.route.sailings
    expect route[..it.booking.pinned] == pinned and it.missed == missed
    var port = it.shipment.origin, free_from: Int = it.shipment.ready
    for i, sailing in route {
      expect timetabled.has(sailing) and sailing.from == port and port != it.shipment.destination
      if i >= pinned.size { expect sailing.departs >= max(book.today, free_from) }
      (port, free_from) = (sailing.to, sailing.arrives + sailing.connection_days)
    }

    expect port == it.shipment.destination or route == pinned
  }
}

fn expect_no_needless_trouble(book: Book) {
  for it in Plan.of(book).proposals {
    late = model.earliest_delivery(book, it.shipment).map(day => day - it.shipment.due)
    best: Outlook = match late {
      none => if it.shipment.pins.is_empty() { :unbooked } else { :stranded }
      some(days_over) => if days_over > 0 { :late(days_over) } else { :on_time }
    }

    // Keeping to limits may make cargo later, but never leaves it behind.
    expect it.outlook() == best
      or book.priority == :limits and late is not none and it.outlook() is :late(_)
  }
}

test "cargo is only stranded, unbooked or late if it has to be" (
  seed: u16,
  priority: Priority,
  extras: Extras,
) {
  expect_no_needless_trouble(disrupted_book(seed, priority, extras: extras))
}

test "the same is true when there are too many routes to list" {
  books = List.filled_by(30, seed => fresh_book(seed, :due_dates, vessels: 20, shipments: 3))
  for book in books { expect_no_needless_trouble(book) }
  are_cut_short = books.map(book => book.shipments.any(it => {
    not routing.options(it, timetable.sailings(book), book.today, book.counts_at_origin).is_complete
  }))

  expect are_cut_short.count(it => it) >= 15
}

// Every voyage is over by the last of these days, and only cargo with no way onward is left.
fn daily_positions(book: Book, plan: Plan) -> List<List<model.Position>> {
  List.filled_by(100, day => {
    plan.proposals.filter_map(
      it => model.position(book, it.shipment, it.booking.route.legs(), march(day))
    )
  })
}

test "a disrupted plan's daily cargo, breaches and raises are the model's" (
  seed: u16,
  priority: Priority,
  extras: Extras,
) {
  book = disrupted_book(seed, priority, extras: extras)
  plan = Plan.of(book)

  positions = daily_positions(book, plan)
  caps = model.limits(book)
  expect plan.exposures.map(it => (it.limit.name, Int(it.limit.history.latest)))
    == caps.map(it => (it.name, it.amount))
  for i, exposure in plan.exposures {
    var highest = 0, highest_ahead = 0
    for day, all in positions {
      here = all.filter(it => model.counts(book, caps[i], it.place, march(day)))
      value = here.sum(it => it.shipment.value)
      pinned_value = here.filter(it => it.is_pinned).sum(it => it.shipment.value)
      shown = exposure.on(march(day))
      expect shown.cargo.map(it => (it.shipment, it.value, it.place, it.is_pinned))
        == here.map(it => (it.shipment.id, it.shipment.value, it.place, it.is_pinned))
      limit = model.limit_on(book, caps[i], march(day))
      expect shown.value == value and shown.limit == limit
      breaches =
        exposure.breaches.filter(it => it.period.span.from <= march(day) < it.period.span.until)
      expect breaches.size == if value > limit { 1 } else { 0 }
      expect breaches.all(it => it.period == shown and it.is_pinned == (pinned_value > limit))
      expect breaches.all(it => it.is_ahead == (shown.span.until - 1 >= book.today))
      expect breaches.all(it => {
        (if it.is_ahead { findings.broken_ahead(plan) } else { findings.broken_earlier(plan) }).has(
          exposure
        )
      })

      highest = max(highest, value)
      if march(day) >= book.today { highest_ahead = max(highest_ahead, value) }
    }

    expect exposure.peak == highest and exposure.peak_ahead == highest_ahead
    expect exposure.raise() == max(0, highest_ahead - exposure.limit.history.latest)
    expect findings.broken_ahead(plan).has(exposure)
      == (highest_ahead > exposure.limit.history.latest)
  }
}

test "a port's peak with ships alongside is the model's, with or without such a limit" (
  seed: u16,
  extras: Extras,
) {
  book = disrupted_book(seed, :limits, extras: extras)
  plan = Plan.of(book)
  positions = daily_positions(book, plan)
  for port in book.ports {
    cap = model.Cap { name: "", amount: 0, place: :port(port.id), has_ships: true }
    totals = List.filled_by(positions.size, day => {
      positions[day]
        .filter(it => model.counts(book, cap, it.place, march(day)))
        .sum(it => it.shipment.value)
    })

    expect findings.peak_with_ships(plan, book, port) == totals.max()
  }
}

test "a second limit moves no cargo, so the same bookings give each place the same figures" (
  seed: u16,
  origins: Bool,
) {
  var book = disrupted_book(seed, :limits, extras: Extras { origins })
  before = Plan.of(book)
  proposing.remember(edit book, before)
  for edit port in book.ports { port.limit_with_ships = 10_000 * million }
  expect Plan.of(book).exposures[..before.exposures.size] == before.exposures
}

// The limits and days ahead that a shipment counts against on one of its routes. A limit is given
// by its position among the model's.
type Footprint { value: Int, filled: List<(Int, Int)> }

fn footprints(book: Book, shipment: Shipment) -> List<Footprint> {
  caps = model.limits(book)
  model.routes(book, shipment).map(route => {
    legs = route.map(it => it.leg)
    var filled = List<(Int, Int)>()
    for day in book.today..march(100) {
      position = model.position(book, shipment, legs, day) else continue
      for i, cap in caps {
        if model.counts(book, cap, position.place, day) { filled.push((i, day)) }
      }
    }

    Footprint { value: shipment.value, filled }
  })
}

// Tries every way of booking the `rest`, on top of the cargo that's `held`. Returns the least sum
// of raises, and the least value over a limit that goes with it.
fn least_raises(book: Book, held: Map<(Int, Int), Int>, rest: [List<Footprint>]) -> (Int, Int) {
  ways = rest.first() else {
    caps = model.limits(book)
    var needed = List.filled(caps.size, 0), excess = 0
    for at, value in held {
      over = max(0, value - caps[at.0].amount)
      needed[at.0] = max(needed[at.0], over)
      excess += over
    }

    return (needed.sum(), excess)
  }

  totals = ways.map(way => {
    var more = copy held
    for at in way.filled { more.get_or_insert(at, 0) += way.value }
    least_raises(book, more, rest[1..])
  })

  totals.min() else panic("there's always a route, if only an empty one")
}

test "when the page says that no plan needs less, none does" (
  seed: u16,
  priority: Priority,
  extras: Extras,
) {
  set_time_limit(120s)
  var book = disrupted_book(seed, priority, extras: extras)

  // The model tries every plan, so the book keeps as many shipments as make 500 plans or fewer.
  var plans = 1, choices = List<List<Footprint>>()
  for shipment in book.shipments {
    ways = footprints(book, shipment)
    plans *= ways.size
    if plans > 500 { break }
    choices.push(ways)
  }

  book.shipments.truncate(choices.size)
  plan = Plan.of(book)
  if plan.is_best {
    var excess = 0
    for day in book.today..march(100) {
      excess += plan.exposures.sum(it => max(0, it.on(day).value - it.limit.history.latest))
    }

    expect (findings.broken_ahead(plan).sum(it => it.raise()), excess)
      == least_raises(book, Map(), choices)
  }
}

test "making the raises that are asked for leaves no limit broken" (
  seed: u8,
  priority: Priority,
  extras: Extras,
) {
  var book = fresh_book(seed, priority, extras: extras)
  for it in findings.broken_ahead(Plan.of(book)) {
    it.limit.raise_in(edit book, it.limit.history.latest + it.raise())
  }

  expect raises(book).is_empty()
}

test "they're enough in mid-voyage too" (seed: u16, priority: Priority, extras: Extras) {
  var book = disrupted_book(seed, priority, extras: extras)
  plan = Plan.of(book)
  proposing.remember(edit book, plan)
  for it in findings.broken_ahead(plan) {
    it.limit.raise_in(edit book, it.limit.history.latest + it.raise())
  }

  expect raises(book).is_empty()
}

test "the raises are enough even when a book is too large to search in full" {
  set_time_limit(120s)
  (seed, is_all_counted) = (each(1, 2, 3), each(false, true))
  extras = Extras { origins: is_all_counted, ships_alongside: is_all_counted }
  var book = fresh_book(seed, :due_dates, extras: extras, ports: 8, vessels: 30, shipments: 80)
  plan = Plan.of(book)
  expect not plan.is_best
  proposing.remember(edit book, plan)
  for it in findings.broken_ahead(plan) { it.limit.raise_in(edit book, it.peak_ahead) }
  expect raises(book).is_empty()
}

// Each day before `today` that's shown as over a limit, with the cargo there and whether it's
// marked as pinned.
fn days_over(plan: Plan, today: Day) -> List<(Text, Int, List<Id>, Bool)> {
  var found = List<(Text, Int, List<Id>, Bool)>()
  for exposure in plan.exposures {
    for it in exposure.breaches {
      shipments = it.period.cargo.map(stay => stay.shipment)
      for day in it.period.span.from..min(it.period.span.until, today) {
        found.push((exposure.limit.name, day, shipments, it.is_pinned))
      }
    }
  }

  found
}

type DayOfMarch = Int where 1 <= it <= 31

test "no raise changes what was over a limit before the planning date" (
  seed: u16,
  extras: Extras,
  dates: (DayOfMarch, DayOfMarch, DayOfMarch),
) {
  var book = disrupted_book(seed, :limits, extras: extras)
  for day in [dates.0, dates.1, dates.2] {
    book.today = march(day)
    plan = Plan.of(book)
    for it in findings.broken_ahead(plan) { it.limit.raise_in(edit book, it.peak_ahead) }
    expect days_over(Plan.of(book), book.today) == days_over(plan, book.today)

    // More cargo, so that the same limits need raising again.
    for edit it in book.shipments { it.value += million }
  }
}

// The vessels' pinned cargo on `day`, and the limits that it breaks.
fn pinned_aboard(plan: Plan, day: Day) -> List<(List<Id>, Bool)> {
  plan.exposures
    .filter(it => it.limit.scope is :vessel(_))
    .map(
      vessel => (
        vessel.on(day).cargo.filter(it => it.is_pinned).map(it => it.shipment),
        vessel.breaches.any(it => it.is_pinned and it.period.span.covers(day)),
      )
    )
}

test "no connection time changes what has sailed, or the limits that it breaks aboard" (
  seed: u16,
  needed: ConnectionDays,
) {
  book = pinned_book(seed)
  plan = Plan.of(book)
  for port in book.ports {
    var changed = copy book
    changed.put_port(Port { ..port, connection_days: needed })
    replan = Plan.of(changed)
    for day in march(0)..book.today {
      expect pinned_aboard(replan, day) == pinned_aboard(plan, day)
    }
  }
}

test "cargo that's pinned to land can go on by the same ship, if she's in port long enough" {
  var book = book_with([cargo("Tea", million, pins: [on_feeder, fixtures.to_colombo])])
  expect outlooks(book) == [:stranded]
  book.ports[2].connection_days = 1
  expect routes(book) == [[on_feeder, fixtures.to_colombo, fixtures.from_colombo]]
  expect outlooks(book) == [:on_time]
}
