// What a limit is on, and so which cargo counts against it on each day.
import ./booking { Place, Stay }
import ./days { Day, Span, forever }
import ./route { Id }

// A vessel's days alongside at one call.
pub data Berth { vessel: Id, span: Span }

// A port with its ships is a total over places. No cargo is ever moved there.
pub type Scope = vessel(Id) | port(Id) | with_ships(port: Id, berths: List<Berth>)

// The id of the vessel or the port. A port's two scopes have the same one.
pub fn Scope.id(self) -> Id {
  match self {
    :vessel(id) | :port(id) | :with_ships(id, _) => id
  }
}

// Whether the cargo that's in this place on this day counts.
pub fn Scope.takes_in(self, place: Place, day: Int) -> Bool {
  // Other claims are written in terms of this, so a slip here would change what they mean.
  claim if self is :vessel(id) { result == (place is :vessel(it) and it == id) }
  claim if self is :port(id) { result == (place is :port(it) and it == id) }

  match self {
    :vessel(id) => place == :vessel(id)
    :port(id) => place == :port(id)
    :with_ships(id, berths) =>
      place == :port(id) or berths.any(it => place == :vessel(it.vessel) and it.span.covers(day))
  }
}

pub fn Scope.counts(self, stay: Stay, day: Int) -> Bool {
  stay.span.covers(day) and @takes_in(stay.place, day)
}

// The places that it ever takes in.
pub fn Scope.places(self) -> Set<Place> {
  match self {
    :vessel(id) => Set.of([Place.vessel(id)])
    :port(id) => Set.of([Place.port(id)])
    :with_ships(id, berths) => Set.of([Place.port(id)] + berths.map(it => Place.vessel(it.vessel)))
  }
}

// The runs of days on which this stay counts.
pub fn Scope.spans_of(self, stay: Stay) -> List<Span> {
  claim every day: Int {
    (any span in result { span.covers(day) }) == @counts(stay, day)
  }

  if self is :with_ships(_, berths) and stay.place is :vessel(vessel) {
    return berths.filter(it => it.vessel == vessel).filter_map(it => it.span.overlap(stay.span))
  }

  if @takes_in(stay.place, stay.span.from) { [stay.span] } else { [] }
}

// The first day after `from` on which this stay starts or stops counting.
pub fn Scope.next_change(self, stay: Stay, from: Day) -> Day {
  require from < forever
  claim from < result and every day in from..result { @counts(stay, day) == @counts(stay, from) }

  var until: Day = forever
  spans = @spans_of(stay)
  for i, span in spans {
    invariant from < until and every it in spans[..i] {
      not (from < it.from < until) and not (from < it.until < until)
    }

    if from < span.from < until { until = span.from }
    if from < span.until < until { until = span.until }
  }

  until
}
