// The geometry of the charts, which all share one axis of days.
import ./booking { Stay }
import ./days { Day, Span, forever }
import ./exposure { Exposure }
import ./plan { Plan }

// A chart is one unit wide for each day, and this many units high.
pub const height = 1000

const max_ticks = 9

pub data Axis { span: Span } where span.from < span.until

// Covers the planning date and every movement, with a little room on each side.
pub fn Axis.of(plan: Plan, today: Day) -> Axis {
  var from = today, until = today + 7
  for stay in plan.proposals.flat_map(it => it.booking.stays()) {
    from = min(from, stay.span.from)
    until =
      max(until, if stay.span.until == forever { stay.span.from + 7 } else { stay.span.until })
  }

  Axis { span: Span { from: from - 1, until: until + 1 } }
}

pub fn Axis.nearest(self, day: Int) -> Day { day.clamp(@span.from, @span.until - 1) }

// The number of days from the left edge to the start of `day`, which stops at the right edge.
fn Axis.offset(self, day: Int) -> Int { min(day, @span.until) - @span.from }

pub fn Axis.percent(self, day: Int) -> F64 { 100.0 * F64(@offset(day)) / F64(@span.length()) }

pub fn Axis.width(self, span: Span) -> F64 { @percent(span.until) - @percent(span.from) }

pub fn Axis.day_at(self, fraction: F64) -> Day {
  @span.from + (fraction * F64(@span.length())).floor().to_int_clamped(0, @span.length() - 1)
}

// Mondays, as many weeks apart as it takes for their labels to fit.
pub fn Axis.ticks(self) -> List<Day> {
  step = 7 * @span.length().ceil_div(7 * max_ticks)
  var ticks = List<Day>(), day = @span.from + (8 - days.to_date(@span.from).weekday()) % 7
  while day + step / 2 < @span.until {
    ticks.push(day)
    day += step
  }

  ticks
}

// How far down a limit's chart this value is. The top is just above both the limit and the peak.
fn level(exposure: Exposure, value: Int) -> Int {
  height - value * (height * 9 / 10) / max(1, max(exposure.limit.history.latest, exposure.peak))
}

// One figure of a limit, with the days that have it. A limit only rises, so those are in one run.
pub data LimitLine { left: Int, right: Int, level: Int }

pub fn limit_lines(exposure: Exposure, axis: Axis) -> List<LimitLine> {
  var lines = Map<Int, LimitLine>()
  for period in exposure.periods {
    span = period.span.overlap(axis.span) else continue
    (left, right) = (axis.offset(span.from), axis.offset(span.until))
    line = LimitLine { left, right, level: level(exposure, period.limit) }
    lines.get_or_insert(period.limit, line).right = right
  }

  lines.values()
}

// One stay's layer in a stacked chart. Its span has just the days that count there. `outline` is
// an SVG path, with a box for each period.
pub data Band { stay: Stay, outline: Text }

pub fn bands(exposure: Exposure, axis: Axis) -> List<Band> {
  var outlines = Map<Stay, Text>()
  for period in exposure.periods {
    (left, right) = (axis.offset(period.span.from), axis.offset(period.span.until))
    var stacked = 0

    cargo = period.cargo.map(stay => {
      span = exposure.limit.scope.spans_of(stay).first_where(it => it.covers(period.span.from))
      Stay { ..stay, span: span else panic("a period's cargo counts on its days") }
    })

    // Cargo that stays longest goes at the bottom, so that the layers seldom shift.
    for stay in cargo.sorted_by(it => (-it.span.until, it.span.from)) {
      bottom = level(exposure, stacked)
      stacked += stay.value
      top = level(exposure, stacked)
      outlines.get_or_insert(stay, "").add("M{left} {bottom}V{top}H{right}V{bottom}Z")
    }
  }

  outlines.map((stay, outline) => Band { stay, outline })
}
