// How value builds up against one limit, and when that breaks it.
import ./book { Book }
import ./booking { Stay }
import ./days { Day, Span, forever }
import ./history { LimitHistory }
import ./money { Amount }
import ./scope { Scope }

pub data Limit { scope: Scope, name: Text, history: LimitHistory }

// A run of days on which the same cargo counts against the same figure, and none of it changes its
// place.
pub data Period { span: Span, limit: Amount, cargo: List<Stay>, value: Int, pinned_value: Int }

// A period over its limit. If `is_pinned`, the pinned cargo alone is over it. If `is_ahead`, it
// lasts until the planning date or later.
pub data Breach { period: Period, is_pinned: Bool, is_ahead: Bool }

pub data Exposure {
  limit: Limit,
  periods: List<Period>,
  breaches: List<Breach>,
  peak: Int,
  // The highest figure on the planning date or after it.
  peak_ahead: Int,
}

// Tells limits apart in a list. A port's two share an id, and a vessel may share a port's name.
pub fn Limit.list_key(self) -> Text { "{@scope.id()} {@name}" }

// Raises this limit, and no other, from the book's planning date.
pub fn Limit.raise_in(self, edit book: Book, amount: Amount) {
  match @scope {
    :vessel(id) | :port(id) => book.raise_limit(:own(id), amount)
    :with_ships(id, _) => book.raise_limit(:with_ships(id), amount)
  }
}

pub spec fn cargo_at(stays: [Stay], scope: Scope, day: Int) -> [Stay] {
  opaque

  stays
    .filter(stay => stay.span.from <= day < stay.span.until)
    .filter(stay => scope.takes_in(stay.place, day))
}

pub spec fn value_at(stays: [Stay], scope: Scope, day: Int) -> Int {
  cargo_at(stays, scope, day).sum(stay => stay.value)
}

pub spec fn pinned_value_at(stays: [Stay], scope: Scope, day: Int) -> Int {
  cargo_at(stays, scope, day).sum(stay => if stay.is_pinned { stay.value } else { 0 })
}

// These periods run from day 0 to just before `until`, with no gap or overlap, and none is empty.
pub spec fn are_end_to_end(periods: [Period], until: Int) -> Bool {
  (periods.last()?.span.until else 0) == until and every i, period in periods {
    period.span.from < period.span.until
      and period.span.from == if i == 0 { 0 } else { periods[i - 1].span.until }
  }
}

pub fn measure(limit: Limit, stays: [Stay], today: Day) -> Exposure {
  claim result.limit == limit

  // The charts are drawn from the periods, which have every day once, with the cargo that's there.
  claim are_end_to_end(result.periods, forever)
  claim every day in 0..forever {
    any period in result.periods { period.span.covers(day) }
  }

  claim every period in result.periods {
    every day in period.span.from..period.span.until {
      period.cargo == cargo_at(stays, limit.scope, day)
        and period.value == value_at(stays, limit.scope, day)
        and period.pinned_value == pinned_value_at(stays, limit.scope, day)
    }
  }

  // Each of a period's days has the limit that it gives.
  claim every period in result.periods {
    every day in period.span.from..period.span.until {
      period.limit == limit.history.on(day, today)
    }
  }

  // A breach is one of those periods, so it has some days, and the right total.
  claim every breach in result.breaches { result.periods.has(breach.period) }

  // A day on which pinned cargo breaks the limit is always in a breach that's marked as pinned.
  claim every day in 0..forever {
    if pinned_value_at(stays, limit.scope, day) > limit.history.on(day, today) {
      any breach in result.breaches { breach.is_pinned and breach.period.span.covers(day) }
    }
  }

  // Any other day over the limit is in a breach too.
  claim every day in 0..forever {
    if value_at(stays, limit.scope, day) > limit.history.on(day, today) {
      any breach in result.breaches { breach.period.span.covers(day) }
    }
  }

  // Each day of a breach is over the limit, and the breach names just the cargo that's there.
  claim every breach in result.breaches {
    every day in breach.period.span.from..breach.period.span.until {
      breach.period.cargo == cargo_at(stays, limit.scope, day)
        and value_at(stays, limit.scope, day) > limit.history.on(day, today)
        and breach.is_pinned
          == (pinned_value_at(stays, limit.scope, day) > limit.history.on(day, today))
    }
  }

  claim every breach in result.breaches { breach.is_ahead == (breach.period.span.until > today) }

  // The peak is the lowest limit that would do.
  claim every day in 0..forever { value_at(stays, limit.scope, day) <= result.peak }
  claim result.peak == 0
    or any day in 0..forever { value_at(stays, limit.scope, day) == result.peak }

  // The peak ahead is the lowest that would do from the planning date on.
  claim every day in today..forever { value_at(stays, limit.scope, day) <= result.peak_ahead }
  claim result.peak_ahead == 0
    or any day in today..forever { value_at(stays, limit.scope, day) == result.peak_ahead }

  // It's at least as high as each breach ahead, and if it's over the limit, it's one of them.
  claim every breach in result.breaches {
    not breach.is_ahead or limit.history.latest < breach.period.value <= result.peak_ahead
  }

  claim result.peak_ahead <= limit.history.latest or any breach in result.breaches {
    breach.is_ahead and breach.period.value == result.peak_ahead
  }

  periods = split_into_periods(ever_counted(stays, limit.scope), limit, today)
  breaches = find_breaches(periods, today)
  peak = peak_of(periods)
  peak_ahead = peak_of(periods.filter(period => period.span.reaches(today)))

  // What's true of a period is true of each of its days.
  prove every period in periods {
    every day in period.span.from..period.span.until {
      period.cargo == cargo_at(stays, limit.scope, day)
        and period.value == value_at(stays, limit.scope, day)
        and period.pinned_value == pinned_value_at(stays, limit.scope, day)
    }
  }

  prove every day in 0..forever {
    any period in periods {
      period.span.covers(day)
        and period.limit == limit.history.on(day, today)
        and period.value == value_at(stays, limit.scope, day)
        and period.pinned_value == pinned_value_at(stays, limit.scope, day)
    }
  }

  prove every period in periods {
    period.span.from < forever and period.value == value_at(stays, limit.scope, period.span.from)
  }

  prove every period in periods {
    first = max(period.span.from, today)
    period.span.until <= today or period.value == value_at(stays, limit.scope, first)
  }

  Exposure { limit, periods, breaches, peak, peak_ahead }
}

// How much the limit has to rise, which is 0 if it holds on the days ahead.
pub fn Exposure.raise(self) -> Int {
  // It's enough, and nothing less would be.
  claim result >= 0 and @limit.history.latest + result >= @peak_ahead
  claim result == 0 or @limit.history.latest + result - 1 < @peak_ahead

  max(0, @peak_ahead - @limit.history.latest)
}

// What's left of the limit on its highest day ahead.
pub fn Exposure.spare(self) -> Int {
  claim @peak_ahead + result == @limit.history.latest

  @limit.history.latest - @peak_ahead
}

// The limit on the day of the peak, or the lowest if several such days differ.
pub fn Exposure.limit_at_peak(self) -> Amount {
  at_peak = @periods.filter(it => it.value == @peak)
  at_peak.map(it => it.limit).min() else panic("some period has the peak")
}

pub fn Exposure.breaches_ahead(self) -> List<Breach> {
  claim every it in @breaches { result.has(it) == it.is_ahead }
  claim every it in result { @breaches.has(it) }

  @breaches.filter(it => it.is_ahead)
}

pub fn Exposure.earlier_breaches(self) -> List<Breach> {
  // No breach is left out of both lists, or is in both.
  claim every it in @breaches { result.has(it) != @breaches_ahead().has(it) }
  claim every it in result { @breaches.has(it) }

  @breaches.filter(it => not it.is_ahead)
}

pub fn Exposure.is_broken_ahead_by_pins(self) -> Bool {
  @breaches.any(it => it.is_ahead and it.is_pinned)
}

pub fn Exposure.on(self, day: Day) -> read Period {
  claim @periods.has(result) and result.span.from <= day < result.span.until

  @periods.first_where(period => period.span.covers(day)) else panic("periods cover every day")
}

fn ever_counted(stays: [Stay], scope: Scope) -> List<Stay> {
  claim every day: Int { cargo_at(result, scope, day) == cargo_at(stays, scope, day) }

  stays.filter(stay => not scope.spans_of(stay).is_empty())
}

// Cuts all of time wherever cargo comes, goes or changes its place, and wherever the limit changes.
fn split_into_periods(stays: [Stay], limit: Limit, today: Day) -> List<Period> {
  claim every day in 0..forever {
    any period in result { period.span.covers(day) }
  }

  claim every period in result { is_true_to(period, stays, limit, today) }
  claim are_end_to_end(result, forever)

  var periods = List<Period>(), from: Day = 0
  while from < forever {
    period = period_from(from, stays, limit, today)
    from = period.span.until
    periods.push(period)
  }

  periods
}

spec fn is_true_to(period: Period, stays: [Stay], limit: Limit, today: Day) -> Bool {
  period.span.from < period.span.until
    and period.value == period.cargo.sum(stay => stay.value)
    and period.pinned_value == period.cargo.sum(stay => if stay.is_pinned { stay.value } else { 0 })
    and every day in period.span.from..period.span.until {
      period.cargo == cargo_at(stays, limit.scope, day)
        and period.limit == limit.history.on(day, today)
    }
}

fn period_from(from: Day, stays: [Stay], limit: Limit, today: Day) -> Period {
  require from < forever
  claim result.span.from == from and is_true_to(result, stays, limit, today)

  scope = limit.scope
  cargo_changes = stays.map(stay => scope.next_change(stay, from)).min() else forever
  until = min(cargo_changes, limit.history.next_change(from, today))
  cargo = stays.filter(stay => scope.counts(stay, from))
  prove every day in from..until { cargo == cargo_at(stays, scope, day) } by {
    prove every stay in stays { scope.counts(stay, day) == scope.counts(stay, from) }
    counted_on(stays, scope, day)
  }

  value = cargo.sum(stay => stay.value)
  pinned_value = cargo.sum(stay => if stay.is_pinned { stay.value } else { 0 })
  Period {
    span: Span { from, until },
    limit: limit.history.on(from, today),
    cargo,
    value,
    pinned_value,
  }
}

proof fn counted_on(stays: [Stay], scope: Scope, day: Int) {
  claim cargo_at(stays, scope, day) == stays.filter(it => scope.counts(it, day))

  if not stays.is_empty() { counted_on(stays[..stays.size - 1], scope, day) }
}

fn find_breaches(periods: [Period], today: Day) -> List<Breach> {
  claim every period in periods {
    if period.value > period.limit {
      any breach in result { breach.period == period }
    }
  }

  claim every breach in result {
    periods.has(breach.period)
      and breach.period.value > breach.period.limit
      and breach.is_pinned == (breach.period.pinned_value > breach.period.limit)
      and breach.is_ahead == (breach.period.span.until > today)
  }

  over = periods.filter(period => period.value > period.limit)
  over.map(period => Breach {
    period,
    is_pinned: period.pinned_value > period.limit,
    is_ahead: period.span.reaches(today),
  })
}

fn peak_of(periods: [Period]) -> Int {
  claim every period in periods { period.value <= result }
  claim result == 0 or any period in periods { period.value == result }

  periods.map(period => period.value).max() else 0
}
