// The search's running totals, which price one more booking quickly. Nothing that the page shows
// comes from here. The chosen bookings are measured afresh by exposure.stet.
import ./booking { Place, Stay }
import ./days { Day, forever }
import ./exposure { Limit }
import ./scope { Scope }

// Plans are compared by these in order, and less is better.
pub data Cost {
  // The sum of all the raises that limits would need.
  raise: Int = 0,
  // The value over a limit, added up over every limit and day.
  excess: Int = 0,
  days_late: Int = 0,
  slowness: Int = 0,
}

pub Cost is Ordered

pub fn Cost.plus(self, other: Cost) -> Cost {
  Cost {
    raise: @raise + other.raise,
    excess: @excess + other.excess,
    days_late: @days_late + other.days_late,
    slowness: @slowness + other.slowness,
  }
}

pub fn Cost.minus(self, other: Cost) -> Cost {
  Cost {
    raise: @raise - other.raise,
    excess: @excess - other.excess,
    days_late: @days_late - other.days_late,
    slowness: @slowness - other.slowness,
  }
}

// One limit's totals. Its time is cut into slots at the days when cargo could come or go, and
// `values[i]` is what it holds from `cuts[i]` until `cuts[i + 1]`.
type Account { scope: Scope, limit: Int, cuts: List<Day>, values: List<Int>, peak: Int = 0 }

// `positions` has the accounts that each place's cargo can count in.
pub type Ledger { accounts: List<Account>, positions: Map<Place, List<Size>>, horizon: Day }

// A booking, as the slots that it fills in each account.
pub type Entry { pub readonly value: Int, slots: List<(Size, List<Size>)> }

// `possible` has every stay that might be entered.
pub fn Ledger.new(limits: [Limit], possible: [Stay]) -> Ledger {
  // An endless wait is cut off just after all else is over, which keeps the sums small.
  last_change =
    possible.map(it => if it.span.until < forever { it.span.until } else { it.span.from })
  var ledger = Ledger { accounts: [], positions: Map(), horizon: (last_change.max() else 0) + 1 }
  var by_place = Map<Place, List<Stay>>()
  for stay in possible { by_place.get_or_insert(stay.place, []).push(stay) }
  for position, limit in limits {
    var days = Set<Day>()
    for place in limit.scope.places() {
      ledger.positions.get_or_insert(place, []).push(position)
      stays = by_place.get(place) else continue
      for stay in stays {
        for span in limit.scope.spans_of(stay) {
          days.add(span.from)
          days.add(min(span.until, ledger.horizon))
        }
      }
    }

    cuts = days.keys().sorted()
    values = List.filled(cuts.size, 0)
    ledger.accounts.push(Account { scope: limit.scope, limit: limit.history.latest, cuts, values })
  }

  ledger
}

// `stays` are those of one booking.
pub fn Ledger.entry_for(self, stays: [Stay]) -> Entry {
  var slots = Map<Size, List<Size>>()
  for stay in stays {
    positions = @positions.get(stay.place) else panic("every place has a limit")
    for position in positions {
      account = @accounts[position]
      for span in account.scope.spans_of(stay) {
        for slot, day in account.cuts {
          if span.covers(day) and day < @horizon { slots.get_or_insert(position, []).push(slot) }
        }
      }
    }
  }

  Entry { value: stays.first()?.value else 0, slots: slots.map((at, filled) => (at, filled)) }
}

// What adding this entry would add to the cost.
pub fn Ledger.price(self, entry: Entry) -> Cost {
  var raise = 0, excess = 0
  for (position, slots) in entry.slots {
    account = @accounts[position]
    needed_before = max(account.limit, account.peak)
    var needed = needed_before
    for slot in slots {
      value = account.values[slot] + entry.value
      if value <= account.limit { continue }
      needed = max(needed, value)
      length = account.cuts[slot + 1] - account.cuts[slot]
      excess += min(value - account.limit, entry.value) * length
    }

    raise += needed - needed_before
  }

  Cost { raise, excess }
}

pub fn Ledger.add(edit self, entry: Entry) { @post(entry, entry.value) }

pub fn Ledger.remove(edit self, entry: Entry) { @post(entry, -entry.value) }

fn Ledger.post(edit self, entry: Entry, change: Int) {
  for (position, slots) in entry.slots {
    edit account = @accounts[position]
    for slot in slots { account.values[slot] += change }
    account.peak = account.values.max() else 0
  }
}

// Whether the two bookings ever count against the same limit at once.
pub fn Entry.meets(self, other: Entry) -> Bool {
  @slots.any(mine => other.slots.any(theirs => {
    mine.0 == theirs.0 and mine.1.any(slot => theirs.1.has(slot))
  }))
}
