// What a limit was on each day, given its latest figure and those that raises have replaced.
import ./days { Day, EnteredDay, forever }
import ./money { Amount }

// A figure that was replaced by a raise from the day `until`. A limit lists these oldest first.
pub data EarlierLimit { amount: Amount, until: EnteredDay }

// The days ahead have the latest figure, even if the date has been moved back to before a raise.
fn earlier_on(earlier: [EarlierLimit], day: Int, today: Day) -> read EarlierLimit? {
  if day >= today { return none }
  earlier.first_where(it => day < it.until)
}

pub fn limit_on(latest: Amount, earlier: [EarlierLimit], day: Int, today: Day) -> Amount {
  // Other claims are written in terms of this, so a slip here would change what they mean.
  claim if day >= today or earlier.is_empty() { result == latest }

  earlier_on(earlier, day, today)?.amount else latest
}

// The first day after `from` that has another figure.
pub fn next_change(earlier: [EarlierLimit], from: Day, today: Day) -> Day {
  require from < forever
  claim from < result and every day in from..result {
    earlier_on(earlier, day, today) == earlier_on(earlier, from, today)
  }

  earlier_on(earlier, from, today).map(it => min(it.until, today)) else forever
}

// Each day before `from` has the limit that it had, and each other has the `raised` figure. That's
// so on every planning date, except that its days ahead always have the raised figure.
pub spec fn is_raised(
  was: Amount,
  was_earlier: [EarlierLimit],
  raised: Amount,
  earlier: [EarlierLimit],
  from: Day,
) -> Bool {
  every today: Day {
    every day: Int {
      is_kept = day < from and day < today
      limit_on(raised, earlier, day, today)
        == if is_kept { limit_on(was, was_earlier, day, from) } else { raised }
    }
  }
}

// The earlier figures once a raise is made today. It replaces any made for today or a later date.
pub fn after_raise(
  latest: Amount,
  earlier: [EarlierLimit],
  today: EnteredDay,
) -> List<EarlierLimit> {
  claim every raised: Amount { is_raised(latest, earlier, raised, result, today) }

  kept = earlier.find_where(it => it.until >= today) else earlier.size
  earlier[..kept] + [EarlierLimit { amount: earlier.get(kept)?.amount else latest, until: today }]
}
