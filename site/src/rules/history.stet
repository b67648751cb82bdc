// What a limit was on each day, and what a raise or a correction does to that. Vessels, ports and
// second limits all follow these rules.
import ./days { Day, EnteredDay, forever }
import ./money { Amount }

// A figure that was replaced by a raise from the day `until`.
pub data EarlierLimit { amount: Amount, until: EnteredDay }

// `latest` is the figure for the days ahead. The `earlier` ones are oldest first.
pub data LimitHistory { latest: Amount, earlier: List<EarlierLimit> = [] }

// The days ahead have the latest figure, even if the date has been moved back to before a raise.
fn LimitHistory.earlier_on(self, day: Int, today: Day) -> read EarlierLimit? {
  if day >= today { return none }
  @earlier.first_where(it => day < it.until)
}

pub fn LimitHistory.on(self, day: Int, today: Day) -> Amount {
  // The claims on breaches and on raises are written in terms of this. A day that has passed has
  // the figure that the first raise after it replaced, and any other day has the latest.
  claim if day >= today or every it in @earlier { it.until <= day } { result == @latest }
  claim every i, raise in @earlier {
    is_first_after = day < raise.until and every it in @earlier[..i] { it.until <= day }
    if day < today and is_first_after { result == raise.amount }
  }

  @earlier_on(day, today)?.amount else @latest
}

// The first day after `from` that has another figure.
pub fn LimitHistory.next_change(self, from: Day, today: Day) -> Day {
  require from < forever
  claim from < result
    and every day in from..result { @earlier_on(day, today) == @earlier_on(from, today) }

  @earlier_on(from, today).map(it => min(it.until, today)) else forever
}

// Each day before `from` has the limit that it had, and each other has the `raised` figure. That's
// so on every planning date, except that its days ahead always have the raised figure.
pub spec fn is_raised(now: LimitHistory, was: LimitHistory, raised: Amount, from: Day) -> Bool {
  now.latest == raised and every today: Day {
    every day: Int {
      is_kept = day < from and day < today
      now.on(day, today) == if is_kept { was.on(day, from) } else { raised }
    }
  }
}

// A raise applies from `today`. It replaces any that was made for today or a later date.
pub fn LimitHistory.raised_to(self, amount: Amount, today: EnteredDay) -> LimitHistory {
  claim is_raised(result, self, amount, today)

  kept = @earlier.find_where(it => it.until >= today) else @earlier.size
  replaced = EarlierLimit { amount: @earlier.get(kept)?.amount else @latest, until: today }
  LimitHistory { latest: amount, earlier: @earlier[..kept] + [replaced] }
}

// A form that's saved with the same figure keeps the earlier ones. Any other figure is a
// correction, which applies to every day.
pub fn after_typing(typed: Amount, take saved: LimitHistory?) -> LimitHistory {
  if saved is some(was) and was.latest == typed { return was }
  LimitHistory { latest: typed }
}
