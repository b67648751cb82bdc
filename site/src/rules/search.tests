import ./days { Span }
import ./history { LimitHistory }

fn limits_of(amount: Int) -> List<Limit> {
  List.filled_by(3, id => Limit {
    scope: :port(id),
    name: "",
    history: LimitHistory { latest: amount },
  })
}

// Each choice is two short stays in a row, among few places and days, so that cargo often meets.
fn puzzle(seed: Int, shipments: Size) -> List<List<Choice>> {
  var dice = random.new(seed)
  List.filled_by(shipments, shipment => {
    value = 1 + dice.below(9)
    List.filled_by(1 + dice.below(4), _ => {
      var stays = List<Stay>(), from = dice.below(5)
      for _ in 0..2 {
        span = Span { from, until: from + 1 + dice.below(3) }
        stays.push(Stay { shipment, value, place: :port(dice.below(3)), span, is_pinned: false })
        from = span.until
      }

      Choice {
        stays,
        own_cost: Cost { days_late: dice.below(2), slowness: dice.below(9) },
        is_current: dice.below(3) == 0,
      }
    })
  })
}

// Counts the cost a day at a time, with no ledger.
fn plain_cost(chosen: [Choice], limits: [Limit]) -> Cost {
  stays = chosen.flat_map(it => it.stays)
  var raise = 0, excess = 0
  for limit in limits {
    var worst = 0
    for day in 0..12 {
      here = stays.filter(
        it => it.place == :port(limit.scope.id()) and it.span.from <= day < it.span.until
      )
      over = max(0, here.sum(it => it.value) - limit.history.latest)
      worst = max(worst, over)
      excess += over
    }

    raise += worst
  }

  days_late = chosen.sum(it => it.own_cost.days_late)
  Cost { raise, excess, days_late, slowness: chosen.sum(it => it.own_cost.slowness) }
}

fn least_cost(chosen: [Choice], rest: [List<Choice>], limits: [Limit]) -> Cost {
  next = rest.first() else return plain_cost(chosen, limits)
  next.map(it => least_cost(chosen + [it], rest[1..], limits)).min() else panic("there's a choice")
}

fn cost_of(outcome: Outcome, choices: [List<Choice>], limits: [Limit]) -> Cost {
  plain_cost(List.filled_by(choices.size, i => choices[i][outcome.picks[i]]), limits)
}

type Few = Int where 0 <= it <= 6
type Tight = Int where 0 <= it <= 20

test "the search does as well as trying every plan" (seed: u16, shipments: Few, limit: Tight) {
  (choices, limits) = (puzzle(seed, shipments), limits_of(limit))
  outcome = choose(choices, limits)
  expect outcome.is_best
  expect cost_of(outcome, choices, limits) == least_cost([], choices, limits)
}

test "a hurried search only says it's best when it is" (seed: u16, limit: Tight, effort: u8) {
  (choices, limits) = (puzzle(seed, 6), limits_of(limit))
  outcome = choose(choices, limits, effort: Int(effort) + 1)
  if outcome.is_best {
    expect cost_of(outcome, choices, limits) == least_cost([], choices, limits)
  }
}

test "a puzzle that's too large to finish is still improved" {
  (choices, limits) = (puzzle(1, 80), limits_of(50))
  (greedy, searched) = (choose(choices, limits, effort: 1), choose(choices, limits, effort: 20_000))
  expect not searched.is_best
  expect cost_of(searched, choices, limits).raise < cost_of(greedy, choices, limits).raise
}
