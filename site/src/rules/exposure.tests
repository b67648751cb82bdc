import ./route { Id }

const singapore = Limit {
  scope: :port(1),
  name: "Singapore",
  history: LimitHistory { latest: 100 },
}

fn stay(shipment: Id, value: Amount, from: Day, until: Day, is_pinned: Bool = false) -> Stay {
  Stay { shipment, value, place: :port(1), span: Span { from, until }, is_pinned }
}

fn breaches(stays: [Stay]) -> List<Text> {
  measure(singapore, stays, 0).breaches.map(breach => {
    span = breach.period.span
    ids = breach.period.cargo.map(it => "{it.shipment}").join("+")
    "{span.from}..{span.until} {ids} {if breach.is_pinned { "pinned" } else { "open" }}"
  })
}

test "a value equal to the limit is within it, and one pound more isn't" {
  expect breaches([stay(1, 60, 5, 9), stay(2, 40, 7, 12)]).is_empty()
  expect breaches([stay(1, 60, 5, 9), stay(2, 41, 7, 12)]) == ["7..9 1+2 open"]
}

test "cargo that leaves on the day that other cargo lands doesn't meet it" {
  expect breaches([stay(1, 90, 5, 9), stay(2, 90, 9, 12)]).is_empty()
}

test "a breach is pinned only while pinned cargo alone is over the limit" {
  stays = [stay(3, 50, 1, 20), stay(1, 70, 5, 9, true), stay(2, 70, 8, forever, true)]
  expect breaches(stays) == ["5..8 3+1 open", "8..9 3+1+2 pinned", "9..20 3+2 open"]
  expect measure(singapore, stays, 0).raise() == 90
}

test "cargo elsewhere isn't counted" {
  exposure = measure(singapore, [Stay { ..stay(1, 500, 5, 9), place: :vessel(1) }], 0)
  expect exposure.peak == 0 and exposure.raise() == 0 and exposure.on(6).cargo.is_empty()
}

test "the raise is the highest day's excess, to the pound" {
  (second, raise) = each((39, 0), (40, 0), (41, 1), (42, 2))
  expect measure(singapore, [stay(1, 60, 5, 9), stay(2, second, 7, 12)], 0).raise() == raise
}

// Days 5 and 6 have 150, days 7 and 8 have 180, and there's 130 from day 9 to day 11.
test "the raise goes by the planning date and the days after it, and the peak by all days" {
  (today, raise, ahead) = each((0, 80, 3), (8, 80, 2), (9, 30, 1), (11, 30, 1), (12, 0, 0))
  stays = [stay(1, 50, 5, 9), stay(2, 100, 5, 12), stay(3, 30, 7, forever)]
  exposure = measure(singapore, stays, today)
  expect exposure.raise() == raise and exposure.peak == 180
  expect exposure.breaches_ahead().size == ahead
  expect exposure.earlier_breaches() + exposure.breaches_ahead() == exposure.breaches
  expect exposure.breaches.map(it => it.period.span.from) == [5, 7, 9]
}
