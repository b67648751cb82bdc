// What the screens ask of a plan: which limits are broken or tight, and each place's peak.
import ./book { Book, Port }
import ./exposure { Exposure, measure }
import ./figures
import ./history { LimitHistory }
import ./plan { Plan, limit_with_ships, stays_of }
import ./scope { Scope }

// The limits that are broken on a day ahead, and so need raising. Those that pinned cargo breaks
// then come first, then the worst.
pub fn broken_ahead(plan: Plan) -> List<Exposure> {
  claim every it in plan.exposures { it.raise() == 0 or result.has(it) }
  claim every it in result { it.raise() > 0 and plan.exposures.has(it) }
  claim result.size == plan.exposures.count(it => it.raise() > 0)

  over = plan.exposures.filter(it => it.raise() > 0)
  over.sorted_by(it => (not it.is_broken_ahead_by_pins(), -it.raise()))
}

// The limits with a breach that ended before the planning date. Some may need raising too.
pub fn broken_earlier(plan: Plan) -> List<Exposure> {
  claim every it in plan.exposures {
    result.has(it) == any breach in it.breaches { not breach.is_ahead }
  }

  claim every it in result { plan.exposures.has(it) }

  plan.exposures.filter(it => not it.earlier_breaches().is_empty())
}

// The limit with the least to spare, of those that any cargo counts against on a day ahead.
pub fn tightest(plan: Plan) -> Exposure? {
  claim (result is none) == every it in plan.exposures { it.peak_ahead <= 0 }
  claim if result is some(tightest) {
    plan.exposures.has(tightest) and tightest.peak_ahead > 0 and every it in plan.exposures {
      it.peak_ahead <= 0 or tightest.spare() <= it.limit.history.latest - it.peak_ahead
    }
  }

  plan.exposures.filter(it => it.peak_ahead > 0).min_by(it => it.spare())
}

pub fn peak_at(plan: Plan, scope: Scope) -> Int {
  plan.exposures.first_where(it => it.limit.scope == scope)?.peak
    else panic("every place is measured")
}

// This is measured on request, since a port that has no second limit has no such exposure.
pub fn peak_with_ships(plan: Plan, book: Book, port: Port) -> Int {
  claim figures.is_peak(result, figures.with_ships(book, port.id), plan.proposals, 0)

  // A peak doesn't depend on the limit, so any figure will do for measuring it.
  any_limit = limit_with_ships(book, port, LimitHistory { latest: 0 })
  measure(any_limit, stays_of(plan.proposals), book.today).peak
}
