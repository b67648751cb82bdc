// Picks one booking for each shipment, so that together they cost as little as possible.
//
// It starts from the current plan or a greedy one, and then tries every plan that could still beat
// the best so far. If there are too many of those, it replans a few shipments at a time. Effort is
// counted in steps and not in seconds, so the same book always gets the same plan.
import random
import ./booking { Stay }
import ./exposure { Limit }
import ./ledger { Cost, Entry, Ledger }

// The number of bookings that each stage of the search may price.
const usual_effort = 150_000

const group_size = 5

// One way that a shipment could go. `own_cost` is the part that no other cargo affects.
pub data Choice { stays: List<Stay>, own_cost: Cost, is_current: Bool = false }

// `picks` has a position in each shipment's choices. If `is_best`, no other picks cost less.
pub data Outcome { picks: List<Size>, is_best: Bool }

type Option { entry: Entry, own_cost: Cost, is_current: Bool }

type Search {
  ledger: Ledger,
  options: List<List<Option>>,
  picks: List<Size>,
  best_picks: List<Size> = [],
  best_cost: Cost = Cost {},
  effort_left: Int = 0,
}

pub fn choose(choices: [List<Choice>], limits: [Limit], effort: Int = usual_effort) -> Outcome {
  require choices.all(it => not it.is_empty())

  var search = Search(choices, limits)
  order = search.hardest_first()
  open = order.filter(shipment => choices[shipment].size > 1)
  var fresh = copy search
  fresh.book_greedily(order, keeps_current: false)
  search.book_greedily(order, keeps_current: true)
  if fresh.best_cost < search.best_cost { search = fresh }

  search.effort_left = effort
  search.replan(open)
  if search.effort_left <= 0 {
    search.effort_left = effort
    search.replan_in_groups(open)

    // A better plan to beat rules out more, so the full search may finish this time.
    search.effort_left = effort
    search.replan(open)
  }

  Outcome { is_best: search.effort_left > 0, picks: search.best_picks }
}

fn Search.new(choices: [List<Choice>], limits: [Limit]) -> Search {
  ledger = Ledger(limits, choices.flat_map(ways => ways.flat_map(it => it.stays)))
  options = choices.map(ways => {
    ways.map(it => Option {
      entry: ledger.entry_for(it.stays),
      own_cost: it.own_cost,
      is_current: it.is_current,
    })
  })

  Search { ledger, options, picks: List<Size>.filled(choices.size, 0) }
}

// Shipments that have no choice come first, and then the most valuable.
fn Search.hardest_first(self) -> List<Size> {
  shipments = List<Size>.filled_by(@options.size, i => i)
  shipments.sorted_by(it => (@options[it].size > 1, -@options[it][0].entry.value))
}

fn Search.prices(edit self, shipment: Size) -> List<Cost> {
  @effort_left -= @options[shipment].size
  @options[shipment].map(option => @ledger.price(option.entry).plus(option.own_cost))
}

fn cheapest_first(prices: [Cost]) -> List<Size> {
  List<Size>.filled_by(prices.size, i => i).sorted_by(pick => prices[pick])
}

fn Search.book_greedily(edit self, shipments: [Size], keeps_current: Bool) {
  for shipment in shipments {
    prices = @prices(shipment)
    current = @options[shipment].find_where(it => keeps_current and it.is_current)
    pick = current else cheapest_first(prices)[0]
    @picks[shipment] = pick
    @ledger.add(@options[shipment][pick].entry)
    @best_cost = @best_cost.plus(prices[pick])
  }

  @best_picks = @picks
}

// Finds the best bookings for `group`, while all others stay as they are. The ledger holds the best
// plan both before and after.
fn Search.replan(edit self, group: [Size]) {
  var cost = @best_cost
  for shipment in group {
    option = @options[shipment][@best_picks[shipment]]
    @ledger.remove(option.entry)
    cost = cost.minus(@ledger.price(option.entry).plus(option.own_cost))
  }

  @picks = @best_picks
  @try_all(group, cost)
  for shipment in group { @ledger.add(@options[shipment][@best_picks[shipment]].entry) }
}

fn Search.try_all(edit self, unbooked: [Size], cost: Cost) {
  if @effort_left <= 0 or not @could_beat_best(unbooked, cost) { return }
  shipment = unbooked.first() else {
    (@best_cost, @best_picks) = (cost, @picks)
    return
  }

  prices = @prices(shipment)
  for pick in cheapest_first(prices) {
    if cost.plus(prices[pick]) >= @best_cost { break }
    @picks[shipment] = pick
    @ledger.add(@options[shipment][pick].entry)
    @try_all(unbooked[1..], cost.plus(prices[pick]))
    @ledger.remove(@options[shipment][pick].entry)
  }
}

// Supposes that each unbooked shipment gets its cheapest booking, with none in another's way. Their
// raises aren't added up, since one raise can make room for several.
fn Search.could_beat_best(edit self, unbooked: [Size], cost: Cost) -> Bool {
  var least = cost
  for shipment in unbooked {
    prices = @prices(shipment)
    affordable = prices.filter(price => cost.raise + price.raise <= @best_cost.raise)
    raise = affordable.map(price => price.raise).min() else return false
    rest = affordable.map(price => Cost { ..price, raise: 0 }).min() else return false
    least = Cost { ..least.plus(rest), raise: max(least.raise, cost.raise + raise) }
    if least >= @best_cost { return false }
  }

  least < @best_cost
}

// Each group is a shipment, and some of the cargo that it meets now or would meet if it moved.
fn Search.replan_in_groups(edit self, open: [Size]) {
  var dice = random.new(1)
  while @effort_left > 0 {
    mover = open[dice.below(open.size)]
    here = @options[mover][@best_picks[mover]].entry
    there = @options[mover][dice.below(@options[mover].size)].entry
    var others = open.filter(other => {
      entry = @options[other][@best_picks[other]].entry
      other != mover and (entry.meets(here) or entry.meets(there))
    })

    dice.shuffle(edit others)
    others.truncate(group_size - 1)
    @effort_left -= open.size
    @replan([mover] + others)
  }
}
