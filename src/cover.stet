// Finds the cheapest set of jobs whose pauses cool every board enough. That's a weighted covering
// problem, which is solved here by branch and bound.
import ./config { Cost }
import ./temperature { Warmth }

// A job that could be paused, and how much that would cool each board.
pub data Offer { cost: Cost, cooling: List<Warmth> }

// This is enough to try every set of 20 jobs. With more, the search may stop early, and then gives
// the cheapest set that it has found.
const max_steps = 1 << 21

// Returns the positions of the offers to take. They give each board its need, or all that the
// offers can give it if that's less. Among like offers, an earlier one is preferred.
pub fn cheapest(offers: [Offer], needs: [Int]) -> List<Int> {
  require offers.all(offer => offer.cooling.size == needs.size)

  reachable = List.filled_by(needs.size, board => needs[board].clamp(0, total(offers, board)))
  order = positions(offers.size)
    .filter(at => usefulness(offers[at], reachable) > 0)
    .sorted_by(at => -F64(usefulness(offers[at], reachable)) / F64(offers[at].cost))
  var search = Search.new(offers, order, reachable)
  search.explore(0, 0)
  search.best.sorted()
}

// Whether the offers together can meet every need in full.
pub fn is_possible(offers: [Offer], needs: [Int]) -> Bool {
  positions(needs.size).all(board => needs[board] <= total(offers, board))
}

fn positions(count: Size) -> List<Int> { List.filled_by(count, at => Int(at)) }

// How much all of the offers together would cool a board.
fn total(offers: [Offer], board: Int) -> Int { offers.sum(offer => Int(offer.cooling[board])) }

// How much of the cooling that's needed an offer would give.
fn usefulness(offer: Offer, needs: [Int]) -> Int {
  var useful = 0
  for board, need in needs { useful += max(min(offer.cooling[board], need), 0) }
  useful
}

// What some offers can do for one board. None of them cools it at a lower price than `best_buy`.
data Prospect { cooling: Int = 0, best_buy: Price = Price { cost: 1, cooling: 0 } }
data Price { cost: Cost, cooling: Warmth }

fn Prospect.plus(self, price: Price) -> Prospect {
  is_better = Int(price.cost) * @best_buy.cooling < Int(@best_buy.cost) * price.cooling
  Prospect {
    cooling: @cooling + price.cooling,
    best_buy: if is_better { price } else { @best_buy },
  }
}

// What the offers from each place in the order on can do for each board.
fn list_prospects(offers: [Offer], order: [Int], boards: Size) -> List<List<Prospect>> {
  var prospects = List.filled(order.size + 1, List.filled(boards, Prospect {}))
  for at, pick in reverse order {
    Offer { cost, cooling } = offers[pick]
    prospects[at] = List.filled_by(boards, board => {
      prospects[at + 1][board].plus(Price { cost, cooling: cooling[board] })
    })
  }

  prospects
}

// `order`, `taken` and `best` hold positions in `offers`.
type Search {
  offers: List<Offer>,
  order: List<Int>,
  prospects: List<List<Prospect>>,
  unmet: List<Int>,
  taken: List<Int> = [],
  best: List<Int>,
  best_cost: Int,
  steps_left: Int = max_steps,
}

fn Search.new(offers: [Offer], order: [Int], needs: [Int]) -> Search {
  Search {
    offers,
    order,
    prospects: list_prospects(offers, order, needs.size),
    unmet: needs,
    // Taking every offer always works, so that's the set to beat.
    best: order,
    best_cost: order.sum(pick => Int(offers[pick].cost)),
  }
}

// Whether the offers from `at` on might meet what's unmet, for less than the best so far.
fn Search.is_promising(self, at: Int, spent: Int) -> Bool {
  budget = @best_cost - spent - 1
  prospects = @prospects[at]
  for board, need in @unmet {
    Prospect { cooling, best_buy } = prospects[board]
    if need > cooling or need * best_buy.cost > budget * best_buy.cooling { return false }
  }

  true
}

fn Search.add(edit self, pick: Int) {
  @taken.push(pick)
  cooling = @offers[pick].cooling
  for board, edit need in @unmet { need -= cooling[board] }
}

// Undoes the latest `add`.
fn Search.put_back(edit self, pick: Int) {
  _ = @taken.pop()
  cooling = @offers[pick].cooling
  for board, edit need in @unmet { need += cooling[board] }
}

// Tries the sets that add offers from `at` on in the order to those that are taken.
fn Search.explore(edit self, at: Int, spent: Int) {
  if spent >= @best_cost or @steps_left == 0 { return }
  @steps_left -= 1
  if @unmet.all(need => need <= 0) {
    @best = @taken
    @best_cost = spent
    return
  }

  if not @is_promising(at, spent) { return }
  pick = @order[at]
  if usefulness(@offers[pick], @unmet) > 0 {
    @add(pick)
    @explore(at + 1, spent + @offers[pick].cost)
    @put_back(pick)
  }

  @explore(at + 1, spent)
}
