// Finds the cheapest set of jobs whose pauses cool every board enough. That's a weighted covering
// problem, which is solved here by branch and bound.
import ./config { Cost }
import ./temperature { Warmth }

// A job that could be paused, and how much that would cool each board.
pub data Offer { cost: Cost, cooling: List<Warmth> }

// This is enough to try every set of 20 jobs. With more, the search may stop early, and then gives
// the cheapest set that it has found.
const max_steps = 1 << 21

// Returns the positions of the offers to take. They give each board its need, or all that the
// offers can give it if that's less. Among like offers, an earlier one is preferred.
pub fn cheapest(offers: [Offer], needs: [Int]) -> List<Int> {
  require offers.all(offer => offer.cooling.size == needs.size)

  reachable = List.filled_by(needs.size, board => needs[board].clamp(0, total(offers, board)))
  order = positions(offers.size)
    .filter(at => usefulness(offers[at], reachable) > 0)
    .sorted_by(at => -F64(usefulness(offers[at], reachable)) / F64(offers[at].cost))
  var search = Search.new(order.map(at => copy offers[at]), reachable)
  search.explore(0, 0)
  search.best.map(at => order[at]).sorted()
}

// Whether the offers together can meet every need in full.
pub fn is_possible(offers: [Offer], needs: [Int]) -> Bool {
  positions(needs.size).all(board => needs[board] <= total(offers, board))
}

fn positions(count: Size) -> List<Int> { List.filled_by(count, at => Int(at)) }

// How much all of the offers together would cool a board.
fn total(offers: [Offer], board: Int) -> Int { offers.sum(offer => Int(offer.cooling[board])) }

// How much of the cooling that's needed an offer would give.
fn usefulness(offer: Offer, needs: [Int]) -> Int {
  var useful = 0
  for board, need in needs { useful += max(min(offer.cooling[board], need), 0) }
  useful
}

// What the offers from some position on can do for one board.
data Prospect { cooling: Int = 0, lowest_price: F64 = F64.infinity() }

type Search {
  offers: List<Offer>,
  prospects: List<List<Prospect>>,  // by position, and then by board
  unmet: List<Int>,
  taken: List<Int> = [],
  best: List<Int>,
  best_cost: Int,
  steps_left: Int = max_steps,
}

fn Search.new(take offers: List<Offer>, needs: [Int]) -> Search {
  var prospects = List.filled(offers.size + 1, List.filled(needs.size, Prospect {}))
  for at, offer in reverse offers {
    for board, cooling in offer.cooling {
      later = prospects[at + 1][board]
      price = F64(offer.cost) / F64(cooling)
      prospects[at][board] = Prospect {
        cooling: later.cooling + cooling,
        lowest_price: min(later.lowest_price, price),
      }
    }
  }

  // Taking every offer always works, so that's the set to beat.
  best = positions(offers.size)
  best_cost = offers.sum(offer => Int(offer.cost))
  Search { offers, prospects, unmet: copy needs, best, best_cost }
}

// Whether the offers from `at` on might meet what's unmet, for less than the best so far.
fn Search.is_promising(self, at: Int, spent: Int) -> Bool {
  // Costs are whole numbers, so a better set is cheaper by 1, and the half absorbs any rounding.
  budget = F64(@best_cost - spent) - 0.5
  for board, need in @unmet {
    prospect = @prospects[at][board]
    if need > prospect.cooling or (need > 0 and F64(need) * prospect.lowest_price > budget) {
      return false
    }
  }

  true
}

// Tries the sets that add offers from `at` on to those that are taken.
fn Search.explore(edit self, at: Int, spent: Int) {
  if spent >= @best_cost or @steps_left == 0 { return }
  @steps_left -= 1
  if @unmet.all(need => need <= 0) {
    @best = @taken
    @best_cost = spent
    return
  }

  if not @is_promising(at, spent) { return }
  if usefulness(@offers[at], @unmet) > 0 {
    @taken.push(at)
    for board, cooling in @offers[at].cooling { @unmet[board] -= cooling }
    @explore(at + 1, spent + @offers[at].cost)
    for board, cooling in @offers[at].cooling { @unmet[board] += cooling }
    _ = @taken.pop()
  }

  @explore(at + 1, spent)
}
