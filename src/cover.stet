// Finds the cheapest set of jobs whose pauses cool every board enough. That's a weighted covering
// problem, which is solved here by branch and bound.
part proofs/cover

import ./config { Cost }
import ./temperature { Warmth }

// A job that could be paused, and how much that would cool each board.
pub data Offer { cost: Cost, cooling: List<Warmth> }

// This is enough to try every set of 20 jobs. With more, the search may stop early, and then gives
// the cheapest set that it has found.
const max_steps = 1 << 21

pub spec fn cooling_at(offers: [Offer], at: Int, board: Int) -> Int {
  claim result >= 0

  offer = offers.get(at) else return 0
  offer.cooling.get(board) else 0
}

// How much the offers at these positions cool a board.
pub spec fn given(offers: [Offer], picks: [Int], board: Int) -> Int {
  claim result >= 0

  picks.sum(at => cooling_at(offers, at, board))
}

pub spec fn cost_at(offers: [Offer], at: Int) -> Int {
  claim result >= 0

  offers.get(at)?.cost else 0
}

pub spec fn cost_of(offers: [Offer], picks: [Int]) -> Int {
  claim result >= 0

  picks.sum(at => cost_at(offers, at))
}

// The positions that are in both lists, in the order of the first.
pub spec fn among(picks: [Int], rival: [Int]) -> [Int] { picks.filter(at => rival.has(at)) }

// Each board gets its need, or all that the offers can give it if that's less.
pub spec fn cools_enough(offers: [Offer], picks: [Int], needs: [Int]) -> Bool {
  every board, need in needs {
    given(offers, picks, board) >= min(need, given(offers, range_list(0, offers.size), board))
  }
}

// These are positions in a list of `count` items, and none is repeated.
pub spec fn is_selection(picks: [Int], count: Int) -> Bool {
  (every at in picks { 0 <= at < count }) and picks.all_distinct(at => at)
}

// The offer cools some board that needs it.
pub spec fn helps(offers: [Offer], at: Int, needs: [Int]) -> Bool {
  any board, need in needs { need > 0 and cooling_at(offers, at, board) > 0 }
}

pub spec fn helpful(offers: [Offer], needs: [Int]) -> [Int] {
  range_list(0, offers.size).filter(at => helps(offers, at, needs))
}

// Some board that this pick cools would be short of its need without it.
pub spec fn falls_short_without(offers: [Offer], picks: [Int], pick: Int, needs: [Int]) -> Bool {
  any board, need in needs {
    own = cooling_at(offers, pick, board)
    own > 0 and given(offers, picks, board) - own < need
  }
}

// Returns the positions of the offers to take. They give each board its need, or all that the
// offers can give it if that's less. Among like offers, an earlier one is preferred.
pub fn cheapest(offers: [Offer], needs: [Int]) -> List<Int> {
  require offers.all(offer => offer.cooling.size == needs.size)

  // This holds even if the search stops early.
  claim is_selection(result, offers.size) and cools_enough(offers, result, needs)

  // With up to 20 offers that help, no set that cools enough costs less.
  claim every rival: List<Int> {
    picks = among(range_list(0, offers.size), rival)
    if helpful(offers, needs).size <= 20 and cools_enough(offers, picks, needs) {
      cost_of(offers, result) <= cost_of(offers, picks)
    }
  }

  reachable = List.filled_by(needs.size, board => needs[board].clamp(0, total(offers, board)))
  order = search_order(offers, reachable)
  var search = Search.new(offers, order, reachable)
  search.explore(0, 0)
  proof fewer_needs_fewer_helpful(offers, range_list(0, offers.size), reachable, needs)

  // 20 offers take under 2^21 steps, so that search is complete.
  prove order.size > 20 or search.steps_left > 0
  prove every rival: List<Int> {
    picks = among(range_list(0, offers.size), rival)
    if order.size <= 20 and cools_enough(offers, picks, needs) {
      cost_of(offers, search.best) <= cost_of(offers, picks)
    }
  } by {
    only_the_order_matters(offers, order, reachable, rival)
    prove meets(offers, among(order, rival), reachable)
  }

  spec found = search.best
  best = search.best.sorted()
  proof selection_reordered(best, found, offers.size)
  best
}

// Drops picks that the rest make needless, which a search that stops early may leave in its answer.
pub fn trimmed(offers: [Offer], picks: [Int], needs: [Int]) -> List<Int> {
  proved require is_selection(picks, offers.size) and cools_enough(offers, picks, needs)
  claim is_selection(result, offers.size) and cools_enough(offers, result, needs)
  claim cost_of(offers, result) <= cost_of(offers, picks)
  claim every pick in result { falls_short_without(offers, result, pick, needs) }

  var kept = copy picks
  while kept.find_last_where(pick => not is_needed(offers, kept, pick, needs)) is some(at) {
    _ = kept.remove(at)
  }

  kept
}

fn is_needed(offers: [Offer], picks: [Int], pick: Int, needs: [Int]) -> Bool {
  claim result == falls_short_without(offers, picks, pick, needs)

  positions(needs.size).any(board => {
    own = offers[pick].cooling[board]
    own > 0 and picks.sum(at => Int(offers[at].cooling[board])) - own < needs[board]
  })
}

// The offers that help at all, with the best value first.
fn search_order(offers: [Offer], needs: [Int]) -> List<Int> {
  proved require every offer in offers { offer.cooling.size == needs.size }
  claim is_permutation(result, helpful(offers, needs)) and is_selection(result, offers.size)
  claim every board, need in needs {
    need <= 0 or given(offers, result, board) == given(offers, range_list(0, offers.size), board)
  }

  useful = positions(offers.size).filter(at => usefulness(offers[at], needs) > 0)
  prove useful == helpful(offers, needs)

  order = useful.sorted_by(at => -F64(usefulness(offers[at], needs)) / F64(offers[at].cost))
  proof helpful_is_selection(offers, needs)
  proof selection_reordered(order, helpful(offers, needs), offers.size)
  order
}

fn positions(count: Size) -> List<Int> {
  claim result == range_list(0, count)

  List.filled_by(count, at => Int(at))
}

// How much all of the offers together would cool a board.
fn total(offers: [Offer], board: Int) -> Int {
  proved require every offer in offers { 0 <= board < offer.cooling.size }
  claim result == given(offers, range_list(0, offers.size), board)

  offers.sum(offer => Int(offer.cooling[board]))
}

// How much of the cooling that's needed an offer would give.
fn usefulness(offer: Offer, needs: [Int]) -> Int {
  proved require offer.cooling.size == needs.size
  claim (result > 0) == any board, need in needs { need > 0 and offer.cooling[board] > 0 }

  var useful = 0
  for board, need in needs { useful += max(min(offer.cooling[board], need), 0) }
  useful
}

// What some offers can do for one board. None of them cools it at a lower price than `best_buy`.
data Prospect { cooling: Int = 0, best_buy: Price = Price { cost: 1, cooling: 0 } }
data Price { cost: Cost, cooling: Warmth }

fn Prospect.plus(self, price: Price) -> Prospect {
  is_better = Int(price.cost) * @best_buy.cooling < Int(@best_buy.cost) * price.cooling
  Prospect {
    cooling: @cooling + price.cooling,
    best_buy: if is_better { price } else { @best_buy },
  }
}

// What the offers from each place in the order on can do for each board.
fn list_prospects(offers: [Offer], order: [Int], boards: Size) -> List<List<Prospect>> {
  claim are_prospects(result, offers, order, boards)

  var prospects = List.filled(order.size + 1, List.filled(boards, Prospect {}))
  for at, pick in reverse order {
    invariant every later in at..=order.size {
      is_row_of_prospects(prospects[later], offers, order[later..], boards)
    }

    Offer { cost, cooling } = offers[pick]
    prospects[at] = List.filled_by(boards, board => {
      prospects[at + 1][board].plus(Price { cost, cooling: cooling[board] })
    })
  }

  prospects
}

// `order`, `taken` and `best` hold positions in `offers`.
type Search {
  offers: List<Offer>,
  order: List<Int>,
  prospects: List<List<Prospect>>,
  needs: ProofOnly<List<Int>>,
  unmet: List<Int>,
  taken: List<Int> = [],
  best: List<Int>,
  best_cost: Int,
  steps_left: Int = max_steps,
}

fn Search.new(offers: [Offer], order: [Int], needs: [Int]) -> Search {
  Search {
    offers,
    order,
    prospects: list_prospects(offers, order, needs.size),
    needs: proof_only(needs),
    unmet: needs,
    // Taking every offer always works, so that's the set to beat.
    best: order,
    best_cost: order.sum(pick => Int(offers[pick].cost)),
  }
}

// Whether the offers from `at` on might meet what's unmet, for less than the best so far.
fn Search.is_promising(self, at: Int, cost_so_far: Int) -> Bool {
  proved require @is_set_up() and @has_reached(at) and cost_so_far < @best_cost
  claim result or @beats_all_from(at, cost_so_far, @unmet)

  budget = @best_cost - cost_so_far - 1
  prospects = @prospects[at]
  for board, need in @unmet {
    Prospect { cooling, best_buy } = prospects[board]
    if need > cooling or need * best_buy.cost > budget * best_buy.cooling {
      prove every rival: List<Int> {
        picks = among(@order[at..], rival)
        given(@offers, picks, board) < need or cost_of(@offers, picks) > budget
      } by {
        out_of_reach(prospects[board], @offers, @order[at..], rival, board, need, budget)
      }

      return false
    }
  }

  true
}

fn Search.add(edit self, pick: Int) {
  claim identical(self, Search { ..old self, taken: @taken, unmet: @unmet })
  claim @taken == old @taken + [pick] and @unmet.size == (old @unmet).size
  claim every board, need in @unmet {
    need == (old @unmet)[board] - cooling_at(@offers, pick, board)
  }

  @taken.push(pick)
  cooling = @offers[pick].cooling
  for board, edit need in @unmet { need -= cooling[board] }
}

// Undoes the latest `add`.
fn Search.put_back(edit self, pick: Int) {
  proved require @taken.last() == pick
  claim identical(self, Search { ..old self, taken: @taken, unmet: @unmet })
  claim old @taken == @taken + [pick] and @unmet.size == (old @unmet).size
  claim every board, need in @unmet {
    need == (old @unmet)[board] + cooling_at(@offers, pick, board)
  }

  _ = @taken.pop()
  cooling = @offers[pick].cooling
  for board, edit need in @unmet { need += cooling[board] }
}

// Tries the sets that add offers from `at` on in the order to those that are taken.
fn Search.explore(edit self, at: Int, cost_so_far: Int) {
  proved require @is_set_up() and @has_reached(at) and @is_solution(@best)
  claim identical(self, Search {
    ..old self,
    best: @best,
    best_cost: @best_cost,
    steps_left: @steps_left,
  })

  claim @is_solution(@best)

  // Unless it runs out of steps, it leaves no cheaper set untried.
  proved require cost_so_far == cost_of(@offers, @taken) and @best_cost == cost_of(@offers, @best)
  proved require @steps_left >= 0
  claim @best_cost == cost_of(@offers, @best) and @best_cost <= old @best_cost
  claim @steps_left == 0 or @beats_all_from(at, cost_so_far, @unmet)
  claim 0 <= @steps_left <= old @steps_left
  claim old @steps_left - @steps_left < 2 << (@order.size - at)

  if cost_so_far >= @best_cost or @steps_left == 0 { return }
  @steps_left -= 1
  if @unmet.all(need => need <= 0) {
    @best = @taken
    @best_cost = cost_so_far
    return
  }

  if not @is_promising(at, cost_so_far) { return }
  pick = @order[at]
  if usefulness(@offers[pick], @unmet) > 0 {
    spec before = self
    @add(pick)
    @explore(at + 1, cost_so_far + @offers[pick].cost)
    @put_back(pick)
    prove @taken == before.taken and @unmet == before.unmet
  }

  @explore(at + 1, cost_so_far)

  // A rival set either has this offer or it doesn't, and both kinds have now been tried.
  prove if @steps_left > 0 { @beats_all_from(at, cost_so_far, @unmet) } by {
    prove every rival: List<Int> { @beats(among(@order[at..], rival), cost_so_far, @unmet) } by {
      first_offer(@offers, @order[at..], rival)
      prove @beats(among(@order[at + 1..], rival), cost_so_far, @unmet)
    }
  }
}
