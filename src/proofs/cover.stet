// What the search keeps true as it goes, and the lemmas that its claims need.
part of cover

spec fn Search.is_set_up(self) -> Bool {
  is_selection(@order, @offers.size)
    and are_prospects(@prospects, @offers, @order, @needs.size)
    and every offer in @offers { offer.cooling.size == @needs.size }
}

// The offers that are taken come before `at` in the order, and `unmet` is what they leave.
spec fn Search.has_reached(self, at: Int) -> Bool {
  0 <= at <= @order.size
    and is_selection(@taken, @offers.size)
    and (every later in at..@order.size { not @taken.has(@order[later]) })
    and @unmet.size == @needs.size
    and every board, need in @unmet { need == @needs[board] - given(@offers, @taken, board) }
}

spec fn Search.is_solution(self, picks: [Int]) -> Bool {
  is_selection(picks, @offers.size)
    and every board, need in @needs { given(@offers, picks, board) >= need }
}

proof fn selection_reordered(picks: [Int], original: [Int], count: Int) {
  require is_permutation(picks, original), is_selection(original, count)
  claim is_selection(picks, count)
}

proof fn helpful_is_selection(offers: [Offer], needs: [Int]) {
  claim is_selection(helpful(offers, needs), offers.size)
}

// Leaving out the offers that don't help takes nothing from a board that needs cooling.
proof fn only_helpful_count(offers: [Offer], picks: [Int], needs: [Int], board: Int) {
  require 0 <= board < needs.size
  claim needs[board] <= 0
    or given(offers, picks.filter(at => helps(offers, at, needs)), board)
      == given(offers, picks, board)
}

spec fn meets(offers: [Offer], picks: [Int], needs: [Int]) -> Bool {
  every board, need in needs { given(offers, picks, board) >= need }
}

// Adding `picks` to a set with this cost, which left `unmet`, is no improvement on the best so far.
spec fn Search.beats(self, picks: [Int], cost_so_far: Int, unmet: [Int]) -> Bool {
  not meets(@offers, picks, unmet) or @best_cost <= cost_so_far + cost_of(@offers, picks)
}

spec fn Search.beats_all_from(self, at: Int, cost_so_far: Int, unmet: [Int]) -> Bool {
  0 <= at <= @order.size
    and every rival: List<Int> { @beats(among(@order[at..], rival), cost_so_far, unmet) }
}

spec fn is_prospect(prospect: Prospect, offers: [Offer], picks: [Int], board: Int) -> Bool {
  prospect.cooling == given(offers, picks, board) and every at in picks {
    cooling_at(offers, at, board) * prospect.best_buy.cost
      <= cost_at(offers, at) * prospect.best_buy.cooling
  }
}

spec fn is_row_of_prospects(row: [Prospect], offers: [Offer], picks: [Int], boards: Int) -> Bool {
  row.size == boards
    and every board, prospect in row { is_prospect(prospect, offers, picks, board) }
}

spec fn are_prospects(rows: [List<Prospect>], offers: [Offer], order: [Int], boards: Int) -> Bool {
  rows.size == order.size + 1
    and every at, row in rows { is_row_of_prospects(row, offers, order[at..], boards) }
}

// No set gives more than all of the offers do, or cools at a lower price than the best buy.
proof fn within_prospect(
  prospect: Prospect,
  offers: [Offer],
  rest: [Int],
  rival: [Int],
  board: Int,
) {
  require is_prospect(prospect, offers, rest, board)
  claim given(offers, among(rest, rival), board) <= prospect.cooling
  claim given(offers, among(rest, rival), board) * prospect.best_buy.cost
    <= cost_of(offers, among(rest, rival)) * prospect.best_buy.cooling

  picks = among(rest, rival)
  Price { cost, cooling } = prospect.best_buy
  sum_le(picks, at => cooling_at(offers, at, board) * cost, at => cost_at(offers, at) * cooling)
}

proof fn out_of_reach(
  prospect: Prospect,
  offers: [Offer],
  rest: [Int],
  rival: [Int],
  board: Int,
  need: Int,
  budget: Int,
) {
  require is_prospect(prospect, offers, rest, board)
  require need > prospect.cooling
    or need * prospect.best_buy.cost > budget * prospect.best_buy.cooling
  claim given(offers, among(rest, rival), board) < need
    or cost_of(offers, among(rest, rival)) > budget

  within_prospect(prospect, offers, rest, rival, board)
}

// A set either has the first offer or it doesn't.
proof fn first_offer(offers: [Offer], rest: [Int], rival: [Int]) {
  require rest.size > 0
  claim cost_of(offers, among(rest, rival))
    == cost_of(offers, among(rest[1..], rival))
      + if rival.has(rest[0]) { cost_at(offers, rest[0]) } else { 0 }
  claim every board: Int {
    given(offers, among(rest, rival), board)
      == given(offers, among(rest[1..], rival), board)
        + if rival.has(rest[0]) { cooling_at(offers, rest[0], board) } else { 0 }
  }
}

proof fn fewer_needs_fewer_helpful(offers: [Offer], picks: [Int], fewer: [Int], needs: [Int]) {
  require fewer.size == needs.size, every board, need in fewer { need <= 0 or needs[board] > 0 }
  claim picks.filter(at => helps(offers, at, fewer)).size
    <= picks.filter(at => helps(offers, at, needs)).size
}

// A set loses no cooling that's needed, and costs no more, if it's cut down to the search's order.
proof fn only_the_order_matters(offers: [Offer], order: [Int], needs: [Int], rival: [Int]) {
  require is_permutation(order, helpful(offers, needs))
  claim cost_of(offers, among(order, rival))
    <= cost_of(offers, among(range_list(0, offers.size), rival))
  claim every board, need in needs {
    need <= 0
      or given(offers, among(order, rival), board)
        == given(offers, among(range_list(0, offers.size), rival), board)
  }

  all = range_list(0, offers.size)
  prove every board, need in needs {
    need <= 0
      or given(offers, among(order, rival), board) == given(offers, among(all, rival), board)
  } by {
    // The order leaves out just the offers that don't help.
    only_helpful_count(offers, among(all, rival), needs, board)
  }
}
