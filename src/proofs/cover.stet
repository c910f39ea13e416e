// What the search keeps true as it goes, and the lemmas that its claims need.
part of cover

spec fn Search.is_set_up(self) -> Bool {
  is_selection(@order, @offers.size)
    and every offer in @offers { offer.cooling.size == @needs.size }
}

// The offers that are taken come before `at` in the order, and `unmet` is what they leave.
spec fn Search.has_reached(self, at: Int) -> Bool {
  0 <= at <= @order.size
    and is_selection(@taken, @offers.size)
    and (every later in at..@order.size { not @taken.has(@order[later]) })
    and @unmet.size == @needs.size
    and every board, need in @unmet { need == @needs[board] - given(@offers, @taken, board) }
}

spec fn Search.is_solution(self, picks: [Int]) -> Bool {
  is_selection(picks, @offers.size)
    and every board, need in @needs { given(@offers, picks, board) >= need }
}

proof fn adding_an_offer(before: Search, after: Search, at: Int) {
  require before.is_set_up(), before.has_reached(at), at < before.order.size
  require after.offers == before.offers, after.order == before.order, after.needs == before.needs
  require after.taken == before.taken + [before.order[at]], after.unmet.size == before.unmet.size
  require every board, need in after.unmet {
    need == before.unmet[board] - cooling_at(before.offers, before.order[at], board)
  }

  claim after.has_reached(at + 1)
}

proof fn selection_reordered(picks: [Int], original: [Int], count: Int) {
  require is_permutation(picks, original), is_selection(original, count)
  claim is_selection(picks, count)

  permutation_distinct(picks, original, at => at)
}

proof fn helpful_is_selection(offers: [Offer], needs: [Int]) {
  claim is_selection(helpful(offers, needs), offers.size)
}

// Leaving out the offers that don't help takes nothing from a board that needs cooling.
proof fn only_helpful_count(offers: [Offer], picks: [Int], needs: [Int], board: Int) {
  require 0 <= board < needs.size
  claim needs[board] <= 0
    or given(offers, picks.filter(at => helps(offers, at, needs)), board)
      == given(offers, picks, board)
}
