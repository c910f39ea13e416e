import random

fn offer(cost: Cost, cooling: List<Warmth>) -> Offer { Offer { cost, cooling } }

test "two cheap jobs beat a costly one, and one strong job beats many weak ones" {
  expect cheapest([offer(5, [9]), offer(2, [4]), offer(2, [4])], [8]) == [1, 2]
  expect cheapest([offer(2, [4]), offer(2, [4]), offer(2, [4]), offer(5, [9])], [9]) == [3]
}

test "a job that warms two hot boards counts for both" {
  expect cheapest([offer(2, [5, 0]), offer(2, [0, 5]), offer(3, [5, 5])], [5, 5]) == [2]
}

test "when it can't be enough, every job that helps is taken, and no other" {
  expect cheapest([offer(9, [1, 0]), offer(1, [0, 7]), offer(1, [2, 0])], [50, -3]) == [0, 2]
}

expect cheapest([offer(1, [5]), offer(1, [9])], [3]) == [0]
expect cheapest([offer(1, [5])], [0]).is_empty() and cheapest([], [4]).is_empty()

fn random_offers(edit rng: random.Rng, count: Size, boards: Size) -> List<Offer> {
  List.filled_by(count, _ => {
    cooling = List.filled_by(boards, _ => Warmth(max(rng.below(12_000) - 4000, 0)))
    offer(1 + rng.below(9), cooling)
  })
}

fn is_enough(offers: [Offer], picks: [Int], needs: [Int]) -> Bool {
  positions(needs.size).all(board => {
    given = picks.sum(at => Int(offers[at].cooling[board]))
    given >= needs[board] or given == offers.sum(each => Int(each.cooling[board]))
  })
}

test "no set that's enough costs less" (seed: u32) {
  var rng = random.new(seed)
  count = rng.below(10)
  boards = 1 + rng.below(3)
  offers = random_offers(edit rng, count, boards)
  needs = List.filled_by(boards, _ => rng.below(25_000) - 5000)
  chosen = cheapest(offers, needs)
  expect is_enough(offers, chosen, needs) and Set.of(chosen).size == chosen.size

  for mask in 0..(1 << count) {
    other = positions(count).filter(at => ((mask >> at) & 1) == 1)
    if is_enough(offers, other, needs) {
      expect other.sum(at => Int(offers[at].cost)) >= chosen.sum(at => Int(offers[at].cost))
    }
  }
}

test "a search that has to stop early still gives enough, without taking everything" {
  var rng = random.new(1)
  offers = random_offers(edit rng, 200, 10)
  needs = List.filled(10, 60_000)
  chosen = cheapest(offers, needs)
  expect is_enough(offers, chosen, needs) and chosen.size < 30
}
