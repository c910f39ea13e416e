import random
import ./config { Fan }

// The jobs are all on the top board.
const shelf = Config {
  fan: Fan { set: "fan", quiet_limit: 40 },
  boards: ["top", "low"].map(name => Board { name, read: "read", target: 65, critical: 80 }),
  jobs: ["a", "b", "c", "d", "e", "f"].map(name => Job { name, board: "top", essential: true }),
}

fn new_learner() -> Learner { Learner(shelf, History {}) }
fn Learner.refit(edit self) { @note_fit(@history.estimates(shelf)) }

fn Learner.learn(edit self, lesson: Lesson) {
  @add(shelf, lesson)
  @refit()
}

fn Learner.note(edit self, paused: List<Text>, resumed: List<Text>, top: Int, low: Int = 0) {
  cooling = Map.of_pairs([("top", top), ("low", low)].map(((name, degrees)) => {
    (Text(name), Cooling(degrees * degree))
  }))

  @learn(Lesson { paused, resumed, cooling })
}

// In whole degrees, for the top and low boards.
fn Learner.of(self, name: Str) -> List<Int> {
  job = shelf.jobs.first_where(each => each.name == name) else panic("it's on the shelf")
  @estimates.of(shelf, job).map(warmth => (warmth + 500) / degree)
}

expect new_learner().of("a") == [5, 1]

test "a pause and a resume each teach what a job does to every board" {
  var learner = new_learner()
  learner.note(["a"], [], 12, low: 3)
  learner.note([], ["b"], -7)
  expect learner.of("a") == [12, 3] and learner.of("b") == [7, 0] and learner.of("c") == [5, 1]
}

test "jobs that were paused together are told apart by a swap" {
  var learner = new_learner()
  learner.note(["a", "b"], [], 14, low: 4)
  expect learner.of("a") == [7, 2] and learner.of("b") == [7, 2]
  learner.note(["a"], ["b"], 8, low: -4)
  expect learner.of("a") == [11, 0] and learner.of("b") == [3, 4]
}

test "a job that seemed to do nothing still counts on its own board" {
  var learner = new_learner()
  learner.note(["a"], [], -9, low: -9)
  expect learner.of("a") == [1, 0]
}

test "a job's old lessons give way to its new ones, and another job's are kept" {
  var learner = new_learner()
  learner.note(["b"], [], 9)
  for _ in 0..50 { learner.note(["a"], [], 20) }
  for _ in 0..8 { learner.note(["a"], [], 4) }
  expect learner.history.lessons.size == 9 and learner.of("a")[0] == 4 and learner.of("b")[0] == 9
}

test "no lesson is dropped until a fit has taken it into account" {
  var learner = new_learner()
  lesson = Lesson { paused: ["a"], resumed: [], cooling: Map.of_pairs([("top", 9000)]) }
  for _ in 0..20 { learner.add(shelf, lesson) }
  expect learner.history.lessons.size == 20 and learner.of("a")[0] == 5

  learner.refit()
  expect not learner.is_fit_due and learner.of("a")[0] == 9
  for size in [8, 9] {
    learner.add(shelf, lesson)
    expect learner.is_fit_due and learner.history.lessons.size == size
  }
}

test "a lesson is ignored for a board that it missed, or if one of its jobs is gone" {
  var learner = new_learner()
  learner.learn(Lesson { paused: ["a"], resumed: [], cooling: Map.of_pairs([("top", 9000)]) })
  learner.note(["a", "gone"], [], 30, low: 30)
  expect learner.of("a") == [9, 1]
}

test "the true warmths are found despite noise" (seed: u32) {
  var rng = random.new(seed), learner = new_learner()
  truth = List.filled_by(3, _ => 3 + rng.below(20))
  for round in 0..24 {
    (one, other) = (round % 3, (round + 1) % 3)
    (name, other_name) = (shelf.jobs[one].name, shelf.jobs[other].name)
    noise = rng.below(3) - 1
    if round % 2 == 0 {
      learner.note([name], [], truth[one] + noise)
    } else {
      learner.note([name], [other_name], truth[one] - truth[other] + noise)
    }
  }

  for at, job in shelf.jobs[..3] { expect (learner.of(job.name)[0] - truth[at]).abs() <= 2 }
}

// Notes what the top board would show, if the jobs at these positions had these warmths.
fn Learner.observe(edit self, truth: [Int], paused: [Int], resumed: [Int], noise: Int = 0) {
  cooling = paused.sum(at => truth[at]) - resumed.sum(at => truth[at]) + noise
  (stopped, started) =
    (paused.map(at => Text(shelf.jobs[at].name)), resumed.map(at => Text(shelf.jobs[at].name)))
  @note(stopped, started, cooling)
}

fn check_random_swaps(seed: Int) {
  var rng = random.new(seed), learner = new_learner()
  truth = shelf.jobs.map(_ => 10 + rng.below(10))

  // A job is measured alone, along with one that has been, or by a swap with one that has been.
  for at, _ in truth {
    way = if at == 0 { 0 } else { rng.below(3) }
    for _ in 0..4 {
      match way {
        0 => learner.observe(truth, [at], [])
        1 => learner.observe(truth, [at, rng.below(at)], [])
        else => learner.observe(truth, [at], [rng.below(at)])
      }
    }
  }

  // For a while the same two or three jobs take turns, and then some others do.
  var order: List<Int> = [0, 1, 2, 3, 4, 5]
  for _ in 0..8 {
    rng.shuffle(edit order)
    group = 2 + rng.below(2)
    for _ in 0..rng.below(20) {
      rng.shuffle(edit order[..group])
      learner.observe(truth, order[1..group], order[..1])
    }

    for at, job in shelf.jobs { expect (learner.of(job.name)[0] - truth[at]).abs() <= 1 }
    expect learner.history.lessons.size <= 8 * truth.size
  }
}

test "however jobs were measured, and whichever swap, their warmths stay known" (seed: u32) {
  check_random_swaps(seed)
}

// Here four jobs rest on one job's lone lessons, and the last joins after swaps have pushed those
// out.
test "the guesses don't gain ground as lone lessons run out" { check_random_swaps(868_246_767) }

fn Learner.swap_often(edit self, swaps: Int, a: Int, b: Int, noise: fn() -> Int) {
  for at in 0..swaps { @observe([a, b], [at % 2], [1 - at % 2], noise()) }
}

test "noisy swaps don't wear a measurement away, or add to what's saved" {
  var rng = random.new(1), learner = new_learner()
  learner.note(["a"], [], 11)
  learner.note([], ["b"], -11)
  learner.swap_often(8, 11, 11, () => 0)
  before = copy learner.history
  learner.swap_often(1000, 11, 11, () => rng.below(3) - 1)
  learner.swap_often(8, 11, 11, () => 0)
  expect learner.history == before and learner.of("a") == [11, 0] and learner.of("b") == [11, 0]
}

test "after many swaps, the estimates still follow a job whose work changes" {
  var learner = new_learner()
  learner.note(["a"], [], 11)
  learner.note([], ["b"], -11)
  learner.swap_often(20, 11, 11, () => 0)

  // Swaps can't show which of the two has changed, until one of them is measured alone.
  learner.swap_often(8, 3, 11, () => 0)
  expect learner.of("a")[0] == 7 and learner.of("b")[0] == 15
  learner.note(["a"], [], 3)
  learner.swap_often(20, 3, 11, () => 0)
  expect learner.of("a")[0] == 3 and learner.of("b")[0] == 11
}

test "what was measured of a board is kept while later lessons miss that board" {
  var learner = new_learner()
  learner.note(["a"], [], 9, low: 6)
  for _ in 0..20 {
    learner.learn(Lesson { paused: ["a"], resumed: [], cooling: Map.of_pairs([("top", 4000)]) })
  }

  expect learner.of("a") == [4, 6] and learner.history.remembered.keys() == ["a"]
}

test "a new job that swaps in is measured by the old one, and doesn't drag it toward a guess" {
  var learner = new_learner()
  for _ in 0..2 { learner.note(["a"], [], 22) }
  learner.swap_often(20, 22, 22, () => 0)
  learner.note(["a"], ["c"], 0)
  expect learner.of("a")[0] == 22 and learner.of("c")[0] == 22
}
