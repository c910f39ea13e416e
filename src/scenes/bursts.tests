// Boards that are hot in bursts, with dips between them.
import random
import server/scenarios { consistently, wait }
import /src/fake_shelf { FakeShelf, Shelf }
import /src/main { configure, has_stopped, start_at, stop, with_shelf }

with Shelf = FakeShelf.new()

// At the fan's quiet limit, the top board is 7 degrees over its target and then 11 under it.
fn burst(hot_for: Duration, cool_for: Duration) {
  Shelf.set_base("top", 76)
  wait(hot_for)
  Shelf.set_base("top", 58)
  wait(cool_for)
}

test "a board that's hot in bursts has a job paused" with scenarios {
  with_shelf(() => {
    configure("settle_seconds", 180)
    process = start_at("23:00")
    for _ in 0..2 { burst(150s, 30s) }
    expect Shelf.job_history().has("pause fold") and stop(process) == 0
  })
}

// A spell of heat lasts until no board has been hot for the time to settle, which is 6.5 polls.
// Time is counted in polls here. The fan may be one behind the readings.
test "in any pattern of bursts, the fan is held and a job is paused as the spell of heat calls for"
    with scenarios {
  set_time_limit(120s)
  (seed, (start, limit)) = (each(0..12), each(("23:00", 40), ("12:00", 100)))
  with_shelf(() => {
    var rng = random.new(seed), heat = List<Text?>()
    for _ in 0..6 {
      heat.grow_by(1 + rng.below(6), if rng.below(2) == 0 { "top" } else { "low" })
      heat.grow_by(4 + rng.below(6), none)
    }

    configure("settle_seconds", 65)
    process = start_at(start)
    wait(5s)
    var spell = 0, cool = 7
    for hot_board in heat {
      for board in ["top", "low"] {
        Shelf.set_base(board, if hot_board == board { 78 } else { 50 })
      }

      wait(10s)
      spell = if cool >= 7 { 0 } else { spell + 1 }
      cool = if hot_board is none { cool + 1 } else { 0 }
      if not Shelf.job_history().is_empty() {
        expect spell >= 6 and cool <= 1
        break
      }

      expect cool > 0 or spell < 8
      if spell > 0 and cool < 7 { expect Shelf.fan() == limit }
      if cool > 7 { expect Shelf.fan() == 0 }
    }

    expect stop(process) == 0
  })
}

test "on a settled shelf, a hot reading doesn't wait for the next poll" with scenarios {
  with_shelf(() => {
    Shelf.break_line("read top", :slow)  // Its readings come at 8, 26, 44, 62 and 80 seconds.
    process = start_at("23:00")
    burst(50s, 20s)
    Shelf.set_base("top", 73)
    expect consistently(9s, () => Shelf.stopped() == "") and has_stopped(2s, "fold")
    expect stop(process) == 0
  })
}

test "short bursts with longer dips between them pause nothing" with scenarios {
  (hot_for, cool_for) = (each(10s, 50s), each(70s, 2m))
  with_shelf(() => {
    process = start_at("23:00")
    wait(5s)
    for _ in 0..5 { burst(hot_for, cool_for) }
    expect stop(process) == 0 and Shelf.job_history().is_empty()
  })
}

test "a fan that's held through a dip still comes down for quiet hours" with scenarios {
  with_shelf(() => {
    process = start_at("21:59")
    burst(5s, 15s)
    expect Shelf.fan() == 100
    wait(39s)
    expect Shelf.fan() == 40
    wait(20s)
    expect Shelf.fan_history() == [0, 100, 40, 0] and stop(process) == 0
  })
}
