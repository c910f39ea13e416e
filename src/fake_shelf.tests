// A simulated shelf for the tests of main. It plays `sh`, and understands the config's lines.
import random
import tasks

// How a command answers. One that's `lost` does its work and then fails, as when ssh is cut off.
pub type Fault = refused | hangs | lost | slow

pub shared port Shelf = FakeShelf {
  set_base,
  set_heat,
  fix_reading,
  add_lag_and_noise,
  peak,
  break_line,
  mend_line,
  fault,
  perform,
  fan,
  fan_history,
  set_running,
  stopped,
  job_history,
  time_paused,
}

pub type FakeShelf {
  // Each board's temperature in degrees, with the fan off and every job running.
  base: Map<Text, Int> = Map.of_pairs([("top", 50), ("low", 50)]),
  // How many degrees each job adds to the top and low boards while it runs.
  heat: Map<Text, (Int, Int)> =
    Map.of_pairs([("fold", (8, 0)), ("video", (8, 0)), ("sync", (3, 6))]),
  fixed_readings: Map<Text, F64> = Map(),
  faults: Map<Text, Fault> = Map(),
  fan_speeds: List<Int> = [0],
  stopped_jobs: Set<Text> = Set(),
  job_lines: List<Text> = [],
  paused_since: Map<Text, MonotonicTime> = Map(),
  ended_pauses: Map<Text, Duration> = Map(),
  physics: Physics? = none,
}

// With this, a board takes time to warm and cool, and its sensor is off by up to half a degree.
type Physics { rng: random.Rng, actual: Map<Text, F64>, updated: MonotonicTime, peak: F64 = 0.0 }

const time_constant = 25s

pub fn FakeShelf.new() -> FakeShelf { FakeShelf {} }
fn FakeShelf.set_base(edit self, board: Str, degrees: Int) { @base[board] = degrees }
fn FakeShelf.set_heat(edit self, job: Str, top: Int, low: Int) { @heat[job] = (top, low) }
fn FakeShelf.fix_reading(edit self, board: Str, degrees: F64) { @fixed_readings[board] = degrees }
fn FakeShelf.break_line(edit self, line: Str, fault: Fault) { @faults[line] = fault }
fn FakeShelf.mend_line(edit self, line: Str) { @faults.swap_remove(line) }
fn FakeShelf.fault(self, line: Str) -> Fault? { copy @faults.get(line) }
fn FakeShelf.fan(self) -> Int { @fan_speeds[@fan_speeds.size - 1] }
fn FakeShelf.fan_history(self) -> List<Int> { @fan_speeds }
fn FakeShelf.stopped(self) -> Text { @stopped_jobs.keys().sorted().join(" ") }

// Every pause and resume that reached a job.
fn FakeShelf.job_history(self) -> List<Text> { @job_lines }

// How long a job has really been paused by its pause line.
fn FakeShelf.time_paused(self, job: Str, now: MonotonicTime) -> Duration {
  (@ended_pauses.get(job) else 0s) + (now - (@paused_since.get(job) else now))
}

fn FakeShelf.set_running(edit self, job: Str, is_running: Bool) {
  if is_running { @stopped_jobs.swap_remove(job) } else { @stopped_jobs.add(job) }
}

// The fan takes off a degree for every 10%.
fn FakeShelf.millidegrees(self, board: Str) -> Int {
  var degrees = @base[board]
  for job, (top, low) in @heat {
    if @stopped_jobs.has(job) {
      degrees -= if board == "top" { top } else { low }
    }
  }

  degrees * 1000 - @fan() * 100
}

fn FakeShelf.add_lag_and_noise(edit self, seed: Int, now: MonotonicTime) {
  actual = Map.of(@base.keys(), board => (copy board, 45_000.0))
  @physics = Physics { rng: random.new(seed), actual, updated: now }
}

fn FakeShelf.peak(self) -> F64 {
  (@physics?.peak else panic("only physics has a peak")) / 1000.0
}

fn FakeShelf.advance(edit self, now: MonotonicTime) {
  resting = Map.of(@base.keys(), board => (copy board, F64(@millidegrees(board))))
  edit physics = @physics else return
  remaining = (-(now - physics.updated).float_seconds() / time_constant.float_seconds()).exp()
  for board, final in resting {
    physics.actual[board] = final + (physics.actual[board] - final) * remaining
    physics.peak = max(physics.peak, physics.actual[board])
  }

  physics.updated = now
}

fn FakeShelf.sense(edit self, board: Str) -> Text {
  if @fixed_readings.get(board) is some(degrees) { return degrees.to_fixed(1) }
  edit physics = @physics else return "{@millidegrees(board)}"
  (physics.actual[board] + physics.rng.float() * 1000.0 - 500.0).to_fixed(0)
}

// Returns the line's exit code and output.
fn FakeShelf.perform(edit self, line: Str, speed: Text?, now: MonotonicTime) -> (u8, Text) {
  @advance(now)
  match line.words().list() {
    ["read", board] => (0, @sense(board))
    ["fan"] => {
      percent = speed?.to_int() else panic("the fan's line is given SPEED")
      if percent != @fan() { @fan_speeds.push(percent) }
      (0, "")
    }
    ["probe", job] => (if @stopped_jobs.has(job) { 1 } else { 0 }, "")
    ["pause", job] | ["resume", job] => {
      expect line != "pause dns"  // It's essential.
      @set_running(job, line.starts_with("resume"))
      @job_lines.push(line)
      @ended_pauses[job] = @time_paused(job, now)
      if line.starts_with("pause") {
        @paused_since[job] = now
      } else {
        @paused_since.swap_remove(job)
      }

      (0, "")
    }
    else => panic("the shelf has no such command")
  }
}

pub fn play_shell() -> u8 {
  [_, argument] = Env.args() else panic("sh is given -c and a line")
  line: Text = "{argument}"
  fault = Shelf.fault(line)
  if fault is some(:refused) { return 255 }
  if fault is some(:hangs) and tasks.sleep(24h) is not :woke { return 255 }
  if fault is some(:slow) and tasks.sleep(8s) is not :woke { return 255 }

  (code, output) = Shelf.perform(line, Env.get("SPEED").map(speed => "{speed}"), Clock.monotonic())
  if not output.is_empty() { Console.print(output) }
  if fault is some(:lost) { 255 } else { code }
}
