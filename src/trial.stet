// Each plan is also an experiment. This decides what, if anything, can be learned from one.
import ./config { Job }
import ./fan { Reading }
import ./planner { Plan }
import ./warmth { Cooling, Lesson }

// The shelf at one moment. `fan_steady_since` is when the fan's speed last changed.
pub data Snapshot { readings: List<Reading>, running: Set<Text>, fan_steady_since: MonotonicTime }

pub data Trial { before: Snapshot, plan: Plan, started: MonotonicTime }

fn names(jobs: [Job]) -> List<Text> { jobs.map(job => Text(job.name)) }

// Returns none if something besides the plan may have changed the temperatures. A trial ends when
// the shelf has settled, or early when a board is critical.
pub fn Trial.lesson(self, after: Snapshot, settle: Duration) -> Lesson? {
  paused = names(@plan.pause)
  resumed = if @plan.resume is some(job) { names([job]) } else { List<Text>() }
  if after.running != @before.running.difference(Set.of(paused)).union(Set.of(resumed)) {
    return none
  }

  // If a resume drove a board to critical, the rise so far is less than the job's whole effect. But
  // without that lesson the same resume would set off the fan again and again.
  is_cut_short = after.readings.any(reading => reading.is_critical())
  if is_cut_short and resumed.is_empty() { return none }
  if not is_cut_short and after.fan_steady_since > @started - settle { return none }

  var cooling = Map<Text, Cooling>()
  for at, reading in after.readings {
    if is_cut_short and not reading.is_critical() { continue }
    if @before.readings[at].now is some(before) and reading.now is some(now) {
      cooling[reading.board.name] = before - now
    }
  }

  if cooling.is_empty() { none } else { Lesson { paused, resumed, cooling } }
}
