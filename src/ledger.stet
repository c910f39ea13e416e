// Adds up the running time that each job loses, by local date.
import json { Json }
import system
import time { Date }
import zone { Zone }
import ./config { Job }
import ./store { Store }

const file_name = "lost.json"

// The state may be on an SD card, which wears out if it's written at every poll.
const time_between_saves = 1m

pub data Ledger { lost_ms: Map<Date, Map<Text, time.Milliseconds>> = Map() }

pub Ledger is Json { is_saved = true }

pub fn Ledger.load(state: Store) -> Ledger {
  state.load_or_set_aside<Ledger>(file_name) else Ledger {}
}

pub fn Ledger.lost(self, day: Date, job: Str) -> Duration { @lost_ms.get(day)?.get(job) else 0s }

// Charges a job for the time from `start` to `end`, which may run past midnight.
fn Ledger.charge(edit self, job: Str, start: Moment, end: Moment, local: Zone) {
  var from = start
  while from < end {
    day = local.to_local(from).date
    midnight = day.plus_days(1).map(next => local.start_of_day(next)) else end

    // Where clocks go back across midnight, the next day may have started once already.
    until = if from < midnight { min(midnight, end) } else { end }
    @lost_ms.get_or_insert(day, Map()).get_or_insert(job, 0s) += until - from
    from = until
  }
}

// Keeps the ledger while the governor runs. It measures by the steady clock, since a small computer
// often sets its date only after it has started.
pub type Meter {
  store: Store,
  local: Zone,
  ledger: Ledger,
  allowances: Map<Text, Duration>,
  paused: List<Text> = [],
  counted_until: MonotonicTime,
  last_save: MonotonicTime = MonotonicTime.distant_past(),
  is_saved: Bool = true,
}

pub fn Meter.load(state: Store, local: Zone, jobs: [Job]) -> Meter {
  Meter {
    store: state,
    local,
    ledger: Ledger.load(state),
    allowances: Map.of_pairs(jobs.filter_map(job => (Text(job.name), try job.allowance))),
    counted_until: Clock.monotonic(),
  }
}

fn Meter.is_spent(self, job: Str, day: Date) -> Bool {
  @allowances.get(job) is some(allowance) and @ledger.lost(day, job) >= allowance
}

pub fn Meter.lost_today(self, job: Str) -> Duration {
  @ledger.lost(@local.to_local(Clock.now()).date, job)
}

// The jobs that have used today's allowance, as of the last count.
pub fn Meter.spent(self) -> Set<Text> {
  today = @local.to_local(Clock.now()).date
  Set.of(@allowances.keys().filter(job => @is_spent(job, today)))
}

// Charges the jobs that have stayed paused since the last call, and notes which are paused now. One
// that has resumed may have been running for most of that time, so call this before a resume too.
pub fn Meter.count(edit self, take paused_now: List<Text>) {
  now = Clock.monotonic()
  end = Clock.now()
  today = @local.to_local(end).date
  for job in @paused.filter(job => paused_now.has(job)) {
    was_spent = @is_spent(job, today)
    @ledger.charge(job, end - (now - @counted_until), end, @local)
    @is_saved = false
    if not was_spent and @is_spent(job, today) {
      // A name that begins a line would otherwise be put in quotes.
      Log.line("{system.unquoted_line(job)} has used its allowance")
    }
  }

  @paused = paused_now
  @counted_until = now
}

pub fn Meter.save_if_due(edit self) {
  if Clock.monotonic() - @last_save >= time_between_saves { _ = @save() }
}

// Returns whether all that has been counted is saved.
pub fn Meter.save(edit self) -> Bool {
  if @is_saved { return true }
  @last_save = Clock.monotonic()
  @store.save(file_name, @ledger) catch e {
    Log.line("can't save the lost time: {e}")
    return false
  }

  @is_saved = true
  true
}
