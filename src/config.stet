// The owner's description of the shelf, which is checked as it's read.
import json { Json }
import time
import ./temperature { Temperature, degree }

pub type Name = Text where not it.is_blank(), "can't be blank"

// A line for `sh -c`.
pub type ShellLine = Text where not it.is_blank(), "can't be blank"

pub type Percent = Int where 0 <= it <= 100
type Degrees = Int where 0 <= it <= 150
type Interval = time.Seconds where it > 0s, "must be more than 0"

// What a minute of one job's time is worth, compared with the other jobs'.
pub type Cost = Int where 1 <= it <= 1_000_000

// The running time that a job may lose in a day.
type Allowance = time.Seconds where 0s <= it <= 24h, "must be 0 to 86400"

type KickSpeed = Int where 1 <= it <= 100
type KickTime = time.Seconds where 0s < it <= 60s, "must be more than 0 and at most 60"

pub data Config {
  fan: Fan,
  boards: List<Board>,
  jobs: List<Job> = [],
  poll: Interval = 10s,
  timeout: Interval = 10s,  // for each command
  settle: Interval = 3m,    // how long the shelf takes to respond to a change
  turn: Interval = 15m,     // how long the cheapest job waits for its turn
}
  where not boards.is_empty(), "there has to be at least one board",
    are_distinct(boards.map(board => board.name)), "two boards have the same name",
    are_distinct(jobs.map(job => job.name)), "two jobs have the same name",
    jobs.all(job => boards.any(board => board.name == job.board)),
    "a job's board isn't one of the boards",
    // Otherwise a reading from before a pause could be taken for its result.
    settle >= (poll + timeout) * 2,
    "settle_seconds has to be at least 2 × (poll_seconds + timeout_seconds)"

pub Config is Json {
  poll as "poll_seconds"
  timeout as "timeout_seconds"
  settle as "settle_seconds"
  turn as "turn_seconds"
}

pub data Fan {
  set: ShellLine,
  quiet_limit: Percent,
  quiet_hours: Hours? = none,  // With none, it's always quiet.
  min_speed: Percent = 0,
  kick_speed: KickSpeed? = none,  // what it needs to start from rest
  kick_time: KickTime? = none,
}
  where min_speed <= quiet_limit, "min_speed is above quiet_limit",
    kick_speed is not none or kick_time is none, "kick_seconds needs a kick_speed"

pub Fan is Json { kick_time as "kick_seconds" }

pub fn Fan.kick_time_or_default(self) -> Duration { @kick_time else 2s }

// A part of each day, in local time, which may run past midnight.
pub data Hours { from: time.TimeOfDay, until: time.TimeOfDay }
  where from != until, "from and until are the same (to be quiet all day, leave out quiet_hours)"

pub data Board {
  name: Name,
  read: ShellLine,
  target: Degrees,
  critical: Degrees,
  ceiling: Degrees? = none,  // how warm it may get before a spent job is paused
}
  where target < critical, "target has to be below critical",
    target <= (ceiling else target) < critical,
    "ceiling has to be at least target and below critical"

// How many degrees below critical a ceiling is, if the config doesn't give it.
const default_headroom = 5

pub data Job {
  name: Name,
  board: Name,
  essential: Bool = false,
  cost: Cost = 1,
  allowance: Allowance? = none,
  commands: JobCommands? = none,
}
  where essential or commands is not none, "a job needs commands unless it's essential",
    not essential or allowance is none, "an essential job can't have allowance_seconds"

pub Job is Json { allowance as "allowance_seconds" }

pub data JobCommands { is_running: ShellLine, pause: ShellLine, resume: ShellLine }

pub fn are_distinct(names: [Text]) -> Bool { Set.of(names).size == names.size }

pub fn Board.excess(self, now: Temperature) -> Int { now - @target * degree }
pub fn Board.is_hot(self, now: Temperature) -> Bool { @excess(now) > 0 }
pub fn Board.is_critical(self, now: Temperature) -> Bool { now >= @critical * degree }

pub fn Board.excess_over_ceiling(self, now: Temperature) -> Int {
  now - (@ceiling else max(@critical - default_headroom, @target)) * degree
}
