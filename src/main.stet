// governor COMMAND CONFIG
//
// Keeps a shelf of small computers cool. README.md describes the commands and the config.
import cli
import io
import settings
import sockets
import system
import tasks
import zone
import ./backlog { Backlog, QueuedLog, Unwritten }
import ./commands { Warnings }
import ./config { Config }
import ./fan { Reading }
import ./fan_control { FanState }
import ./governor
import ./job_control { JobControl }
import ./ledger { Ledger }
import ./log_relay { Relay }
import ./pauses { Pauses }
import ./sensors { Samples }
import ./store { Store }
import ./tables
import ./warmth { History }

// Nothing gets around the functions whose claims keep the rules.
claim never uses programs except [
  commands.read_temperature,
  commands.set_fan,
  commands.expect_running,
  commands.pause,
  commands.resume,
  Relay.open,
  commands.keep_reading_after_exit,
]

claim never uses commands.set_fan except [fan_control.keep_driving, fan_control.park]
claim never uses FanState.note_asked except [fan_control.keep_driving]
claim never uses Samples.record except [sensors.poll]
claim never uses commands.pause except [pauses.try_pause]
claim never uses pauses.try_pause except [pauses.pause_if_running]
claim never uses pauses.pause_if_running except [Pauses.pause]
claim never uses Pauses.pause except [JobControl.carry_out]
claim never uses Pauses.end except [JobControl.carry_out, Pauses.resume_all]
claim never uses JobControl.carry_out except [governor.govern]
claim never uses pauses.record except [Pauses.pause, Pauses.resume_due]

// Nothing gets around the check that a save makes for a damaged file.
claim never uses files except [files.read, Store.lock, Store.save, Store.rename_damaged, programs]

// Only a job that the governor paused is resumed.
claim before commands.resume(_, name) { pauses.is_ours(name) }

// The shelf that's governed is the one in the config, and its hours are in local time.
claim before governor.govern(shelf, local, _) {
  any settings.json_file<Config> returned read { read == shelf }
    and any zone.local returned found { identical(found, local) }
}

// Keeps a shelf of small computers cool, with one fan and by pausing background jobs.
data Options {
  state: cli.File?,  // where to keep its state (default ~/.local/state/shelf-governor)
  command: Action,
}

type Action =
  | run(config: cli.File)             // govern the shelf until Ctrl-C or SIGTERM
  | check(config: cli.File)           // ask each board and job once, and change nothing
  | resume(config: cli.File)          // resume the jobs that a killed governor left paused
  | report(config: cli.File, Report)  // show the running time that each job lost each day
  | learned(config: cli.File)         // show how much each job warms each board

data Report {
  days: Days = 7,  // how many days to show, up to today
}

type Days = Int where 1 <= it <= 36_500

Report is cli.Cli
Options is cli.Cli { state as "--state FOLDER", command as "COMMAND" }

data AlreadyRunning {}

AlreadyRunning is Shown {
  fn text(self) -> LogLine { "another governor is running" }
}

fn open_store(options: Options) -> Store {
  folder = options.state?.path()
    else settings.path("XDG_STATE_HOME/shelf-governor")
    else settings.path("HOME/.local/state/shelf-governor")
    else fail settings.invalid("HOME", "it isn't set, so pass --state")
  Store.new(folder, may_set_aside: options.command is :run(_))
}

fn lock(state: Store) -> io.Lock {
  state.lock() catch io.Error { reason: :busy, .. } { fail AlreadyRunning {} }
}

// Runs `work`, cancels it when the governor is told to stop, and then waits for it to tidy up.
fn until_stopped<E>(shelf: Config, work: fn() -> Bool fails E) -> Bool {
  (is_tidy, _) = sockets.until_signal([:term, :hup], governor.time_to_stop(shelf), () => {
    // `until_signal` would let a second Ctrl-C end the program, with jobs still paused.
    sockets.receive_signals([:int], interrupts => {
      tasks.cancel_when(work, () => {
        if interrupts.next() is not none { Log.line("stopping, once any paused jobs are resumed") }
      })
    })
  })

  is_tidy
}

fn run(shelf: Config, state: Store) -> u8 {
  // Whatever else is wrong, it looks for jobs that were left paused. `main` says what follows.
  claim not lock returned _ or Pauses.load called

  _lock = lock(state)
  is_tidy = {
    local = zone.local(system.time_zone())
    until_stopped(shelf, () => governor.govern(shelf, local, state))
  } catch couldnt_start {
    _ = resume_left_paused(shelf, state)
    fail couldnt_start
  }

  // A signal is the usual way to stop, so the exit code only says whether the tidying up worked.
  if is_tidy { 0 } else { 1 }
}

fn resume(shelf: Config, state: Store) -> u8 {
  _lock = lock(state)
  if resume_left_paused(shelf, state) { 0 } else { 1 }
}

fn resume_left_paused(shelf: Config, state: Store) -> Bool {
  var left_paused = Pauses.load(state)
  until_stopped(shelf, () => tasks.uncanceled(forever, () => left_paused.resume_all(shelf)))
}

fn check(shelf: Config) -> u8 {
  // A config doesn't pass if a board can't be read, or a job gives no answer.
  claim if succeeds and result == 0 {
    commands.read_temperature never failed _ and commands.activity never returned :no_answer
  }

  readings = tasks.map(shelf.boards, board => {
    now = some(commands.read_temperature(board, shelf.timeout)) catch e {
      Log.line("can't read {board.name}: {e}")
      none
    }

    Reading { board, now }
  })

  prove commands.read_temperature never failed _ or any reading in readings { reading.now is none }
  activities = tasks.map(shelf.jobs, job => commands.activity(job, shelf.timeout))
  prove every commands.activity returned found { activities.has(found) }
  io.write_stdout(tables.boards(readings) + "\n" + tables.jobs(shelf, activities))
  if readings.any(reading => reading.now is none) or activities.has(:no_answer) { 1 } else { 0 }
}

fn report(shelf: Config, state: Store, days: Days) -> u8 {
  today = zone.local(system.time_zone()).to_local(Clock.now()).date
  first = today.plus_days(1 - days) else panic("the clock is past the year 100")
  io.write_stdout(tables.lost_time(shelf, Ledger.load(state), first, today))
  0
}

fn show_learned(shelf: Config, state: Store) -> u8 {
  io.write_stdout(tables.warmths(shelf, History.load(state)))
  0
}

fn read_config(file: cli.File) -> Config { settings.json_file<Config>(file.path()) }

fn perform(options: Options) -> u8 {
  match options.command {
    :run(file) => run(read_config(file), open_store(options))
    :resume(file) => resume(read_config(file), open_store(options))
    :report(file, Report { days }) => report(read_config(file), open_store(options), days)
    :learned(file) => show_learned(read_config(file), open_store(options))
    :check(file) => check(read_config(file))
  }
}

fn perform_and_report(options: Options) -> u8 {
  perform(options) catch e { io.report(2, "governor: {e}") }
}

// What happens to the fan and the jobs mustn't depend on whether anyone reads the log.
fn perform_with_backlog(options: Options) -> u8 {
  relay = Relay.open() else return perform_and_report(options)
  with Unwritten = Backlog.new(), Log = QueuedLog {}, Warnings = relay.warnings() {
    relay.run_beside(() => perform_and_report(options))
  }
}

fn main() -> u8 {
  // However it ends, short of a crash, each job that it paused or found on record has had its
  // resume tried. Exit code 0 means that they all worked.
  claim after pauses.try_pause(job, _, _) returned _ { pauses.is_dealt_with(job.name, result == 0) }
  claim after Pauses.load returned left {
    every name, _ in left.holds { pauses.is_dealt_with(name, result == 0) }
  }

  options = cli.read<Options>("governor") catch e { return cli.report(e) }
  match options.command {
    :run(_) | :resume(_) => perform_with_backlog(options)
    :check(_) | :report(_, _) | :learned(_) => perform_and_report(options)
  }
}
