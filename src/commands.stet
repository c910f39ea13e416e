// Runs the owner's shell lines, which are the governor's only way to reach the shelf.
import exec
import net
import tasks
import ./config { Board, Config, Fan, Job, Percent }
import ./temperature { Temperature }

// There's an exit code only if the line ran to its end.
pub data Failed { reason: LogLine, exit_code: Int? = none }

Failed is Shown {
  fn text(self) -> LogLine { @reason }
}

// A sensor prints one short line, so a command that prints more than this is the wrong one.
const max_output_bytes = 4096

// The pipe that takes the lines' standard error. With none, they share the governor's own.
pub port Warnings {
  destination() readonly -> net.ConnId?
}

pub data WarningsTo { pipe: net.ConnId? }

pub WarningsTo is Warnings {
  fn destination(self) -> net.ConnId? { @pipe }
}

default Warnings = WarningsTo { pipe: none }

// Returns what the line wrote to `output`, and fails unless it exits with 0 in time.
fn run(line: Str, timeout: Duration, output: exec.Stdio, env: [exec.Variable] = []) -> List<u8> {
  claim before exec.run(command, options, limit, _, _, _) {
    identical(command, exec.any_program("sh", ["-c", line]))
      and options.env == env
      and limit == timeout
  }

  claim if succeeds { last exec.run returned ended and ended.status is :exited(0) }

  error: exec.Stdio = if Warnings.destination() is some(pipe) { :conn(pipe) } else { :inherit }

  // A line may leave a process behind on purpose, as ssh does to share its connection. But if the
  // line is cut short, all that it started is killed, so that none of it takes effect later.
  options = exec.Start { output, env, error, group: :tree_until_exit }
  command = exec.any_program("sh", ["-c", line])
  result = exec.run(command, options, timeout, max_output_bytes) catch e {
    fail Failed { reason: "{e}" }
  }

  exit_code = if result.status is :exited(code) { some(code) } else { none }
  copy (result.output_if_ok()
    else fail Failed { reason: "it exited with {result.code()}", exit_code })
}

// A process that a line left behind would be killed if it wrote to a pipe with no reader. This
// starts one, which passes it all on to the log, and ends when the last such process does.
pub fn keep_reading_after_exit(pipe: net.ConnId) {
  options = exec.Start { input: :conn(pipe), error: :inherit, group: :new_session }
  _ = exec.start_detached(exec.any_program("sh", ["-c", "cat >&2 || cat > /dev/null"]), options)
}

// A line that's safe to repeat gets the rest of its time for a second try.
fn run_with_second_try(line: Str, timeout: Duration, env: [exec.Variable] = []) {
  deadline = Clock.monotonic() + timeout
  _ = run(line, timeout, :discard, env) catch e {
    time_left = deadline - Clock.monotonic()
    if time_left <= 0s or tasks.is_canceled() { fail e }
    run(line, time_left, :discard, env)
  }
}

pub fn read_temperature(board: Board, timeout: Duration) -> Temperature {
  claim before run(line, _, _, _) { line == board.read }
  claim if succeeds {
    last run returned output and temperature.parse(output.utf8_lossy()) == result
  }

  output = run(board.read, timeout, :pipe).utf8_lossy()
  temperature.parse(output) else fail Failed { reason: "{output.trim()} isn't a temperature" }
}

// The fan's line finds the speed in $SPEED.
pub fn set_fan(fan: Fan, speed: Percent, timeout: Duration) {
  claim before run(line, _, _, env) {
    line == fan.set and env.size == 1 and env[0].name == "SPEED" and env[0].value == "{speed}"
  }

  claim run called and succeeds == (run returned _)

  run_with_second_try(fan.set, timeout, [exec.Variable { name: "SPEED", value: "{speed}" }])
}

// Fails unless the job says that it's running.
pub fn expect_running(job: Job, timeout: Duration) {
  claim before run(line, _, _, _) { job.commands is some(lines) and line == lines.is_running }
  claim succeeds == (run returned _)

  lines = job.commands else panic("a job that isn't essential has commands")
  _ = run(lines.is_running, timeout, :discard)
}

pub table Activity | label: Str {
  essential        | "essential"
  running          | "running"
  not_running      | "not running"
  no_answer        | "no answer"
}

// A job that's essential isn't asked.
pub fn activity(job: Job, timeout: Duration) -> Activity {
  // Only the job's own line can say that it isn't running. Any other way to fail is no answer.
  claim (result is :not_running)
    == any exec.run returned ended { ended.status is :exited(code) and 1 <= code <= 125 }
  claim (result is :running) == (expect_running(job, _) returned _)
  claim (result is :essential) == job.essential

  if job.essential { return :essential }
  expect_running(job, timeout) catch e {
    // From 126 up, a code means that the shell or ssh couldn't run the command, or that it was
    // killed.
    return if e.exit_code is some(1..=125) { :not_running } else { :no_answer }
  }

  :running
}

// The jobs that said they're running, and those that gave no answer.
pub data Answers { running: List<Job>, silent: List<Job> }

// Asks all the jobs that aren't essential at once.
pub fn ask_jobs(shelf: Config) -> Answers {
  claim every job in result.running { shelf.jobs.has(job) and expect_running(job, _) returned _ }

  asked = tasks.map(shelf.jobs, job => (copy job, activity(job, shelf.timeout)))
  prove every each in asked {
    shelf.jobs.has(each.0) and (each.1 is not :running or expect_running(each.0, _) returned _)
  }

  Answers { running: jobs_found(asked, :running), silent: jobs_found(asked, :no_answer) }
}

fn jobs_found(asked: [(Job, Activity)], wanted: Activity) -> List<Job> {
  claim every job in result {
    any each in asked { each.0 == job and each.1 == wanted }
  }

  asked.filter_map(((job, found)) => if found == wanted { some(copy job) } else { none })
}

pub fn pause(job: Job, timeout: Duration) {
  // A job that's marked essential is never paused.
  proved require not job.essential
  claim before run(line, _, _, _) { job.commands is some(lines) and line == lines.pause }
  claim succeeds == (run returned _)

  lines = job.commands else panic("a job that isn't essential has commands")
  _ = run(lines.pause, timeout, :discard)
}

// This goes by name, since the job may have been paused by an earlier run, with another config.
pub fn resume(shelf: Config, name: Str) {
  claim before run(line, _, _, _) {
    any job in shelf.jobs {
      job.name == name and job.commands is some(lines) and line == lines.resume
    }
  }

  claim if shelf.jobs.first_where(job => job.name == name)?.commands is not none { run called }
  claim succeeds == (run returned _)

  lines = shelf.jobs.first_where(job => job.name == name)?.commands
    else fail Failed { reason: "the config has no commands for it any more" }
  run_with_second_try(lines.resume, shelf.timeout)
}
