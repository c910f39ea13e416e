// governor COMMAND CONFIG
//
// Keeps a shelf of small computers cool. README.md describes the commands and the config.
import cli
import io
import settings
import sockets
import system
import tasks
import unicode
import zone
import ./commands
import ./config { Config }
import ./governor
import ./temperature

// Keeps a shelf of small computers cool, with one fan and by pausing background jobs.
data Options { command: Action }

type Action =
  | run(config: cli.File)    // govern the shelf until Ctrl-C or SIGTERM
  | check(config: cli.File)  // read each board once, and change nothing

Options is cli.Cli { command as "COMMAND" }

fn run(shelf: Config) -> u8 {
  local = zone.local(system.time_zone())

  // A signal is the usual way to stop, so the exit code only says whether the tidying up worked.
  grace = governor.time_to_stop(shelf)
  (is_tidy, _) =
    sockets.until_signal([:int, :term, :hup], grace, () => governor.govern(shelf, local))
  if is_tidy { 0 } else { 1 }
}

fn check(shelf: Config) -> u8 {
  readings = tasks.map(shelf.boards, board => {
    some(commands.read_temperature(board, shelf.timeout)) catch e {
      Log.line("can't read {board.name}: {e}")
      none
    }
  })

  var rows: List<List<Text>> = [["board", "°C", "state"]]
  for at, board in shelf.boards {
    rows.push(match readings[at] {
      none => [board.name, "?", "unknown"]
      some(now) if board.is_critical(now) => [board.name, temperature.show(now), "critical"]
      some(now) if board.is_hot(now) => [board.name, temperature.show(now), "hot"]
      some(now) => [board.name, temperature.show(now), "ok"]
    })
  }

  io.write_stdout(unicode.format_table(rows, [:left, :right]))
  if readings.has(none) { 1 } else { 0 }
}

fn perform(action: Action) -> u8 {
  match action {
    :run(file) => run(settings.json_file<Config>(file.path()))
    :check(file) => check(settings.json_file<Config>(file.path()))
  }
}

fn main() -> u8 {
  options = cli.read<Options>("governor") catch e { return cli.report(e) }
  perform(options.command) catch e { io.report(2, "governor: {e}") }
}
