// Polls the boards, each in a task of its own, and keeps the latest readings for the other tasks.
import tasks
import ./commands
import ./config { Board, Config }
import ./fan { Reading }
import ./temperature { Temperature }

// This is woken after each attempt to read a board, and whenever the fan is asked for a speed.
pub const news = tasks.Notify.new()

pub shared port Samples = LatestSamples { record, get }

data Sample { value: Temperature, taken: MonotonicTime }
pub type LatestSamples { by_board: Map<Text, Sample> }

pub fn LatestSamples.new() -> LatestSamples { LatestSamples { by_board: Map() } }

fn LatestSamples.record(edit self, board: Str, value: Temperature, taken: MonotonicTime) {
  @by_board[board] = Sample { value, taken }
}

fn LatestSamples.get(self, board: Str, not_before: MonotonicTime) -> Temperature? {
  sample = try @by_board.get(board)
  if sample.taken >= not_before { sample.value } else { none }
}

// What's known of each board now, in the config's order. A reading lasts long enough to cover one
// poll that hangs, so that a single dropped connection doesn't set off the fan at night.
pub fn readings(shelf: Config) -> List<Reading> {
  not_before = Clock.monotonic() - (shelf.poll + shelf.timeout) * 2
  shelf.boards.map(board => Reading { board, now: Samples.get(board.name, not_before) })
}

// Returns whether the board answered. Only a change in that is logged.
fn poll(board: Board, timeout: Duration, was_answering: Bool) -> Bool {
  value = commands.read_temperature(board, timeout) catch e {
    if was_answering and not tasks.is_canceled() { Log.line("can't read {board.name}: {e}") }
    return false
  }

  if not was_answering { Log.line("{board.name} answers again") }
  Samples.record(board.name, value, Clock.monotonic())
  true
}

// Reads every board once, and returns which of them answered.
pub fn poll_once(shelf: Config) -> List<Bool> {
  tasks.map(shelf.boards, board => poll(board, shelf.timeout, true))
}

// Goes on from `poll_once`, until the task is canceled.
pub fn keep_polling(shelf: Config, answered: [Bool]) {
  tasks.each_index(shelf.boards.size, at => {
    var is_answering = answered[at]
    while tasks.sleep(shelf.poll) is :woke {
      is_answering = poll(shelf.boards[at], shelf.timeout, is_answering)
      news.wake_all()
    }
  })
}
