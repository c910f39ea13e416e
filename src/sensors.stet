// Polls the boards, each in a task of its own, and keeps the latest readings for the other tasks.
import tasks
import ./commands
import ./config { Board, Config }
import ./fan { Reading }
import ./temperature { Temperature }

// This is woken after each attempt to read a board, and whenever the fan is asked for a speed.
pub const news = tasks.Notify.new()

pub shared port Samples = LatestSamples { record, get, last_hot, note_polled, count_polled }

data Sample { value: Temperature, taken: MonotonicTime }

pub type LatestSamples {
  by_board: Map<Text, Sample>,
  polled: Set<Text> = Set(),  // the boards that have answered or failed to
  hot_until: MonotonicTime = MonotonicTime.distant_past(),
}

pub fn LatestSamples.new() -> LatestSamples { LatestSamples { by_board: Map() } }
fn LatestSamples.note_polled(edit self, board: Str) { @polled.add(board) }
fn LatestSamples.count_polled(self) -> Int { @polled.size }

fn LatestSamples.record(edit self, board: Board, value: Temperature, taken: MonotonicTime) {
  claim @by_board.get(board.name) == Sample { value, taken }
  claim every other: Text {
    other == board.name or @by_board.get(other) == (old @by_board).get(other)
  }

  // A board counts as hot from a reading that's over its target until one that isn't.
  claim {
    is_or_was_hot = value > board.target * 1000
      or ((old @by_board).get(board.name) is some(last) and last.value > board.target * 1000)
    @hot_until == if is_or_was_hot { taken } else { old @hot_until }
  }

  was_hot = @by_board.get(board.name) is some(previous) and board.is_hot(previous.value)
  if was_hot or board.is_hot(value) { @hot_until = taken }
  @by_board[board.name] = Sample { value, taken }
}

// The latest time at which any board counted as hot.
fn LatestSamples.last_hot(self) -> MonotonicTime {
  claim result == @hot_until

  @hot_until
}

fn LatestSamples.get(self, board: Str, not_before: MonotonicTime) -> Temperature? {
  claim if @by_board.get(board) is some(latest) and latest.taken >= not_before {
    result == latest.value
  } else {
    result is none
  }

  sample = try @by_board.get(board)
  if sample.taken >= not_before { sample.value } else { none }
}

// What's known of each board now, in the config's order. A reading lasts long enough to cover one
// poll that hangs, so that a single dropped connection doesn't set off the fan at night.
pub fn readings(shelf: Config) -> List<Reading> {
  // No board is left out or given another's temperature, and no temperature is too old.
  claim result.map(reading => reading.board) == shelf.boards
  claim every reading in result {
    any Samples.get(name, _) returned now { name == reading.board.name and now == reading.now }
  }

  claim before Samples.get(_, oldest) {
    last Clock.monotonic returned now and oldest == now - (shelf.poll + shelf.timeout) * 2
  }

  not_before = Clock.monotonic() - (shelf.poll + shelf.timeout) * 2
  shelf.boards.map(board => Reading { board, now: Samples.get(board.name, not_before) })
}

// Returns whether the board answered. Only a change in that is logged.
fn poll(board: Board, timeout: Duration, was_answering: Bool) -> Bool {
  // What the board has just answered is recorded, under its own name and the present time.
  claim before Samples.record(of, value, taken) {
    of == board
      and last commands.read_temperature(board, _) returned answer
      and value == answer
      and last Clock.monotonic returned now
      and taken == now
  }

  claim after commands.read_temperature returned _ { Samples.record called }

  value = commands.read_temperature(board, timeout) catch e {
    if was_answering and not tasks.is_canceled() { Log.line("can't read {board.name}: {e}") }
    return false
  }

  if not was_answering { Log.line("{board.name} answers again") }
  Samples.record(board, value, Clock.monotonic())
  true
}

// Polls until the task is canceled.
pub fn keep_polling(shelf: Config) {
  tasks.each_index(shelf.boards.size, at => {
    board = shelf.boards[at]
    var is_answering = true
    loop {
      is_answering = poll(board, shelf.timeout, is_answering)
      Samples.note_polled(board.name)
      news.wake_all()
      if tasks.sleep(shelf.poll) is not :woke { return }
    }
  })
}

// Waits until every board has been polled once, or until one is found to be critical.
pub fn wait_for_first_poll(shelf: Config) {
  _ = news.wait_until(forever, () => {
    Samples.count_polled() == shelf.boards.size
      or readings(shelf).any(reading => reading.is_critical())
  })
}
