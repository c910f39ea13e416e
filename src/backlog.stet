// Holds the log's lines until they're written, so that logging never has to wait for the reader.
import system { LogLevel, LogRecord }
import tasks

const capacity = 4 << 20

const notice = "some lines were dropped here, since the log wasn't being read\n"

// A longer line than this may be cut where lines are dropped.
const longest_whole_line = 4096

// This is woken when lines are added or taken.
pub const changed = tasks.Notify.new()

pub shared port Unwritten = Backlog { add, take_all, would_start_dropping }

pub type Backlog { bytes: List<u8>, has_dropped: Bool = false }
  claim @bytes.size <= capacity

pub fn Backlog.new() -> Backlog { Backlog { bytes: [] } }

fn Backlog.add(edit self, more: [u8]) {
  // Nothing is dropped until it's full.
  claim if (old @bytes).size + more.size <= capacity { @bytes == old @bytes + more }

  if @bytes.size + more.size <= capacity {
    @bytes.extend(more)
  } else {
    @bytes = newer_half(@bytes + more)
    @has_dropped = true
  }

  changed.wake_all()
}

fn Backlog.take_all(edit self) -> List<u8> {
  claim result == old @bytes and @bytes.is_empty()

  @has_dropped = false
  changed.wake_all()
  replace(edit @bytes, [])
}

fn Backlog.would_start_dropping(self, size: Size) -> Bool {
  not @has_dropped and @bytes.size + size > capacity
}

// Puts the notice in place of the older lines, and so of any earlier notice. The first line stays,
// since its start may have been written already.
fn newer_half(bytes: [u8]) -> List<u8> {
  claim result.size <= capacity

  (first_line, _) = bytes.first_items(longest_whole_line).cut('\n')
  newer = bytes.last_items(capacity / 2)
  start = newer.first_items(longest_whole_line).find('\n').map(end => end + 1) else 0
  first_line + "\n".bytes + notice.bytes + newer[start..]
}

// The log of a command that mustn't be held up.
pub data QueuedLog {}

pub QueuedLog is Log {
  forward is_enabled
  fn line(self, line: LogLine) { Unwritten.add("{line}\n") }
  fn record(self, record: LogRecord) { Unwritten.add("{record}\n") }
}
