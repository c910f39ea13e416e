// Carries what the config's lines print into the backlog, and the backlog to standard error.
import exec
import net
import sockets
import tasks
import ./backlog { Unwritten }
import ./commands { WarningsTo }

// A log that takes nothing for this long isn't being read, so an exit doesn't wait for it.
const patience = 500ms

// A log that's closed or on a full disk may come back.
const time_between_tries = 1s

// A flood can outrun even a quick reader, which gets this long to catch up before it loses lines.
// Any longer, and a line that prints might run out of time because of the reader.
const time_to_catch_up = 100ms

// A pipe holds no more than this, even on a machine with large pages.
const pipe_bytes = 1 << 20

// All the lines share one pipe, so that none has to wait for a process that it leaves behind.
pub type Relay { log: net.ConnId, read_end: net.Conn, write_end: net.Conn }

pub fn Relay.open() -> Relay? {
  :ok(log) = Exec.standard_stream(:error) else return none
  :ok(read_end, write_end) = Exec.pipe() else return none
  Relay { log, read_end, write_end }
}

pub fn Relay.warnings(self) -> WarningsTo { WarningsTo { pipe: @write_end.id() } }

// Keeps the log flowing while `work` runs, and then writes the rest of it, if it's being read.
pub fn Relay.run_beside(self, work: fn() -> u8) -> u8 {
  (exit_code, (unsent, _)) = tasks.race(work, () => {
    tasks.all(() => keep_writing(@log), () => keep_collecting(@read_end))
  })

  Net.close(@write_end)
  is_pipe_in_use = collect_rest(@read_end)

  // The work is done, so a signal only gives up on a slow reader.
  _ = sockets.until_signal([:term, :int, :hup], 5s, () => {
    net.write_counted(@log, unsent + Unwritten.take_all(), patience)
  })

  if is_pipe_in_use { commands.keep_reading_after_exit(@read_end.id()) }

  // Otherwise the exit would wait to write any warning of the runtime's own.
  Net.close(@log)
  exit_code
}

// Writes until the task is canceled, and returns what it has taken and not yet written.
fn keep_writing(log: net.ConnId) -> List<u8> {
  var unsent = List<u8>()
  while not tasks.is_canceled() {
    _ = backlog.changed.wait_until(forever, () => {
      if unsent.is_empty() { unsent = Unwritten.take_all() }
      not unsent.is_empty()
    })

    (ending, sent) = net.write_counted(log, unsent, forever)
    unsent.remove_range(0, sent)
    if ending is not :sent { _ = tasks.sleep(time_between_tries) }
  }

  unsent
}

fn keep_collecting(pipe: net.Conn) {
  var printed = List<u8>()
  while tasks.yield_now() and Net.read(pipe, edit printed, pipe_bytes) is :ok(_) {
    _ = backlog.changed.wait_until(time_to_catch_up, () => {
      not Unwritten.would_start_dropping(printed.size)
    })

    Unwritten.add(printed)
    printed.clear()
  }
}

// Empties the pipe, and returns whether a process that a line left behind still has it open.
fn collect_rest(pipe: net.Conn) -> Bool {
  var printed = List<u8>()
  loop {
    ending = Net.read_some(pipe, edit printed, pipe_bytes - printed.size)
    if ending is :ok(count) and count > 0 { continue }
    Unwritten.add(printed)
    return ending is :ok(_)
  }
}
