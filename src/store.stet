// The folder where the governor keeps what it has to remember, as JSON files.
import cores
import io
import json { Json }

// A disk that stalls mustn't keep the governor from finishing its resumes. Until then a save has no
// limit, since one that was given up on could land late, over a list with more jobs on it.
pub const time_to_save_on_exit = 10s

pub data Damaged { name: Text, reason: json.Error }

Damaged is Shown {
  fn text(self) -> LogLine { "the state file {@name} is damaged: {@reason}" }
}

pub type Store { folder: Path }

pub fn Store.new(folder: Path) -> Store { Store { folder } }

// Keeps any other governor out of the folder, until the result is dropped.
pub fn Store.lock(self) -> io.Lock {
  io.make_private_folders(@folder)
  io.lock("{@folder}/lock", 0s)
}

// Returns none if nothing has been saved under this name.
pub fn Store.load<T: Json + Owned>(self, name: Str) -> T? {
  contents = io.read("{@folder}/{name}") catch io.Error { reason: :missing, .. } { return none }
  json.decode_saved<T>(contents) catch reason { fail Damaged { name, reason } }
}

// A disk that stalls holds up only the task that saves, and not the fan.
pub fn Store.save<T: Json>(self, name: Str, value: T) {
  claim if succeeds {
    any io.save(_, _, durable) returned _ { durable }
  }

  file: Path = "{@folder}/{name}"
  contents = json.encode(value) + "\n"
  cores.without_blocking(() => io.save(file, contents))
}
