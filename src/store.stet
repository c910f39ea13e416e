// The folder where the governor keeps what it has to remember, as JSON files.
import cores
import io
import json { Json }

// A disk that stalls mustn't keep the governor from finishing its resumes. Until then a save has no
// limit, since one that was given up on could land late, over a list with more jobs on it.
pub const time_to_save_on_exit = 10s

pub data Damaged { name: Text, reason: json.Error }

Damaged is Shown {
  fn text(self) -> LogLine { "the state file {@name} is damaged: {@reason}" }
}

pub type Store { folder: Path, may_set_aside: Bool }

// Without `may_set_aside`, a damaged file is never renamed, and whatever needs it fails.
pub fn Store.new(folder: Path, may_set_aside: Bool) -> Store { Store { folder, may_set_aside } }

// Keeps any other governor out of the folder, until the result is dropped.
pub fn Store.lock(self) -> io.Lock {
  io.make_private_folders(@folder)
  io.lock("{@folder}/lock", 0s)
}

// Returns none if nothing has been saved under this name.
pub fn Store.load<T: Json + Owned>(self, name: Str) -> T? {
  contents = io.read("{@folder}/{name}") catch io.Error { reason: :missing, .. } { return none }
  json.decode_saved<T>(contents) catch reason { fail Damaged { name, reason } }
}

// Like `load`, for a file that the governor can do without.
pub fn Store.load_or_set_aside<T: Json + Owned>(self, name: Str) -> T? {
  @load<T>(name) catch Damaged(damage) {
    @set_aside(damage)
    none
  }
}

// Fails with `damage` if the file stays where it is.
fn Store.set_aside(self, damage: Damaged) {
  if not @may_set_aside { fail damage }
  new_name = cores.without_blocking(() => @rename_damaged(damage.name)) catch e {
    Log.line("can't rename {damage.name}: {e}")
    fail damage
  }

  Log.line("{damage}, so it's renamed to {new_name}")
}

// Returns the file's new name, which is the first that's free.
fn Store.rename_damaged(self, name: Str) -> Text {
  var number = 1
  loop {
    new_name = if number == 1 { "{name}.damaged" } else { "{name}.damaged.{number}" }
    (from, to): (Path, Path) = ("{@folder}/{name}", "{@folder}/{new_name}")
    io.rename_new(from, to) catch io.Error { reason: :exists, .. } {
      number += 1
      continue
    }

    return new_name
  }
}

// A disk that stalls holds up only the task that saves, and not the fan.
pub fn Store.save<T: Json + Owned>(self, name: Str, value: T) {
  claim if succeeds {
    any io.save(_, _, durable) returned _ { durable }
  }

  // A damaged file is never saved over, even if it was sound at the start.
  claim before io.save(_, _, _) {
    Store.load<T>(_, name) returned _ or io.rename_new returned _
  }

  cores.without_blocking(() => { _ = @load<T>(name) }) catch Damaged(damage) { @set_aside(damage) }

  file: Path = "{@folder}/{name}"
  contents = json.encode(value) + "\n"
  cores.without_blocking(() => io.save(file, contents))
}
