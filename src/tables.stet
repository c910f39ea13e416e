// The tables that the commands print.
import unicode
import ./config { Config }
import ./fan { Reading }
import ./temperature
import ./warmth { History }

// The first column is names, and the rest are numbers.
fn format_numbers(rows: [List<Text>]) -> Text {
  unicode.format_table(rows, [unicode.Align.left] + rows[0][1..].map(_ => unicode.Align.right))
}

fn state(reading: Reading) -> Text {
  if reading.now is none { return "unknown" }
  if reading.is_critical() { "critical" } else if reading.is_hot() { "hot" } else { "ok" }
}

pub fn boards(readings: [Reading]) -> Text {
  var rows: List<List<Text>> = [["board", "°C", "state"]]
  for reading in readings {
    degrees = reading.now.map(now => temperature.show(now)) else "?"
    rows.push([reading.board.name, degrees, state(reading)])
  }

  unicode.format_table(rows, [:left, :right])
}

pub fn warmths(shelf: Config, history: History) -> Text {
  estimates = history.estimates(shelf)
  var rows: List<List<Text>> = [["°C added by"]]
  for board in shelf.boards { rows[0].push(board.name) }
  rows[0].push("lessons")
  for job in shelf.jobs.filter(job => not job.essential) {
    var row: List<Text> = [job.name]
    for added in estimates[job.name] { row.push(temperature.show(added)) }
    row.push("{history.lessons.count(lesson => lesson.is_about(job.name))}")
    rows.push(row)
  }

  format_numbers(rows)
}
