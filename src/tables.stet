// The tables that the commands print.
import time { Date }
import unicode
import ./commands { Activity }
import ./config { Config }
import ./fan { Reading }
import ./ledger { Ledger }
import ./temperature
import ./warmth { History }

// The first column is names, and the rest are numbers.
fn format_numbers(rows: [List<Text>]) -> Text {
  unicode.format_table(rows, [unicode.Align.left] + rows[0][1..].map(_ => unicode.Align.right))
}

fn state(reading: Reading) -> Text {
  if reading.now is none { return "unknown" }
  if reading.is_critical() { "critical" } else if reading.is_hot() { "hot" } else { "ok" }
}

pub fn boards(readings: [Reading]) -> Text {
  var rows: List<List<Text>> = [["board", "°C", "state"]]
  for reading in readings {
    degrees = reading.now.map(now => temperature.show(now)) else "?"
    rows.push([reading.board.name, degrees, state(reading)])
  }

  unicode.format_table(rows, [:left, :right])
}

// `activities` is in the config's order of jobs.
pub fn jobs(shelf: Config, activities: [Activity]) -> Text {
  var rows: List<List<Text>> = [["job", "board", "state"]]
  for at, job in shelf.jobs { rows.push([job.name, job.board, activities[at].label]) }
  unicode.format_table(rows, [])
}

pub fn warmths(shelf: Config, history: History) -> Text {
  estimates = history.estimates(shelf)
  var rows: List<List<Text>> = [["°C added by"]]
  for board in shelf.boards { rows[0].push(board.name) }
  rows[0].push("lessons")
  for job in shelf.jobs.filter(job => not job.essential) {
    var row: List<Text> = [job.name]
    for added in estimates.of(shelf, job) { row.push(temperature.show(added)) }
    row.push("{history.lessons.count(lesson => lesson.is_about(job.name))}")
    rows.push(row)
  }

  format_numbers(rows)
}

fn hours_minutes_seconds(span: Duration) -> Text {
  seconds = (span + 500ms).seconds()
  "{seconds / 3600}:{(seconds / 60 % 60).zero_pad(2)}:{(seconds % 60).zero_pad(2)}"
}

fn time_or_dash(lost: Duration) -> Text {
  if lost == 0s { "-" } else { hours_minutes_seconds(lost) }
}

fn allowance_rows(shelf: Config, ledger: Ledger, names: [Text], today: Date) -> List<List<Text>> {
  var allowed: List<Text> = ["allowance"], left: List<Text> = ["left today"]
  for name in names {
    if shelf.jobs.first_where(job => job.name == name)?.allowance is some(allowance) {
      allowed.push(hours_minutes_seconds(allowance))
      left.push(hours_minutes_seconds(max(allowance - ledger.lost(today, name), 0s)))
    } else {
      allowed.push("none")
      left.push("none")
    }
  }

  [allowed, left]
}

// Has a column for each job that may be paused, and for any other that lost time on these days.
pub fn lost_time(shelf: Config, ledger: Ledger, first: Date, today: Date) -> Text {
  days = first.through(today)
  var names = shelf.jobs.filter(job => not job.essential).map(job => Text(job.name))
  for day in days {
    for job, _ in ledger.lost_ms.get(day) else continue { names.push_unique(job) }
  }

  var rows: List<List<Text>> = [["time lost"]], totals = List.filled(names.size, 0s)
  rows[0].extend(names)
  for day in days {
    var row: List<Text> = ["{day}"]
    for at, job in names {
      row.push(time_or_dash(ledger.lost(day, job)))
      totals[at] += ledger.lost(day, job)
    }

    rows.push(row)
  }

  var total_row: List<Text> = ["total"]
  total_row.append(totals.map(total => time_or_dash(total)))
  rows.push(total_row)
  if shelf.jobs.any(job => job.allowance is not none) {
    rows.append(allowance_rows(shelf, ledger, names, today))
  }

  format_numbers(rows)
}
