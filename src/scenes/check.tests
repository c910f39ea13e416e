// The `check` command, and configs that are refused.
import server/scenarios { CommandResult, run_command, write_file }
import /src/fake_shelf { FakeShelf, Shelf }
import /src/main { allow, with_shelf }

with Shelf = FakeShelf.new()

test "check shows each board's temperature and each job's state" with scenarios {
  with_shelf(() => {
    Shelf.set_base("top", 74)
    Shelf.set_running("video", false)
    stdout = """
      board    °C  state
      top    66.0  hot
      low    50.0  ok

      job    board  state
      dns    top    essential
      fold   top    running
      video  top    not running
      sync   low    running

      """
    expect run_command("check shelf.json") == CommandResult { stdout }
  })
}

test "a board is hot above its target, critical from its limit up, and unknown past 150 degrees"
    with scenarios {
  (degrees, row, exit_code) = each(
    (65.0, "top    65.0  ok", 0),
    (65.1, "top    65.1  hot", 0),
    (79.9, "top    79.9  hot", 0),
    (80.0, "top    80.0  critical", 0),
    (151.0, "top       ?  unknown", 1),
  )
  with_shelf(() => {
    Shelf.fix_reading("top", degrees)
    result = run_command("check shelf.json")
    expect result.stdout.lines()[1] == row and result.exit_code == exit_code
    expect result.stderr.contains("can't read top") == (exit_code == 1)
  })
}

test "check says which board can't be read" with scenarios {
  fault = each(fake_shelf.Fault.refused, :hangs, :lost)
  with_shelf(() => {
    Shelf.set_base("top", 80)
    Shelf.break_line("read low", fault)
    result = run_command("check shelf.json")
    expect result.stdout.starts_with(
      "board    °C  state\ntop    80.0  critical\nlow       ?  unknown\n\n"
    )
    expect result.exit_code == 1 and result.stderr.contains("can't read low")
  })
}

test "a config that's missing or wrong is reported" with scenarios {
  with_shelf(() => {
    expect run_command("check other.json").exit_code == 2
    write_file("shelf.json", `{"boards": []}`)
    result = run_command("check shelf.json")
    expect result.exit_code == 2 and result.stderr.contains("fan")
  })
}

test "an essential job with an allowance is refused" with scenarios {
  with_shelf(() => {
    allow("dns", 1m)
    result = run_command("check shelf.json")
    expect result.exit_code == 2 and result.stdout == "" and result.stderr.contains("essential")
  })
}
