// These tests run the real main on a simulated machine, beside a simulated shelf.
import server/scenarios { CommandResult, run_command, write_file }
import ./fake_shelf { FakeShelf, Shelf }

const shelf_json: [u8] = embed "../test/shelf.json"

with Shelf = FakeShelf.new()

fn with_shelf(scene: fn()) {
  scenarios.run(
    main,
    autostart: false,
    files: [("shelf.json", shelf_json)],
    other_programs: _ => fake_shelf.play_shell(),
    scene,
  )
}

test "check shows each board's temperature" with scenarios {
  with_shelf(() => {
    Shelf.set_base("top", 66)
    stdout = "board    °C  state\ntop    66.0  hot\nlow    50.0  ok\n"
    expect run_command("check shelf.json") == CommandResult { stdout }
  })
}

test "check says which board can't be read" with scenarios {
  fault = each(fake_shelf.Fault.refused, :hangs, :lost)
  with_shelf(() => {
    Shelf.set_base("top", 80)
    Shelf.break_line("read low", fault)
    result = run_command("check shelf.json")
    expect result.stdout == "board    °C  state\ntop    80.0  critical\nlow       ?  unknown\n"
    expect result.exit_code == 1 and result.stderr.contains("can't read low")
  })
}

test "a config that's missing or wrong is reported" with scenarios {
  with_shelf(() => {
    expect run_command("check other.json").exit_code == 2
    write_file("shelf.json", `{"boards": []}`)
    result = run_command("check shelf.json")
    expect result.exit_code == 2 and result.stderr.contains("fan")
  })
}
