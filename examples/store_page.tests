import server/scenarios { CommandResult, run_command }

test "the first example stores a page and reads it back" with scenarios {
  scenarios.run(main, autostart: false, () => {
    expect run_command("") == CommandResult { stdout: "1700 bytes became 39, and then 1700\n" }
  })
}
