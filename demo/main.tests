import server/scenarios { CommandResult, run_command }

const page = "<li>lecture</li>\n<li>lecture</li>\n<li>seminar</li>\n"

test "it compresses at the level that's asked for" with scenarios {
  scenarios.run(main, autostart: false, () => {
    stream = rolz.compress(page, rolz.Options { level: 7 })
    expect run_command("-l 7", input: page) == CommandResult { stdout: stream.utf8_lossy() }
    expect run_command("-l 8", input: page).exit_code == 2
  })
}

test "it decompresses, and reports a stream that's cut short" with scenarios {
  scenarios.run(main, autostart: false, () => {
    stream = rolz.compress(page)
    expect run_command("-d", input: stream) == CommandResult { stdout: page }

    cut = run_command("-d", input: stream[..20])
    expect cut.exit_code == 1 and cut.stderr.contains("cut short")
  })
}
