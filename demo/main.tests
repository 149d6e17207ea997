import server/scenarios { CommandResult, run_command, write_file }

const page = "<li>lecture</li>\n<li>lecture</li>\n<li>seminar</li>\n"

test "the demo compresses at the level that's asked for" with scenarios {
  scenarios.run(main, autostart: false, () => {
    stream = rolz.compress(page, rolz.Options { level: 7 })
    expect run_command("-l 7", input: page) == CommandResult { stdout: stream.utf8_lossy() }
    expect run_command("-l 8", input: page).exit_code == 2
  })
}

test "the demo decompresses, and reports a stream that's cut short" with scenarios {
  scenarios.run(main, autostart: false, () => {
    stream = rolz.compress(page)
    expect run_command("-d", input: stream) == CommandResult { stdout: page }

    cut = run_command("-d", input: stream[..20])
    expect cut.exit_code == 1 and cut.stderr.contains("cut short")
  })
}

test "the demo takes a sample in both directions" with scenarios {
  scenarios.run(main, autostart: false, () => {
    write_file("site", "123456789")
    stream = rolz.compress(page, sample: rolz.Sample.new("123456789"))
    expect run_command("--sample site", input: page)
      == CommandResult { stdout: stream.utf8_lossy() }
    expect run_command("-d --sample site", input: stream) == CommandResult { stdout: page }

    refused = run_command("-d", input: stream)
    expect refused.exit_code == 1 and refused.stdout == "" and refused.stderr.contains("3421780262")
  })
}

test "the demo refuses a sample that's missing or too long" with scenarios {
  scenarios.run(main, autostart: false, () => {
    write_file("long", List.filled(1_048_577, u8(0)))
    refused = run_command(each("--sample long", "--sample missing"), input: page)
    expect refused.exit_code == 1 and refused.stdout == ""
  })
}
