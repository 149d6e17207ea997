import codec
import server/scenarios {
  CommandResult, check_all_or_nothing, check_concurrent, read_file_bytes, run_command, write_file,
}

// The sample is then just the index page.
fn write_site(index: [u8]) {
  write_file("site/index.html", index)
  write_file("site/courses.html", "")
  write_file("site/staff.html", "")
  write_file("site/news.html", "hello")
}

test "a sample is saved under its id, and making it again succeeds" with scenarios {
  scenarios.run(main, autostart: false, () => {
    write_site("plumless")
    for _ in 0..2 {
      expect run_command("") == CommandResult { stdout: "28 bytes hold 5\n" }
      expect read_file_bytes("samples/1306201125") == "plumless".bytes
    }
  })
}

test "a sample is the first 65,536 bytes of the typical pages" with scenarios {
  scenarios.run(main, autostart: false, () => {
    write_site("a".repeat(40_000))
    write_file("site/courses.html", "b".repeat(40_000))
    write_file("site/staff.html", "c".repeat(40_000))
    expect run_command("") == CommandResult { stdout: "28 bytes hold 5\n" }
    expect read_file_bytes("samples/1221392355") == concat(["a".repeat(40_000), "b".repeat(25_536)])
  })
}

fn expect_refused(id: u32, saved: [u8]) {
  run = run_command("")
  expect read_file_bytes("samples/{id}") == saved
  expect run.exit_code == 1 and run.stdout == "" and run.stderr.contains("{id}")
}

fn bytes_of(hex: Str) -> List<u8> { codec.from_hex(hex) else panic("it's hex") }

test "a sample that has an older one's id is refused" with scenarios {
  scenarios.run(main, autostart: false, () => {
    write_site("plumless")
    expect run_command("").exit_code == 0
    write_site("buckeroo")
    expect_refused(1_306_201_125, "plumless")
  })
}

test "the second sample of a crafted pair is refused" with scenarios {
  scenarios.run(main, autostart: false, () => {
    first = bytes_of("3c703e4665653a203130383730313c2f703ea2176d5b")
    write_site(first)
    expect run_command("").exit_code == 0
    write_site(bytes_of("3c703e4665653a203134373934343c2f703e39e2efdc"))
    expect_refused(558_161_692, first)
  })
}

test "whatever is saved under the id stays, and only the same bytes succeed" (
  index: List<u8>,
  other: List<u8>,
) with scenarios {
  scenarios.run(main, autostart: false, () => {
    id = rolz.Sample.new(index).id
    saved = each(index, other, index + other, index.first_items(index.size / 2))
    write_site(index)
    write_file("samples/{id}", saved)
    if saved == index {
      size = rolz.compress("hello", sample: rolz.Sample.new(index)).size
      expect run_command("") == CommandResult { stdout: "{size} bytes hold 5\n" }
      expect read_file_bytes("samples/{id}") == saved
    } else {
      expect_refused(id, saved)
    }
  })
}

// Runs the example, or if it's given an argument, saves another sample with the same id.
fn make_or_save_twin() -> u8 {
  if Env.args().is_empty() { return main() }
  {
    io.make_folders("samples")
    io.save_new("samples/1306201125", "buckeroo")
  } catch e {
    return io.report(1, "{e}")
  }

  0
}

test "a sample that's saved at any step of a run stays" with scenarios {
  scenarios.run(make_or_save_twin, autostart: false, () => {
    write_site("plumless")
    check_concurrent("", each("twin", ""))
  })
}

test "a sample is saved whole, and is on the disk once a run has succeeded" with scenarios {
  scenarios.run(main, autostart: false, () => {
    write_site("plumless")
    check_all_or_nothing("")
  })
}

test "empty typical pages make an empty sample, which the page doesn't need" with scenarios {
  scenarios.run(main, autostart: false, () => {
    write_site("")
    expect run_command("") == CommandResult { stdout: "24 bytes hold 5\n" }
  })
}
