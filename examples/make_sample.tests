import server/scenarios { CommandResult, read_file_bytes, run_command, write_file }

// The sample is then just the index page.
fn write_site(index: [u8]) {
  write_file("site/index.html", index)
  write_file("site/courses.html", "")
  write_file("site/staff.html", "")
  write_file("site/news.html", "hello")
}

test "a sample is saved under its id, and making it again succeeds" with scenarios {
  scenarios.run(main, autostart: false, () => {
    write_site("plumless")
    for _ in 0..2 {
      expect run_command("") == CommandResult { stdout: "28 bytes hold 5\n" }
      expect read_file_bytes("samples/1306201125") == "plumless".bytes
    }
  })
}
