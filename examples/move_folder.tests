import codec
import server/scenarios {
  CommandResult, HostProcess, read_file_bytes, remove_file, run_command, set_disk_fault,
  start_command, wait, write_file,
}

const old_sample = "123456789"
const new_sample = "abcdefghi"
const moved_hello = "524c5a530416af88a98d050000000000050000a1ce5aa068656c6c6f"

fn stored_with(sample: Str, text: [u8]) -> List<u8> {
  rolz.compress(text, sample: rolz.Sample.new(sample) catch _ { panic("it's short") })
}

// Pages `a` and `z` have the old sample.
fn write_folder() {
  write_file("samples/old", old_sample)
  write_file("samples/new", new_sample)
  for name in ["a", "z"] { write_file("pages/{name}", stored_with(old_sample, "hello")) }
}

fn is_moved(name: Str) -> Bool {
  read_file_bytes("pages/{name}") == codec.from_hex(moved_hello)
}

test "every page is moved, and a second run succeeds too" with scenarios {
  scenarios.run(main, autostart: false, () => {
    write_folder()
    for _ in 0..2 {
      expect run_command("") == CommandResult {}
      expect is_moved("a") and is_moved("z")
    }
  })
}

// Each sync takes a second, so this returns while the moved `a` is being written.
fn start_moving_a() -> HostProcess {
  write_folder()
  set_disk_fault(:slow(1s))
  run = start_command("")
  wait(500ms)
  run
}

test "a page that's replaced while it's being moved keeps its new edition, and is named"
    with scenarios {
  scenarios.run(main, autostart: false, () => {
    run = start_moving_a()
    edition = stored_with(old_sample, "new edition")
    write_file("pages/a", edition)
    exit_code = run.wait_for_exit(1m)
    expect read_file_bytes("pages/a") == edition
    expect exit_code == 1 and run.stderr().contains("pages/a")
  })
}

test "a page that's removed while it's being moved stays removed" with scenarios {
  scenarios.run(main, autostart: false, () => {
    run = start_moving_a()
    remove_file("pages/a")
    expect run.wait_for_exit(1m) is not none
    expect read_file_bytes("pages/a") is none
  })
}
