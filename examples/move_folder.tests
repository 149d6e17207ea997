import codec
import server/scenarios { CommandResult, read_file_bytes, run_command, write_file }

const old_sample = "123456789"
const new_sample = "abcdefghi"
const moved_hello = "524c5a530416af88a98d050000000000050000a1ce5aa068656c6c6f"

fn stored_with(sample: Str, text: [u8]) -> List<u8> {
  rolz.compress(text, sample: rolz.Sample.new(sample) catch _ { panic("it's short") })
}

// Pages `a` and `z` have the old sample.
fn write_folder() {
  write_file("samples/old", old_sample)
  write_file("samples/new", new_sample)
  for name in ["a", "z"] { write_file("pages/{name}", stored_with(old_sample, "hello")) }
}

fn is_moved(name: Str) -> Bool {
  read_file_bytes("pages/{name}") == codec.from_hex(moved_hello)
}

test "every page is moved, and a second run succeeds too" with scenarios {
  scenarios.run(main, autostart: false, () => {
    write_folder()
    for _ in 0..2 {
      expect run_command("") == CommandResult {}
      expect is_moved("a") and is_moved("z")
    }
  })
}
