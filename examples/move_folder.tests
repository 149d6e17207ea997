import codec
import file_details
import server/scenarios {
  CommandResult, HostProcess, check_all_or_nothing, check_concurrent, main_host, read_file_bytes,
  remove_file, run_command, set_disk_fault, start_command, wait, write_file,
}

const old_sample = "123456789"
const new_sample = "abcdefghi"
const moved_hello = "524c5a530416af88a98d050000000000050000a1ce5aa068656c6c6f"

fn stored_with(sample: Str, text: [u8]) -> List<u8> {
  rolz.compress(text, sample: rolz.Sample.new(sample))
}

// Pages `a` and `z` have the old sample.
fn write_folder() {
  write_file("samples/old", old_sample)
  write_file("samples/new", new_sample)
  for name in ["a", "z"] { write_file("pages/{name}", stored_with(old_sample, "hello")) }
}

fn is_moved(name: Str) -> Bool {
  read_file_bytes("pages/{name}") == codec.from_hex(moved_hello)
}

test "every page is moved, and a second run succeeds too" with scenarios {
  scenarios.run(main, autostart: false, () => {
    write_folder()
    for _ in 0..2 {
      expect run_command("") == CommandResult {}
      expect is_moved("a") and is_moved("z")
    }
  })
}

test "an empty new sample moves pages to none, but a missing old one stops the run" with scenarios {
  scenarios.run(main, autostart: false, () => {
    stored = stored_with(old_sample, "hello")
    write_file("pages/a", stored)
    write_file("samples/new", "")
    run = run_command("")
    expect run.exit_code == 1 and run.stderr.contains("samples/old")
    expect read_file_bytes("pages/a") == stored

    write_file("samples/old", old_sample)
    expect run_command("") == CommandResult {}
    expect read_file_bytes("pages/a")
      == codec.from_hex("524c5a310416050000000000050000223e3ab068656c6c6f")
  })
}

// Each sync takes a second, so this returns while the moved `a` is being written.
fn start_moving_a() -> HostProcess {
  write_folder()
  set_disk_fault(:slow(1s))
  run = start_command("")
  wait(500ms)
  run
}

test "a page that's replaced while it's being moved keeps its new edition, and is named"
    with scenarios {
  scenarios.run(main, autostart: false, () => {
    run = start_moving_a()
    edition = stored_with(old_sample, "new edition")
    write_file("pages/a", edition)
    exit_code = run.wait_for_exit(1m)
    expect read_file_bytes("pages/a") == edition
    expect exit_code == 1 and run.stderr().contains("pages/a")
  })
}

test "a page that's removed while it's being moved stays removed" with scenarios {
  scenarios.run(main, autostart: false, () => {
    run = start_moving_a()
    remove_file("pages/a")
    expect run.wait_for_exit(1m) is not none
    expect read_file_bytes("pages/a") is none
  })
}

type Change = replace | rewrite | update | remove

// Returns the bytes that the page had just before. An update may have to wait for its turn.
fn make_change(change: Change, name: Str, edition: [u8]) -> List<u8> {
  var previous = io.read("pages/{name}")
  match change {
    :replace => {
      io.save("draft", edition, durable: false)
      io.rename("draft", "pages/{name}", durable: false)
    }
    :rewrite => io.open_to_write("pages/{name}", durable: false).write_at(0, edition)
    :update => io.update("pages/{name}", current => {
      previous = current else []
      copy edition
    })
    :remove => io.remove("pages/{name}", durable: false)
  }

  previous
}

// The page's text, for someone who has both samples.
fn text_of(name: Str) -> List<u8>? {
  stored = try read_file_bytes("pages/{name}")
  (from, to) = (rolz.Sample.new(old_sample), rolz.Sample.new(new_sample))
  rolz.decompress(stored, sample: if rolz.needed_sample(stored) == to.id { to } else { from })
}

fn has_new_sample(name: Str) -> Bool {
  stored = read_file_bytes("pages/{name}") else return false
  rolz.needed_sample(stored) == rolz.Sample.new(new_sample).id
}

test "any change to a page is kept, whichever sync of the run it comes in" with scenarios {
  scenarios.run(main, autostart: false, () => {
    (change, name, sample) = (each(Change.all), each("a", "z"), each(old_sample, new_sample))
    run = start_moving_a()
    wait(1s * each(0..4))
    edition = stored_with(sample, "howdy")
    previous = main_host().run_function(() => make_change(change, name, edition))

    exit_code = run.wait_for_exit(1m)
    expect text_of(name) == if change == :remove { none } else { "howdy".bytes }

    // A page that's still the run's job isn't left with the old sample in silence.
    was_moved = codec.hex(previous) == moved_hello
    is_named = exit_code == 1 and run.stderr().contains("pages/{name}")
    expect is_named or exit_code == 0
    expect is_named or was_moved or change == :remove or has_new_sample(name)
  })
}

test "a page that's open for writing keeps what's written after the run" with scenarios {
  scenarios.run(main, autostart: false, () => {
    write_folder()
    main_host().run_function(() => {
      file = io.open_to_write("pages/a")
      run = run_command("")
      file.write_at(0, stored_with(new_sample, "howdy"))
      expect text_of("a") == "howdy".bytes
      expect run.exit_code == 1 and run.stderr.contains("pages/a")
    })
  })
}

// Runs the example, or if it's given an argument, stores a new edition of `a`.
fn move_or_update() -> u8 {
  if Env.args().is_empty() { return main() }
  _ = make_change(:update, "a", stored_with(new_sample, "howdy")) catch e { panic("{e}") }
  0
}

test "an `io.update` is kept, whichever step of the run it comes at" with scenarios {
  scenarios.run(move_or_update, autostart: false, () => {
    write_folder()
    check_concurrent("", "update", busy: ["changed"])
  })
}

test "two runs at once both succeed" with scenarios {
  scenarios.run(main, autostart: false, () => {
    first = start_moving_a()
    wait(1s * each(0..4))
    expect run_command("") == CommandResult {}
    expect first.wait_for_exit(1m) == 0 and is_moved("a") and is_moved("z")
  })
}

test "a run that stalls at any step can only make another report a page as busy" with scenarios {
  scenarios.run(main, autostart: false, () => {
    write_folder()
    check_concurrent("", "", busy: ["busy"])
  })
}

// Every file on the disk, and its bytes.
fn all_files() -> Map<Text, List<u8>> { main_host().edit_disk(disk => disk.files) }

test "pages that can't be moved are named and left, and the rest are moved" with scenarios {
  scenarios.run(main, autostart: false, () => {
    write_folder()
    hello = stored_with(old_sample, "hello")
    write_file("pages/e", "")
    main_host().run_function(() => io.make_folders("pages/f"))
    write_file("pages/k", hello[..hello.size - 1])
    write_file("pages/m", stored_with("12345678", "hello"))
    var expected = all_files()
    for name in ["a", "z"] { expected["pages/{name}"] = stored_with(new_sample, "hello") }

    stderr = """
      pages/e: "the compressed data is cut short"
      pages/f: "pages/f": it's a folder
      pages/k: "the compressed data is cut short"
      pages/m: "this needs the sample whose id is 2598427311 (0x9ae0daaf)"
      """
    for _ in 0..2 {
      expect run_command("") == CommandResult { exit_code: 1, stderr: "{stderr}\n" }
      expect is_moved("a") and is_moved("z") and all_files() == expected
    }

    main_host().run_function(() => {
      for name in ["e", "f", "k", "m"] { io.remove("pages/{name}") }
    })

    left = all_files()
    expect run_command("") == CommandResult {}
    expect all_files() == left
  })
}

type Entry = good(Good) | bad(Bad)
type Good = has_old | has_new | has_none

type Bad =
  | has_third
  | cut
  | extended
  | foreign
  | folder
  | broken_link
  | pipe
  | unreadable
  | read_only

type Entries = List<Entry> where it.size <= 8

fn make_good(path: Path, good: Good, text: Str) {
  sample = match good {
    :has_old => old_sample
    :has_new => new_sample
    :has_none => ""
  }

  io.save(path, stored_with(sample, text))
}

fn make_bad(path: Path, bad: Bad) {
  page = stored_with(old_sample, "hello")
  match bad {
    :has_third => io.save(path, stored_with("12345678", "hello"))
    :cut => io.save(path, page[..page.size - 1])
    :extended => io.save(path, page + page)
    :foreign => io.save(path, "<html>")
    :folder => io.make_folders(path)
    :broken_link => file_details.make_symlink("nowhere", path)
    :pipe => file_details.make_pipe(path, 0o644)
    :unreadable | :read_only => {
      io.save(path, page)
      file_details.chmod(path, if bad == :unreadable { 0 } else { 0o444 })
    }
  }
}

test "in any folder, each page is either moved, or left and named in one line" (entries: Entries)
    with scenarios {
  scenarios.run(main, autostart: false, () => {
    write_folder()
    ending = each("", "\nz")
    main_host().run_function(() => {
      for i, entry in entries {
        path: Path = "pages/page{i}{ending}"
        match entry {
          :good(good) => make_good(path, good, "text {i}")
          :bad(bad) => make_bad(path, bad)
        }
      }
    })

    var expected = all_files(), named = List<Text>()
    for name in ["a", "z"] { expected["pages/{name}"] = stored_with(new_sample, "hello") }
    for i, entry in entries {
      match entry {
        :good(_) => expected["pages/page{i}{ending}"] = stored_with(new_sample, "text {i}")
        :bad(_) => named.push("page{i}")
      }
    }

    run = run_command("")
    lines = run.stderr.lines()
    expect all_files() == expected
    expect run.exit_code == if named.is_empty() { 0 } else { 1 }
    expect lines.size == named.size
    for i, name in named { expect lines[i].contains(name) }
  })
}

test "on a full disk, every page is named and left" with scenarios {
  scenarios.run(main, autostart: false, () => {
    write_folder()
    files = all_files()
    set_disk_fault(:full)
    run = run_command("")
    expect run.exit_code == 1 and all_files() == files
    expect run.stderr.lines().map(line => line.cut(':').0) == ["pages/a", "pages/z"]
  })
}

test "a page whose editor has stalled is named, and the rest are moved" with scenarios {
  scenarios.run(move_or_update, autostart: false, () => {
    write_folder()
    set_disk_fault(:slow(1h))
    editor = start_command("update")
    wait(1s)
    set_disk_fault(:ok)

    run = start_command("")
    expect run.wait_for_exit(1m) == 1 and is_moved("z")
    expect run.stderr().lines().map(line => line.cut(':').0) == ["pages/a"]
    expect editor.wait_for_exit(2h) == 0 and text_of("a") == "howdy".bytes
  })
}

test "a page is saved whole, and is on the disk once a run has succeeded" with scenarios {
  scenarios.run(main, autostart: false, () => {
    write_folder()
    remove_file("pages/z")
    check_all_or_nothing("")
  })
}
