import file_trees
import io
import rolz

fn move_file(path: Path, from: rolz.Sample, to: rolz.Sample) {
  // A stray file may be too large for memory, so its header is checked first.
  file = io.open(path)
  if file.read_exact(0, 16) is some(start) { _ = rolz.needed_sample(start) }
  stored = file.read_all()
  moved = rolz.move_page(stored, from, to)
  if moved == stored { return }

  // This replaces the file whole, unless someone is writing it or has changed it.
  if io.is_open_for_writing(path) == true { fail io.error(path, :busy) }
  io.update(path, wait: 5s, current => {
    if current != stored and current != moved { fail io.error(path, :changed) }
    copy moved
  })
}

fn main() -> u8 {
  from = rolz.Sample.new(io.read("samples/old"))
  to = rolz.Sample.new(io.read("samples/new"))

  var exit_code: u8 = 0
  for name in io.list_names("pages") {
    if file_trees.is_unfinished(name) { continue }
    move_file("pages/{name}", from, to) catch e { exit_code = io.report(1, "pages/{name}: {e}") }
  }

  io.sync("pages")  // An earlier run may have been stopped before its moves were durable.
  exit_code
}
