import file_trees
import io
import rolz

fn move_file(path: Path, from: rolz.Sample, to: rolz.Sample) {
  stored = io.read(path)
  moved = rolz.move_page(stored, from, to)
  if moved == stored { return }

  // This replaces the file whole, unless someone is writing it or has changed it.
  if io.is_open_for_writing(path) == true { fail io.error(path, :busy) }
  io.update(path, current => {
    if current != stored and current != moved { fail io.error(path, :changed) }
    copy moved
  })
}

fn main() {
  from = rolz.Sample.new(io.read("samples/old"))
  to = rolz.Sample.new(io.read("samples/new"))

  for name in io.list_names("pages") {
    if file_trees.is_unfinished(name) { continue }
    move_file("pages/{name}", from, to)
  }
}
