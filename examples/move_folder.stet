import file_trees
import io
import rolz

fn main() {
  from = rolz.Sample.new(io.read("samples/old"))
  to = rolz.Sample.new(io.read("samples/new"))

  // `io.save` replaces a file whole, so this can be stopped at any point, and run again.
  for name in io.list_names("pages") {
    if file_trees.is_unfinished(name) { continue }
    stored = io.read("pages/{name}")
    moved = rolz.move_page(stored, from, to)
    if moved != stored { io.save("pages/{name}", moved) }
  }
}
