import error
import io
import rolz

// Two samples can have the same id, and replacing the older one would lose its pages.
fn save_sample(id: u32, bytes: [u8]) {
  path: Path = "samples/{id}"
  io.make_folders("samples")
  io.save_new(path, bytes) catch io.Error { reason: :exists, .. } {
    if io.read(path) != bytes { fail error.other("another sample already has the id {id}") }
    io.sync_parent(path)  // The run that saved it may have been stopped before this.
  }
}

fn main() {
  typical = ["index.html", "courses.html", "staff.html"].map(name => io.read("site/{name}"))
  bytes = typical.flatten().first_items(65_536)
  sample = rolz.Sample.new(bytes)
  save_sample(sample.id, bytes)

  stored = rolz.compress(io.read("site/news.html"), sample: sample)

  // Later, a reader asks which sample the page needs, if any.
  same = rolz.needed_sample(stored).map(id => rolz.Sample.new(io.read("samples/{id}")))
  text = rolz.decompress(stored, max_bytes: 10_000_000, sample: same)
  Console.print("{stored.size} bytes hold {text.size}")
}
