import io
import rolz

fn main() {
  typical = ["index.html", "courses.html", "staff.html"].map(name => io.read("site/{name}"))
  bytes = typical.flatten().first_items(65_536)
  sample = rolz.Sample.new(bytes)
  io.make_folders("samples")
  io.save("samples/{sample.id}", bytes)

  stored = rolz.compress(io.read("site/news.html"), sample: sample)

  // Later, a reader asks which sample the page needs.
  id = rolz.needed_sample(stored) else panic("it was written with one")
  same = rolz.Sample.new(io.read("samples/{id}"))
  text = rolz.decompress(stored, max_bytes: 10_000_000, sample: same)
  Console.print("{stored.size} bytes hold {text.size}")
}
