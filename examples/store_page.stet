import rolz

fn main() {
  page = "<li>lecture</li>\n".repeat(100)
  stored = rolz.compress(page, rolz.Options { level: 5 })
  text = rolz.decompress(stored, max_bytes: 10_000_000)
  Console.print("{page.size} bytes became {stored.size}, and then {text.size}")
}
