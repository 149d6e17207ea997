// Times a web office's load on the pages in a folder. Each page is compressed once and read back
// ten times, and then all of them are streamed through both ends as one backup.

import crc
import io
import rolz

const reads_per_page = 10
const piece_size = 64 * 1024

fn read_pages(stored: [List<u8>], pages: [List<u8>]) {
  for _ in 0..reads_per_page {
    for i, stream in stored {
      if rolz.decompress(stream) != pages[i] { panic("page {i + 1} didn't come back") }
    }
  }
}

fn write_backup(text: [u8]) -> List<u8> {
  var encoder = rolz.Encoder.new(), backup = List<u8>()
  for piece in text.chunks(piece_size) { encoder.write(piece, edit backup) }
  encoder.finish(edit backup)
  backup
}

fn read_backup(backup: [u8], text: [u8]) {
  var decoder = rolz.Decoder.new(), size = 0
  for piece in backup.chunks(piece_size) {
    decoder.push(piece)
    while decoder.next() is some(block) {
      if not text[size..].starts_with(block) { panic("the backup didn't come back") }
      size += block.size
    }
  }

  decoder.finish()
  if size != text.size { panic("the backup came back short") }
}

fn timed<T, E>(name: Str, work: fn() -> T fails E) -> T fails E {
  start = Clock.monotonic()
  answer = work()
  Console.print("{name}: {(Clock.monotonic() - start).ms()} ms")
  answer
}

fn main() {
  [folder] = Env.args() else panic("name a folder of pages")
  pages = io.list_names("{folder}").map(name => io.read("{folder}/{name}"))
  text = pages.flatten()

  stored = timed("write pages", () => pages.map(page => rolz.compress(page)))
  timed("read pages", () => read_pages(stored, pages))
  backup = timed("write backup", () => write_backup(text))
  timed("read backup", () => read_backup(backup, text))

  // Two builds that print the same checksums wrote the same bytes.
  all_stored = stored.flatten()
  Console.print("{pages.size} pages, {text.size} bytes")
  Console.print("stored: {all_stored.size} bytes, checksum {crc.crc32(0, all_stored).hex(8)}")
  Console.print("backup: {backup.size} bytes, checksum {crc.crc32(0, backup).hex(8)}")
}
