# rolz
rolz is a Stet package that compresses text, such as stored web pages. Pages come out about 40% smaller than with lz4 and 9% smaller than with gzip, and they read back at about 200 MB/s. It looks for a match only where the same two bytes came before, so a copy names a slot in a small table and not a distance.

## Storing and reading a page
In your project, run `stet add DIR web/rolz`, where DIR is this folder. Then put this in src/main.stet, and `stet run` prints `1700 bytes became 39, and then 1700`.

    import web/rolz

    fn main() {
      page = "<li>lecture</li>\n".repeat(100)
      stored = rolz.compress(page, rolz.Options { level: 5 })
      text = rolz.decompress(stored, max_bytes: 10_000_000)
      Console.print("{page.size} bytes became {stored.size}, and then {text.size}")
    }

A few stored bytes can stand for megabytes. There's no limit unless you give `max_bytes`, so give it if strangers choose the input.

There are two options, and a reader gets both from the stored bytes.
- `level` is from 1 to 7, and 4 by default. It sets the tables' depth, from 16 slots to 1024. Deeper tables find more, and write more slowly. Their slots cost more to name, so some texts, such as lists of numbers, come out larger.
- `window_bits` is from 10 to 22, and 22 by default. It sets how far back a copy can reach, from 1 KiB to 4 MiB, so long as its place is still in the table.

### When reading fails
Reading fails with one of these kinds of `DecodeError`. An offset counts from the start of the stored bytes, which are also called a *stream*.

| Error | What it means |
|-|-|
| `:not_rolz` | The input doesn't start as a rolz stream does. |
| `:truncated` | The stream is cut short. |
| `:damaged(offset)` | The block at that offset is damaged, or the reader has a wrong sample with the right id. |
| `:trailing_bytes(offset)` | Other bytes follow the stream, even if they're a second stream. |
| `:too_large(max_bytes)` | The text would be longer than `max_bytes`. |
| `:needs_sample(id)` | The stream needs the sample with this id, and the reader has none or one with another id. |

Damage is caught by a CRC-32 of the text, in every block. **That misses about one accident in four billion, and doesn't stop forgery.** Damage that leaves the text the same isn't noticed, so a file that reads correctly may still differ from the one that was written.

## Input of any size
An `Encoder` and a `Decoder` take their input in pieces, as demo/main.stet does on a pipe. Their `new` functions take the same settings as `compress` and `decompress`.

| Call | What it does |
|-|-|
| `encoder.write(piece, edit out)` | It appends any finished blocks to `out`. |
| `encoder.finish(edit out)` | It appends the rest. |
| `decoder.push(piece)` | It adds input. |
| `decoder.next()` | It returns up to 128 KiB of text that has passed its checksum. Call it until it returns none. |
| `decoder.finish()` | It fails unless the stream was whole, so a cut is only reported here. It panics if `next` still has text to return, so to stop early, just drop the decoder. |

The fields `given`, `written`, `pushed` and `returned` are only for claims, and so are the public spec functions `sample_bytes`, `has_ended` and `is_drained`. A running program can't read or call them.

## Pages that share a template
A small page spends most of its bytes on the site's template. A *sample* is text that counts as coming just before each page, so the page can copy from it. Each page is still read alone, and often takes under half the space.

**If you lose a sample, you lose every page that was written with it.** It isn't in the stream, and one changed byte makes it useless. So save its bytes before you store a page, and back them up. Don't count on making it again from pages that may have changed.

To make one, join some typical pages. About 64 KB is enough. This program saves the sample as `samples/ID`. If other bytes are already there, it leaves them and exits with 1, and you should choose other pages.

    import error
    import io
    import web/rolz

    // Two samples can have the same id, and replacing the older one would lose its pages.
    fn save_sample(id: u32, bytes: [u8]) {
      path: Path = "samples/{id}"
      io.make_folders("samples")
      io.save_new(path, bytes) catch io.Error { reason: :exists, .. } {
        if io.read(path) != bytes { fail error.other("another sample already has the id {id}") }
        io.sync_parent(path)  // The run that saved it may have been stopped before this.
      }
    }

    fn main() {
      typical = ["index.html", "courses.html", "staff.html"].map(name => io.read("site/{name}"))
      bytes = typical.flatten().first_items(65_536)
      sample = rolz.Sample.new(bytes)
      save_sample(sample.id, bytes)

      stored = rolz.compress(io.read("site/news.html"), sample: sample)

      // Later, a reader asks which sample the page needs, if any.
      same = rolz.needed_sample(stored).map(id => rolz.Sample.new(io.read("samples/{id}")))
      text = rolz.decompress(stored, max_bytes: 10_000_000, sample: same)
      Console.print("{stored.size} bytes hold {text.size}")
    }

It only builds once you add these lines to package.stet, under `limits src/main.stet`.

    may read site
    may edit samples

- `Sample.new(bytes)` prepares a sample. Do that once, and use it for any number of streams at a time, at any level and window. More than 1,048,576 bytes fail with `SampleTooLarge`, and an empty sample is the same as none.
- `sample.id` is the CRC-32 of its bytes. A stream carries it, which adds 4 bytes.
- `needed_sample(stream)` returns the id that a stream needs, or none. The stream's first 16 bytes are enough. Too few fail as `:truncated`, and foreign ones as `:not_rolz`.

A stream that needs no sample ignores the reader's. Releases from before samples refuse a stream that has one as `:not_rolz`. A sample leaves the window as other text does, so it saves little unless the window can hold both it and the page.

**Don't use a new sample whose id is already in use.** Two samples with the same id are only told apart by the check for damage, and someone who chooses both can make a pair that passes it, in under a second. A page can then read as other text, with no error. A move can leave it unmoved, or rewrite it with other text if it needs a third sample.

## Moving a page to another sample
`move_page(stored, from, to)` returns the bytes that `compress` would give for the page's text with the sample `to`, at the page's own level and window. That may be larger. Either sample may be `none`. There's no limit on the text's size, so if strangers choose the input, read it with `max_bytes` first.
- A page that has `from`, or no sample, is moved, even if `from` and `to` have the same id.
- A page that already has `to` comes back as it is, whatever `from` is. It's read, but isn't written again.
- A page that needs a third sample fails with `:needs_sample(id)`, or as `:damaged` if `from` or `to` has that id too.
- Any other bad page fails as it does when read, even if it names `to`.

This program moves every stored page in the folder `pages`. Before you run it, copy the old sample's `samples/ID` to `samples/old`, and the new one's to `samples/new`. Don't rename them, since readers look for them by id. Both files have to exist, and an empty one stands for no sample.

    import file_trees
    import io
    import web/rolz

    fn move_file(path: Path, from: rolz.Sample, to: rolz.Sample) {
      // A stray file may be too large for memory, so its header is checked first.
      file = io.open(path)
      if file.read_exact(0, 16) is some(start) { _ = rolz.needed_sample(start) }
      stored = file.read_all()
      moved = rolz.move_page(stored, from, to)
      if moved == stored { return }

      // This replaces the file whole, unless someone is writing it or has changed it.
      if io.is_open_for_writing(path) == true { fail io.error(path, :busy) }
      io.update(path, wait: 5s, current => {
        if current != stored and current != moved { fail io.error(path, :changed) }
        copy moved
      })
    }

    fn main() -> u8 {
      from = rolz.Sample.new(io.read("samples/old"))
      to = rolz.Sample.new(io.read("samples/new"))

      var exit_code: u8 = 0
      for name in io.list_names("pages") {
        if file_trees.is_unfinished(name) { continue }
        move_file("pages/{name}", from, to) catch e { exit_code = io.report(1, "pages/{name}: {e}") }
      }

      io.sync("pages")  // An earlier run may have been stopped before its moves were durable.
      exit_code
    }

It needs these lines under `limits src/main.stet`.

    may read samples
    may edit pages

Anything that it can't read, move or save is left as it is, and gets a line on standard error, with its name and the reason. The run goes on, and then exits with 1. It can be stopped at any point, and run again. A stored page has to fit in memory a few times over, but a stray file can be of any size.

**Whatever stores pages has to use the new sample before a run starts.** A run looks at each page once, so it can miss one that's stored with the old sample meanwhile. Throw the old sample away only after a run that exits with 0. Any backups of those pages still need it.

Pages can be edited during a run. One that's replaced, rewritten or removed while it's being moved keeps that change. The run names it and exits with 1, so run it again. There are two limits:
- **The last instant isn't covered.** The page is compared once more when the moved one is on the disk, and is then replaced. A change between those two steps is lost, and a removal is undone.
- **Nor is a write to a file that was opened before it was replaced.** A page that's open for writing when its save begins is left alone, but only Linux can tell, for a local file that's yours, or any if you're root.

A Stet program on the same machine avoids both if it stores pages with `io.update(path, _ => copy stored)`, which takes turns with the run. An `io.save` doesn't, and may fail as `:busy` while the run is saving that page.

## Speed
bench/README.md has the sizes and speeds that were measured. A move takes as long as reading the page and writing it, and one that's already moved takes under a third of that on npm's manual. These things are slow:
- **A small window is slower.** With `window_bits: 10`, pages took three times as long to write, or five times at level 7, and over twice as long to read.
- **Bytes that can't be compressed** are written at about 25 MB/s by default, and 4 MB/s at level 7. They grow by 6 bytes, and 13 for each block. Text in which one short phrase alternates with random bytes takes two or three times as long again.
- **A sample can slow writing,** by up to twice for the real pages that were tried, and by more for made-up text.
- **A sample's last window is sometimes recorded again,** at a few nanoseconds a byte. A reader does that for a text of 64 KB or more, or one that fills its window. A writer does if its window is smaller than the sample.

## Memory
An `Encoder` or a `Decoder` needs at most about 10 MB at the default level and 36 MB at level 7, besides the pieces. A `Decoder` copies each piece, and keeps room for the largest. A move needs one of each, besides the stored page and the result. It took 22 MB for 5 GB of text that was stored in 2 MB.

A short page can take much of that. The table has the most that a process takes for a page under 64 KB, at any window. Noise is the worst case, and at level 7 a real page takes about a third as much.

| Level | To write | To read |
|-|-:|-:|
| 1 to 3 | 3 MB | 3 MB |
| 4 | 4 MB | 4 MB |
| 5 | 9 MB | 8 MB |
| 6 | 15 MB | 13 MB |
| 7 | 28 MB | 22 MB |

A page that's shorter than its window, and has at most 64,000 bytes, takes about 1 MB to read and at most 6 MB to write, at any level. So a smaller window can take more memory. A sample of 64 KB adds up to 2 MB to these figures.

A prepared sample's memory is shared by all its streams. The next table has the demo's peaks at the default window, including preparing the sample. At any window, a short page takes no more than the last two columns give.

| Sample | A 16 KB page, at level 4 | At level 7 | 40 MB of noise, at level 4 | At level 7 |
|-|-:|-:|-:|-:|
| None | 3 MB | 3 MB | 10 MB | 36 MB |
| 64 KB of pages | 3 MB | 4 MB | 11 MB | 37 MB |
| 1 MiB of pages | 11 MB | 12 MB | 16 MB | 43 MB |
| 1 MiB of noise | 15 MB | 38 MB | 19 MB | 47 MB |

All of these figures are measured by hand, and bench/memory.stet shows how to measure your own.

## What's proved
These hold for every input, level, window and sample, as long as memory doesn't run out. proved.stet states the main ones, of the calls that a user makes.

**Storing and reading**
- Bytes come back exactly, however either side's input is divided, if the writer had no sample or the reader's has the same bytes.
- No input makes the writer or the reader panic or hang, if you call `next` as described.
- A stream that's cut anywhere is refused as truncated, if the reader has any sample that it needs. The text that came out before is right.
- No text comes out without passing its checksum, and no more than `max_bytes` does. A `Decoder` that has failed keeps failing in the same way.
- Between calls, a writer's or a reader's text and tables take at most 8.2 MB up to level 4, and 30 MB above that. That counts its copy of a sample's text, but not the prepared sample, the coder's odds, a list's spare room or the work on one block. When `next` returns none, less than a block of input is waiting.

**Copies**
- The writer and the reader keep the same tables. Each slot has the place that FORMAT.md says, including places inside copies and in the sample, though either may forget one that has left the window.
- A copy that's written is in the window, and its text followed the same two bytes.
- The reader never copies from outside the window, whatever a stream says. In a forged stream, it may accept a copy whose text followed two other bytes.
- Each search finds its best copy, and between matches of the same length, the cheaper slot is written. That's the likelier under the odds that it's coded with, or the newer if they tie.

**Samples and moving**
- A stream tells its sample's id. A reader that has none, or one with another id, gets no text, and fails with `:needs_sample` once the header is in.
- A sample is refused just when it's too long, and is never cut.
- A moved page reads back exactly with the new sample, and keeps its level and window. That's for a page that had no sample, or an old one whose id isn't the new one's.
- A page that already has the new sample comes back without being written, and moving a page again changes nothing.
- A move refuses a page that's cut, and fails with the id of any third sample that a page needs. Neither is proved where two of the samples share an id.
- No input makes a move panic or hang.

## What's only tested
These are tested on generated input, and at the edges of blocks and the window.
- **The bytes are those of FORMAT.md, and of the first release.** The proofs only say that the writer and the reader agree, and they share some definitions with the code: the hash of a context, the depth and window that the options give, how the odds learn, the headers and the checksum. So the tests compare the package with a plain reader and a plain writer, which share only std's SHA-256 with it.
- **Text shrinks,** and a copy reaches the window's last byte. A writer that never copied would keep the rules about copies.
- **The stored bytes don't depend on how the input is divided,** or on what else their sample was used for, even by other tasks at the same time.
- **Bytes that are changed, added or lost by accident don't give a wrong byte,** and trailing bytes are refused.
- **Samples that share an id by accident are told apart,** both when reading and when moving.
- **Preparing a sample doesn't panic,** and the largest one works for 10 MB of pages.
- **A moved page has exactly the bytes that `compress` gives,** and a damaged one fails as it does when read.
- **The three examples run as shown.** The two that change files are also run on a simulated disk, with other programs at work, kills, power cuts and many kinds of bad page.

## Working on the package
rolz.stet and its parts have the public calls, and codec/ has the coding of blocks. codec/rules.stet and codec/stream_rules.stet say what the claims mean by a valid block and stream, and the lemmas are in the two proofs/ folders. FORMAT.md describes the bytes, and NOTES.md has the rules to keep.

A module's own tests are beside it, and rolz.tests has the public calls with no sample. tests/ has the other tests that span modules, in a file for each subject. test/ is where Stet looks for scripts, which run built programs on large input or a real disk. To check everything, run `stet prove --thorough`, and then `stet test --thorough --scripts`.
