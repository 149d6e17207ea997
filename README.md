# rolz
A compressor for text, such as stored web pages. It looks for a match only where the same two bytes came before, so a copy names a slot in a small table and not a distance. Pages come out about 40% smaller than with lz4 and 9% smaller than with gzip, and a 20 KB page reads back in about 0.15 ms.

Add it with `stet add DIR web/rolz`, where DIR is this folder.

    import web/rolz

    fn main() {
      page = "<li>lecture</li>\n".repeat(100)
      stored = rolz.compress(page, rolz.Options { level: 5 })
      text = rolz.decompress(stored, max_bytes: 10_000_000)
      Console.print("{page.size} bytes became {stored.size}, and then {text.size}")
    }

`decompress` fails with a `DecodeError` if its input is damaged in a way that changes the text, cut short, followed by other bytes or not rolz's at all, needs a sample that it wasn't given, or would expand past `max_bytes`. There's no limit unless you give one, so do if strangers choose the input. The check for damage is for accidents, and doesn't stop forgery.

| Option | Values | What it sets |
|-|-|-|
| `level` | 1 to 7, and 4 by default | The tables' depth, from 16 slots to 1024. Deeper tables find more, and write more slowly. Their slots cost more to name, so some texts, such as lists of numbers, come out larger |
| `window_bits` | 10 to 22, and 22 by default | How far back a copy can reach, from 1 KiB to 4 MiB. Its place also has to be still in the table. A smaller window can be slower, and can take more memory for a short page |

A reader gets both from the stream. FORMAT.md describes the bytes.

## Pages that share a template
A small page spends most of its bytes on the site's template. A *sample* is text that counts as coming just before each page, so the page can copy from it. Each page is still read alone.

**If you lose a sample, you lose every page that was written with it.** It isn't in the stream, and one changed byte makes it useless. So save its bytes before you store a page, back them up, and keep an old sample until all its pages have been moved. Don't count on making it again from pages that may have changed.

To make one, join some typical pages. About 64 KB is enough. If other bytes are already saved under its id, this leaves them, and exits with 1 before it stores a page. Choose other pages then.

    import error
    import io
    import web/rolz

    // Two samples can have the same id, and replacing the older one would lose its pages.
    fn save_sample(id: u32, bytes: [u8]) {
      path: Path = "samples/{id}"
      io.make_folders("samples")
      io.save_new(path, bytes) catch io.Error { reason: :exists, .. } {
        if io.read(path) != bytes { fail error.other("another sample already has the id {id}") }
        io.sync_parent(path)  // The run that saved it may have been stopped before this.
      }
    }

    fn main() {
      typical = ["index.html", "courses.html", "staff.html"].map(name => io.read("site/{name}"))
      bytes = typical.flatten().first_items(65_536)
      sample = rolz.Sample.new(bytes)
      save_sample(sample.id, bytes)

      stored = rolz.compress(io.read("site/news.html"), sample: sample)

      // Later, a reader asks which sample the page needs, if any.
      same = rolz.needed_sample(stored).map(id => rolz.Sample.new(io.read("samples/{id}")))
      text = rolz.decompress(stored, max_bytes: 10_000_000, sample: same)
      Console.print("{stored.size} bytes hold {text.size}")
    }

| Call | What it does |
|-|-|
| `Sample.new(bytes)` | Prepares a sample. Do that once, and use it for any number of streams at a time, at any level and window. More than 1,048,576 bytes fail with `SampleTooLarge`, and an empty sample is the same as none |
| `sample.id` | The CRC-32 of its bytes. A stream carries it, which adds 4 bytes. Two samples can have the same id, so check that a new one's isn't in use, as `save_sample` does |
| `needed_sample(stream)` | The id that a stream needs, or none. Its first 16 bytes are enough. Too few fail as `:truncated`, and foreign ones as `:not_rolz` |

`compress`, `decompress`, `Encoder.new` and `Decoder.new` all take a `sample`. If a stream needs one, and the reader has none or one with another id, it fails with `:needs_sample(id)` before any text comes out. A wrong sample that has the right id fails as `:damaged`, unless the two were crafted as a pair (see the last section). A stream that needs none ignores the reader's. Releases from before samples refuse a stream that has one as `:not_rolz`.

A sample leaves the window as other text does, so it saves little unless the window can hold both it and the page.

## Moving a page to another sample
`move_page(stored, from, to)` returns the bytes that `compress` would give for the page's text with the sample `to`, at the page's own level and window. That may be larger. Either sample may be `none`, and an empty one is the same as none.

    import file_trees
    import io
    import web/rolz

    fn move_file(path: Path, from: rolz.Sample, to: rolz.Sample) {
      // A stray file may be too large for memory, so its header is checked first.
      file = io.open(path)
      if file.read_exact(0, 16) is some(start) { _ = rolz.needed_sample(start) }
      stored = file.read_all()
      moved = rolz.move_page(stored, from, to)
      if moved == stored { return }

      // This replaces the file whole, unless someone is writing it or has changed it.
      if io.is_open_for_writing(path) == true { fail io.error(path, :busy) }
      io.update(path, wait: 5s, current => {
        if current != stored and current != moved { fail io.error(path, :changed) }
        copy moved
      })
    }

    fn main() -> u8 {
      from = rolz.Sample.new(io.read("samples/old"))
      to = rolz.Sample.new(io.read("samples/new"))

      var exit_code: u8 = 0
      for name in io.list_names("pages") {
        if file_trees.is_unfinished(name) { continue }
        move_file("pages/{name}", from, to) catch e { exit_code = io.report(1, "pages/{name}: {e}") }
      }

      io.sync("pages")  // An earlier run may have been stopped before its moves were durable.
      exit_code
    }

Anything that it can't read, move or save is left as it is, and gets a line on standard error, with its name and the reason. The run goes on, and then exits with 1. It can be stopped at any point, and run again. A stored page has to fit in memory a few times over, but a stray file can be of any size.

**Whatever stores pages has to use the new sample before a run starts.** A run looks at each page once, so it can miss one that's stored with the old sample meanwhile. Throw the old sample away only after a run that exits with 0. Any backups of those pages still need it.

Pages can be edited during a run. One that's replaced, rewritten or removed while it's being moved keeps that change. The run names it and exits with 1, so run it again. There are two limits:
- **The last instant isn't covered.** The page is compared once more when the moved one is on the disk, and is then replaced. A change between those two steps is lost, and a removal is undone.
- **Nor is a write to a file that was opened before it was replaced.** A page that's open for writing when its save begins is left alone, but only Linux can tell, for a local file that's yours, or any if you're root.

A Stet program on the same machine avoids both if it stores pages with `io.update(path, _ => copy stored)`, which takes turns with the run. An `io.save` doesn't, and may fail as `:busy` while the run is saving that page.

This is what `move_page` does with each kind of page.

| The page | What happens |
|-|-|
| Already has `to`, or has no sample when `to` is none | It comes back as it is, whatever `from` is. It's read, but isn't written again |
| Has `from`, or no sample | It's moved, even if `from` and `to` have the same id, unless they were crafted as a pair |
| Needs a third sample | It fails with `:needs_sample(id)`, or as `:damaged` if `from` or `to` has that id too |
| Is cut, damaged, followed by other bytes or not rolz's | It fails as it does when read, even if it names `to` |

A move takes as long as reading the page and writing it. For npm's pages, one that's already moved takes under a third of that.

The text is passed on a block at a time. So besides the stored page and the result, a move needs the memory of one `Encoder` and one `Decoder`. There's no limit on the text's size, so if strangers choose the input, read it with `max_bytes` first.

## Input of any size
An `Encoder` and a `Decoder` take their input in pieces. Each needs at most about 10 MB at the default level and 36 MB at level 7, besides the pieces. A `Decoder` copies each piece, and keeps room for the largest.

A short page can take much of that. These are the most that a process takes for a page under 64 KB, at any window. Noise is the worst case, and at level 7 a real page takes about a third as much. bench/memory.stet shows how to measure your own.

| Level | To write | To read |
|-|-:|-:|
| 1 to 3 | 3 MB | 3 MB |
| 4 | 4 MB | 4 MB |
| 5 | 9 MB | 8 MB |
| 6 | 15 MB | 13 MB |
| 7 | 28 MB | 22 MB |

A page that's shorter than its window, and has at most 64,000 bytes, takes about 1 MB to read at any level, and at most 6 MB to write even at level 7. So a smaller window can take more memory. A sample of 64 KB adds up to 2 MB to all these figures.

| Call | What it does |
|-|-|
| `encoder.write(piece, edit out)` | Appends any finished blocks to `out`. The bytes don't depend on how the input is divided |
| `encoder.finish(edit out)` | Appends the rest |
| `decoder.push(piece)` | Adds input |
| `decoder.next()` | Returns up to 128 KiB of text that has passed its checksum. Call it until it returns none |
| `decoder.finish()` | Fails unless the stream was whole. It panics if `next` still has text to return, so to stop early, just drop the decoder |

demo/main.stet uses them on a pipe:

    stet build demo/main.stet -o tmp/rolz
    tmp/rolz --level 5 < README.md > tmp/readme.rlz
    tmp/rolz -d < tmp/readme.rlz | cmp - README.md

It takes `--sample FILE` in both directions.

## Size and speed
These sizes are for 247 HTML manual pages, 5,788 KB in all. bench/main.stet measures each level's size and speed on the files that you name.

| | Each page alone | As one file |
|-|-:|-:|
| lz4 | 2,299 KB | 1,705 KB |
| gzip | 1,457 KB | 1,082 KB |
| xz | 1,360 KB | 719 KB |
| Level 1 | 1,358 KB | 842 KB |
| Level 4 | 1,322 KB | 749 KB |
| Level 7 | 1,317 KB | 715 KB |

These speeds are for 2,000 HTML pages, 97 MB in all, at the default level. bench/store.stet measures them on a folder. They're from one core of a shared AMD EPYC whose speed drifts by a fifth. Without AVX-512, reading pages takes about a sixth longer.

| | Write (MB/s) | Read (MB/s) |
|-|-:|-:|
| Each page alone | 85 | 195 |
| As one stream, in pieces of 64 KB | 95 | 280 |

Level 1 is hardly faster. Level 7 writes pages at half the speed.

A smaller window can be slower. With `window_bits: 10`, 24 MB of pages took three times as long to write as with the default window, or five times at level 7, and over twice as long to read.

Bytes that can't be compressed grow by 6, and 13 for each block. They're slow to write, at about 25 MB/s by default and 4 MB/s at level 7. Text in which one short phrase alternates with random bytes takes two or three times as long again.

### With a sample
bench/sample.stet takes a site's pages under 32 KB, makes a sample of 64 KB from every third one, and stores each of the others alone. These sizes are at the default level.

| Site | Pages | Their size | With no sample | With the sample |
|-|-:|-:|-:|-:|
| npm's manual | 54 | 575,603 | 192,107 | 80,543 |
| Rust's library reference, in part | 319 | 2,198,607 | 711,227 | 222,476 |
| The Rustonomicon | 38 | 654,250 | 170,884 | 35,529 |
| libxslt's site | 14 | 227,619 | 53,589 | 27,612 |
| Valgrind's manual | 18 | 166,925 | 52,565 | 37,497 |

These are the times for one of npm's pages, of about 10 KB, on a shared Intel Xeon. Preparing the sample takes under 1 ms.

| Level | Write, with none | With the sample | Read, with none | With the sample |
|-|-:|-:|-:|-:|
| 1 | 170 µs | 120 µs | 100 µs | 60 µs |
| 4 | 175 µs | 155 µs | 100 µs | 60 µs |
| 7 | 200 µs | 310 µs | 100 µs | 60 µs |

On all five sites, at the default window, a page took at most about as long to read as with no sample, and twice as long to write. Made-up text can be slower to write. Pages of ten words in random order take 3.5 times as long at level 7, since the sample fills every slot with a match to try. A page that's one line repeated takes 3 times its usual 17 µs at level 4.

A reader records the sample's last window again for a text of 64 KB or more, or one that fills its window. So does a writer whose window is smaller than the sample. That takes a few nanoseconds a byte.

A prepared sample's memory is shared by all its streams. These peaks are for the demo, and include preparing it. They're at the default window. At any window, a short page takes no more than the last two columns give.

| Sample | A 16 KB page, at level 4 | At level 7 | 40 MB of noise, at level 4 | At level 7 |
|-|-:|-:|-:|-:|
| None | 3 MB | 3 MB | 10 MB | 36 MB |
| 64 KB of pages | 3 MB | 4 MB | 11 MB | 37 MB |
| 1 MiB of pages | 11 MB | 12 MB | 16 MB | 43 MB |
| 1 MiB of noise | 15 MB | 38 MB | 19 MB | 47 MB |

## What's proved, and what's tested
These are proved for every input, level, window and sample, as long as memory doesn't run out. The two *ends* are the writer and the reader.

| What's proved | Where the proof stops |
|-|-|
| **Bytes come back exactly,** however either side's input is divided, if the reader's sample has the same bytes as the writer's or the writer had none | It says that the two ends agree. That their bytes are FORMAT.md's is only tested |
| **Both ends keep the same tables.** Each slot has the latest place that FORMAT.md says it should, including places inside copies and in the sample | Either end may forget a place that has left the window |
| **A copy that's written is in the window,** and its text followed the same two bytes | |
| **The reader never copies from outside the window,** whatever a stream says | In a forged stream, it may accept a copy whose text followed two other bytes |
| **Between matches of the same length, the cheaper slot is written.** That's the likelier under the odds that it's coded with, or the newer if they tie | A writer that never copied would keep the rules about copies. Each search is proved to find its best copy, but that the text shrinks is only tested |
| **Each end's text and tables take at most 8.2 MB** up to level 4, and 30 MB above that. When `next` returns none, a `Decoder` is waiting with less than a block of input | That counts what's held between calls. It includes the end's copy of a sample's text. It leaves out the prepared sample, the odds, a list's spare room and the work on one block, so the totals of 10 MB and 36 MB are measured by hand, on 40 MB of noise |
| **No input makes either end panic or hang** | That's if you call `next` until it returns none or fails, before a `Decoder`'s `finish` |
| **A stream that's cut anywhere is refused** as truncated, and the text that came out before is right | That's if the reader has any sample that it needs. A `Decoder` only reports the cut when you call `finish`. For other damage, see below |
| **A stream tells its sample's id, and gives no text** to a reader that has none or one with another id. It fails with `:needs_sample` once its header is in | For a wrong sample that has the right id, see below |
| **A sample is refused just when it's too long,** and is never cut | That preparing one doesn't panic is only tested |
| **A moved page reads back exactly with the new sample,** and keeps its level and window | That's for a page with no sample, or with an old one whose id isn't the new one's. For samples that share an id, see below. That the bytes are exactly `compress`'s is only tested |
| **A page that already has the new sample comes back as it is,** without being written | |
| **A move refuses a page that's cut,** and fails with the id of any third sample that a page needs | For samples that share an id, and for other damage, see below |
| **Moving a page again changes nothing,** and no input makes a move panic or hang | The proofs about moving cover one page's bytes, and not the loop over a folder. That example is only tested |
| **`decompress` and a `Decoder` return at most `max_bytes`,** and a `Decoder` that has failed keeps failing in the same way | |

The claims share some definitions with the code: the hash of a context, the depth and window that the options give, how the odds learn, the headers, and the checksum. That those are FORMAT.md's is only tested.

Other damage is caught by a CRC-32 of the text, which is checked for every block at run time. It's proved that no text comes out without passing that check. But a CRC misses about one accident in four billion, and doesn't stop forgery. Damage that leaves the text the same isn't noticed, so a file that reads correctly may still differ from the one that was written.

Two samples that share an id are told apart by the same check, both when reading and when moving. That's tested and not proved, and it too misses about one accident in four billion. But someone who chooses both samples can make a pair that passes it, in under a second. A page can then read as other text, with no error. A move can leave it unmoved, or rewrite it with other text if it needs a third sample. So don't use a new sample whose id is already in use.

proved.stet states the round trip, the need for a sample, moving a page, and that any bytes are safe to read, of the calls that a user makes. codec/rules.stet and codec/stream_rules.stet say what the claims mean by a valid block and stream. The lemmas are in the two proofs/ folders.

The rest is tested, on generated input and at the edges of blocks and the window:
- **The bytes are those of FORMAT.md, and of the first release.** A plain reader and a plain writer share no code with the package, apart from std's SHA-256, and both know about samples. The reader checks each copy against every slot, and the writer has to make the same bytes. One script streams enough to slide the largest window, at levels 1, 4 and 7, and checks the first release's checksums.
- **The bytes don't depend on how the input is divided.**
- **Bytes that are changed, added or lost by accident don't give a wrong byte,** at every level, with a sample or without, and trailing bytes are refused.
- **A copy reaches the window's last byte,** with small windows and with the default 4 MiB.
- **The two ends' tables are compared directly,** at every depth, including the cut rings that a short text gets.
- **A page's bytes don't depend on what else its sample was used for,** even by other streams and tasks at the same time. No code can change a prepared sample, since it's a `Frozen` value that's never edited.
- **A moved page has the bytes that storing it afresh gives,** even between samples that have the same id, and a damaged one fails as it does when read. A move's memory is measured by hand: a page with 5 GB of text, stored in 2 MB, took 22 MB.
- **The largest sample works** for 10 MB of pages, at levels 1, 4 and 7 and in the smallest and largest windows. So does moving them to another.
- **The examples of making a sample and moving a folder** are the programs in examples/. They're run on a simulated disk, with other programs at work, kills, power cuts and many kinds of bad page. test/move_folder.sh also edits a page of 8 MB on a real disk.
