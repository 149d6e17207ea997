# rolz
A compressor for text, such as stored web pages. It looks for a match only where the same two bytes came before, so a copy names a slot in a small table and not a distance. Pages come out about 40% smaller than with lz4 and 9% smaller than with gzip, and a 20 KB page reads back in about 0.15 ms.

Add it with `stet add DIR web/rolz`, where DIR is this folder.

    import web/rolz

    fn main() {
      page = "<li>lecture</li>\n".repeat(100)
      stored = rolz.compress(page, rolz.Options { level: 5 })
      text = rolz.decompress(stored, max_bytes: 10_000_000)
      Console.print("{page.size} bytes became {stored.size}, and then {text.size}")
    }

`decompress` fails with a `DecodeError` if its input is damaged, cut short, followed by other bytes or not rolz's at all, or would expand past `max_bytes`. There's no limit unless you give one, so do if strangers choose the input.

| Option | Values | What it sets |
|-|-|-|
| `level` | 1 to 7, and 4 by default | The tables' depth, from 16 slots to 1024. Deeper tables find more, and write more slowly |
| `window_bits` | 10 to 22, and 22 by default | How far back a copy can reach, from 1 KiB to 4 MiB |

A reader gets both from the stream. FORMAT.md describes the bytes.

## Input of any size
An `Encoder` and a `Decoder` take their input in pieces. Each needs at most about 10 MB at the default level and 36 MB at level 7, besides the pieces, and about 1 MB for a short page.

| Call | What it does |
|-|-|
| `encoder.write(piece, edit out)` | Appends any finished blocks to `out`. The bytes don't depend on how the input is divided |
| `encoder.finish(edit out)` | Appends the rest |
| `decoder.push(piece)` | Adds input |
| `decoder.next()` | Returns up to 128 KiB of text that has passed its checksum. Call it until it returns none |
| `decoder.finish()` | Fails unless the stream was whole |

demo/main.stet uses them on a pipe:

    stet build demo/main.stet -o tmp/rolz
    tmp/rolz --level 5 < README.md > tmp/readme.rlz
    tmp/rolz -d < tmp/readme.rlz | cmp - README.md

## Size and speed
These sizes are for 247 HTML manual pages, 5,788 KB in all. bench/main.stet measures each level's size and speed on the files that you name.

| | Each page alone | As one file |
|-|-:|-:|
| lz4 | 2,299 KB | 1,705 KB |
| gzip | 1,457 KB | 1,082 KB |
| xz | 1,360 KB | 719 KB |
| Level 1 | 1,358 KB | 842 KB |
| Level 4 | 1,322 KB | 749 KB |
| Level 7 | 1,317 KB | 715 KB |

These speeds are for 2,000 HTML pages, 97 MB in all, at the default level. bench/store.stet measures them on a folder. They're from one core of a shared AMD EPYC whose speed drifts by a fifth. Without AVX-512, reading pages takes about a sixth longer.

| | Write (MB/s) | Read (MB/s) |
|-|-:|-:|
| Each page alone | 85 | 195 |
| As one stream, in pieces of 64 KB | 95 | 280 |

Level 1 is hardly faster. Level 7 writes pages at half the speed.

Bytes that can't be compressed grow by 6, and 13 for each block. They're also the slowest to write, at about 25 MB/s by default and 4 MB/s at level 7.

## What's proved, and what's tested
Only a few small parts are proved:
- The header of a stream or a block reads back as it was written, and no bytes make either one's parser panic.
- A block's header is only accepted if it asks for no more than one block of text.
- The limit that both ends put on where a copy starts is inside the window. That they keep to the limit is only tested.

The rest is tested, on generated input and at the edges of blocks and the window:
- **Bytes come back exactly,** however either side's input is divided. One script streams enough to slide the largest window, at levels 1, 4 and 7.
- **The writer makes the same bytes as the first release.** It's compared with a plain writer that tries every slot, and that script checks the first release's checksums.
- **Both ends keep the same tables and odds.** The tests compare them directly.
- **No copy leaves the window or its context, or passes over a cheaper slot with the same text.** A plain reader, which is written from FORMAT.md and shares no code with the package, checks each copy against every slot.
- **What each end holds has a ceiling.** The figures for memory above were measured by hand.
- **Damaged input is refused, without a panic or a wrong byte.** That rests on a CRC-32, which is checked for every block at run time. It catches accidents, and not forgery.

Indexes and arithmetic that aren't proved are checked at run time, so a bug there would panic.
