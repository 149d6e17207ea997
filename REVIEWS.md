# Reviews
The bug and the five questions below have been settled, by the ticket "Following the README can lose an edit or a sample". README.md and NOTES.md say what holds now.

## 2027-01-09, at d8f6c59
I found no lost or wrong text, panic or stall in the library on input that wasn't crafted. One figure in README.md is wrong, and three things are for the owner to decide.

### What I tried
- 47,000 generated texts with pairs of samples, at every level and window, with many sizes near the edges of blocks, windows and the largest sample. Each was written and read, whole and in pieces, and moved, moved again and moved back. Every move gave `compress`'s bytes, and damaged copies gave the same result when moved as when read.
- 500 of those streams, through a new reader that was written from FORMAT.md's rules.
- 2,087 real pages, including Chinese, Japanese and Korean ones, each alone and twice over. All came back, and all were smaller than with lz4.
- A sample's cost on nine sets of real pages, at six windows. The worst was 2.1 times as long to write, and 1.1 times to read.
- 21 awkward texts of 4 MB, such as runs, padding and few letters. The slowest took 2.3 s, at level 7.
- The demo on 4.6 GB with the largest sample (19 MB at each end), piped into itself, on a full disk, and with a sample that's a link, a pipe, a folder, empty or too long.
- README.md's three examples, and `stet add` from another project. The folder example survives being killed, and two runs at once. A stray file, or a link out of the folder, stops it with an error.

### Bugs
**1. A short page can take several times the memory that README.md gives (minor).**
- Input: npm's npm-install.html, of 36,934 bytes, with `Options { level: 7, window_bits: 15 }` and no sample.
- Right answer: README.md says "A page under 64 KB takes about 1 MB to read, and 1 to 3 MB to write", and names no window.
- What it did: the process peaked at 8.1 MB to write it and 6.8 MB to read it, against 1.9 MB and 0.7 MB at the default window. With `window_bits: 12`, 60,000 bytes of a Chinese page took 13 MB and 11 MB, and as much noise took 25 MB and 20 MB. The ceiling of 36 MB held.

### For the owner to decide
**1. README.md's folder example can undo an edit, with no warning.** I put 8 MB of text in `pages/a` with the old sample, and started the example. 30 ms later I renamed a new edition over that file. The run exited with 0, and the file had the old text again. `move_page` isn't at fault, but callers copy the example, and nothing says to stop other writers first. Will pages be edited during a run?

**2. Two samples can be crafted so that the wrong one gives wrong text as if it were right.** NOTES.md's rules 7 and 9 allow no exception, and README.md's chance of one in four billion only holds for accidents. A search that could choose both samples found this pair, in hex, in under a second:

    A  3c703e4665653a203130383730313c2f703ea2176d5b    <p>Fee: 108701</p>, and 4 bytes
    B  3c703e4665653a203134373934343c2f703e39e2efdc    <p>Fee: 147944</p>, and 4 bytes

Store A's bytes as a page, with A as the sample.
- Read with B, it gives B's text, with no error.
- Moved from A to B, it comes back as it is. So once A is thrown away, its text is lost.
- Moved from B to none, it's rewritten with B's text.

Both samples have the id 0x2144DF1C, so an office that follows README.md's advice to check a new sample's id is safe. Should the rules say that they only cover accidents, or could a stranger choose your samples?

**3. A stored page can be changed on purpose, and still be read.** Compress `plumless`, and replace those 8 bytes in the stream with `buckeroo`. It reads as `buckeroo`, with no error. README.md says that the checksum doesn't stop forgery, but NOTES.md's rule 6 has no such exception. It only matters if someone you don't trust can write the stored pages.

## 2027-01-09, a second look, at d837087
I looked where the review above didn't, and found no new bug. Its one bug and its three questions are still open, and there are two more questions.

### What I tried
- **Other builds and releases.** 126 texts, with no sample, 64 KB and 1 MiB, through the demo as built plainly and with `--no-avx512`, `--min` and `--dev`, and through three earlier releases where they apply. All wrote the same bytes and read them back. The release before samples refuses a stream that has one as foreign. bench/store.stet builds to the very same program as before `move_page`, so pages are no slower. I didn't try JavaScript, Wasm or another processor.
- **Streams that this writer would never make.** A new writer, from FORMAT.md, chose tokens at random for 4,000 streams, and three builds read each. The 251 with a copy from outside the window or the table were refused at the right block. The rest read exactly, including 1,507 with a copy that followed two other bytes, so that gap in the proofs did no harm.
- **Damage at every byte** of a real page, stored in six ways: each bit flipped, a zeroed tail, a lost sector, another edition's tail, and a write that started again. None of the 342,000 gave wrong text, and 200 still gave the right text. A move always did as a read did, whether or not the page had the new sample already.
- **A long run.** 300,000 rounds of writing, moving, reading, failing and dropping an `Encoder`, on four threads that shared their samples. All were right, and the process peaked at 146 MB.
- **Odd ways of calling,** on 28 MB: a byte at a time, all at once, and pushing faster than `next` is called. The worst took 1.4 times as long as one call.
- **44 more texts,** such as UTF-16, inline images, logs, site maps and runs of random length. None wrote at under 4 MB/s. The ceilings of 10 MB and 36 MB held for text before noise and after it.
- **The folder example** with hidden, long and Latin-1 names, and links within the folder. Each was moved. A hard link from outside keeps the old bytes, as a backup does. The demo works on non-blocking pipes, and fails on a closed input or output.

A smaller window is slower, which README.md doesn't say. At level 7, 28 MB of pages took 1.0 s to write with the default window, and 3.2 s with `window_bits: 10`.

### For the owner to decide
**4. README.md's example of making a sample can overwrite an older one, and so lose all its pages.** It saves to `samples/ID` without the check that the table below it asks for. So the advice that makes question 2 safe isn't in the code that callers copy.
- Input: I ran the example with npm's npm-ci.html, npm-ls.html, npm-init.html and npm-link.html as the index, courses, staff and news pages, and kept the stored news page. Then I added this line to staff.html, and ran it again.

      <!-- cbbcccbbbcbcccccbcccbbbccccbbbcb -->

- What it did: it exited with 0, and replaced `samples/2812287908` with the new sample, which has the same id. The kept page then failed with "the block at byte 10 is damaged".

That takes less than question 2 does. It's enough to edit one typical page and be able to read the others, and the line took under a millisecond to work out. By accident, the chance is one in four billion for each pair of samples. Can someone you don't trust edit a page that goes into a sample?

**5. The folder example never gets past a page that it can't move.** I stored `pages/a` and `pages/z` with the old sample, and `pages/m` with another template's. The run moves `a`, and exits with 1 and "this needs the sample whose id is 2197112731 (0x82f5479b)". It never reaches `z`, and running it again can't help. A damaged or empty page does the same, and none of those errors names the file. Nothing is lost, since README.md says to keep the old sample until a run succeeds. Will pages of several templates share a folder?
