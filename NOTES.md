# Notes

## Open questions about the spec
- **Which slot is "cheaper"?** We take it to be the one that the range coder would write in fewer bits at that moment. That's usually the more recent one, but not always. If two cost the same, the more recent wins.
- **Which positions "inside copies" go in the tables?** All of them. Recording only some would read a little faster.
- **Is "fixed" memory taken at the start?** No. It's a ceiling that the settings fix, and a page only gets room for the contexts that it has. Up to 2.6 MB is reserved at the start, but isn't touched until it's needed.
- **Should damage that leaves the text intact be refused?** It isn't. The last byte of a block's kinds, and of its details, has spare bits. On pages of a few KB, about 1 flipped bit in 2,000 lands in one, and the right text comes back with no error. A stricter reader could warn of a failing disk sooner, but would refuse pages that can still be read.
- **Should a `Decoder`'s `finish` fail, and not panic, when text is still unread?** It panics. A caller that calls `next` just once works on every page under 128 KiB at the default window, and crashes on a longer one. The alternative is a new `DecodeError`, which callers that match on it would have to handle.
- **Should a reader have limits by default?** It has none. `max_bytes` is unlimited unless it's given, and the stream chooses the level, so a stranger's can take level 7's memory. A default limit would refuse large backups, and a limit on the level would be a new option.
- **Does every text have to come out smaller than with a fast compressor?** We take it to mean ordinary pages. A text with few letters fills its tables quickly, and then a distant repeat is missed. 30 KB of DNA, repeated to make 4 MB, comes out 9 times as large as with lz4, at any level. Finding those would take a second kind of copy, and so a new format.

## Rules that must always hold
1. I get back exactly the bytes that I stored, however either side's input was divided between calls.
2. The reader's tables hold the same places as the writer's at every byte, including inside copies.
3. A copy never names text that has left the window, or that followed other bytes than the copy does.
4. Between matches of the same length, the cheaper slot is the one that's written.
5. Memory doesn't grow with the size of the input.
6. A file that's cut, or whose text is damaged, is refused. It never crashes my program, or gives me wrong bytes as if they were right.

## Other rules
- A `Decoder` that has failed fails in the same way from then on. The blocks that it returned before are right.
- Calling a `Decoder`'s `finish` while `next` still has text to return is the caller's mistake, and panics.
- Two streams that are joined end to end aren't one stream. The second is refused as trailing bytes.
- An `Encoder` has no flush. Text only comes out as whole blocks, or at `finish`.
