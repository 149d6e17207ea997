# Notes

## Open questions about the spec
- **Should the odds learn from a sample too?** They don't. The ticket names the tables, copies and the window, so a sample counts as a stored block does, and a page starts with even odds. Teaching them would save a little more, but would make the writer's choices on the sample part of the format, at each level and window.
- **Does the limit on a sample's cost hold for any text?** We take it to mean a site's real pages. Made-up ones can take over three times as long to write, as README.md shows. At level 7 that's the search of a table that the sample has filled, and cutting it short could miss the cheaper slot (rule 4).

## Rules that must always hold
The first six hold with a sample as they do without one, so long as both ends have the same sample.
1. I get back exactly the bytes that I stored, however either side's input was divided between calls.
2. The reader's tables hold the same places as the writer's at every byte, including inside copies.
3. A copy never names text that has left the window, or that followed other bytes than the copy does.
4. Between matches of the same length, the cheaper slot is the one that's written.
5. Memory doesn't grow with the size of the input.
6. A file that's cut, or whose text is damaged, is refused. It never crashes my program, or gives me wrong bytes as if they were right.
7. A missing or wrong sample never gives me wrong bytes as if they were right, even if it has the right id.
8. Using a sample never changes it. No page's stored bytes, or text, depend on what else was written or read with it.

## Other rules
- A `Decoder` that has failed fails in the same way from then on. The blocks that it returned before are right.
- Calling a `Decoder`'s `finish` while `next` still has text to return is the caller's mistake, and panics.
- Two streams that are joined end to end aren't one stream. The second is refused as trailing bytes.
- An `Encoder` has no flush. Text only comes out as whole blocks, or at `finish`.
- Fixed memory is a ceiling, and isn't all taken at the start.
- A reader has no limits by default, and the stream chooses the level.
- Only ordinary pages have to come out smaller than with a fast compressor. A text with few letters, such as DNA, may not.
- A wrong sample that has the right id is refused as damage to the first block, since a reader can't tell the two apart.
- An empty sample tells the id 0, but is still no sample. It doesn't read a stream that needs a sample whose id is 0.
- A stream needs its sample even if it copies nothing from it.
- Asking which sample a stream needs only looks at its header, which is 6 bytes, or 10 with a sample. Nothing checks the id there, so a damaged one is reported as a sample that's needed.
