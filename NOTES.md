# Notes

## Open questions about the spec
There are none.

## Rules that must always hold
The first seven hold with a sample as they do without one. Rules 1 to 4 need both ends to have the same sample.

Rule 6 rests on a checksum, and so does rule 9 when two samples have the same id. That covers accidents, of which about one in four billion is missed. It doesn't cover forged pages, or samples that were crafted as a pair, which can give wrong text with no error.
1. I get back exactly the bytes that I stored, however either side's input was divided between calls.
2. The reader's tables hold the same places as the writer's at every byte, including inside copies.
3. A copy never names text that has left the window, or that followed other bytes than the copy does.
4. Between matches of the same length, the cheaper slot is the one that's written.
5. Memory doesn't grow with the size of the input. It has a ceiling, which isn't all taken at the start, and moving a page never holds its whole text.
6. I'm never given wrong bytes as if they were right, even in the blocks that come before a failure. A page is refused if its text is damaged, or if its sample is missing or wrong. The checksum's limit doesn't apply to a page that's cut, or to a sample that's missing or has another id, which are always refused.
7. No input crashes or hangs my program, crafted or not.
8. Using a sample never changes it. No page's stored bytes, or text, depend on what else was written or read with it.
9. A moved page has exactly the bytes that storing its text afresh with the new sample would give, at its own level and window. Moving it a second time, with the same two samples, never changes it.
10. Making a sample, as README.md's example does, never changes one that's already saved.
11. A page that's replaced, rewritten or removed while README.md's folder example is moving it keeps that change, and a new edition is moved too or named. README.md gives the instants that aren't covered.
12. A page that the folder example can't move is named and left as it was, and never stops another from being moved. That holds within README.md's limit, that a stored page has to fit in memory.

## Other rules
- An `Encoder` has no flush. Text only comes out as whole blocks, or at `finish`.
- Only ordinary pages have to come out smaller than with a fast compressor. A text with few letters, such as DNA, may not.

### Samples
- A stream needs its sample even if it copies nothing from it.
- An empty sample tells the id 0, but is still no sample. It doesn't read a stream that needs a sample whose id is 0.
- Asking which sample a stream needs only looks at its header. Nothing checks the id there, so a damaged one is reported as a sample that's needed.
- A wrong sample that has the right id shows as damage to the first block, in a read or a move. So a page only counts as having the new sample if it reads with it.
- With a prepared sample of 64 KB, a site's real pages of about 10 KB take at most twice as long to read as with none, and three times as long to write. Made-up text may take longer.

### The folder example
- It names a page that has gone since the run began, since that may have been renamed and still need the old sample.
- It waits 5 s for another program's update of a page, and then names the page as busy. Two runs at once don't count each other's moves as edits.
- If the disk fails just after a moved page has taken the old one's place, the page is named although it has been moved. A run that exits with 0 has made every move durable.
- It doesn't save through a link, or read through one that leaves the folder. It names the link, and Stet adds a line of advice the first time.
