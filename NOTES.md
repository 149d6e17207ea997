# Notes

## Open questions about the spec
- Can a stored page be too large for memory? `move_page` takes and returns whole pages, so such a page would end the folder example's run, against rule 13. We assume not. A stray file of any size is only named.

## Rules that must always hold
The first six hold with a sample as they do without one, so long as both ends have the same sample.

Rules 6 and 7 rest on a checksum, and so does telling apart samples of one id in a move (rule 9). They cover accidents, of which about one in four billion is missed. They don't cover forged pages, or samples that were crafted as a pair, which can give wrong text with no error.
1. I get back exactly the bytes that I stored, however either side's input was divided between calls.
2. The reader's tables hold the same places as the writer's at every byte, including inside copies.
3. A copy never names text that has left the window, or that followed other bytes than the copy does.
4. Between matches of the same length, the cheaper slot is the one that's written.
5. Memory doesn't grow with the size of the input.
6. A file that's cut is refused. Within that limit, so is one whose text is damaged, and it never gives me wrong bytes as if they were right. No input crashes or hangs my program, crafted or not.
7. A missing or wrong sample never gives me wrong bytes as if they were right. If it has the right id, that's within the same limit.
8. Using a sample never changes it. No page's stored bytes, or text, depend on what else was written or read with it.
9. A moved page has exactly the bytes that storing its text afresh with the new sample would give, at its own level and window. If two of the samples have the same id, that's within the same limit.
10. Moving a page a second time, with the same two samples, changes nothing.
11. A page that's replaced, rewritten or removed while README.md's folder example is moving it keeps that change, and a new edition is moved too or named. README.md gives the instants that aren't covered.
12. Making a sample, as README.md's example does, never changes one that's already saved.
13. A page that the folder example can't move is named and left as it was, and never stops another from being moved.

## Other rules
- A `Decoder` that has failed fails in the same way from then on. The blocks that it returned before are right.
- Calling a `Decoder`'s `finish` while `next` still has text to return is the caller's mistake, and panics.
- Two streams that are joined end to end aren't one stream. The second is refused as trailing bytes.
- An `Encoder` has no flush. Text only comes out as whole blocks, or at `finish`.
- Fixed memory is a ceiling, and isn't all taken at the start.
- A reader has no limits by default, and the stream chooses the level.
- Only ordinary pages have to come out smaller than with a fast compressor. A text with few letters, such as DNA, may not.
- A wrong sample that has the right id is refused as damage to the first block, since a reader can't tell the two apart (within rule 7's limit).
- An empty sample tells the id 0, but is still no sample. It doesn't read a stream that needs a sample whose id is 0.
- A stream needs its sample even if it copies nothing from it.
- Asking which sample a stream needs only looks at its header, which is 6 bytes, or 10 with a sample. Nothing checks the id there, so a damaged one is reported as a sample that's needed.
- With a prepared sample of 64 KB, a site's real pages of about 10 KB take at most twice as long to read as with none, and three times as long to write. Made-up text may take longer.
- A page that already has the new sample comes back as it is, and isn't written again. It's still read, so one that's cut or damaged is refused (rule 6).
- A page has the new sample only if it reads with it. If the old and new samples have the same id, their pages are still told apart, and the old one's are moved (rules 7 and 9, within their limit).
- Moving a page that needs a third sample fails with that sample's id. If the old or new sample has that id too, it fails as damage to the first block, within that limit too.
- Moving a page never holds its whole text (rule 5), and has no limit on its size.
- The folder example names a page that has gone since the run began, and exits with 1, since it may have been renamed and still need the old sample.
- Two runs of the folder example at once don't count each other's moves as edits.
- The folder example waits 5 s for another program's update of a page, and then names the page as busy (rule 13).
- If the disk fails just after a moved page has taken the old one's place, the page is named although it has been moved. A run that exits with 0 has made every move durable.
- The folder example doesn't save through a link, or read through one that leaves the folder. It names the link, and Stet adds a line of advice the first time.
