# Notes

## Open questions about the spec
- **Which slot is "cheaper"?** We take it to be the one that the range coder would write in fewer bits at that moment. That's usually the more recent one, but not always. If two cost the same, the more recent wins.
- **Which positions "inside copies" go in the tables?** All of them. Recording only some would read a little faster.
- **Is "fixed" memory taken at the start?** No. It's a ceiling that the settings fix, and a page only gets room for the contexts that it has. Up to 2.6 MB is reserved at the start, but isn't touched until it's needed.

## Rules that must always hold
1. I get back exactly the bytes that I stored, however either side's input was divided between calls.
2. The reader's tables hold the same places as the writer's at every byte, including inside copies.
3. A copy never names text that has left the window, or that followed other bytes than the copy does.
4. Between matches of the same length, the cheaper slot is the one that's written.
5. Memory doesn't grow with the size of the input.
6. A damaged or cut file is refused. It never crashes my program, or gives me wrong bytes as if they were right.

## Other rules
- A `Decoder` that has failed fails in the same way from then on. The blocks that it returned before are right.
- Calling a `Decoder`'s `finish` while `next` still has text to return is the caller's mistake, and panics.
- Two streams that are joined end to end aren't one stream. The second is refused as trailing bytes.
- An `Encoder` has no flush. Text only comes out as whole blocks, or at `finish`.
