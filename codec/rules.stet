// What the claims mean by a copy that keeps the rules. None of this is built into a program.

import ./contexts { context_before, context_size, latest, table_before }
import ./tokens { Match }

// A text whose current block ends at `end`, and the settings that it's coded with.
pub spec data Source { text: List<u8>, end: Int, window_size: Int, depth: Int }

// Whether the text at `at` can be written as this copy. The slot is in use, and its place is in the
// window, follows the same two bytes and goes on with the same text.
pub spec fn Source.has_copy(self, at: Int, found: Match) -> Bool {
  opaque
  place = latest(@text, at, table_before(@text, at), found.slot)
  found.slot < @depth
    and context_size <= place
    and at - place <= @window_size
    and context_before(@text, place) == context_before(@text, at)
    and at + found.length <= @end <= @text.size
    and every i in at..at + found.length { @text[i] == @text[i - (at - place)] }
}
