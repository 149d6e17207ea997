// What the claims mean by a block that keeps the rules. None of this is built into a program.

part proofs/rules

import ./contexts { context_before, context_size, latest, table_before }
import ./range_coder { whole_interval }
import ./tokens { Beliefs, Coder, Match, Token, first_beliefs, max_depth }

// A text whose current block ends at `end`, and the settings that it's coded with.
pub spec data Source { text: List<u8>, end: Int, window_size: Int, depth: Int }

// Whether the text at `at` can be written as this copy. The slot is in use, and its place is in the
// window, follows the same two bytes and goes on with the same text.
pub spec fn Source.has_copy(self, at: Int, found: Match) -> Bool {
  opaque
  place = latest(@text, at, table_before(@text, at), found.slot)
  found.slot < @depth
    and context_size <= place
    and at - place <= @window_size
    and context_before(@text, place) == context_before(@text, at)
    and at + found.length <= @end <= @text.size
    and every i in at..at + found.length { @text[i] == @text[i - (at - place)] }
}

// Whether every other slot that has the same text is less likely, or as likely and older.
pub spec fn Source.is_cheapest(self, at: Int, found: Match, beliefs: Beliefs) -> Bool {
  every slot in 0..max_depth {
    if @has_copy(at, Match { slot, length: found.length }) {
      beliefs.chance(slot) < beliefs.chance(found.slot)
        or (beliefs.chance(slot) == beliefs.chance(found.slot) and slot >= found.slot)
    }
  }
}

pub spec fn Source.allows(self, at: Int, token: Token, beliefs: Beliefs) -> Bool {
  opaque
  context_size <= at < @end <= @text.size and match token {
    :literal(byte) => byte == @text[at]
    :copy_of(found) => @has_copy(at, found) and @is_cheapest(at, found, beliefs)
  }
}

pub spec fn size_of(token: Token) -> Int {
  if token is :copy_of(found) { found.length } else { 1 }
}

// A block's bytes, as `padded` returns them, and the odds that it leaves.
pub spec data Outcome { kinds: List<u8>, details: List<u8>, beliefs: Beliefs }

// Whether some series of allowed tokens gives the rest of the block, and has this outcome.
pub spec fn Source.is_coded(self, at: Int, coder: Coder, outcome: Outcome) -> Bool {
  opaque

  decreases max(@end - at, 0)

  if at >= @end {
    at == @end
      and coder.leads_to(outcome.kinds, outcome.details)
      and (outcome.kinds.size, outcome.details.size)
        == (coder.kinds.size + 8, coder.details.size + 8)
      and outcome.beliefs == coder.beliefs
  } else {
    any token: Token {
      @allows(at, token, coder.beliefs)
        and @is_coded(at + size_of(token), coder.after(token, @text.get(at - 1) else 0), outcome)
    }
  }
}

pub spec fn first_coder(beliefs: Beliefs) -> Coder {
  Coder { beliefs, kinds: whole_interval(), details: whole_interval() }
}

pub spec fn outcome_of(kinds: [u8], details: [u8], beliefs: Beliefs) -> Outcome {
  Outcome { kinds: kinds + repeated_byte(0, 15), details: details + repeated_byte(0, 15), beliefs }
}

// Whether a payload stands for the block that starts at `start`, and takes the odds from `before`
// to `after`.
pub spec fn Source.is_block(
  self,
  start: Int,
  kinds: [u8],
  details: [u8],
  before: Beliefs,
  after: Beliefs,
) -> Bool {
  opaque
  context_size <= start <= @end <= @text.size
    and if kinds.size == 0 {
      details == @text[start..@end] and after == first_beliefs()
    } else {
      @is_coded(start, first_coder(before), outcome_of(kinds, details, after))
    }
}
