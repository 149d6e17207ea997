part of rules

// Whether `tail` is `whole` without its first `dropped` bytes, and still has the window of a block
// that starts at its `start`. They may differ after the block.
pub spec fn is_tail(whole: Source, tail: Source, dropped: Int, start: Int) -> Bool {
  (whole.window_size, whole.depth, whole.end) == (tail.window_size, tail.depth, tail.end + dropped)
    and whole.window_size >= 0
    and context_size <= start <= tail.end <= tail.text.size
    and whole.end <= whole.text.size
    and (dropped == 0 or (dropped > 0 and start >= context_size + whole.window_size))
    and every i in 0..tail.end { tail.text[i] == whole.text[i + dropped] }
}

pub proof fn copy_is_same(
  whole: Source,
  tail: Source,
  dropped: Int,
  start: Int,
  at: Int,
  found: Match,
) {
  require is_tail(whole, tail, dropped, start), start <= at < tail.end
  claim tail.has_copy(at, found) == whole.has_copy(at + dropped, found)

  table = table_before(tail.text, at)
  contexts.latest_after_drop(whole.text, dropped, at + dropped, table, found.slot)
  contexts.latest_ignores_later_text(whole.text[dropped..], tail.text, at, table, found.slot)
  unfold tail.has_copy(at, found)
}

proof fn token_is_same(
  whole: Source,
  tail: Source,
  dropped: Int,
  start: Int,
  at: Int,
  token: Token,
  beliefs: Beliefs,
) {
  require is_tail(whole, tail, dropped, start), start <= at < tail.end
  claim tail.allows(at, token, beliefs) == whole.allows(at + dropped, token, beliefs)

  prove every found: Match {
    tail.has_copy(at, found) == whole.has_copy(at + dropped, found)
  } by {
    copy_is_same(whole, tail, dropped, start, at, found)
  }
}

pub proof fn coding_is_same(
  whole: Source,
  tail: Source,
  dropped: Int,
  start: Int,
  at: Int,
  coder: Coder,
  outcome: Outcome,
) {
  require is_tail(whole, tail, dropped, start), start <= at
  decreases max(tail.end - at, 0)
  claim tail.is_coded(at, coder, outcome) == whole.is_coded(at + dropped, coder, outcome)

  if at < tail.end {
    before = tail.text[at - 1]
    prove every token: Token {
      tail.allows(at, token, coder.beliefs) == whole.allows(at + dropped, token, coder.beliefs)
        and tail.is_coded(at + size_of(token), coder.after(token, before), outcome)
          == whole.is_coded(at + dropped + size_of(token), coder.after(token, before), outcome)
    } by {
      token_is_same(whole, tail, dropped, start, at, token, coder.beliefs)
      coding_is_same(
        whole,
        tail,
        dropped,
        start,
        at + size_of(token),
        coder.after(token, before),
        outcome,
      )
    }
  }
}

// So it doesn't matter when each end slides its window.
pub proof fn block_is_same(
  whole: Source,
  tail: Source,
  dropped: Int,
  start: Int,
  kinds: [u8],
  details: [u8],
  before: Beliefs,
  after: Beliefs,
) {
  require is_tail(whole, tail, dropped, start)
  claim tail.is_block(start, kinds, details, before, after)
    == whole.is_block(start + dropped, kinds, details, before, after)

  coding_is_same(
    whole,
    tail,
    dropped,
    start,
    start,
    first_coder(before),
    outcome_of(kinds, details, after),
  )
}
