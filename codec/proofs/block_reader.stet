part of block_reader

// The same, without the text that a reader has dropped, so that the block ends at `end`.
spec fn Meant.seen_from(self, end: Int) -> Meant {
  dropped = (@source.end - end).clamp(0, @source.text.size)
  Meant { ..self, source: Source { ..@source, text: @source.text[dropped..], end } }
}

spec fn Meant.is_local(
  self,
  size: Int,
  kinds: [u8],
  details: [u8],
  window: Window,
  depth: Int,
  model: Model,
) -> Bool {
  (@source.window_size, @source.depth, @source.end) == (window.size, depth, window.at + size)
    and @source.end <= @source.text.size
    and agree_before(window.text, @source.text, window.at)
    and if kinds.size == 0 {
      size >= 0 and details == @source.text[window.at..@source.end] and @beliefs == first_beliefs()
    } else {
      @source.is_coded(
        window.at,
        first_coder(model.beliefs()),
        rules.outcome_of(kinds, details, @beliefs),
      )
    }
}

proof fn moves_to_window(
  meant: Meant,
  size: Int,
  kinds: [u8],
  details: [u8],
  window: Window,
  depth: Int,
  model: Model,
) {
  require meant.is_next(size, kinds, details, window, depth, model),
    context_size <= window.at,
    size >= 0

  spec local = meant.seen_from(window.at + size)
  claim local.is_local(size, kinds, details, window, depth, model)

  start = meant.source.end - size
  rules.block_is_same(
    meant.source,
    local.source,
    start - window.at,
    window.at,
    kinds,
    details,
    model.beliefs(),
    meant.beliefs,
  )
}

// What doesn't change while a block's tokens are read.
spec data Input { block: Block, depth: Int, kind_bytes: List<u8>, detail_bytes: List<u8> }

spec fn Meant.outcome(self, input: Input) -> Outcome {
  Outcome { kinds: input.kind_bytes, details: input.detail_bytes, beliefs: @beliefs }
}

spec fn Meant.fits(self, input: Input, text: [u8], at: Int) -> Bool {
  (@source.end, @source.window_size, @source.depth)
      == (input.block.end, input.block.window_size, input.depth)
    and agree_before(text, @source.text, at)
}

// Whether the text is right so far, and the input from here on gives the rest.
spec fn Meant.is_ahead(self, input: Input, text: [u8], at: Int, coder: Coder) -> Bool {
  opaque
  @fits(input, text, at) and @source.is_coded(at, coder, @outcome(input))
}

// The same, once a token has been read and before its bytes are made.
spec fn Meant.goes_on(self, input: Input, text: [u8], at: Int, token: Token, next: Coder) -> Bool {
  opaque
  @fits(input, text, at)
    and 0 <= at < @source.text.size
    and @source.is_coded(at + rules.size_of(token), next, @outcome(input))
    and match token {
      :literal(byte) => byte == @source.text[at]
      :copy_of(found) => @source.has_copy(at, found)
    }
}

proof fn coding_leads_to_its_bytes(source: Source, at: Int, coder: Coder, outcome: Outcome) {
  require source.is_coded(at, coder, outcome)
  decreases max(source.end - at, 0)
  claim coder.leads_to(outcome.kinds, outcome.details)

  if at < source.end {
    before = source.text.get(at - 1) else 0
    prove every token: Token {
      if source.is_coded(at + rules.size_of(token), coder.after(token, before), outcome) {
        coder.leads_to(outcome.kinds, outcome.details)
      }
    } by {
      coding_leads_to_its_bytes(
        source,
        at + rules.size_of(token),
        coder.after(token, before),
        outcome,
      )
      tokens.looks_back(coder, token, before, outcome.kinds, outcome.details)
    }
  }
}

proof fn has_next_token(meant: Meant, input: Input, text: [u8], at: Int, coder: Coder) {
  require meant.is_ahead(input, text, at, coder), 1 <= at < input.block.end, at <= text.size

  spec before = text[at - 1]
  claim any token: Token {
    coder.after(token, before).leads_to(input.kind_bytes, input.detail_bytes)
      and meant.goes_on(input, text, at, token, coder.after(token, before))
  }

  (source, outcome) = (meant.source, meant.outcome(input))
  prove every token: Token {
    if source.allows(at, token, coder.beliefs)
        and source.is_coded(at + rules.size_of(token), coder.after(token, before), outcome) {
      coder.after(token, before).leads_to(input.kind_bytes, input.detail_bytes)
        and meant.goes_on(input, text, at, token, coder.after(token, before))
    }
  } by {
    coding_leads_to_its_bytes(
      source,
      at + rules.size_of(token),
      coder.after(token, before),
      outcome,
    )
  }
}

proof fn literal_is_right(input: Input, earlier: [u8], text: [u8], at: Int, byte: u8, next: Coder) {
  require agree_before(earlier, text, at), 0 <= at < text.size, text[at] == byte
  claim every meant: Meant {
    if meant.goes_on(input, earlier, at, :literal(byte), next) {
      meant.is_ahead(input, text, at + 1, next)
    }
  }
}

proof fn copy_is_allowed<T: Places>(
  input: Input,
  tables: T,
  text: [u8],
  at: Place,
  found: Match,
  place: Int,
  next: Coder,
) {
  spec table = contexts.table_before(text, at)

  require is_current(tables, text, at), tables.slot_count() == input.depth
  require found.slot >= input.depth or place == tables.content(table, found.slot)

  claim every meant: Meant {
    if meant.goes_on(input, text, at, :copy_of(found), next) {
      found.slot < input.depth
        and place >= oldest_for(at, input.block.window_size)
        and at + found.length <= input.block.end
    }
  } by {
    contexts.slot_is_latest(tables, text, at, table, found.slot)
    contexts.latest_ignores_later_text(text, meant.source.text, at, table, found.slot)
  }
}

proof fn copy_is_right(
  input: Input,
  earlier: [u8],
  text: [u8],
  at: Int,
  found: Match,
  place: Int,
  next: Coder,
) {
  spec table = contexts.table_before(earlier, at)

  require context_size <= place < at, place == contexts.latest(earlier, at, table, found.slot)
  require agree_before(earlier, text, at), at + found.length <= text.size
  require every i in at..at + found.length { text[i] == text[i - (at - place)] }

  claim every meant: Meant {
    if meant.goes_on(input, earlier, at, :copy_of(found), next) {
      meant.is_ahead(input, text, at + found.length, next)
    }
  } by {
    contexts.latest_ignores_later_text(earlier, meant.source.text, at, table, found.slot)
    repeats_agree(text, meant.source.text, at, at + found.length, at - place)
  }
}

proof fn repeats_agree(a: [u8], b: [u8], at: Int, end: Int, distance: Int) {
  require 0 < distance <= at <= end, end <= a.size, end <= b.size, agree_before(a, b, at)
  require every i in at..end { a[i] == a[i - distance] }
  require every i in at..end { b[i] == b[i - distance] }
  decreases end - at
  claim agree_before(a, b, end)

  if at < end { repeats_agree(a, b, at + 1, end, distance) }
}

proof fn ends_there(input: Input, text: [u8], coder: Coder) {
  claim every meant: Meant {
    if meant.is_ahead(input, text, input.block.end, coder) {
      agree_before(text, meant.source.text, input.block.end)
        and meant.beliefs == coder.beliefs
        and (input.kind_bytes.size, input.detail_bytes.size)
          == (coder.kinds.size + 8, coder.details.size + 8)
    }
  }
}
