part of block_writer

// Whether the tables have recorded the places before `at`, have room for those up to `end`, and
// have the shape that they had at first.
spec fn is_at(tables: Tables, first: Tables, text: [u8], at: Int, end: Int) -> Bool {
  tables.have_recorded(text, at)
    and tables.have_room_for(text, at, end)
    and tables.rings.slot_count() == first.rings.slot_count()
    and tables.rings.is_uncut() == first.rings.is_uncut()
}

// Each place in a copy has the context of an earlier one.
proof fn copy_is_open(source: Source, tables: Tables, at: Int, found: Match, place: Int) {
  require source.has_copy(at, found),
    at <= place < at + found.length,
    tables.have_recorded(source.text, place)
  claim tables.rings.is_opened(table_before(source.text, place))

  text = source.text
  earlier = place - at + contexts.latest(text, at, table_before(text, at), found.slot)
  prove contexts.context_before(text, earlier) == contexts.context_before(text, place)
}

spec fn Choice.found(self) -> Match {
  Match { slot: min(Int(@slot), max_depth - 1), length: Int(@length).clamp(min_length, max_length) }
}

// Where the first `count` choices end, and the odds that they leave.
spec fn end_of(choices: [Choice], count: Int, start: Int) -> Int {
  if choices.get(count - 1) is some(last) { last.at + last.length } else { start }
}

spec fn odds_after(choices: [Choice], count: Int, first: SlotOdds) -> SlotOdds {
  if choices.get(count - 1) is some(last) { last.odds.after(last.found().slot) } else { first }
}

spec fn follows(choice: Choice, source: Source, at: Int, odds: SlotOdds) -> Bool {
  choice.slot < max_depth
    and min_length <= choice.length <= max_length
    and at <= choice.at <= source.end - choice.length
    and choice.odds == odds
    and is_choice(source, choice.at, choice.found(), odds)
}

spec fn are_chosen(choices: [Choice], source: Source, start: Int, first: SlotOdds) -> Bool {
  opaque
  every i, choice in choices {
    follows(choice, source, end_of(choices, i, start), odds_after(choices, i, first))
  }
}

proof fn one_more_choice(
  choices: [Choice],
  choice: Choice,
  source: Source,
  start: Int,
  first: SlotOdds,
) {
  require are_chosen(choices, source, start, first)
  require follows(
    choice,
    source,
    end_of(choices, choices.size, start),
    odds_after(choices, choices.size, first),
  )
  claim are_chosen(choices + [choice], source, start, first)
}

proof fn choice_is_right(choices: [Choice], i: Int, source: Source, start: Int, first: SlotOdds) {
  require are_chosen(choices, source, start, first), 0 <= i < choices.size
  claim follows(choices[i], source, end_of(choices, i, start), odds_after(choices, i, first))
}

spec fn coder_of(model: Model, kinds: Writer, details: Writer) -> Coder {
  model.with_intervals(kinds.interval(), details.interval())
}

// Whether allowed tokens lead from one place and state to another.
spec fn gets_to(source: Source, start: Int, first: Coder, at: Int, coder: Coder) -> Bool {
  every outcome: Outcome {
    if source.is_coded(at, coder, outcome) { source.is_coded(start, first, outcome) }
  }
}

proof fn takes_step(source: Source, at: Int, coder: Coder, token: Token) {
  require source.allows(at, token, coder.beliefs)
  claim gets_to(
    source,
    at,
    coder,
    at + rules.size_of(token),
    coder.after(token, source.text.get(at - 1) else 0),
  )
}
