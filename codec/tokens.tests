fn expect_round_trip(tokens: [(u8, Token)]) {
  var model = new_model(), kinds = Writer.new(), details = Writer.new()
  for (before, token) in tokens { model.write(token, before, edit kinds, edit details) }
  (kind_bytes, detail_bytes) =
    (range_coder.padded(kinds.finish()), range_coder.padded(details.finish()))

  var readers_model = new_model()
  var kind_reader = Reader.new(kind_bytes), detail_reader = Reader.new(detail_bytes)
  for (before, token) in tokens {
    expect readers_model.read(before, edit kind_reader, edit detail_reader) == token
  }

  expect kind_reader.is_at_end() and detail_reader.is_at_end()
  expect readers_model == model
}

test "tokens read back, and both ends learn the same odds" (tokens: List<(u8, Token)>) {
  expect_round_trip(tokens)
}

test "every byte, slot and length reads back" {
  var tokens = List<(u8, Token)>()
  for byte in 0..256 { tokens.push(('a', :literal(u8(byte)))) }
  for length in min_length..=max_length {
    tokens.push(('a', :copy_of(Match { slot: length % max_depth, length })))
  }

  expect_round_trip(tokens)
}

fn model_after(slots: [Slot]) -> Box<Model> {
  var model = new_model(), kinds = Writer.new(), details = Writer.new()
  for slot in slots {
    model.write(:copy_of(Match { slot, length: 3 }), 'a', edit kinds, edit details)
  }

  model
}

fn true_bits(model: Model, slot: Slot) -> F64 {
  group = Int(slot_groups[slot])
  members = slot_starts[group + 1] - slot_starts[group]
  -(
    F64(model.details_by_kind[first_copy_kind].spans().widths()[group]) / F64(members) / 32768.0
  ).log2()
}

test "costs put slots in their true order" (seen: List<Slot>, a: Slot, b: Slot) {
  model = model_after(seen)
  expect (model.slot_odds().costs().of(a) < model.slot_odds().costs().of(b))
    == (true_bits(model, a) < true_bits(model, b))
  expect (F64(model.slot_odds().costs().of(a)) / F64(bit_cost) - true_bits(model, a)).abs() < 0.1
}

test "an old slot that's often named becomes cheaper than the newest" {
  expect new_model().slot_odds().costs().of(0) < new_model().slot_odds().costs().of(20)
  model = model_after([20, 20, 20, 20])
  expect model.slot_odds().costs().of(20) < model.slot_odds().costs().of(0)
}

test "the odds of slots learn alone as they do in a model" (seen: List<Slot>, slot: Slot) {
  var odds = new_model().slot_odds()
  for earlier in seen { odds.learn(earlier) }
  expect odds == model_after(seen).slot_odds()
  expect odds.costs().least() <= odds.costs().of(slot)
}
