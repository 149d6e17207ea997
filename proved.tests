import ./codec/texts { page }

test "the round trip that's proved also runs" {
  text = page(3000)
  expect round_trip(text, Options { window_bits: 10 }, [0, 1, 1500], [3, 0, 20, 400]) == text
}

test "the reading of any bytes that's proved also runs" {
  stream = rolz.compress(page(3000), Options { window_bits: 10 })
  expect read_any_bytes(stream, [3, 0, 400], 3000) == page(3000)
  expect read_any_bytes(stream[..500], [3, 0, 400], 3000) fails :truncated
  expect read_any_bytes(stream, [3, 0, 400], 2999) fails :too_large(2999)
}

test "the proved round trip and reading run with a sample, which each end prepares for itself" {
  (text, writers, readers) = (page(3000), Sample.new(page(500)), Sample.new(page(500)))
  expect round_trip(text, Options {}, [0, 1, 1500], [3, 0, 20, 400], writers, readers) == text
  expect read_any_bytes(rolz.compress(text, sample: writers), [3, 0, 400], 3000, readers) == text
}
