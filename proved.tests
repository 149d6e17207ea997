import ./codec/samples { page }

test "the round trip that's proved also runs" {
  text = page(3000)
  expect round_trip(text, Options { window_bits: 10 }, [0, 1, 1500], [3, 0, 20, 400]) == text
}
