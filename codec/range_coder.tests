import random

type Item = symbol(Point, Point) | bits(u32, BitCount)

// Any two different points make a span. Equal ones make the narrowest.
fn span_between(a: Point, b: Point) -> Span {
  Span { start: u16(min(a, b)), end: u16(max(max(a, b), min(a, b) + 1)) }
}

fn low_bits(value: u32, count: BitCount) -> Size { Int(value) % (1 << count) }

fn expect_round_trip(items: [Item]) {
  var writer = Writer.new()
  for item in items {
    match item {
      :symbol(a, b) => writer.put(span_between(a, b))
      :bits(value, count) => writer.put_bits(low_bits(value, count), count)
    }
  }

  bytes = padded(writer.finish())
  var reader = Reader.new(bytes)
  for item in items {
    match item {
      :symbol(a, b) => {
        span = span_between(a, b)
        expect span.start <= reader.peek() < span.end
        reader.skip(span)
      }
      :bits(value, count) => expect reader.get_bits(count) == low_bits(value, count)
    }
  }

  expect reader.is_at_end()
}

test "any symbols and bits read back" (items: List<Item>) { expect_round_trip(items) }

test "a long series reads back" (seed: u32) {
  var rng = random.new(seed)
  expect_round_trip(List.filled_by(500, _ => Item.symbol(rng.below(total), rng.below(total))))
}

test "a carry passes through a run of full bytes" {
  var bytes: List<u8> = [1, 7, 0xff, 0xff]
  carry_into(edit bytes)
  expect bytes == [1, 8, 0, 0]
}

test "a fraction that stays close to a half reads back" {
  // Each symbol is the one that holds the fraction 0.5, so the bytes are 7f ff ff… until a carry.
  half = concat([[u8(0x80)], [u8(0); 100]])
  var reader = Reader.new(half), items = List<Item>()
  for _ in 0..40 {
    start = reader.peek() / 3 * 3
    items.push(:symbol(start, start + 3))
    reader.skip(Span { start: u16(start), end: u16(start + 3) })
    expect_round_trip(items)
  }
}

test "a symbol takes the bits that its probability calls for" {
  var writer = Writer.new()
  for _ in 0..800 { writer.put(Span { start: 100, end: 100 + total / 8 }) }
  expect writer.finish().size == 800 * 3 / 8 + 1
}

test "a fraction above every span is refused" {
  bytes = padded([u8(0xff); 8])
  var reader = Reader.new(bytes)
  expect reader.peek() fails Invalid {}
  expect reader.get_bits(4) fails Invalid {}
}

test "a reader that goes further past the end than any writer's bytes need is refused" {
  bytes = padded([7])
  var reader = Reader.new(bytes)
  expect reader.get_bits(0) == 0 and reader.is_at_end()
  expect reader.get_bits(16) == 0x0700 and not reader.is_at_end()
  expect reader.get_bits(0) fails Invalid {}
}
